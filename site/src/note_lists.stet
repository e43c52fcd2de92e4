// A rep's private notes: those about one jeweler, and those that are due a follow-up.
import icons { Icon }
import widgets/dialog
import ../../src/notes { NoteRow }
import ./forms { Field }
import ./wording
import ../../src/jewelers

pub view JewelerNotes(jeweler_id: Text, rows: [NoteRow]) {
  <section id="notes">
    <hgroup><h2>"Your notes"</h2><p>"Nobody else on the team can read these."</p></hgroup>
    <div class="columns">
      <NewNoteForm jeweler_id={jeweler_id}/>
      <div>
        if rows.is_empty() { <p class="empty">"You have no notes about them."</p> }
        <ul class="list entries">
          for note in rows { <NoteItem note={note}/> }
        </ul>
      </div>
    </div>
  </section>
}

view NewNoteForm(jeweler_id: Text) {
  <form
    key={jeweler_id}
    on.submit={
      await Server.notes.add(jeweler_id, form)
      form.reset()
    }
  >
    <div>
      <textarea
        name="text"
        aria-label="New note"
        placeholder="What are they looking for? What did they say?"
        required
      ></textarea>
    </div>
    <div class="row reminder">
      <Field label="Follow up on (optional)" name="follow_up" type="date"/>
      <button>"Add the note"</button>
    </div>
  </form>
}

view NoteItem(note: NoteRow) {
  <li>
    <div>
      <p class="note">{note.text}</p>
      <small>
        {wording.date(note.written_on)}
        if note.follow_up is some(day) { " · Follow up on {wording.date(day)}" }
      </small>
    </div>
    <button
      class="ghost icon"
      aria-label="Delete the note “{note.text.first_bytes(30)}”"
      on.click={
        if await dialog.confirm("Delete this note?", accept: "Delete", is_destructive: true) {
          await Server.notes.delete(note.id)
        }
      }
    >
      <Icon name={icons.trash}/>
    </button>
  </li>
}

pub view FollowUps(rows: [NoteRow]) {
  <section id="follow-ups">
    <h2>"Your follow-ups"</h2>
    <ul class="list entries">
      for note in rows { <FollowUp note={note}/> }
    </ul>
  </section>
}

view FollowUp(note: NoteRow) {
  live name = Server.jewelers.name(note.jeweler_id)

  <li>
    <div>
      <a class="name" href="/jewelers/{note.jeweler_id}">{@name else "…"}</a>
      <small class="note">{note.text}</small>
    </div>
    <div class="action">
      <button
        class="small"
        aria-label="Done with {@name else "this"}"
        on.click={await Server.notes.finish_follow_up(note.id)}
      >
        "Done"
      </button>
    </div>
  </li>
}
