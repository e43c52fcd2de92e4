// A rep's private notes, and the follow-ups that they've set themselves.
import calls
import time { Date }
import server/backend { Now, Tx, User }
import server/private_rows { Private }
import ../share/india
import ./access
import ./note { Note }
import ./state { State }

pub type NoteText = note.NoteText

// This has no text from the shared book, so that access.tests can check all of it for leaks.
pub data NoteRow { key id: Text, jeweler_id: Text, text: Text, written_on: Date, follow_up: Date? }

spec fn is_own(row: NoteRow, db: State, user: User) -> Bool {
  db.notes.row((user.id, row.id))?.owner == user.id
    and access.own_note(db, user, row.id)?.text == row.text
}

fn own_rows(db: State, user: User) -> List<NoteRow> {
  claim every row in result { is_own(row, db, user) }
  claim every id: Text {
    if access.own_note(db, user, id) is some(saved) {
      any row in result {
        row.id == id and row.jeweler_id == saved.jeweler_id and row.follow_up == saved.follow_up
      }
    }
  }

  access.own_notes(db, user).map(((id, saved)) => NoteRow {
    id,
    jeweler_id: saved.jeweler_id,
    text: saved.text,
    written_on: saved.written_on,
    follow_up: saved.follow_up,
  })
}

// Gives the newest first.
export query about(user: User, db: State, jeweler_id: Text) -> List<NoteRow> {
  claim succeeds and every row in result { is_own(row, db, user) }
  claim succeeds and every id: Text {
    if access.own_note(db, user, id)?.jeweler_id == jeweler_id {
      any row in result { row.id == id }
    }
  }

  own_rows(db, user).filter(row => row.jeweler_id == jeweler_id).reversed()
}

// Gives those whose day has come, with the longest waiting first.
export query to_follow_up(user: User, now: Now, db: State) -> List<NoteRow> {
  claim succeeds and every row in result { is_own(row, db, user) }
  claim succeeds and every id: Text {
    if access.own_note(db, user, id) is some(saved)
        and saved.follow_up is some(day)
        and day <= india.date(now) {
      any row in result { row.id == id }
    }
  }

  today = india.date(now)
  due = own_rows(db, user).filter(row => row.follow_up is some(day) and day <= today)
  due.sorted_by(row => row.follow_up else today)
}

export mutation add(
  user: User,
  edit db: State,
  edit tx: Tx,
  jeweler_id: Text,
  text: NoteText,
  follow_up: Date?,
) {
  today = india.date(tx.now)
  _ = access.jeweler(db, user, jeweler_id)
  if follow_up is some(day) and day < today {
    fail calls.invalid("That day has already passed.", field: "follow_up")
  }

  written = Note { jeweler_id, text, written_on: today, follow_up }
  db.notes.insert((user.id, tx.new_id()), Private(user.id, written))
}

export mutation finish_follow_up(user: User, edit db: State, id: Text) {
  saved = access.own_note(db, user, id) else fail calls.not_found("That note has been deleted.")
  db.notes.put((user.id, id), Private(user.id, Note { ..saved, follow_up: none }))
}

// A note's text never changes, so its id is enough to say what's being deleted.
export mutation delete(user: User, edit db: State, id: Text) { db.notes.remove((user.id, id)) }
