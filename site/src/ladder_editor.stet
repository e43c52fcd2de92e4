// The manager's form for the ladder, which says what a change would do before it's saved.
import editing { Draft }
import locale
import widgets/dialog { Dialog }
import ../../share/ladder { Ladder, Rung, max_rungs }
import ../../share/rupees { rupees }
import ../../src/limits
import ./forms { Buttons }

pub view LadderEditor(ladder: Ladder, on.close) {
  var draft = Draft.of(ladder)

  <Dialog aria-label="The ladder's rungs" on.close={on.close()}>
    <form
      edits={edit @draft}
      key={1}
      on.submit={
        await Server.limits.set(form)
        on.close()
      }
    >
      <hgroup>
        <h2>"The ladder's rungs"</h2>
        <p>"Give each a name and a limit in rupees. Jewelers start on the first."</p>
      </hgroup>
      for i, _ in @draft.rungs key i { <RungFields number={i + 1} rung={edit @draft.rungs[i]}/> }
      <div class="row">
        <button
          type="button"
          class="small"
          disabled={@draft.rungs.size >= max_rungs}
          on.click={_ = @draft.rungs.add()}
        >
          "Add a top rung"
        </button>
        <button
          type="button"
          class="small"
          disabled={@draft.rungs.size <= 1}
          on.click={_ = @draft.rungs.pop()}
        >
          "Remove the top rung"
        </button>
      </div>
      if @draft.value() is some(proposed) and proposed != ladder { <Preview proposed={proposed}/> }
      <Buttons accept="Save the ladder" on.cancel={on.close()}/>
    </form>
  </Dialog>
}

view RungFields(number: Int, edit rung: Draft<Rung>) {
  <div class="rung-fields">
    <span class="muted">"{number}"</span>
    <div><input aria-label="Name of rung {number}" value={edit @rung.name} required/></div>
    <div>
      <input
        aria-label="Limit of rung {number}"
        inputmode="numeric"
        value={edit @rung.limit}
        required
      />
    </div>
    // With its commas, a zero too many is easy to see.
    <output class="muted">{@rung.limit.value().map(limit => rupees(limit)) else ""}</output>
  </div>
}

view Preview(proposed: Ladder) {
  live effect = Server.limits.effect_of(proposed)

  if @effect is some(effect) {
    <p class="alert" class.warning={not effect.over_limit.is_empty()} role="status">
      "This raises the limit of {effect.raised.with_noun("jeweler", "jewelers")}, and lowers that of {effect.lowered}."
      if not effect.over_limit.is_empty() {
        " {locale.list(effect.over_limit)} would be over the limit."
      }
    </p>
  }
}
