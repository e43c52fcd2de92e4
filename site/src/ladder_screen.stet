// The ladder, and how the jewelers are spread over it.
import icons { Icon }
import ../../share/rupees { rupees }
import ../../src/account
import ../../src/limits { RungSummary }
import ./ladder_editor { LadderEditor }
import ./layout { Shell }

view LadderScreen() at "/ladder" in Shell {
  live rungs = await Server.limits.summary()
  live ladder = await Server.limits.current()
  live is_manager = await Server.account.is_manager()
  var is_editing = false

  <title>"The ladder"</title>
  <header>
    <hgroup>
      <h1>"The ladder"</h1><p>"The most that a jeweler may hold, from all reps together"</p>
    </hgroup>
    if @is_manager {
      <button class="primary" on.click={@is_editing = true}>"Change the ladder"</button>
    }
  </header>
  <ol class="steps">
    for summary in @rungs.reversed() { <Step summary={summary} top={@rungs.size}/> }
  </ol>
  <section>
    <h2>"How a jeweler moves"</h2>
    <div class="columns moves">
      <p>
        <strong class="success"><Icon name={icons.arrow_up}/>"Up one rung"</strong>
        "They settle by the due date, and buy something."
      </p>
      <p>
        <strong><Icon name={icons.arrow_right}/>"No change"</strong>
        "They return the whole parcel by the due date."
      </p>
      <p>
        <strong class="warning"><Icon name={icons.arrow_down}/>"Down one rung"</strong>
        "They settle late, even if they buy."
      </p>
    </div>
  </section>
  if @is_editing {
    <LadderEditor ladder={@ladder} on.close={@is_editing = false}/>
  }
}

view Step(summary: RungSummary, top: Int) {
  <li>
    <div class="tread" style.--height="{100 * (summary.number - 1) / max(top, 1)}%">
      <span>"{summary.number} · {summary.rung.name}"</span>
      <strong>{rupees(summary.rung.limit)}</strong>
    </div>
    <div class="occupants">
      <a href="/jewelers?filter=rung:{summary.number}">
        {summary.jeweler_count.with_noun("jeweler", "jewelers")}
      </a>
      <small>"holding {rupees(summary.held)}"</small>
    </div>
  </li>
}
