// One jeweler: where they stand, what they hold and how they got there.
import ../../share/rupees { rupees }
import ../../src/jeweler_row { JewelerRow }
import ../../src/jewelers
import ./layout { Shell }
import ./marks { MarkBadge, RungMark }

view JewelerScreen(id: Text) at "/jewelers/{id}" in Shell {
  live record = await Server.jewelers.one(id)
  live jeweler = @record.jeweler
  live details = @jeweler.details

  <title>{@details.name}</title>
  <header>
    <hgroup>
      <h1>{@details.name}</h1>
      <p>{contact_line(@details)}</p>
    </hgroup>
  </header>
  <Figures jeweler={@jeweler}/>
}

fn contact_line(details: jewelers.Details) -> Text {
  parts: List<Text> = [details.city, details.contact, details.phone]
  parts.filter(part => not part.is_blank()).join(" · ")
}

view Figures(jeweler: JewelerRow) {
  <dl class="stats">
    <div>
      <dt>"Limit"</dt><dd>{rupees(jeweler.limit)}</dd><dd><RungMark jeweler={jeweler}/></dd>
    </div>
    <div><dt>"Holding"</dt><dd>{rupees(jeweler.held)}</dd><dd>"From all reps"</dd></div>
    <div>
      <dt>"Room to lend"</dt>
      <dd>{rupees(jeweler.room)}</dd>
      <dd><MarkBadge mark={jeweler.mark}/></dd>
    </div>
    <div><dt>"Bought so far"</dt><dd>{rupees(jeweler.bought)}</dd></div>
  </dl>
}
