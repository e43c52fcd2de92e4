// One parcel: its approval memo, which can be printed and signed, and what has happened to it.
import icons { Icon }
import ../../share/rupees { Amounts, rupees }
import ../../src/parcel_row { ParcelRow, PartRow }
import ../../src/parcels { ParcelRecord }
import ../../src/trail { Deed, Entry }
import ./correction_menu { CorrectionMenu }
import ./layout { Shell }
import ./marks { StageBadge }
import ./parcel_dialogs { ParcelDialogs, PartButton, SettleButton, parcel_dialogs }
import ./wording

view ParcelScreen(number: Int) at "/parcels/{number}" in Shell {
  live record = await Server.parcels.one(number)
  live entries = await Server.trail.of_parcel(number)
  live today = await Server.parcels.todays_date()
  live parcel = @record.parcel
  live dialogs = parcel_dialogs()

  <title>"Parcel #{number}"</title>
  <header>
    <hgroup>
      <h1>"Parcel #{number}"</h1><p class="screen-only"><StageBadge parcel={@parcel}/></p>
    </hgroup>
    <div class="row screen-only">
      if @parcel.version.is_out {
        <button class="ghost" on.click={Window.print()}><Icon name={icons.printer}/>"Print"</button>
      }
      <CorrectionMenu record={@record}/>
      if @parcel.may_settle {
        <PartButton dialogs={@dialogs} parcel={@parcel}/>
        <SettleButton dialogs={@dialogs} parcel={@parcel} class="primary"/>
      }
    </div>
  </header>
  <div class="columns">
    <Memo record={@record}/>
    <Trail parcel={@parcel} entries={@entries}/>
  </div>
  <ParcelDialogs dialogs={@dialogs} today={@today}/>
}

view Memo(record: ParcelRecord) {
  parcel = record.parcel
  is_partly_back = parcel.version.is_out and not record.parts.is_empty()

  <article class="card memo">
    <h2><Icon name={icons.gem}/>"Approval memo"</h2>
    <dl>
      <dt>"Jeweler"</dt><dd><a href="/jewelers/{parcel.jeweler_id}">{parcel.jeweler}</a></dd>
      <dt>"City"</dt><dd>{parcel.city}</dd>
      <dt>"Stones"</dt><dd>{parcel.stones}</dd>
      <dt>"Value"</dt><dd class.value={not is_partly_back}>{rupees(parcel.value)}</dd>
      <dt>"Lent"</dt><dd>"{wording.date(parcel.lent_on)}, by {parcel.rep}"</dd>
      <dt>"Due"</dt><dd>{wording.date(parcel.due)}</dd>
      if parcel.bought is some(bought) and parcel.returned is some(returned) {
        <dt>"Bought"</dt><dd>{rupees(bought)}</dd>
        <dt>"Returned"</dt><dd>{rupees(returned)}</dd>
      }
      if is_partly_back {
        <dt>"Still out"</dt><dd class="value">{rupees(parcel.still_out)}</dd>
      }
    </dl>
    if not record.parts.is_empty() { <Parts parts={record.parts}/> }
    if parcel.version.is_out {
      <p class="muted">
        if is_partly_back { "The stones still out" } else { "These stones" }
        " are lent for inspection, to be bought or returned by the due date."
      </p>
      <div class="signatures"><span>"Received by"</span><span>"For the seller"</span></div>
    } else {
      ending = if parcel.stage is :voided { "voided" } else { "settled" }
      <p class="muted">"This parcel has been {ending}, so no stones are out on this memo."</p>
    }
  </article>
}

view Parts(parts: [PartRow]) {
  <ul class="list parts" aria-label="Parts">
    for part in parts {
      <li>
        <div>
          <small>{wording.part_title(part)}</small>
          {wording.amounts(part.amounts)}
          if not part.stones.is_blank() { <p>{part.stones}</p> }
        </div>
      </li>
    }
  </ul>
}

view Trail(parcel: ParcelRow, entries: [Entry]) {
  <section class="screen-only">
    <h2>"What has happened"</h2>
    <ol class="list">
      <li>
        <div>
          "Lent {rupees(parcel.value)}"
          <small>"{parcel.rep} · {wording.date(parcel.lent_on)}"</small>
        </div>
      </li>
      for i, entry in entries key i {
        <li>
          <div>
            <Description deed={entry.deed}/>
            <small>
              "{entry.person} · {wording.date(entry.recorded_on)}"
              if entry.reason is some(reason) { " · “{reason}”" }
            </small>
          </div>
        </li>
      }
    </ol>
  </section>
}

view Description(deed: Deed) {
  match deed {
    :passed_on_from(number) => {
      "Passed on from " <a href="/parcels/{number}">"#{number}"</a>
    }
    :part_recorded(part) => {
      stones: Text = if part.stones.is_blank() { "" } else { ", “{part.stones}”" }
      "{wording.part_title(part)}: {wording.amounts(part.amounts)}{stones}"
    }
    :settled(day, amounts) => "Settled on {wording.date(day)}: {wording.amounts(amounts)}"
    :amounts_corrected(from, to) => "Amounts corrected {from_and_to(from, to)}"
    :part_corrected(
      from, to,
    ) => "Part {from.number} corrected {from_and_to(from.amounts, to.amounts)}"
    :part_struck_out(
      part
    ) => "Part {part.number} struck out, so {rupees(part.amounts.total())} is out again"
    :due_moved(from, to) => "Due date moved from {wording.date(from)} to {wording.date(to)}"
    :reopened => "Settlement reopened"
    :voided => "Voided"
  }
}

fn from_and_to(from: Amounts, to: Amounts) -> Text {
  "from {wording.amounts(from)} to {wording.amounts(to)}"
}
