// One jeweler: where they stand, what they hold and how they got there.
import icons { Icon }
import ../../share/rupees { rupees }
import ../../src/jeweler_row { JewelerRow }
import ../../src/jewelers
import ../../src/notes
import ./history_table { HistoryTable }
import ./jeweler_forms { EditJewelerDialog }
import ./layout { Shell }
import ./lend_dialog { LendDialog }
import ./marks { MarkBadge, RungMark, WhyNoRoom }
import ./note_lists { JewelerNotes }
import ./parcel_dialogs { ParcelDialogs, parcel_dialogs }
import ./parcel_list { ParcelList }
import ./phone_links { PhoneLinks }
import ./rung_chart { RungChart }

view JewelerScreen(id: Text) at "/jewelers/{id}" in Shell {
  live record = await Server.jewelers.one(id)
  live own_notes = await Server.notes.about(id)
  live jeweler = @record.jeweler
  live details = @jeweler.details
  var is_lending = false
  var is_editing = false
  live dialogs = parcel_dialogs()

  <title>{@details.name}</title>
  <header>
    <hgroup>
      <h1>{@details.name}</h1>
      <ContactLine details={@details}/>
      <p><MarkBadge mark={@jeweler.mark}/> " Added by {@record.added_by}"</p>
    </hgroup>
    <button class="ghost" on.click={@is_editing = true}><Icon name={icons.pencil}/>"Edit"</button>
    <button class="primary" disabled={@jeweler.room == 0} on.click={@is_lending = true}>
      <Icon name={icons.gem}/>"Lend a parcel"
    </button>
  </header>
  if @jeweler.room == 0 { <WhyNoRoom jeweler={@jeweler}/> }
  <Figures jeweler={@jeweler}/>
  <div class="columns">
    <section id="out">
      <h2>"Out on approval"</h2>
      <ParcelList parcels={@record.out} dialogs={@dialogs} empty="They aren't holding any stones.">
        view title(parcel) {
          <a class="name" href="/parcels/{parcel.number}">{parcel.stones}</a>
        }
      </ParcelList>
    </section>
    <section>
      <h2>"On the ladder"</h2>
      <RungChart ladder={@record.ladder} newest_first={@record.past}/>
    </section>
  </div>
  <section>
    <h2>"Past parcels"</h2>
    <HistoryTable ladder={@record.ladder} newest_first={@record.past}/>
  </section>
  <JewelerNotes jeweler_id={id} rows={@own_notes}/>
  if @is_editing {
    <EditJewelerDialog
      id={id}
      details={@details}
      may_rename={@record.may_rename}
      on.close={@is_editing = false}
    />
  }
  <ParcelDialogs dialogs={@dialogs} today={@record.today}/>
  if @is_lending {
    <LendDialog chosen={@jeweler} today={@record.today} on.close={@is_lending = false}/>
  }
}

view ContactLine(details: jewelers.Details) {
  <p>
    {details.city}
    if not details.contact.is_blank() { " · {details.contact}" }
    if not details.phone.is_blank() {
      " · " <PhoneLinks phone={details.phone}/>
    }
  </p>
}

view Figures(jeweler: JewelerRow) {
  <dl class="stats">
    <div>
      <dt>"Limit"</dt><dd>{rupees(jeweler.limit)}</dd><dd><RungMark jeweler={jeweler}/></dd>
    </div>
    <div><dt>"Holding"</dt><dd>{rupees(jeweler.held)}</dd><dd>"From all reps"</dd></div>
    <div>
      <dt>"Room to lend"</dt>
      <dd>{rupees(jeweler.room)}</dd>
    </div>
    <div><dt>"Bought so far"</dt><dd>{rupees(jeweler.bought)}</dd></div>
  </dl>
}
