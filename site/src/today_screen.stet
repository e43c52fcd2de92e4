// The first screen: whom to chase today, and whom to offer more.
import widgets/tabs
import ../../share/rupees { rupees }
import ../../src/jeweler_row { JewelerRow }
import ../../src/notes
import ../../src/overview { Overview, Scope, Total }
import ../../src/parcel_row { ParcelRow }
import ./layout { Shell }
import ./lend_dialog { LendDialog }
import ./marks { RungMark }
import ./note_lists { FollowUps }
import ./parcel_dialogs { ParcelDialogs, parcel_dialogs }
import ./parcel_list { ParcelList }
import ./phone_links { PhoneLinks }
import ./wording

view TodayScreen(edit scope: Scope = :everyone) at "/" in Shell {
  live book = await Server.overview.get(@scope)
  live follow_ups = await Server.notes.to_follow_up()

  // The dialogs are drawn here, since a row may leave its list while someone is typing.
  var lending_to: JewelerRow? = none
  live dialogs = parcel_dialogs()

  <title>"Today"</title>
  <header>
    <hgroup><h1>"Today"</h1><p>{wording.date(@book.today)}</p></hgroup>
    <tabs.Tabs
      id="scope"
      aria-label="Whose parcels"
      items={Scope.all}
      selected={@scope}
      on.select={@scope = value}
    >
      view label(choice) {
        if choice is :mine { "Mine" } else { "Whole team" }
      }
    </tabs.Tabs>
  </header>
  <tabs.Panel id="scope" class="stack overview">
    <Figures book={@book}/>
    <div class="columns">
      <ParcelsToChase book={@book} dialogs={@dialogs}/>
      <div class="stack overview">
        if not @follow_ups.is_empty() { <FollowUps rows={@follow_ups}/> }
        <ReadyList jewelers={@book.ready} on.lend={@lending_to = value}/>
      </div>
    </div>
  </tabs.Panel>
  if @lending_to is some(jeweler) {
    <LendDialog chosen={jeweler} today={@book.today} on.close={@lending_to = none}/>
  }
  <ParcelDialogs dialogs={@dialogs} today={@book.today}/>
}

view Figures(book: Overview) {
  <dl class="stats">
    <Figure label="Out on approval" total={book.out}/>
    <Figure label="Overdue" total={total_of(book.overdue)} is_urgent={not book.overdue.is_empty()}/>
    <Figure label="Due within a week" total={total_of(book.due_this_week)}/>
    <Figure label="Bought this month" total={book.bought_this_month}/>
  </dl>
}

fn total_of(parcels: [ParcelRow]) -> Total {
  Total { value: parcels.sum(parcel => parcel.still_out), parcel_count: parcels.size }
}

view Figure(label: Str, total: Total, is_urgent: Bool = false) {
  <div>
    <dt>{label}</dt>
    <dd class.danger={is_urgent}>{rupees(total.value)}</dd>
    <dd>{total.parcel_count.with_noun("parcel", "parcels")}</dd>
  </div>
}

view ParcelsToChase(book: Overview, dialogs: parcel_dialogs) {
  <div class="stack overview">
    <section id="overdue">
      <h2>"Overdue"</h2>
      <ParcelList
        parcels={book.overdue}
        dialogs={dialogs}
        title={WhomToCall}
        empty="Nobody is overdue."
      />
    </section>
    <section id="due-soon">
      <h2>"Due within a week"</h2>
      <ParcelList
        parcels={book.due_this_week}
        dialogs={dialogs}
        title={WhomToCall}
        empty="Nothing falls due in the next seven days."
      />
    </section>
  </div>
}

view WhomToCall(parcel: ParcelRow) {
  <a class="name" href="/jewelers/{parcel.jeweler_id}">{parcel.jeweler}</a>
  <small class="city">{parcel.city}</small>
  if not parcel.phone.is_blank() {
    <small class="phones"><PhoneLinks phone={parcel.phone}/></small>
  }
}

const ready_shown_at_first = 15

view ReadyList(jewelers: [JewelerRow], on.lend: JewelerRow) {
  var is_whole = false

  <section id="ready">
    <h2>"Ready for a larger parcel"</h2>
    if jewelers.is_empty() {
      <div class="empty">
        <p>"A jeweler is listed here once they've settled on time with a purchase."</p>
        <a href="/jewelers">"Open the book of jewelers"</a>
      </div>
    }
    <ul class="list entries">
      for i, jeweler in jewelers if @is_whole or i < ready_shown_at_first {
        <ReadyRow jeweler={jeweler} on.lend={on.lend(jeweler)}/>
      }
    </ul>
    if not @is_whole and jewelers.size > ready_shown_at_first {
      <button class="link" on.click={@is_whole = true}>"Show all {jewelers.size}"</button>
    }
  </section>
}

view ReadyRow(jeweler: JewelerRow, on.lend) {
  <li>
    <div>
      <a class="name" href="/jewelers/{jeweler.id}">{jeweler.details.name}</a>
      <small class="city" id="city-of-{jeweler.id}">{jeweler.details.city}</small>
      <small><RungMark jeweler={jeweler}/></small>
    </div>
    <div class="amount">
      <strong class="number success">"Up to {rupees(jeweler.room)}"</strong>
      if jeweler.latest_value is some(value) { <small>"Last had {rupees(value)}"</small> }
    </div>
    <div class="action">
      <button
        class="small"
        aria-label="Lend to {jeweler.details.name}"
        aria-describedby="city-of-{jeweler.id}"
        on.click={on.lend()}
      >
        "Lend"
      </button>
    </div>
  </li>
}
