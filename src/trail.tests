import test_tabs { BrowserTab, css }
import server/scenarios
import ./main { play }
import ./parcel_row { Stage }
import ./parcels { as_it_is, settle_parcel }
import ./sample_book { fill_book }
import ./standing { march }
import ./corrections { void_parcel }

with scenarios, test_tabs

fn correct(tab: BrowserTab, title: Str, reason: Str, due: Str? = none) {
  tab.click("Correct")
  tab.click("{title}…")
  if due is some(day) { tab.type("New due date", day) }
  tab.type("Reason", reason)
  tab.click(title)
}

test "a parcel's page has its memo, and every correction in order" {
  play(() => {
    tab = fill_book().meera.open_tab("/parcels/9")
    expect tab.texts(css(".memo dd"))
      == ["Bhima Gold House", "Rounds", "₹40,000", "1 Mar 2027, by Asha", "3 Mar 2027"]
    expect tab.is_visible("1 day late")

    correct(tab, "Reopen the settlement", "Wrong parcel")
    correct(tab, "Move the due date", "Holi", due: "2027-03-02")
    expect tab.is_visible("That due date has already passed.")
    tab.type("New due date", "2027-03-24")
    tab.click("Move the due date")
    correct(tab, "Void this parcel", "Entered twice")
    expect tab.texts(css("main ol li")) == [
      "Lent ₹40,000 Asha · 1 Mar 2027",
      "Settled on 4 Mar 2027: ₹8,000 bought, ₹32,000 returned Asha · 4 Mar 2027",
      "Settlement reopened Meera · 4 Mar 2027 · “Wrong parcel”",
      "Due date moved from 3 Mar 2027 to 24 Mar 2027 Meera · 4 Mar 2027 · “Holi”",
      "Voided Meera · 4 Mar 2027 · “Entered twice”",
    ]
  })
}

test "a settlement that a manager backdates is in their name, with the day that they recorded it" {
  play(() => {
    team = fill_book()
    _ = settle_parcel(team.meera, 7, 500, day: 2)
    expect team.asha.open_tab("/parcels/7").texts(css("main ol li")) == [
      "Lent ₹70,000 Asha · 1 Mar 2027",
      "Settled on 2 Mar 2027: ₹500 bought, ₹69,500 returned Meera · 4 Mar 2027",
    ]
  })
}

test "another rep can read a parcel, but is offered nothing to do to it" {
  play(() => {
    tab = fill_book().vikram.open_tab("/parcels/7")
    expect tab.is_visible("2 days overdue")
    expect not tab.is_visible("Correct") and not tab.is_visible("Settle #7")
    tab.visit("/parcels/99")
    expect tab.is_visible("There's no such parcel.")
  })
}

test "a rep is stopped once if the due date moves while they're settling" {
  play(() => {
    team = fill_book()
    tab = team.asha.open_tab("/parcels/7")
    tab.click("Settle #7")
    tab.click("Bought it all")
    team.meera.send(Server.corrections.move_due(as_it_is(team.meera, 7), march(9), "Holi"))
    tab.click("Record the settlement")
    expect tab.has_text(css("body"), "changed since")
    tab.click("Record the settlement")
    expect tab.is_visible("Bought on time")
    expect tab.texts(css("main ol li")).last()
      == "Settled on 4 Mar 2027: ₹70,000 bought, ₹0 returned Asha · 4 Mar 2027"
  })
}

test "a voided parcel's memo says so" {
  play(() => {
    meera = fill_book().meera
    void_parcel(meera, 5)
    expect meera.open_tab("/parcels/5").has_text(css(".memo"), "voided")
  })
}

test "a memo lends stones, and can be signed, just while its parcel is out" {
  play(() => {
    meera = fill_book().meera
    void_parcel(meera, 5)
    parcels = List.filled_by(10, i => meera.send(Server.parcels.one(i + 1)))
    for stage in Stage.all {
      parcel = parcels.first_where(it => it.stage == stage) else panic("the book has every stage")
      tab = meera.open_tab("/parcels/{parcel.number}")
      is_out = stage is :out | :overdue
      expect tab.has_text(css(".memo"), "These stones are lent") == is_out
      expect (tab.count(css(".memo:has(.signatures)")) == 1) == is_out
    }
  })
}
