// A parcel's page, and the memo on it.
import test_tabs { css }
import server/scenarios { wait }
import ./main { play }
import ./parcel_row { Stage }
import ./parcels
import ./testing/books { fill_book, lend_to_shah, settle_across_two_months }
import ./testing/requests { record_part, void_parcel }
import ./testing/screens { begin_correcting, memo_values, trail_lines }
import ./testing/team { signed_in }

with scenarios, test_tabs

test "a parcel's page has its memo, and every correction in order" {
  play(() => {
    tab = fill_book().meera.open_tab("/parcels/9")
    expect memo_values(tab) == [
      "Bhima Gold House",
      "Kochi",
      "Rounds",
      "₹40,000",
      "1 Mar 2027, by Asha",
      "3 Mar 2027",
      "₹8,000",
      "₹32,000",
    ]
    expect tab.is_visible("1 day late")

    begin_correcting(tab, "Reopen the settlement", "Wrong parcel")
    tab.click("Reopen the settlement")
    begin_correcting(tab, "Move the due date", "Holi")
    tab.type("New due date", "2027-03-02")
    tab.click("Move the due date")
    expect tab.is_visible("That due date has already passed.")
    tab.type("New due date", "2027-03-24")
    tab.click("Move the due date")
    begin_correcting(tab, "Void this parcel", "Entered twice")
    tab.click("Void this parcel")
    expect trail_lines(tab) == [
      "Lent ₹40,000 Asha · 1 Mar 2027",
      "Settled on 4 Mar 2027: ₹8,000 bought, ₹32,000 returned Asha · 4 Mar 2027",
      "Settlement reopened Meera · 4 Mar 2027 · “Wrong parcel”",
      "Due date moved from 3 Mar 2027 to 24 Mar 2027 Meera · 4 Mar 2027 · “Holi”",
      "Voided Meera · 4 Mar 2027 · “Entered twice”",
    ]
  })
}

test "another rep can read a parcel, but is offered nothing to do to it" {
  play(() => {
    tab = fill_book().vikram.open_tab("/parcels/7")
    expect tab.is_visible("2 days overdue")
    expect not tab.is_visible("Correct") and not tab.is_visible("Settle #7")
    tab.visit("/parcels/99")
    expect tab.is_visible("There's no such parcel.")
  })
}

test "a voided parcel's memo says so" {
  play(() => {
    meera = fill_book().meera
    void_parcel(meera, 5)
    expect meera.open_tab("/parcels/5").has_text(css(".memo"), "voided")
  })
}

test "a memo lends stones, and can be signed, just while its parcel is out" {
  play(() => {
    meera = fill_book().meera
    void_parcel(meera, 5)
    parcels = List.filled_by(10, i => meera.send(Server.parcels.one(i + 1)).parcel)
    for stage in Stage.all {
      parcel = parcels.first_where(it => it.stage == stage) else panic("the book has every stage")
      tab = meera.open_tab("/parcels/{parcel.number}")
      is_out = stage is :out | :overdue
      expect tab.has_text(css(".memo"), "These stones are lent") == is_out
      expect (tab.count(css(".memo:has(.signatures)")) == 1) == is_out
    }
  })
}

test "a memo with a part says what's still out, and can be signed again" {
  play(() => {
    asha = lend_to_shah(100_000, due: 15).0.asha
    wait(48h)
    record_part(asha, 1, 20_000, 70_000, "All but the two pears")
    tab = asha.open_tab("/parcels/1")
    expect tab.texts(css(".memo :is(dt, dd)"))[12..]
      == ["Bought", "₹20,000", "Returned", "₹70,000", "Still out", "₹10,000"]
    expect tab.texts(css(".memo li"))
      == ["Part 1, 3 Mar 2027 ₹20,000 bought, ₹70,000 returned All but the two pears"]
    expect tab.count(css(".memo:has(.signatures)")) == 1 and tab.is_visible("Print")
  })
}

test "the memo has the parts by day, and the trail has them as they were recorded" {
  play(() => {
    settle_across_two_months()
    tab = signed_in("Asha").open_tab("/parcels/1")
    expect tab.texts(css(".memo li small"))
      == ["Part 3, 30 Mar 2027", "Part 1, 31 Mar 2027", "Part 2, 2 Apr 2027"]
    expect memo_values(tab)[6..] == ["₹60,000", "₹30,000"]
    expect trail_lines(tab) == [
      "Lent ₹90,000 Asha · 1 Mar 2027",
      "Part 1, 31 Mar 2027: ₹30,000 bought, ₹0 returned Asha · 31 Mar 2027",
      "Part 2, 2 Apr 2027: ₹10,000 bought, ₹0 returned Asha · 2 Apr 2027",
      "Part 3, 30 Mar 2027: ₹5,000 bought, ₹0 returned Meera · 2 Apr 2027",
      "Settled on 2 Apr 2027: ₹15,000 bought, ₹30,000 returned Asha · 2 Apr 2027",
    ]
  })
}
