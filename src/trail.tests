import test_tabs { css }
import server/scenarios { move_clock, wait }
import ./corrections
import ./main { play }
import ./overview
import ./parcel_row { Stage }
import ./parcels
import ./testing/books { fill_book, lend_to_shah, pass_ovals_to_mehta, settle_across_two_months }
import ./testing/records { march }
import ./testing/requests {
  add_jeweler, as_it_is, correct_bought, find_jeweler, lend_parcel, move_due_date, pass_on,
  record_part, reopen_parcel, rung_held_bought, settle_parcel, void_parcel,
}
import ./testing/screens { begin_correcting, memo_values, trail_lines }
import ./testing/team { new_team, signed_in }

with scenarios, test_tabs

test "a parcel's page has its memo, and every correction in order" {
  play(() => {
    tab = fill_book().meera.open_tab("/parcels/9")
    expect memo_values(tab) == [
      "Bhima Gold House",
      "Kochi",
      "Rounds",
      "₹40,000",
      "1 Mar 2027, by Asha",
      "3 Mar 2027",
      "₹8,000",
      "₹32,000",
    ]
    expect tab.is_visible("1 day late")

    begin_correcting(tab, "Reopen the settlement", "Wrong parcel")
    tab.click("Reopen the settlement")
    begin_correcting(tab, "Move the due date", "Holi")
    tab.type("New due date", "2027-03-02")
    tab.click("Move the due date")
    expect tab.is_visible("That due date has already passed.")
    tab.type("New due date", "2027-03-24")
    tab.click("Move the due date")
    begin_correcting(tab, "Void this parcel", "Entered twice")
    tab.click("Void this parcel")
    expect trail_lines(tab) == [
      "Lent ₹40,000 Asha · 1 Mar 2027",
      "Settled on 4 Mar 2027: ₹8,000 bought, ₹32,000 returned Asha · 4 Mar 2027",
      "Settlement reopened Meera · 4 Mar 2027 · “Wrong parcel”",
      "Due date moved from 3 Mar 2027 to 24 Mar 2027 Meera · 4 Mar 2027 · “Holi”",
      "Voided Meera · 4 Mar 2027 · “Entered twice”",
    ]
  })
}

test "a settlement that a manager backdates is in their name, with the day that they recorded it" {
  play(() => {
    team = fill_book()
    _ = settle_parcel(team.meera, 7, 500, day: 2)
    expect trail_lines(team.asha.open_tab("/parcels/7")) == [
      "Lent ₹70,000 Asha · 1 Mar 2027",
      "Settled on 2 Mar 2027: ₹500 bought, ₹69,500 returned Meera · 4 Mar 2027",
    ]
  })
}

test "another rep can read a parcel, but is offered nothing to do to it" {
  play(() => {
    tab = fill_book().vikram.open_tab("/parcels/7")
    expect tab.is_visible("2 days overdue")
    expect not tab.is_visible("Correct") and not tab.is_visible("Settle #7")
    tab.visit("/parcels/99")
    expect tab.is_visible("There's no such parcel.")
  })
}

test "a rep is stopped once if the due date moves while they're settling" {
  play(() => {
    team = fill_book()
    tab = team.asha.open_tab("/parcels/7")
    tab.click("Settle #7")
    tab.click("Bought it all")
    team.meera.send(Server.corrections.move_due(as_it_is(team.meera, 7), march(9), "Holi"))
    tab.click("Record the settlement")
    expect tab.has_text(css("body"), "changed since")
    tab.click("Record the settlement")
    expect tab.is_visible("Bought on time")
    expect trail_lines(tab).last()
      == "Settled on 4 Mar 2027: ₹70,000 bought, ₹0 returned Asha · 4 Mar 2027"
  })
}

test "a voided parcel's memo says so" {
  play(() => {
    meera = fill_book().meera
    void_parcel(meera, 5)
    expect meera.open_tab("/parcels/5").has_text(css(".memo"), "voided")
  })
}

test "a memo lends stones, and can be signed, just while its parcel is out" {
  play(() => {
    meera = fill_book().meera
    void_parcel(meera, 5)
    parcels = List.filled_by(10, i => meera.send(Server.parcels.one(i + 1)).parcel)
    for stage in Stage.all {
      parcel = parcels.first_where(it => it.stage == stage) else panic("the book has every stage")
      tab = meera.open_tab("/parcels/{parcel.number}")
      is_out = stage is :out | :overdue
      expect tab.has_text(css(".memo"), "These stones are lent") == is_out
      expect (tab.count(css(".memo:has(.signatures)")) == 1) == is_out
    }
  })
}

test "a manager mends a typo a month later, and the trail keeps all that the settlement has said" {
  play(() => {
    asha = new_team().asha
    shah = add_jeweler(asha, "Shah")
    _ = settle_parcel(asha, lend_parcel(asha, shah, 50_000), 10_000)
    expect settle_parcel(asha, lend_parcel(asha, shah, 200_000, due: 2), 12_000).rung == 3
    wait(24h * 32)

    meera = signed_in("Meera")
    tab = meera.open_tab("/parcels/2")
    begin_correcting(tab, "Correct the amounts", "Left out a zero")
    expect tab.is_visible("The book has ₹12,000 bought, ₹1,88,000 returned.")
    tab.type("Bought (₹)", "1,20,000")
    tab.click("Correct the amounts")
    expect memo_values(tab)[6..] == ["₹1,20,000", "₹80,000"]
    expect rung_held_bought(meera, "Shah") == (3, 0, 130_000)
    expect meera.send(Server.overview.get(:everyone)).bought_this_month.value == 0

    for (bought, rung) in [(0, 2), (1, 3)] {
      correct_bought(meera, 2, bought)
      expect find_jeweler(meera, "Shah").rung == rung
    }

    trail: List<Text> = [
      "Lent ₹2,00,000 Asha · 1 Mar 2027",
      "Settled on 1 Mar 2027: ₹12,000 bought, ₹1,88,000 returned Asha · 1 Mar 2027",
      "Amounts corrected from ₹12,000 bought, ₹1,88,000 returned to ₹1,20,000 bought, ₹80,000 returned Meera · 2 Apr 2027 · “Left out a zero”",
      "Amounts corrected from ₹1,20,000 bought, ₹80,000 returned to ₹0 bought, ₹2,00,000 returned Meera · 2 Apr 2027 · “A typo”",
      "Amounts corrected from ₹0 bought, ₹2,00,000 returned to ₹1 bought, ₹1,99,999 returned Meera · 2 Apr 2027 · “A typo”",
    ]
    tab.reload()
    expect trail_lines(tab) == trail
    begin_correcting(tab, "Reopen the settlement", "Wrong parcel")
    tab.click("Reopen the settlement")
    expect trail_lines(tab) == trail + ["Settlement reopened Meera · 2 Apr 2027 · “Wrong parcel”"]
  })
}

test "a settlement that follows a corrected and reopened one has its own place in the trail" {
  play(() => {
    meera = fill_book().meera
    correct_bought(meera, 9, 9_000)
    reopen_parcel(meera, 9)
    _ = settle_parcel(meera, 9, 7_000, day: 3)
    correct_bought(meera, 9, 0)
    expect meera.send(Server.trail.of_parcel(9)).map(entry => entry.deed) == [
      :settled(march(4), 8_000, 32_000),
      :amounts_corrected(
        Amounts { bought: 8_000, returned: 32_000 },
        Amounts { bought: 9_000, returned: 31_000 },
      ),
      :reopened,
      :settled(march(3), 7_000, 33_000),
      :amounts_corrected(
        Amounts { bought: 7_000, returned: 33_000 },
        Amounts { bought: 0, returned: 40_000 },
      ),
    ]
  })
}

test "the dialog for correcting amounts says what's wrong with them" {
  (bought, reason, message) = each(
    ("8000", "A typo", "Those are already its amounts."),
    ("9000", " ", "Give a reason"),
    ("-1", "A typo", "This isn't valid."),
  )
  play(() => {
    tab = fill_book().meera.open_tab("/parcels/9")
    begin_correcting(tab, "Correct the amounts", reason)
    tab.type("Bought (₹)", bought)
    tab.click("Correct the amounts")
    expect tab.has_text(css("dialog"), message)
  })
}

test "a manager who leaves a space for an amount is asked for it" {
  play(() => {
    tab = fill_book().meera.open_tab("/parcels/9")
    begin_correcting(tab, "Correct the amounts", "A typo")
    tab.type("Bought (₹)", "9000")
    tab.type("Returned (₹)", " ")
    tab.click("Correct the amounts")
    expect tab.has_text(css("dialog"), "Enter both amounts.")
  })
}

test "either dialog answers an amount that isn't one, and saves nothing" {
  (is_correcting, typed) = (each(false, true), each("", " ", "half", "1.5", "-1"))
  play(() => {
    meera = fill_book().meera
    number = if is_correcting { 9 } else { 10 }
    (tab, seen) = (meera.open_tab("/parcels/{number}"), as_it_is(meera, number))
    if is_correcting {
      begin_correcting(tab, "Correct the amounts", "A typo")
    } else {
      tab.click("Settle #10")
    }

    tab.type("Bought (₹)", typed)
    tab.type("Returned (₹)", "40000")
    before = tab.texts(css("dialog"))
    tab.click(if is_correcting { "Correct the amounts" } else { "Record the settlement" })

    // A browser's own message isn't part of the page, but it puts the focus back in the field.
    expect tab.texts(css("dialog")) != before or tab.is_focused("Bought (₹)")
    expect as_it_is(meera, number).value == seen.value
  })
}

test "the dialog for reopening says what it's for, and points to correcting the amounts" {
  play(() => {
    tab = fill_book().meera.open_tab("/parcels/9")
    begin_correcting(tab, "Reopen the settlement")
    for advice in [
      "didn't happen or has the wrong day",
      "counts as new",
      "use “Correct the amounts”",
    ] {
      expect tab.has_text(css("dialog"), advice)
    }
  })
}

test "a memo with a part says what's still out, and can be signed again" {
  play(() => {
    asha = lend_to_shah(100_000, due: 15).0.asha
    wait(48h)
    record_part(asha, 1, 20_000, 70_000, "All but the two pears")
    tab = asha.open_tab("/parcels/1")
    expect tab.texts(css(".memo :is(dt, dd)"))[12..]
      == ["Bought", "₹20,000", "Returned", "₹70,000", "Still out", "₹10,000"]
    expect tab.texts(css(".memo li"))
      == ["Part 1, 3 Mar 2027 ₹20,000 bought, ₹70,000 returned All but the two pears"]
    expect tab.count(css(".memo:has(.signatures)")) == 1 and tab.is_visible("Print")
  })
}

test "the memo has the parts by day, and the trail has them as they were recorded" {
  play(() => {
    settle_across_two_months()
    tab = signed_in("Asha").open_tab("/parcels/1")
    expect tab.texts(css(".memo li small"))
      == ["Part 3, 30 Mar 2027", "Part 1, 31 Mar 2027", "Part 2, 2 Apr 2027"]
    expect memo_values(tab)[6..] == ["₹60,000", "₹30,000"]
    expect trail_lines(tab) == [
      "Lent ₹90,000 Asha · 1 Mar 2027",
      "Part 1, 31 Mar 2027: ₹30,000 bought, ₹0 returned Asha · 31 Mar 2027",
      "Part 2, 2 Apr 2027: ₹10,000 bought, ₹0 returned Asha · 2 Apr 2027",
      "Part 3, 30 Mar 2027: ₹5,000 bought, ₹0 returned Meera · 2 Apr 2027",
      "Settled on 2 Apr 2027: ₹15,000 bought, ₹30,000 returned Asha · 2 Apr 2027",
    ]
  })
}

test "parts keep their places among the corrections, even if the clock keeps going back" {
  play(() => {
    meera = lend_to_shah(900, due: 10).0.meera
    for step in 0..8 {
      match step {
        1 => move_due_date(meera, 1, 20)
        4 | 7 => _ = settle_parcel(meera, 1, 0)
        5 => reopen_parcel(meera, 1)
        else => record_part(meera, 1, 0, 10)
      }

      move_clock(-10m)
    }

    expect trail_lines(meera.open_tab("/parcels/1"))[1..].map(line => Text(line.first_bytes(7)))
      == ["Part 1,", "Due dat", "Part 2,", "Part 3,", "Settled", "Settlem", "Part 4,", "Settled"]
  })
}

test "a parcel that was passed on links to the last in its trail, and its memo keeps quiet" {
  play(() => {
    (team, shops) = pass_ovals_to_mehta()
    wait(48h)
    record_part(team.asha, 2, 10_000, 15_000)
    tab = team.vikram.open_tab("/parcels/2")
    expect not tab.has_text(css(".memo"), each("Shah", "#1", "Pune", "assed"))
    _ = pass_on(team.meera, 2, 0, 25_000, shops.kothari)
    tab.visit("/parcels/3")
    expect memo_values(tab)
      == ["Kothari", "Jaipur", "Five ovals", "₹25,000", "5 Mar 2027, by Meera", "17 Mar 2027"]
    expect trail_lines(tab)
      == ["Lent ₹25,000 Meera · 5 Mar 2027", "Passed on from #2 Meera · 5 Mar 2027"]
    tab.click("#2")
    expect trail_lines(tab) == [
      "Lent ₹50,000 Asha · 3 Mar 2027",
      "Passed on from #1 Asha · 3 Mar 2027",
      "Part 1, 5 Mar 2027: ₹10,000 bought, ₹15,000 returned Asha · 5 Mar 2027",
      "Settled on 5 Mar 2027: ₹0 bought, ₹25,000 returned Meera · 5 Mar 2027",
    ]
    tab.click("#1")
    expect tab.address() == "/parcels/1" and tab.count(css("main ol a")) == 0
  })
}
