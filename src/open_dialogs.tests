// The book changes while someone is typing in a dialog. The figures are those of `fill_book`.
import calls { Edit }
import test_tabs { BrowserTab, css }
import server/scenarios { TestClient, wait }
import ./corrections
import ./jewelers { Details }
import ./main { play }
import ./parcels
import ./people
import ./testing/books { add_three_shops, fill_book }
import ./testing/records { march }
import ./testing/requests {
  add_jeweler, as_it_is, correct_bought, find_jeweler, lend_parcel, move_due_date, reopen_parcel,
  settle_parcel, void_parcel,
}
import ./testing/screens {
  Screen, any_screen, memo_values, open_jeweler, open_screen, table_rows, trail_lines,
}
import ./testing/team { Team, invited, signed_in }

with scenarios, test_tabs

// Bhima's parcel 10 is due today.
fn begin_settling(client: TestClient, screen: Screen) -> BrowserTab {
  tab = open_screen(client, screen, 10)
  tab.click("Settle #10")
  tab.type("Bought (₹)", "777")
  tab.type("Settled on, if not today", "2027-03-03")
  tab
}

test "a settlement that's being typed outlasts its parcel's move to another list" {
  (screen, is_extended) = (any_screen(), each(false, true))
  play(() => {
    meera = fill_book().meera
    wait(9h + 28m)
    tab = begin_settling(meera, screen)
    if is_extended { move_due_date(meera, 10, 25) }
    wait(2m + 5s)
    expect tab.count(css("dialog")) == 1
    tab.click("Record the settlement")
    if is_extended {
      expect tab.has_text(css("dialog"), "changed since")
        and tab.has_text(css("dialog"), "due 25 Mar")
      tab.click("Record the settlement")
    }

    expect tab.count(css("dialog")) == 0 and meera.send(Server.parcels.one(10)).parcel.bought == 777
  })
}

test "a settlement that can no longer be recorded stays, and says why, until it's cancelled" {
  (screen, is_voided) = (any_screen(), each(false, true))
  play(() => {
    team = fill_book()
    tab = begin_settling(team.meera, screen)
    if is_voided {
      void_parcel(team.meera, 10)
    } else {
      _ = settle_parcel(team.vikram, 10, 5, day: 4)
    }

    wait(5s)
    expect tab.count(css("dialog")) == 1
    expect tab.has_text(
      css("dialog"),
      if is_voided { "has been voided" } else { "has already been settled" },
    )
    expect tab.value("Bought (₹)") == "777"
      and tab.value("Settled on, if not today") == "2027-03-03"
    expect tab.is_disabled("Record the settlement")
    tab.click("Cancel")
    expect tab.count(css("dialog")) == 0
  })
}

test "someone whose reply is lost isn't told that their own settlement stands in the way" {
  play(() => {
    tab = begin_settling(fill_book().meera, :today)
    tab.set_network(:lost_reply(each(1, 3)))
    tab.click("Record the settlement")
    for _ in 0..60 {
      expect not tab.has_text(css("body"), "already been settled")
      expect not tab.has_text(css("body"), "That's more than")
      wait(500ms)
    }

    expect tab.count(css("dialog")) == 0
  })
}

// The ways for Mehta to leave the ready list, and what a rep who then lends ₹20,000 is told.
table Departure   | answer: Str {
  filled          | "There's room for only ₹0."
  overdue         | "has an overdue parcel"
  reopened        | "There's room for only ₹10,000."
  purchase_undone | "is out with Mehta Jewels."
  crowded_out     | "is out with Mehta Jewels."
}

test "a parcel that's being typed outlasts each way of leaving the ready list" {
  departure = Departure.all[each(0..Departure.all.size)]
  play(() => {
    team = fill_book()
    mehta = find_jeweler(team.asha, "Mehta").id
    wait(9h + 28m)
    tab = team.asha.open_tab("/")
    tab.click("Lend to Mehta Jewels")
    tab.type("Stones", "Six ovals")
    tab.type("Value (₹)", "20000")
    match departure {
      :filled => _ = lend_parcel(team.vikram, mehta, 250_000)
      :overdue => _ = lend_parcel(team.vikram, mehta, 100, due: 4)
      :reopened => reopen_parcel(team.meera, 6)
      :purchase_undone => correct_bought(team.meera, 6, 0)
      :crowded_out => {
        _ = lend_parcel(team.vikram, mehta, 100)
        for n in 1..=15 {
          number = lend_parcel(team.vikram, add_jeweler(team.vikram, "Shop {n}"), 100)
          _ = settle_parcel(team.vikram, number, 100, day: 4)
        }
      }
    }

    wait(2m + 5s)
    expect not tab.texts(css("#ready .name")).has("Mehta Jewels")
    expect tab.count(css("dialog")) == 1 and tab.value("Stones") == "Six ovals"
    expect tab.count(css("dialog .alert")) == if departure is :filled | :overdue { 1 } else { 0 }
    tab.click("Lend the parcel")
    is_lent = departure is :purchase_undone | :crowded_out
    expect tab.has_text(if is_lent { css("body") } else { css("dialog") }, departure.answer)
    expect tab.is_visible("Lend the parcel") != is_lent
  })
}

test "a rep is stopped once if the due date moves while they're settling" {
  play(() => {
    team = fill_book()
    tab = team.asha.open_tab("/parcels/7")
    tab.click("Settle #7")
    tab.click("Bought it all")
    team.meera.send(Server.corrections.move_due(as_it_is(team.meera, 7), march(9), "Holi"))
    tab.click("Record the settlement")
    expect tab.has_text(css("body"), "changed since")
    tab.click("Record the settlement")
    expect tab.is_visible("Bought on time")
    expect trail_lines(tab).last()
      == "Settled on 4 Mar 2027: ₹70,000 bought, ₹0 returned Asha · 4 Mar 2027"
  })
}

test "a manager who is made a rep keeps the date that she typed, and can clear it" {
  (button, day_field, accept) = each(
    ("Settle #1", "Settled on, if not today", "Record the settlement"),
    ("Record a part of #1", "Its day, if not today", "Record the part"),
  )
  play(() => {
    (meera, id) = invited("Meera", :manager)
    _ = lend_parcel(meera, add_jeweler(meera, "Shah"), 60_000)
    wait(24h)
    tab = meera.open_tab("/parcels/1")
    tab.click(button)
    tab.type("Bought (₹)", "10000")
    tab.type(day_field, "2027-03-01")
    signed_in("admin").send(Server.people.set_role(id, :rep))
    wait(5s)
    expect tab.value(day_field) == "2027-03-01"
    tab.click(accept)
    expect tab.has_text(
      css("dialog"),
      "Only a manager can date a settlement or a part before today.",
    )
    tab.type(day_field, "")
    tab.click(accept)
    expect trail_lines(tab)[1].contains("2 Mar 2027: ₹10,000 bought")
  })
}

test "Lend's dialog and each open screen follow a jeweler's city and room" {
  play(() => {
    (Team { asha, meera, .. }, shops) = add_three_shops()
    _ = lend_parcel(asha, shops.shah, 60_000, due: 5)
    (memo, today, parcels) =
      (asha.open_tab("/parcels/1"), asha.open_tab("/"), asha.open_tab("/parcels"))
    lending = open_jeweler(asha, "Shah")
    lending.click("Lend a parcel")
    lending.type("Stones", "Six ovals")

    was = find_jeweler(meera, "Shah").details
    _ = meera.send(Server.jewelers.update(shops.shah, Edit.of(was, Details {
      ..was,
      city: "Surat",
    })))

    _ = lend_parcel(meera, shops.shah, 40_000)
    wait(5s)
    expect memo_values(memo)[1] == "Surat" and today.texts(css("#due-soon .city")) == ["Surat"]
    expect table_rows(parcels).count(row => row.starts_with("Shah, Surat")) == 2
    expect lending.texts(css("dialog :is(h2, p)")) == [
      "Lend to Shah of Surat",
      "There's room for ₹0 of their ₹1,00,000 limit.",
      "They hold all that their limit allows.",
    ]
    expect lending.value("Stones") == "Six ovals"
  })
}
