// A parcel's Correct menu, and its dialogs.
import test_tabs { BrowserTab, css }
import server/scenarios { TestClient, wait }
import ./main { play }
import ./testing/books { fill_book, lend_to_shah }
import ./testing/requests {
  lend_parcel, move_due_date, record_part, reopen_parcel, rung_held_bought, settle_parcel,
  strike_out_part, whole_book,
}
import ./testing/screens { begin_correcting, choose_part, trail_lines }
import ./testing/team { Team }

with scenarios, test_tabs

fn menu_items(client: TestClient) -> List<Text> {
  tab = client.open_tab("/parcels/1")
  if tab.is_visible("Correct") { tab.click("Correct") }
  items = tab.texts(css("[role=menuitem]"))
  tab.close()
  items
}

// Which amounts the dialog is correcting, and what it says that the book has.
fn being_corrected(tab: BrowserTab) -> List<Text> {
  tab.texts(css("dialog option:checked, dialog form > p:not(.form-error)"))
}

test "the menu offers each person just the corrections that they may make" {
  play(() => {
    Team { asha, meera, .. } = lend_to_shah(60_000, due: 10).0
    expect menu_items(asha) == ["Void this parcel…"]
    expect menu_items(meera) == ["Move the due date…", "Void this parcel…"]
    record_part(asha, 1, 4_000, 6_000)
    expect not asha.open_tab("/parcels/1").is_visible("Correct")
    expect menu_items(meera) == ["Move the due date…", "Correct the amounts…", "Strike out a part…"]
  })
}

test "correcting the amounts opens on the only part, on no choice, or on the settlement" {
  play(() => {
    Team { asha, meera, .. } = lend_to_shah(60_000, due: 10).0
    record_part(asha, 1, 4_000, 6_000)
    tab = meera.open_tab("/parcels/1")
    begin_correcting(tab, "Correct the amounts")
    expect being_corrected(tab) == [
      "Part 1, 1 Mar 2027: ₹4,000 bought, ₹6,000 returned",
      "The book has ₹4,000 bought, ₹6,000 returned.",
    ]

    tab.click("Cancel")
    record_part(asha, 1, 0, 20_000)
    wait(5s)
    begin_correcting(tab, "Correct the amounts")
    expect being_corrected(tab) == ["Choose a part"]

    tab.click("Cancel")
    _ = settle_parcel(asha, 1, 5_000)
    wait(5s)
    begin_correcting(tab, "Correct the amounts")
    expect being_corrected(tab)
      == ["The settlement", "The book has ₹5,000 bought, ₹25,000 returned."]
  })
}

test "a dialog with no part picked follows the settlement as that comes and goes" {
  play(() => {
    meera = lend_to_shah(900, due: 10).0.meera
    for returned in [100, 200] { record_part(meera, 1, 0, returned) }
    tab = meera.open_tab("/parcels/1")
    begin_correcting(tab, "Correct the amounts")
    tab.type("Bought (₹)", "70")
    _ = settle_parcel(meera, 1, 50)
    wait(5s)
    expect being_corrected(tab) == ["The settlement", "The book has ₹50 bought, ₹550 returned."]
    reopen_parcel(meera, 1)
    wait(5s)
    expect being_corrected(tab) == ["Choose a part"] and tab.value("Returned (₹)") == "530"

    for part in [1, 2] { strike_out_part(meera, 1, part) }
    wait(5s)
    for answer in ["changed since", "That parcel isn't settled."] {
      tab.click("Correct the amounts")
      expect tab.has_text(css("dialog"), answer)
    }
  })
}

test "a correction is stopped once by a change that came even before its dialog was opened" {
  play(() => {
    meera = lend_to_shah(900, due: 10).0.meera
    tab = meera.open_tab("/parcels/1")
    move_due_date(meera, 1, 20)
    wait(5s)
    begin_correcting(tab, "Void this parcel")
    tab.click("Void this parcel")
    expect tab.has_text(css("dialog"), "changed since")
    tab.click("Void this parcel")
    expect whole_book(meera) == ["Shah 900 voided"] and tab.count(css("dialog")) == 0
  })
}

test "the dialog for correcting amounts says what's wrong with them" {
  (bought, reason, message) = each(
    ("8000", "A typo", "Those are already its amounts."),
    ("9000", " ", "Give a reason"),
    ("-1", "A typo", "This isn't valid."),
  )
  play(() => {
    tab = fill_book().meera.open_tab("/parcels/9")
    begin_correcting(tab, "Correct the amounts", reason)
    tab.type("Bought (₹)", bought)
    tab.click("Correct the amounts")
    expect tab.has_text(css("dialog"), message)
  })
}

test "a manager who leaves a space for an amount is asked for it" {
  play(() => {
    tab = fill_book().meera.open_tab("/parcels/9")
    begin_correcting(tab, "Correct the amounts", "A typo")
    tab.type("Bought (₹)", "9000")
    tab.type("Returned (₹)", " ")
    tab.click("Correct the amounts")
    expect tab.has_text(css("dialog"), "Enter both amounts.")
  })
}

test "the dialog for reopening says what it's for, and points to correcting the amounts" {
  play(() => {
    tab = fill_book().meera.open_tab("/parcels/9")
    begin_correcting(tab, "Reopen the settlement")
    for advice in [
      "didn't happen or has the wrong day",
      "counts as new",
      "use “Correct the amounts”",
    ] {
      expect tab.has_text(css("dialog"), advice)
    }
  })
}

test "a manager corrects a settled parcel's part, reopens the parcel and strikes the part out" {
  play(() => {
    (team, shah) = lend_to_shah(100_000, due: 15)
    wait(48h)
    record_part(team.asha, 1, 20_000, 70_000, "All but the two pears")
    _ = lend_parcel(team.vikram, shah, 90_000, due: 20)
    wait(24h * 12)
    _ = settle_parcel(team.asha, 1, 0, day: 15)

    tab = team.meera.open_tab("/parcels/1")
    tab.click("Correct")
    expect tab.texts(css("[role=menuitem]")) == ["Correct the amounts…", "Reopen the settlement…"]
    tab.press("escape")
    begin_correcting(tab, "Correct the amounts")
    choose_part(tab, "1")
    tab.click("Returned it all")
    tab.click("Correct the amounts")
    expect rung_held_bought(team.meera, "Shah") == (1, 90_000, 0)

    begin_correcting(tab, "Correct the amounts")
    choose_part(tab, "1")
    tab.type("Bought (₹)", "5000")
    tab.type("Returned (₹)", "80000")
    tab.click("Correct the amounts")
    expect tab.has_text(css("dialog"), "come to ₹85,000, but the part is worth ₹90,000.")
    tab.type("Returned (₹)", "85000")
    tab.click("Correct the amounts")
    expect rung_held_bought(team.meera, "Shah") == (2, 90_000, 5_000)

    for (title, expected) in [
      ("Reopen the settlement", (1, 100_000, 5_000)),
      ("Strike out a part", (1, 190_000, 0)),
    ] {
      begin_correcting(tab, title)
      tab.click(title)
      expect rung_held_bought(team.meera, "Shah") == expected
    }

    expect tab.count(css(".memo li")) == 0 and not tab.has_text(css(".memo"), "Bought")
    expect trail_lines(tab) == [
      "Lent ₹1,00,000 Asha · 1 Mar 2027",
      "Part 1, 3 Mar 2027: ₹20,000 bought, ₹70,000 returned, “All but the two pears” Asha · 3 Mar 2027",
      "Settled on 15 Mar 2027: ₹0 bought, ₹10,000 returned Asha · 15 Mar 2027",
      "Part 1 corrected from ₹20,000 bought, ₹70,000 returned to ₹0 bought, ₹90,000 returned Meera · 15 Mar 2027 · “A slip”",
      "Part 1 corrected from ₹0 bought, ₹90,000 returned to ₹5,000 bought, ₹85,000 returned Meera · 15 Mar 2027 · “A slip”",
      "Settlement reopened Meera · 15 Mar 2027 · “A slip”",
      "Part 1 struck out, so ₹90,000 is out again Meera · 15 Mar 2027 · “A slip”",
    ]
    tab.click("Shah")
    expect tab.is_visible("Over limit")
  })
}

test "correcting a settlement that follows a part starts from the settlement's own amounts" {
  play(() => {
    meera = lend_to_shah(900, due: 10).0.meera
    record_part(meera, 1, 100, 200)
    _ = settle_parcel(meera, 1, 50)
    tab = meera.open_tab("/parcels/1")
    begin_correcting(tab, "Correct the amounts")
    choose_part(tab, "1")
    expect tab.is_visible("The book has ₹100 bought, ₹200 returned.")
    choose_part(tab, "The settlement")
    expect tab.is_visible("The book has ₹50 bought, ₹550 returned.")
    tab.click("Bought it all")
    tab.click("Correct the amounts")
    expect rung_held_bought(meera, "Shah") == (2, 0, 700)
  })
}

test "a manager never strikes out a part that they didn't choose, and a rep isn't offered to" {
  play(() => {
    (team, _) = lend_to_shah(900, due: 10)
    for returned in [100, 200] { record_part(team.asha, 1, 0, returned) }
    expect not team.asha.open_tab("/parcels/1").is_visible("Correct")
    tab = team.meera.open_tab("/parcels/1")
    begin_correcting(tab, "Strike out a part")
    tab.click("Strike out a part")
    expect rung_held_bought(team.asha, "Shah").1 == 600

    choose_part(tab, "1")
    strike_out_part(team.meera, 1, 1)
    wait(5s)
    for answer in ["changed since", "That part has been struck out"] {
      tab.click("Strike out a part")
      expect tab.has_text(css("dialog"), answer) and rung_held_bought(team.asha, "Shah").1 == 700
    }
  })
}
