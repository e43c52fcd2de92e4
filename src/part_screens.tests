// Settling a parcel in parts, through the page.
import test_tabs { BrowserTab, css }
import server/scenarios { wait }
import ./jewelers { Details }
import ./main { play }
import ./testing/books { lend_to_shah }
import ./testing/requests { lend_parcel, record_part, rung_held_bought, settle_parcel, void_parcel }
import ./testing/screens {
  any_screen, limit_held_room_bought, open_screen, table_rows, todays_totals,
}

with scenarios, test_tabs

fn fill_in_part(tab: BrowserTab, bought: Str, returned: Str, stones: Str = "") {
  tab.click("Record a part of #1")
  tab.type("Bought (₹)", bought)
  tab.type("Returned (₹)", returned)
  tab.type("Which stones (optional)", stones)
}

test "a rep records a part, and later settles just the rest" {
  play(() => {
    (team, shah) = lend_to_shah(100_000, due: 15)
    wait(48h)
    tab = team.asha.open_tab("/jewelers/{shah}")
    fill_in_part(tab, "20,000", "70000", "All but the two pears")
    tab.click("Record the part")
    expect tab.count(css("dialog")) == 0
    expect limit_held_room_bought(tab) == ["₹1,00,000", "₹10,000", "₹90,000", "₹20,000"]
    expect tab.texts(css("#out .number")) == ["₹10,000 of ₹1,00,000"]
    tab.visit("/")
    expect todays_totals(tab)
      == ["₹10,000 in 1 parcel", "₹0 in 0 parcels", "₹0 in 0 parcels", "₹20,000 in 1 parcel"]
    tab.close()
    _ = lend_parcel(team.vikram, shah, 90_000, due: 20)

    wait(24h * 12)
    later = team.asha.open_tab("/")
    later.click("Settle #1")
    expect later.has_text(css("dialog"), "₹10,000 of ₹1,00,000 still out")
    later.type("Bought (₹)", "20000")
    expect later.is_visible("That's more than is still out.")
    later.type("Returned (₹)", "80000")
    later.click("Record the settlement")
    expect later.has_text(css("dialog"), "but what's still out is worth ₹10,000.")
    later.type("Returned (₹)", "")
    later.type("Bought (₹)", "0")
    expect later.value("Returned (₹)") == "10000" and later.has_text(css("dialog"), "They climb")
    later.click("Record the settlement")
    expect later.texts(css("#ready li"))
      == ["Shah Jaipur Trial Up to ₹1,60,000 Last had ₹90,000 Lend"]
    later.visit("/jewelers/{shah}")
    expect table_rows(later) == [
      "#1 · Rounds | 15 Mar 2027 | Asha | ₹1,00,000 | ₹20,000 | ₹80,000 | Bought on time | Trial",
    ]
  })
}

test "a part that was all returned isn't forecast as a purchase" {
  play(() => {
    asha = lend_to_shah(900, due: 10).0.asha
    record_part(asha, 1, 0, 300)
    tab = asha.open_tab("/parcels/1")
    tab.click("Settle #1")
    tab.click("Returned it all")
    expect tab.value("Returned (₹)") == "600" and tab.has_text(css("dialog"), "They stay")
  })
}

test "in a part, a blank amount is ₹0, and one that isn't an amount saves nothing" {
  typed = each("", " ", "half", "1.5", "-1")
  play(() => {
    asha = lend_to_shah(900, due: 10).0.asha
    tab = asha.open_tab("/parcels/1")
    fill_in_part(tab, typed, "300")
    expect not tab.is_visible("Its day, if not today")
    tab.click("Record the part")
    expect (tab.count(css("dialog")), rung_held_bought(asha, "Shah").1)
      == if typed.is_blank() { (0, 600) } else { (1, 900) }
  })
}

test "the next part starts from an empty dialog" {
  is_reloaded = each(false, true)
  play(() => {
    tab = lend_to_shah(900, due: 10).0.asha.open_tab("/parcels/1")
    fill_in_part(tab, "100", "200", "The ovals")
    wait(5s)
    tab.click("Record the part")
    if is_reloaded { tab.reload() }
    tab.click("Record a part of #1")
    for field in ["Bought (₹)", "Returned (₹)", "Which stones (optional)"] {
      expect tab.value(field) == ""
    }

    tab.type("Returned (₹)", "50")
    tab.click("Record the part")
    expect tab.texts(css(".memo .value")) == ["₹550"]
  })
}

test "a part's dialog says what's wrong with it" {
  play(() => {
    tab = lend_to_shah(900, due: 10).0.meera.open_tab("/parcels/1")
    fill_in_part(tab, "", "")
    for (field, typed, answer) in [
      ("Bought (₹)", Text("0"), "at least ₹1"),
      ("Returned (₹)", "900", "use Settle instead"),
      ("Its day, if not today", "2027-03-02", "use Settle instead"),
      ("Returned (₹)", "899", "That day hasn't come yet."),
      ("Which stones (optional)", "x".repeat(201), "up to 200 characters"),
    ] {
      tab.type(field, typed)
      tab.click("Record the part")
      expect tab.has_text(css("dialog"), answer)
    }
  })
}

test "of two people who send a part at once, the slower keeps what they typed, and is told why" {
  play(() => {
    (team, _) = lend_to_shah(60_000, due: 10)
    (asha, meera) = (team.asha.open_tab("/parcels/1"), team.meera.open_tab("/parcels/1"))
    for tab in [asha, meera] { fill_in_part(tab, "", "20000", "The ovals") }
    meera.set_network(:late_request(2s))
    meera.click("Record the part")
    asha.click("Record the part")
    wait(10s)
    expect asha.count(css("dialog")) == 0 and rung_held_bought(team.asha, "Shah") == (1, 40_000, 0)
    expect meera.has_text(css("dialog"), "This parcel has changed")
      and meera.has_text(css("dialog"), "₹40,000 still out")
    expect meera.value("Returned (₹)") == "20000"
      and meera.value("Which stones (optional)") == "The ovals"
  })
}

test "a part is stopped once by a change that came while it was being typed" {
  play(() => {
    (team, _) = lend_to_shah(900, due: 10)
    tab = team.asha.open_tab("/parcels/1")
    fill_in_part(tab, "100", "")
    record_part(team.meera, 1, 0, 200)
    wait(each(0s, 5s))
    tab.click("Record the part")
    expect tab.has_text(css("dialog"), "This parcel has changed")
    tab.click("Record the part")
    expect rung_held_bought(team.asha, "Shah") == (1, 600, 100) and tab.count(css("dialog")) == 0
  })
}

test "a part is recorded once, whatever the network does" {
  play(() => {
    asha = lend_to_shah(900, due: 2).0.asha
    tab = asha.open_tab("/")
    fill_in_part(tab, "100", "200")
    tab.set_network(each(:lost_request(1), :lost_reply(1), :repeat(5s)))
    tab.click("Record the part")
    wait(45s)
    expect rung_held_bought(asha, "Shah") == (1, 600, 100) and tab.count(css("dialog")) == 0
  })
}

type Meanwhile = overdue | settled | voided

test "a part that's being typed outlasts its row, on any screen, and says if it's no longer allowed" {
  (screen, meanwhile) = (any_screen(), each(Meanwhile.overdue, :settled, :voided))
  play(() => {
    (team, _) = lend_to_shah(900, due: 1)
    wait(9h + 29m)
    tab = open_screen(team.meera, screen, 1)
    fill_in_part(tab, "100", "200")
    tab.type("Its day, if not today", "2027-03-01")
    if meanwhile is :settled { _ = settle_parcel(team.asha, 1, 0) }
    if meanwhile is :voided { void_parcel(team.asha, 1) }
    wait(1m + 5s)
    expect tab.value("Bought (₹)") == "100" and tab.value("Its day, if not today") == "2027-03-01"
    if meanwhile is :overdue {
      tab.click("Record the part")
      expect rung_held_bought(team.asha, "Shah") == (1, 600, 100)
    } else {
      expect tab.has_text(css("dialog"), "been {meanwhile.name}.")
        and tab.is_disabled("Record the part")
      tab.click("Cancel")
    }

    expect tab.count(css("dialog")) == 0
  })
}

test "a row with two numbers, a part and both buttons fits a phone, or a narrow column" {
  test_tabs.browser_only()
  play(() => {
    asha = lend_to_shah(900, due: 20).0.asha
    details = Details { name: "Kothari Gems", city: "Pune", phone: "98200 11223 / 020-2445 6677" }
    number = lend_parcel(asha, asha.send(Server.jewelers.add(details)), 40_000, due: 2)
    record_part(asha, number, 5_000, 10_000)
    wait(48h)
    tab = asha.open_tab("/")
    for width in [320, 390, 1000, 1280] {
      tab.resize(width, 800)
      expect not tab.overflows_horizontally(css("html, #overdue li, #overdue li > *"))
      boxes = tab.bounding_boxes(css("#overdue :is(.name, .phones a, .amount, button)"))
      expect boxes.size == 6
      for i, box in boxes {
        expect box.x + box.width <= F64(width) and not boxes[..i].any(other => other.overlaps(box))
      }
    }
  })
}
