// Passing returned stones on, through the page.
import test_tabs { BrowserTab, css }
import server/scenarios { TestClient, kill, start, wait }
import ./main { play }
import ./overview
import ./parcels
import ./trail
import ./testing/books { add_three_shops, pass_ovals_to_mehta }
import ./testing/records { march }
import ./testing/requests { add_jeweler, lend_parcel, record_part, rung_held_bought, whole_book }
import ./testing/screens { any_screen, memo_values, open_screen, todays_totals }

with scenarios, test_tabs

// `to` is the next jeweler's name.
fn begin_passing(client: TestClient, number: Int, bought: Str, to: Str) -> BrowserTab {
  tab = client.open_tab("/parcels/{number}")
  fill_in(tab, number, bought, to)
  tab
}

fn fill_in(tab: BrowserTab, number: Int, bought: Str, to: Str) {
  tab.click("Settle #{number}")
  tab.type("Bought (₹)", bought)
  tab.click("Pass the returned stones on")
  tab.type("Next jeweler", to)
  tab.click(css("[role=option]"))
}

test "a rep settles a parcel and passes the rest on, from any screen" {
  screen = any_screen()
  play(() => {
    (team, shops) = add_three_shops()
    _ = team.asha.send(Server.parcels.lend(shops.shah, "Eight ovals", 80_000, march(10)))
    wait(48h)
    tab = open_screen(team.asha, screen, 1)
    fill_in(tab, 1, "30000", "mum")
    expect tab.value("Next jeweler") == "Mehta, Mumbai" and tab.value("Returned (₹)") == "50000"
    expect tab.value("Stones") == "Eight ovals" and tab.value("Due date") == "2027-03-10"
    tab.type("Stones", "Five ovals")
    tab.type("Due date", "2027-03-17")
    tab.click("Settle and pass on")
    expect tab.count(css("dialog")) == 0
    expect tab.is_visible(
      "Shah climbs to Trial, with a limit of ₹2,50,000. Parcel #2 is out with Mehta."
    )

    expect rung_held_bought(team.asha, "Shah") == (2, 0, 30_000)
    expect rung_held_bought(team.asha, "Mehta") == (1, 50_000, 0)
    tab.visit("/")
    expect todays_totals(tab)
      == ["₹50,000 in 1 parcel", "₹0 in 0 parcels", "₹0 in 0 parcels", "₹30,000 in 1 parcel"]
    tab.visit("/parcels/2")
    expect memo_values(tab)
      == ["Mehta", "Mumbai", "Five ovals", "₹50,000", "3 Mar 2027, by Asha", "17 Mar 2027"]
    expect tab.attribute(css("main ol a"), "href") == "/parcels/1"
  })
}

test "after a part, just the rest is passed on" {
  play(() => {
    asha = pass_ovals_to_mehta().0.asha
    wait(48h)
    record_part(asha, 2, 10_000, 15_000)
    tab = begin_passing(asha, 2, "0", "Kothari")
    tab.click("Settle and pass on")
    expect rung_held_bought(asha, "Mehta") == (2, 0, 10_000)
    tab.visit("/parcels/3")
    expect memo_values(tab)[3..] == ["₹25,000", "5 Mar 2027, by Asha", "12 Mar 2027"]
    expect tab.attribute(css("main ol a"), "href") == "/parcels/2"
    tab.visit("/")
    expect todays_totals(tab)
      == ["₹25,000 in 1 parcel", "₹0 in 0 parcels", "₹25,000 in 1 parcel", "₹40,000 in 2 parcels"]
  })
}

test "a late parcel that a manager passes on becomes hers" {
  play(() => {
    (team, shops) = add_three_shops()
    _ = lend_parcel(team.vikram, shops.shah, 40_000, due: 2)
    wait(72h)
    expect not team.asha.open_tab("/parcels/1").is_visible("Settle #1")
    tab = begin_passing(team.meera, 1, "0", "Mehta")
    tab.click("Settle and pass on")
    expect tab.is_visible("2 days late") and rung_held_bought(team.meera, "Shah") == (1, 0, 0)
    mine = team.meera.send(Server.overview.get(:mine)).due_this_week
    expect mine.map(row => (row.number, row.value, row.rep, row.due))
      == [(2, 40_000, "Meera", march(11))]
    expect team.vikram.send(Server.overview.get(:mine)).out.parcel_count == 0
  })
}

test "the list has every other jeweler, by name and city, and a namesake gets their own parcel" {
  play(() => {
    (team, shops) = add_three_shops()
    namesake = add_jeweler(team.vikram, "Shah", city: "Surat")
    tab = team.asha.open_tab("/parcels/{lend_parcel(team.asha, shops.shah, 900)}")
    tab.click("Settle #1")
    expect not tab.is_visible("Next jeweler")
    tab.click("Returned it all")
    tab.click("Pass the returned stones on")
    tab.press_in("Next jeweler", "down")
    expect tab.texts(css("[role=option]")) == ["Kothari, Jaipur", "Mehta, Mumbai", "Shah, Surat"]
    tab.click(css("[role=option]", text: "Shah, Surat"))
    tab.click("Settle and pass on")
    expect team.asha.send(Server.parcels.one(2)).parcel.jeweler_id == namesake
  })
}

table Slip     | field: Str                 | typed: Str   | answer: Str {
  all_bought   | "Bought (₹)"               | "60000"      | "there's nothing to pass on"
  wrong_sum    | "Returned (₹)"             | "50000"      | "come to ₹50,000"
  same_jeweler | "Next jeweler"             | "Shah, Pune" | "every jeweler but Shah"
  no_stones    | "Stones"                   | " "          | "Describe the stones"
  past_due     | "Due date"                 | "2027-03-01" | "has already passed"
  far_due      | "Due date"                 | "2027-06-01" | "within 90 days"
  backdated    | "Settled on, if not today" | "2027-03-01" | "dated before today"
}

test "each refusal says why and keeps what was typed, and the mended form goes through" {
  set_time_limit(120s)
  play(() => {
    (team, shops) = add_three_shops()
    _ = lend_parcel(team.asha, shops.shah, 60_000)
    wait(24h)
    is_manager = each(false, true)
    client = if is_manager { team.meera } else { team.asha }
    tab = begin_passing(client, 1, "0", "Mehta")
    for slip in Slip.all {
      if slip is :backdated and not is_manager { continue }
      fair = tab.value(slip.field)
      tab.type(slip.field, slip.typed)
      tab.click("Settle and pass on")
      expect tab.has_text(css("dialog"), slip.answer) and tab.value(slip.field) == slip.typed
      expect whole_book(client) == ["Shah 60000 out"]
      tab.type(slip.field, fair)
    }

    tab.type("Due date", "2027-05-31")
    tab.click("Settle and pass on")
    expect whole_book(client) == ["Shah 60000 all_returned", "Mehta 60000 out"]
  })
}

test "the next parcel's dialog starts afresh" {
  ending = each("Settle and pass on", "Cancel", "a reload")
  play(() => {
    (team, shops) = add_three_shops()
    _ = lend_parcel(team.asha, shops.shah, 900, due: 2)
    _ = team.asha.send(Server.parcels.lend(shops.shah, "Pears", 500, march(2)))
    tab = team.asha.open_tab("/")
    fill_in(tab, 1, "0", "Mehta")
    tab.type("Stones", "Five rounds")
    tab.type("Due date", "2027-03-20")
    wait(5s)
    if ending == "a reload" { tab.reload() } else { tab.click(ending) }
    tab.click("Settle #2")
    expect not tab.is_checked("Pass the returned stones on")
    tab.click("Pass the returned stones on")
    expect ["Next jeweler", "Stones", "Due date"].map(field => tab.value(field))
      == ["", "Pears", "2027-03-08"]
  })
}

test "someone who changes their mind just settles" {
  play(() => {
    (team, shops) = add_three_shops()
    tab = begin_passing(team.asha, lend_parcel(team.asha, shops.shah, 900), "0", "Mehta")
    tab.type("Stones", "")
    tab.click("Pass the returned stones on")
    tab.click("Record the settlement")
    expect whole_book(team.asha) == ["Shah 900 all_returned"]
    expect tab.is_visible("Shah stays on First look, with a limit of ₹1,00,000.")
  })
}

test "a rep who is told that the next jeweler has no room picks another, or mends the amounts" {
  set_time_limit(120s)
  is_picking = each(false, true)
  play(() => {
    (team, shops) = add_three_shops()
    tab = begin_passing(team.asha, lend_parcel(team.asha, shops.shah, 60_000), "0", "Mehta")
    _ = lend_parcel(team.vikram, shops.mehta, 50_000)
    wait(5s)
    tab.click("Settle and pass on")
    expect tab.has_text(css("dialog .field-error"), "There's room for only ₹50,000. Mehta holds")
    if is_picking {
      tab.type("Next jeweler", "Kothari, Jaipur")
    } else {
      tab.type("Bought (₹)", "10000")
    }

    tab.click("Settle and pass on")
    expect whole_book(team.asha)[2..]
      == [if is_picking { "Kothari 60000 out" } else { "Mehta 50000 out" }]
  })
}

test "of two people who pass it on at once, the slower keeps what they typed, and is told why" {
  play(() => {
    (team, shops) = add_three_shops()
    _ = lend_parcel(team.asha, shops.shah, 60_000)
    asha = begin_passing(team.asha, 1, "0", "Mehta")
    meera = team.meera.open_tab("/jewelers/{shops.shah}")
    fill_in(meera, 1, "0", "Kothari")
    meera.type("Stones", "Ovals")
    meera.set_network(:late_request(2s))
    meera.click("Settle and pass on")
    asha.click("Settle and pass on")
    wait(10s)
    expect asha.count(css("dialog")) == 0 and meera.has_text(css("dialog"), "already been settled")
    expect ["Returned (₹)", "Next jeweler", "Stones", "Due date"].map(field => meera.value(field))
      == ["60000", "Kothari, Jaipur", "Ovals", "2027-03-08"]
    kill()
    start([])
    expect whole_book(team.asha) == ["Shah 60000 all_returned", "Mehta 60000 out"]
  })
}

test "stones are passed on once, whatever the network does" {
  play(() => {
    (team, shops) = add_three_shops()
    tab = begin_passing(team.asha, lend_parcel(team.asha, shops.shah, 60_000), "0", "Mehta")
    tab.set_network(each(:lost_request(1), :lost_reply(1), :lost_reply(3), :repeat(5s)))
    tab.click("Settle and pass on")
    for _ in 0..60 {
      expect not tab.has_text(css("body"), "already been settled")
      wait(500ms)
    }

    expect tab.count(css("dialog")) == 0
    expect whole_book(team.asha) == ["Shah 60000 all_returned", "Mehta 60000 out"]
  })
}

// Once it's connected, the page asks again by itself, and closes the dialog.
test "a reply that's lost in a long outage makes one parcel, even if she presses again" {
  is_pressed_again = each(false, true)
  play(() => {
    (team, shops) = add_three_shops()
    tab = begin_passing(team.asha, lend_parcel(team.asha, shops.shah, 40_000), "0", "Mehta")
    tab.set_network(:lost_reply(1))
    tab.click("Settle and pass on")
    tab.set_network(:offline)
    wait(2m)
    if is_pressed_again { tab.click("Settle and pass on") }
    tab.set_network(:ok)
    wait(1m)
    expect tab.count(css("dialog")) == 0
    expect whole_book(team.asha) == ["Shah 40000 all_returned", "Mehta 40000 out"]
    expect team.asha.send(Server.trail.of_parcel(1)).size == 1
  })
}

test "the dialog fits a phone, even with the longest names" {
  test_tabs.browser_only()
  set_time_limit(120s)
  play(() => {
    (team, shops) = add_three_shops()
    _ = add_jeweler(team.asha, "W".repeat(80), city: "W".repeat(40))
    _ = team.asha.send(Server.parcels.lend(shops.shah, "W".repeat(200), 80_000, march(10)))
    tab = begin_passing(team.meera, 1, "30000", "WWW")
    for (width, height) in [(390, 800), (320, 568)] {
      tab.resize(width, height)
      tab.type("Next jeweler", "W".repeat(width / 100))
      expect not tab.overflows_horizontally(css("html, dialog, .floating-panel, [role=option]"))
      for box in tab.bounding_boxes(css("dialog, .floating-panel")) {
        expect box.x >= 0 and box.x + box.width <= F64(width)
        expect box.y >= 0 and box.y + box.height <= F64(height)
      }

      tab.click(css("[role=option]"))
    }

    tab.click("Settle and pass on")
    expect whole_book(team.asha).size == 2
  })
}

test "a memo that's printed at once shows neither the trail nor the message about the first shop" {
  test_tabs.browser_only()
  play(() => {
    (team, shops) = add_three_shops()
    tab = begin_passing(team.asha, lend_parcel(team.asha, shops.shah, 900), "0", "Mehta")
    tab.click("Settle and pass on")
    tab.click("Today")
    tab.click("#2")
    expect tab.screen().contains("Shah") and tab.screen().contains("#1")
    tab.set_printing(true)
    expect tab.screen().contains("Mehta")
    expect not tab.screen().contains("Shah") and not tab.screen().contains("#1")
  })
}
