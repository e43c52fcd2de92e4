// Lending and settling through the page. The figures are those of `fill_book`.
import test_tabs { BrowserTab, css }
import server/scenarios { becomes_true, wait }
import ./main { play }
import ./parcels
import ./testing/books { fill_book }
import ./testing/records { march }
import ./testing/screens { any_screen, limit_held_room_bought, open_jeweler, open_screen }

with scenarios, test_tabs

fn fill_in_parcel(tab: BrowserTab, value: Str) {
  tab.click("Lend a parcel")
  tab.type("Stones", "Six ovals")
  tab.type("Value (₹)", value)
}

test "a rep is told that a parcel is too large, and lends a smaller one" {
  play(() => {
    tab = open_jeweler(fill_book().asha, "Shah & Sons")
    fill_in_parcel(tab, "1,25,001")
    expect tab.is_visible("There's room for ₹1,25,000 of their ₹5,00,000 limit.")
    tab.click("Lend the parcel")
    expect tab.has_text(css("dialog"), "There's room for only ₹1,25,000.")
    tab.type("Value (₹)", "25000")
    tab.click("Lend the parcel")
    expect limit_held_room_bought(tab) == ["₹5,00,000", "₹4,00,000", "₹1,00,000", "₹1,50,000"]
    expect tab.texts(css("#out li")) == [
      "Rounds #4 · Lent by Vikram ₹1,00,000 Due in 7 days",
      "Six ovals #11 · Lent by Asha ₹25,000 Due in 7 days Settle Record a part",
      "Rounds #5 · Lent by Asha ₹2,75,000 Due in 8 days Settle Record a part",
    ]
  })
}

test "of two reps who both see room, the slower is told that it's gone" {
  play(() => {
    team = fill_book()
    (asha, vikram) =
      (open_jeweler(team.asha, "Mehta Jewels"), open_jeweler(team.vikram, "Mehta Jewels"))
    fill_in_parcel(asha, "200000")
    fill_in_parcel(vikram, "150000")
    vikram.set_network(:late_request(2s))
    vikram.click("Lend the parcel")
    asha.click("Lend the parcel")
    expect becomes_true(10s, () => vikram.has_text(css("dialog"), "room for only ₹50,000"))
    expect becomes_true(10s, () => limit_held_room_bought(vikram)[1] == "₹2,00,000")
  })
}

test "a parcel is lent once, whatever the network does" {
  play(() => {
    tab = open_jeweler(fill_book().asha, "Mehta Jewels")
    fill_in_parcel(tab, "1000")
    tab.set_network(each(:lost_request(1), :lost_reply(1), :repeat(5s)))
    tab.click("Lend the parcel")
    wait(45s)
    expect limit_held_room_bought(tab)[1] == "₹1,000" and not tab.is_visible("Lend the parcel")
  })
}

test "the page says why an overdue jeweler can't be lent to" {
  play(() => {
    tab = open_jeweler(fill_book().asha, "Kothari Gems")
    expect tab.is_disabled("Lend a parcel")
      and tab.has_text(css(".alert"), "until what's overdue is settled")
  })
}

test "a rep settles on time, after a slip in the sum, and the jeweler climbs" {
  play(() => {
    tab = open_jeweler(fill_book().asha, "Shah & Sons")
    tab.click("Settle #5")
    expect not tab.is_visible("Settled on, if not today")
    tab.click("Returned it all")
    expect tab.value("Returned (₹)") == "275000" and tab.has_text(css("dialog"), "They stay")
    tab.type("Bought (₹)", "75000")
    expect tab.value("Returned (₹)") == "200000" and tab.has_text(css("dialog"), "They climb")

    tab.type("Returned (₹)", "20000")
    tab.click("Record the settlement")
    expect tab.has_text(css("dialog"), "come to ₹95,000, but the parcel is worth ₹2,75,000.")
    tab.type("Returned (₹)", "2,00,000")
    tab.click("Record the settlement")
    expect tab.is_visible("Shah & Sons climbs to Trusted, with a limit of ₹12,00,000.")
    expect limit_held_room_bought(tab) == ["₹12,00,000", "₹1,00,000", "₹11,00,000", "₹2,25,000"]
  })
}

test "a manager records a settlement on the day that it really happened" {
  play(() => {
    tab = open_jeweler(fill_book().meera, "Kothari Gems")
    tab.click("Settle #7")
    tab.click("Bought it all")
    expect tab.has_text(css("dialog"), "This is late.")
    tab.type("Settled on, if not today", "2027-03-02")
    expect tab.has_text(css("dialog"), "They climb")
    tab.set_network(:lost_reply(1))
    tab.click("Record the settlement")
    expect becomes_true(
      30s,
      () => tab.is_visible("Kothari Gems climbs to Trial, with a limit of ₹2,50,000."),
    )
  })
}

test "a screen that lost its signal before midnight doesn't make a late settlement on time" {
  play(() => {
    meera = fill_book().meera
    wait(9h + 29m + 50s)
    tab = meera.open_tab("/parcels/10")
    tab.set_network(:offline)
    wait(1m)
    tab.click("Settle #10")
    tab.click("Bought it all")
    tab.click("Record the settlement")
    tab.set_network(:ok)
    wait(40s)
    expect meera.send(Server.parcels.one(10)).parcel.stage == :late
  })
}

test "a settlement that nobody dated is of the day that it's recorded, from any screen" {
  (is_manager, screen) = (each(false, true), any_screen())
  (outage, day) = each((1s, 4), (8s, 5))
  play(() => {
    team = fill_book()
    client = if is_manager { team.meera } else { team.vikram }
    wait(9h + 29m + 55s)
    tab = open_screen(client, screen, 4)
    tab.click("Settle #4")
    tab.click("Returned it all")
    tab.set_network(:offline)
    tab.click("Record the settlement")
    wait(outage)
    tab.set_network(:ok)
    wait(20s)
    expect client.send(Server.parcels.one(4)).parcel.settled_on == march(day)
  })
}

test "a jeweler who holds exactly their limit is full, and not over it" {
  play(() => {
    tab = open_jeweler(fill_book().asha, "Shah & Sons")
    fill_in_parcel(tab, "125000")
    tab.click("Lend the parcel")
    expect tab.is_visible("They hold all that their limit allows.")
      and tab.is_disabled("Lend a parcel")
  })
}

test "a late settlement from the overdue list drops the jeweler, though they bought it all" {
  play(() => {
    vikram = fill_book().vikram
    wait(24h * 8)
    tab = vikram.open_tab("/")
    tab.click("Settle #4")
    tab.click("Bought it all")
    tab.click("Record the settlement")
    expect tab.is_visible("Shah & Sons drops to Trial, with a limit of ₹2,50,000.")
  })
}

test "amounts that make no sense are explained, and nothing is saved" {
  play(() => {
    tab = open_jeweler(fill_book().asha, "Shah & Sons")
    fill_in_parcel(tab, "0")
    tab.click("Lend the parcel")
    expect tab.is_visible("Enter whole rupees, from ₹1 to ₹100 crore.")
    tab.click("Cancel")
    tab.click("Settle #5")
    tab.type("Bought (₹)", "275001")
    tab.click("Record the settlement")
    expect tab.is_visible("That's more than the parcel is worth.")
    tab.click("Cancel")
    expect limit_held_room_bought(tab)[1] == "₹3,75,000"
  })
}
