import test_tabs { css }
import server/scenarios { wait }
import ./jewelers { Details }
import ./main { play }
import ./testing/books { fill_book, settle_across_two_months }
import ./testing/requests { add_jeweler, lend_parcel, record_part, rung_held_bought, settle_parcel }
import ./testing/screens { todays_totals }
import ./testing/team { joined, signed_in }

with scenarios, test_tabs

test "the first screen lists who is overdue, due soon and ready, for the team or one rep" {
  play(() => {
    tab = fill_book().asha.open_tab("/")
    expect todays_totals(tab) == [
      "₹5,95,000 in 4 parcels",
      "₹70,000 in 1 parcel",
      "₹2,50,000 in 2 parcels",
      "₹2,13,000 in 5 parcels",
    ]
    expect tab.texts(css("#overdue li"))
      == ["Kothari Gems Jaipur #7 · Lent by Asha ₹70,000 2 days overdue Settle Record a part"]
    expect tab.texts(css("#due-soon li")) == [
      "Bhima Gold House Kochi #10 · Lent by Vikram ₹1,50,000 Due today",
      "Shah & Sons Pune #4 · Lent by Vikram ₹1,00,000 Due in 7 days",
    ]
    expect tab.texts(css("#ready li"))
      == ["Mehta Jewels Mumbai Trial Up to ₹2,50,000 Last had ₹90,000 Lend"]

    tab.click("Mine")
    expect todays_totals(tab) == [
      "₹3,45,000 in 2 parcels",
      "₹70,000 in 1 parcel",
      "₹0 in 0 parcels",
      "₹1,68,000 in 4 parcels",
    ]
    expect tab.count(css("#ready li")) == 0
  })
}

test "a settlement brings a jeweler onto the ready list, and a larger parcel takes them off" {
  play(() => {
    team = fill_book()
    tab = team.vikram.open_tab("/")
    _ = settle_parcel(team.asha, 5, 500, day: 4)
    wait(5s)
    expect tab.texts(css("#ready .name")) == ["Shah & Sons", "Mehta Jewels"]
    tab.click("Lend to Mehta Jewels")
    tab.type("Stones", "Six ovals")
    tab.type("Value (₹)", "200000")
    tab.click("Lend the parcel")
    expect tab.is_visible("Parcel #11 is out with Mehta Jewels.")
    expect tab.texts(css("#ready .name")) == ["Shah & Sons"]
  })
}

test "a screen that's open over midnight shows what has become overdue" {
  play(() => {
    asha = fill_book().asha
    wait(9h + 28m)
    tab = asha.open_tab("/")
    expect tab.texts(css("#overdue .name")) == ["Kothari Gems"]
    wait(2m + 5s)
    expect tab.texts(css("#overdue .name")) == ["Kothari Gems", "Bhima Gold House"]
  })
}

test "a new month's purchases start from nothing" {
  play(() => {
    _ = fill_book()
    wait(24h * 28)
    expect todays_totals(signed_in("Asha").open_tab("/"))[3] == "₹0 in 0 parcels"
  })
}

test "an empty book says where to begin" {
  play(() => {
    tab = joined("Asha").open_tab("/")
    expect tab.is_visible("Nobody is overdue.") and tab.is_visible("Open the book of jewelers")
  })
}

test "a long list of ready jewelers is cut short until the rest are asked for" {
  play(() => {
    asha = joined("Asha")
    for n in 1..=16 {
      _ = settle_parcel(asha, lend_parcel(asha, add_jeweler(asha, "Shop {n}"), 100), 100)
    }

    tab = asha.open_tab("/")
    expect tab.count(css("#ready li")) == 15
    tab.click("Show all 16")
    expect tab.count(css("#ready li")) == 16
  })
}

test "a rep goes on lending to a jeweler who has left the ready list meanwhile" {
  play(() => {
    (asha, vikram) = (joined("Asha"), joined("Vikram"))
    shah = add_jeweler(asha, "Shah")
    _ = settle_parcel(asha, lend_parcel(asha, shah, 90_000), 10_000)
    tab = asha.open_tab("/")
    tab.click("Lend to Shah")
    tab.type("Stones", "Six ovals")
    _ = lend_parcel(vikram, shah, 150_000)
    wait(5s)
    expect tab.count(css("#ready li")) == 0
    expect tab.is_visible("There's room for ₹1,00,000 of their ₹2,50,000 limit.")
    expect tab.value("Stones") == "Six ovals"

    tab.type("Value (₹)", "1,00,001")
    tab.click("Lend the parcel")
    expect tab.has_text(css("dialog"), "There's room for only ₹1,00,000.")
    tab.type("Value (₹)", "1,00,000")
    tab.click("Lend the parcel")
    expect tab.is_visible("Parcel #3 is out with Shah.") and not tab.is_visible("Lend the parcel")
  })
}

test "a row that's due or overdue has a link for each of the jeweler's numbers" {
  play(() => {
    (asha, phone) = (joined("Asha"), "98200 11223 / 020-2445 6677")
    shah = asha.send(Server.jewelers.add(Details { name: "Shah", city: "Pune", phone }))
    _ = lend_parcel(asha, shah, 40_000, due: 2)
    for list in ["#due-soon", "#overdue"] {
      tab = asha.open_tab("/")
      expect tab.texts(css("{list} .phones a")) == ["98200 11223", "020-2445 6677"]
      expect tab.attribute("98200 11223", "href") == "tel:9820011223"
      expect tab.attribute("020-2445 6677", "href") == "tel:02024456677"
      expect tab.texts(css("{list} .number")) == ["₹40,000"]
      tab.click("#1")
      expect tab.has_text(css(".memo"), "Pune")
      tab.close()
      wait(48h)
    }
  })
}

test "the totals count what's still out, and a part is the lender's whoever recorded it" {
  play(() => {
    team = fill_book()
    record_part(team.meera, 7, 9_000, 60_999)
    record_part(team.vikram, 4, 0, 30_000)
    tab = team.asha.open_tab("/")
    expect todays_totals(tab) == [
      "₹4,95,001 in 4 parcels",
      "₹1 in 1 parcel",
      "₹2,20,000 in 2 parcels",
      "₹2,22,000 in 6 parcels",
    ]
    expect tab.texts(css("#overdue .amount")) == ["₹1 of ₹70,000 2 days overdue"]
    expect tab.texts(css("#due-soon .number")) == ["₹1,50,000", "₹70,000 of ₹1,00,000"]

    tab.click("Mine")
    expect todays_totals(tab)
      == ["₹2,75,001 in 2 parcels", "₹1 in 1 parcel", "₹0 in 0 parcels", "₹1,77,000 in 5 parcels"]
    expect team.meera.send(Server.overview.get(:mine)).bought_this_month.value == 0
  })
}

test "each part and settlement is bought in its own month, and their parcel counts once" {
  play(() => {
    settle_across_two_months()
    asha = signed_in("Asha")
    expect rung_held_bought(asha, "Shah") == (2, 0, 60_000)
    expect todays_totals(asha.open_tab("/"))[3] == "₹25,000 in 1 parcel"
  })
}
