// Telling two shops of one name apart.
import test_tabs { BrowserTab, css }
import server/scenarios { wait }
import ./account { joined }
import ./jewelers { add_jeweler }
import ./main { play }
import ./parcels { lend_parcel, settle_parcel }

with scenarios, test_tabs

// Which of the two cities each of these gives.
fn cities(tab: BrowserTab, selector: Str) -> List<Text> {
  tab.texts(css(selector))
    .map(text => ["Pune", "Kochi"].filter(city => text.contains(city)).join(" "))
}

test "a rep lends to the right one of two namesakes, and can tell whose parcel it is" {
  play(() => {
    asha = joined("Asha")
    shops = ["Pune", "Kochi"].map(city => add_jeweler(asha, "Zaveri Brothers", city: city))
    for shop in shops {
      _ = settle_parcel(asha, lend_parcel(asha, shop, 50_000), 10_000)
    }

    tab = asha.open_tab("/")
    expect cities(tab, "#ready li").sorted() == ["Kochi", "Pune"]

    tab.click(css("#ready li:has([href=\"/jewelers/{shops[1]}\"]) button"))
    expect cities(tab, "dialog") == ["Kochi"]
    tab.type("Stones", "Six ovals")
    tab.type("Value (₹)", "2,00,000")
    tab.type("Due date", "2027-03-02")
    tab.click("Lend the parcel")
    expect shops.map(id => asha.send(Server.jewelers.one(id)).jeweler.held) == [0, 200_000]
    expect cities(tab, "#due-soon li") == ["Kochi"]
    tab.close()

    wait(48h)
    expect cities(asha.open_tab("/"), "#overdue li") == ["Kochi"]
    expect cities(asha.open_tab("/parcels"), "tbody tr") == ["Kochi", "Kochi", "Pune"]
  })
}
