// Telling two shops of one name apart.
import test_tabs { BrowserTab, css }
import server/scenarios { TestClient, wait }
import ./jewelers
import ./main { play }
import ./testing/requests { add_jeweler, lend_parcel, settle_parcel }
import ./testing/team { joined }

with scenarios, test_tabs

// Which of the two cities each of these gives.
fn cities(tab: BrowserTab, selector: Str) -> List<Text> {
  tab.texts(css(selector))
    .map(text => ["Pune", "Kochi"].filter(city => text.contains(city)).join(" "))
}

test "a rep lends to the right one of two namesakes, and can tell whose parcel it is" {
  play(() => {
    asha = joined("Asha")
    shops = ["Pune", "Kochi"].map(city => add_jeweler(asha, "Zaveri Brothers", city: city))
    for shop in shops {
      _ = settle_parcel(asha, lend_parcel(asha, shop, 50_000), 10_000)
    }

    tab = asha.open_tab("/")
    expect cities(tab, "#ready li").sorted() == ["Kochi", "Pune"]

    tab.click(css("#ready li:has([href=\"/jewelers/{shops[1]}\"]) button"))
    expect cities(tab, "dialog") == ["Kochi"]
    tab.type("Stones", "Six ovals")
    tab.type("Value (₹)", "2,00,000")
    tab.type("Due date", "2027-03-02")
    tab.click("Lend the parcel")
    expect shops.map(id => asha.send(Server.jewelers.one(id)).jeweler.held) == [0, 200_000]
    expect cities(tab, "#due-soon li") == ["Kochi"]
    tab.close()

    wait(48h)
    expect cities(asha.open_tab("/"), "#overdue li") == ["Kochi"]
    expect cities(asha.open_tab("/parcels"), "tbody tr") == ["Kochi", "Kochi", "Pune"]
  })
}

table Town | city: Str {
  pune     | "Pune"
  kochi    | "Kochi"
  surat    | "Surat"
}

type Position = overdue | due | ready
data Shop { is_zaveri: Bool, town: Town, position: Position }
type Shops = List<Shop> where 1 <= it.size <= 4

fn Shop.name(self) -> Str {
  if @is_zaveri { "Zaveri" } else { "Shah" }
}

// Gives the shop one parcel, which puts it in that list on 3 March. Returns its id.
fn enter(rep: TestClient, name: Str, city: Str, position: Position) -> Text {
  id = add_jeweler(rep, name, city: city)
  number = lend_parcel(rep, id, 50_000, due: if position is :overdue { 2 } else { 5 })
  if position is :ready { _ = settle_parcel(rep, number, 10_000) }
  id
}

fn expect_to_name(tab: BrowserTab, selector: Str, shop: Shop) {
  [text] = tab.texts(css(selector)) else panic("there should be one {selector}")
  expect text.contains(shop.name())
  expect Town.all.filter(town => text.contains(town.city)) == [shop.town]
}

test "every row, and Lend's dialog, gives its own jeweler's name and city, and no other city" (
  drawn: Shops,
) {
  shops = Map.of(drawn, shop => ((shop.is_zaveri, shop.town), shop)).values()
  play(() => {
    asha = joined("Asha")
    ids = shops.map(shop => enter(asha, shop.name(), shop.town.city, shop.position))
    wait(48h)
    (today, parcels) = (asha.open_tab("/"), asha.open_tab("/parcels"))
    for i, shop in shops {
      expect_to_name(parcels, "tbody tr:has([href=\"/parcels/{i + 1}\"])", shop)
      row: Text = "main li:has([href=\"/jewelers/{ids[i]}\"])"
      expect_to_name(today, row, shop)
      if shop.position is :ready {
        today.click(css("{row} button"))
        expect_to_name(today, "dialog", shop)
        today.click("Cancel")
      }
    }
  })
}

test "Today, Lend's dialog and Parcels fit a phone, and cut off no name or city" {
  test_tabs.browser_only()
  set_time_limit(120s)
  (name, city) = each(
    ("W".repeat(79), "W".repeat(40)),
    (Text("Zaveri ").repeat(12).first_bytes(79), Text("Navi Mumbai ").repeat(4).first_bytes(40)),
  )
  play(() => {
    asha = joined("Asha")
    for position in Position.all { _ = enter(asha, "{name}{Int(position)}", city, position) }
    wait(48h)
    (today, parcels) = (asha.open_tab("/"), asha.open_tab("/parcels"))
    for width in [320, 390] {
      for tab in [today, parcels] { tab.resize(width, 800) }
      expect not today.overflows_horizontally(css("html, main li, main li > *, .name, .city"))
      expect today.bounding_boxes(css(".city")).count(box => box.x + box.width <= F64(width)) == 3
      expect not parcels.overflows_horizontally(css("html, tbody tr, tbody td, tbody td div"))
      expect parcels.bounding_boxes(css("tbody td")).all(box => box.x + box.width <= F64(width))
      today.click(css("#ready button"))
      expect not today.overflows_horizontally(css("html, dialog, dialog h2"))
      today.click("Cancel")
    }
  })
}
