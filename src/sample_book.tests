// A small book with a jeweler in each kind of standing, for the page's tests to read back.
import test_tabs { BrowserTab, css }
import server/scenarios { TestClient, wait }
import ./testing/requests { add_jeweler, lend_parcel, settle_parcel }
import ./testing/team { Team, new_team }

// Leaves the clock at 4 March.
pub fn fill_book() -> Team {
  team = new_team()
  Team { asha, vikram, .. } = team
  bhima = add_jeweler(asha, "Bhima Gold House", city: "Kochi")
  kothari = add_jeweler(asha, "Kothari Gems")
  mehta = add_jeweler(vikram, "Mehta Jewels", city: "Mumbai")
  shah = add_jeweler(asha, "Shah & Sons", city: "Pune")
  _ = add_jeweler(vikram, "Zaveri Brothers", city: "Rajkot")

  _ = settle_parcel(asha, lend_parcel(asha, shah, 80_000), 30_000)    // 1
  _ = settle_parcel(asha, lend_parcel(asha, shah, 200_000), 120_000)  // 2
  _ = settle_parcel(asha, lend_parcel(asha, shah, 50_000), 0)         // 3
  _ = lend_parcel(vikram, shah, 100_000, due: 11)                     // 4
  _ = lend_parcel(asha, shah, 275_000, due: 12)                       // 5

  _ = settle_parcel(vikram, lend_parcel(vikram, mehta, 90_000), 45_000)  // 6
  _ = lend_parcel(asha, kothari, 70_000, due: 2)                         // 7

  _ = settle_parcel(asha, lend_parcel(asha, bhima, 60_000), 10_000)  // 8
  kept_too_long = lend_parcel(asha, bhima, 40_000, due: 3)           // 9
  _ = lend_parcel(vikram, bhima, 150_000, due: 4)                    // 10
  wait(72h)
  _ = settle_parcel(asha, kept_too_long, 8_000, day: 4)

  team
}

pub fn open_jeweler(client: TestClient, name: Str) -> BrowserTab {
  tab = client.open_tab("/jewelers")
  tab.click(name)
  tab
}

pub fn table_rows(tab: BrowserTab) -> List<Text> {
  tab.texts(css("tbody td")).chunks(tab.count(css("thead th"))).map(cells => cells.join(" | "))
}
