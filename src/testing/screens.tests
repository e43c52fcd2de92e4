// Getting around the page, and reading it back.
import test_tabs { BrowserTab, css }
import server/scenarios { TestClient }
import ../parcels
import ./team { address_of }

pub fn sign_in_by_form(tab: BrowserTab, name: Str, password: Str) {
  tab.type("Email", address_of(name))
  tab.type("Password", password)
  tab.click("Sign in")
}

pub fn open_jeweler(client: TestClient, name: Str) -> BrowserTab {
  tab = client.open_tab("/jewelers")
  tab.click(name)
  tab
}

// Each screen from which a parcel can be settled, or a part recorded.
pub type Screen = today | jeweler | parcel

pub fn any_screen() -> Screen { each(Screen.today, :jeweler, :parcel) }

// `number` is the parcel that it should show.
pub fn open_screen(client: TestClient, screen: Screen, number: Int) -> BrowserTab {
  match screen {
    :today => client.open_tab("/")
    :jeweler => open_jeweler(client, client.send(Server.parcels.one(number)).parcel.jeweler)
    :parcel => client.open_tab("/parcels/{number}")
  }
}

// Opens one of the dialogs of a parcel's Correct menu, and types the reason.
pub fn begin_correcting(tab: BrowserTab, title: Str, reason: Str = "A slip") {
  tab.click("Correct")
  tab.click("{title}…")
  tab.type("Reason", reason)
}

// `choice` is a part's number, or "The settlement".
pub fn choose_part(tab: BrowserTab, choice: Str) { tab.type(css("dialog select"), choice) }

// ## Reading

pub fn table_rows(tab: BrowserTab) -> List<Text> {
  tab.texts(css("tbody td")).chunks(tab.count(css("thead th"))).map(cells => cells.join(" | "))
}

// What's out, overdue, due within a week and bought this month, each with its count of parcels.
pub fn todays_totals(tab: BrowserTab) -> List<Text> {
  tab.texts(css(".stats dd")).chunks(2).map(pair => pair.join(" in "))
}

// These head a jeweler's page.
pub fn limit_held_room_bought(tab: BrowserTab) -> List<Text> { tab.texts(css(".stats dt + dd")) }

pub fn memo_values(tab: BrowserTab) -> List<Text> { tab.texts(css(".memo dd")) }

pub fn trail_lines(tab: BrowserTab) -> List<Text> { tab.texts(css("main ol li")) }
