// The City filter on Jewelers.
import test_tabs { BrowserTab, css }
import server/scenarios
import ./account { joined }
import ./jewelers { add_jeweler }
import ./main { play }

with scenarios, test_tabs

// Each is its label and its count. The filter has to be open.
fn choices(tab: BrowserTab) -> List<Text> { tab.texts(css("label:has([type=checkbox])")) }

fn listed(tab: BrowserTab) -> List<Text> { tab.texts(css("tbody .row-link")) }

test "a city is one choice, however its jewelers' entries spell it" {
  play(() => {
    asha = joined("Asha")
    for (name, city) in [
      ("Mehta Gems", "Surat"),
      ("Bhima", "Surat "),
      ("Kothari", "surat"),
      ("Shah", "Navi Mumbai"),
      ("Soni", "Navi Mumbai"),
      ("Zaveri", "navi-mumbai"),
      ("Jain", "Mumbai"),
      ("Parekh", "Bombay"),
    ] {
      _ = add_jeweler(asha, name, city: city)
    }

    tab = asha.open_tab("/jewelers")
    tab.click("Filter by City")
    expect choices(tab) == ["Bombay 1", "Mumbai 1", "Navi Mumbai 3", "Surat 3"]
    tab.click(css("label", text: "Surat 3"))
    expect listed(tab) == ["Bhima", "Kothari", "Mehta Gems"]
    tab.reload()
    expect listed(tab) == ["Bhima", "Kothari", "Mehta Gems"]
    tab.click(css("[aria-label^='Filter by City']"))
    tab.click(css("label", text: "Mumbai 1"))
    expect listed(tab) == ["Bhima", "Jain", "Kothari", "Mehta Gems"]
  })
}
