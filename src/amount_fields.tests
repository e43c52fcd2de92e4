// Typing what was bought and returned, in Settle's dialog and in correcting the amounts.
import test_tabs { BrowserTab, css }
import server/scenarios
import ./main { play }
import ./parts { lend_to_shah, shahs_figures }

with scenarios, test_tabs

fn amounts(tab: BrowserTab) -> (Text, Text) { (tab.value("Bought (₹)"), tab.value("Returned (₹)")) }

fn begin_correcting(tab: BrowserTab) {
  tab.click("Correct")
  tab.click("Correct the amounts…")
}

test "a slip in Bought leaves the Returned that was typed, and so is refused" {
  play(() => {
    (team, _) = lend_to_shah(60_000, due: 10)
    asha = team.asha.open_tab("/parcels/1")
    asha.click("Settle #1")
    asha.type("Returned (₹)", "40000")
    asha.type("Bought (₹)", "2000")
    expect amounts(asha) == ("2000", "40000")
    asha.click("Record the settlement")
    expect asha.has_text(css("dialog"), "come to ₹42,000")
    expect shahs_figures(team.asha) == (1, 60_000, 0)
    asha.type("Bought (₹)", "20000")
    asha.click("Record the settlement")
    expect asha.texts(css(".memo dd"))[6..] == ["₹20,000", "₹40,000"]

    meera = team.meera.open_tab("/parcels/1")
    begin_correcting(meera)
    meera.type("Reason", "A slip")
    meera.type("Returned (₹)", "35000")
    meera.type("Bought (₹)", "2500")
    meera.click("Correct the amounts")
    expect meera.has_text(css("dialog"), "come to ₹37,500")
    expect shahs_figures(team.asha) == (2, 0, 20_000)
    meera.type("Bought (₹)", "25000")
    meera.click("Correct the amounts")
    expect meera.texts(css(".memo dd"))[6..] == ["₹25,000", "₹35,000"]
  })
}

test "Returned follows Bought only while it's blank, or has the app's own figure" {
  play(() => {
    tab = lend_to_shah(60_000, due: 10).0.asha.open_tab("/parcels/1")
    tab.click("Settle #1")
    tab.type("Bought (₹)", "2000")
    expect amounts(tab) == ("2000", "58000")
    tab.type("Bought (₹)", "20000")
    expect amounts(tab) == ("20000", "40000")
    tab.type("Returned (₹)", "30000")
    tab.type("Bought (₹)", "25000")
    expect amounts(tab) == ("25000", "30000")
    tab.type("Returned (₹)", "")
    tab.type("Bought (₹)", "10000")
    expect amounts(tab) == ("10000", "50000")
    tab.type("Returned (₹)", "1")
    tab.click("Bought it all")
    expect amounts(tab) == ("60000", "0")
    tab.type("Bought (₹)", "15000")
    expect amounts(tab) == ("15000", "45000")
  })
}
