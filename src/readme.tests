// The example in README.md, a step at a time.
import test_tabs { css, open_tab }
import server/scenarios
import ./main { play }
import ./testing/screens { limit_held_room_bought, sign_in_by_form, todays_totals }

test "a newcomer adds a jeweler, lends, settles, and finds them ready" with scenarios, test_tabs {
  play(() => {
    tab = open_tab("/")
    sign_in_by_form(tab, "admin", "a-password")

    tab.click("Jewelers")
    tab.click("Add a jeweler")
    tab.type("Business name", "Shah Jewellers")
    tab.type("City or town", "Jaipur")
    tab.click("Add to the book")
    expect limit_held_room_bought(tab) == ["₹1,00,000", "₹0", "₹1,00,000", "₹0"]
    expect tab.has_text(css(".stats"), "First look")

    tab.click("Lend a parcel")
    tab.type("Stones", "Six ovals")
    tab.type("Value (₹)", "60000")
    expect tab.value("Due date") == "2027-03-08"
    tab.click("Lend the parcel")
    expect limit_held_room_bought(tab) == ["₹1,00,000", "₹60,000", "₹40,000", "₹0"]

    tab.click("Settle #1")
    tab.type("Bought (₹)", "20000")
    expect tab.value("Returned (₹)") == "40000"
    tab.click("Record the settlement")
    expect tab.is_visible("Shah Jewellers climbs to Trial, with a limit of ₹2,50,000.")

    tab.click("Today")
    expect tab.texts(css("#ready li"))
      == ["Shah Jewellers Jaipur Trial Up to ₹2,50,000 Last had ₹60,000 Lend"]
    expect todays_totals(tab)
      == ["₹0 in 0 parcels", "₹0 in 0 parcels", "₹0 in 0 parcels", "₹20,000 in 1 parcel"]
  })
}
