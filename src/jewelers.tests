import test_tabs { css }
import server/scenarios { TestClient }
import ./account { joined }
import ./main { play }
import ./sample_book { fill_book }

// Returns the jeweler's id.
pub fn add_jeweler(rep: TestClient, name: Str, city: Str = "Jaipur") -> Text {
  rep.send(Server.jewelers.add(Details { name, city }))
}

test "a rep adds a jeweler, and the rest of the team sees them" with scenarios, test_tabs {
  play(() => {
    tab = joined("Asha").open_tab("/")
    expect tab.has_text(css("main"), "The book is empty.")
    tab.click("Add a jeweler")
    tab.type("Business name", "Shah & Sons")
    tab.type("City or town", "Pune")
    tab.type("Phone", "98200 11223")
    tab.click("Add to the book")
    expect tab.texts(css("hgroup > *")) == ["Shah & Sons", "Pune · 98200 11223"]
    listed = joined("Vikram").send(Server.jewelers.list()).map(row => row.details)
    expect listed == [Details { name: "Shah & Sons", city: "Pune", phone: "98200 11223" }]
  })
}

test "a jeweler can't be added twice, though a namesake in another city can" with scenarios {
  play(() => {
    (asha, vikram) = (joined("Asha"), joined("Vikram"))
    _ = add_jeweler(asha, "Shah & Sons", city: "Pune")
    expect add_jeweler(vikram, "shah and  sons.", city: " PUNE") fails e
      and e.message == "Shah & Sons of Pune is already in the book."
    _ = add_jeweler(vikram, "Shah & Sons", city: "Surat")
  })
}

test "the book shows each jeweler's rung, holding, room and purchases" with scenarios, test_tabs {
  play(() => {
    tab = fill_book().vikram.open_tab("/")
    expect tab.texts(css("tbody td")).chunks(7).map(cells => cells.join(" | ")) == [
      "Bhima Gold House | Kochi | Over limit | First look | ₹1,50,000 | ₹0 | ₹18,000",
      "Kothari Gems | Jaipur | Overdue | First look | ₹70,000 | ₹0 | ₹0",
      "Mehta Jewels | Mumbai | Ready for more | Trial | ₹0 | ₹2,50,000 | ₹45,000",
      "Shah & Sons | Pune | Holding | Regular | ₹3,75,000 | ₹1,25,000 | ₹1,50,000",
      "Zaveri Brothers | Rajkot | Prospect | First look | ₹0 | ₹1,00,000 | ₹0",
    ]

    tab.click("Shah & Sons")
    expect tab.texts(css(".stats dt + dd")) == ["₹5,00,000", "₹3,75,000", "₹1,25,000", "₹1,50,000"]
    expect tab.count(css(".pips i")) == 5 and tab.count(css(".pips .reached")) == 3
  })
}
