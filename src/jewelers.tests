import test_tabs { css }
import server/scenarios { TestClient }
import ./account { joined }
import ./main { play }

// Returns the jeweler's id.
pub fn add_jeweler(rep: TestClient, name: Str, city: Str = "Jaipur") -> Text {
  rep.send(Server.jewelers.add(Details { name, city }))
}

test "a rep adds a jeweler, and the rest of the team sees them" with scenarios, test_tabs {
  play(() => {
    tab = joined("Asha").open_tab("/")
    expect tab.has_text(css("main"), "The book is empty.")
    tab.click("Add a jeweler")
    tab.type("Business name", "Shah & Sons")
    tab.type("City or town", "Pune")
    tab.type("Phone", "98200 11223")
    tab.click("Add to the book")
    listed = joined("Vikram").send(Server.jewelers.list()).map(row => row.details)
    expect listed == [Details { name: "Shah & Sons", city: "Pune", phone: "98200 11223" }]
  })
}

test "a jeweler can't be added twice, though a namesake in another city can" with scenarios {
  play(() => {
    (asha, vikram) = (joined("Asha"), joined("Vikram"))
    _ = add_jeweler(asha, "Shah & Sons", city: "Pune")
    expect add_jeweler(vikram, "shah and  sons.", city: " PUNE") fails e
      and e.message == "Shah & Sons of Pune is already in the book."
    _ = add_jeweler(vikram, "Shah & Sons", city: "Surat")
  })
}
