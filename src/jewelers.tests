import test_tabs { css }
import server/saved_state
import server/scenarios { TestClient }
import ./main { play }
import ./parcel { Parcel }
import ./parcels
import ./testing/books { fill_book }
import ./testing/records { lent, march }
import ./testing/requests { add_jeweler, find_jeweler, lend_parcel, settle_parcel }
import ./testing/screens { limit_held_room_bought, open_jeweler, table_rows }
import ./testing/team { joined }

test "a rep adds a jeweler, and the rest of the team sees them" with scenarios, test_tabs {
  play(() => {
    tab = joined("Asha").open_tab("/jewelers")
    expect tab.has_text(css("main"), "The book is empty.")
    tab.click("Add a jeweler")
    tab.type("Business name", "Shah & Sons")
    tab.type("City or town", "Pune")
    tab.type("Phone", "98200 11223")
    tab.click("Add to the book")
    expect tab.texts(css("header hgroup > *"))
      == ["Shah & Sons", "Pune · 98200 11223", "Prospect Added by Asha"]
    listed = joined("Vikram").send(Server.jewelers.list()).map(row => row.details)
    expect listed == [Details { name: "Shah & Sons", city: "Pune", phone: "98200 11223" }]
  })
}

test "a jeweler can't be added twice, though a namesake in another city can" with scenarios {
  play(() => {
    (asha, vikram) = (joined("Asha"), joined("Vikram"))
    _ = add_jeweler(asha, "Shah & Sons", city: "Pune")
    expect add_jeweler(vikram, "shah and  sons.", city: " PUNE") fails e
      and e.message == "Shah & Sons of Pune is already in the book."
    expect add_jeweler(vikram, "Shah\u{a0}& Son’s", city: "Pune") fails e
      and e.message == "Shah & Sons of Pune is already in the book."
    _ = add_jeweler(vikram, "Shah & Sons", city: "Surat")
  })
}

test "a jeweler gets no second limit from another way of typing their name" with scenarios {
  retyped = each("Shah Sons 24", "Shah + Sons 24", "Shah & Sons २४", "Shah & Son\u{2bc}s 24")
  play(() => {
    asha = joined("Asha")
    _ = add_jeweler(asha, "Shah & Sons 24")
    expect add_jeweler(asha, retyped) fails e
      and e.message == "Shah & Sons 24 of Jaipur is already in the book."
  })
}

test "the book shows each jeweler's rung, holding, room and purchases" with scenarios, test_tabs {
  play(() => {
    tab = fill_book().vikram.open_tab("/jewelers")
    expect table_rows(tab) == [
      "Bhima Gold House | Kochi | Over limit | First look | ₹1,50,000 | ₹0 | ₹18,000",
      "Kothari Gems | Jaipur | Overdue | First look | ₹70,000 | ₹0 | ₹0",
      "Mehta Jewels | Mumbai | Ready for more | Trial | ₹0 | ₹2,50,000 | ₹45,000",
      "Shah & Sons | Pune | Holding | Regular | ₹3,75,000 | ₹1,25,000 | ₹1,50,000",
      "Zaveri Brothers | Rajkot | Prospect | First look | ₹0 | ₹1,00,000 | ₹0",
    ]

    tab.click("Shah & Sons")
    expect limit_held_room_bought(tab) == ["₹5,00,000", "₹3,75,000", "₹1,25,000", "₹1,50,000"]
    expect tab.count(css(".pips i")) == 5 and tab.count(css(".pips .reached")) == 3
  })
}

test "a jeweler's history shows the rung that each settlement left them on"
    with scenarios, test_tabs {
  play(() => {
    tab = open_jeweler(fill_book().vikram, "Bhima Gold House")
    expect table_rows(tab) == [
      "#9 · Rounds | 4 Mar 2027 | Asha | ₹40,000 | ₹8,000 | ₹32,000 | 1 day late | First look",
      "#8 · Rounds | 1 Mar 2027 | Asha | ₹60,000 | ₹10,000 | ₹50,000 | Bought on time | Trial",
    ]
    expect tab.has_text(css(".alert"), "They hold ₹50,000 more than their limit")

    // Of five rows of 40 pixels, the lowest has its middle at 180.
    expect tab.texts(css(".chart [aria-current]")) == ["First look ₹1,00,000"]
    expect tab.count(css(`circle.bought[cx="33%"][cy="140"]`)) == 1
    expect tab.count(css(`circle.late[cx="66%"][cy="180"]`)) == 1
  })
}

test "a long history's chart begins from the rung that they had by then" with scenarios, test_tabs {
  play(() => {
    asha = joined("Asha")
    shah = add_jeweler(asha, "Shah")
    for _ in 0..16 { _ = settle_parcel(asha, lend_parcel(asha, shah, 100), 100) }
    tab = asha.open_tab("/jewelers/{shah}")
    expect tab.count(css(".chart circle")) == 14
    expect tab.attribute(css(`.chart line[x1="0%"]`), "y1") == "100"
  })
}

test "any rep keeps a jeweler's contact up to date" with scenarios, test_tabs {
  play(() => {
    tab = open_jeweler(fill_book().vikram, "Kothari Gems")
    tab.click("Edit")
    tab.type("Contact person", "Nita Kothari")
    tab.click("Save")
    expect tab.is_visible("Jaipur · Nita Kothari")
  })
}

fn rename(client: TestClient, first_word: Str, name: Str) {
  row = find_jeweler(client, first_word)
  _ = client.send(Server.jewelers.update(row.id, Edit.of(row.details, Details {
    name,
    city: "Jaipur",
  })))
}

test "only a manager renames a jeweler who has had a parcel, and never to another's name"
    with scenarios {
  play(() => {
    team = fill_book()
    rename(team.asha, "Zaveri", "Zaveri Co")
    rename(team.asha, "Zaveri", "Zaveri & Co")
    expect rename(team.asha, "Kothari", "K Gems") fails e and e.kind is :forbidden
    for taken in ["Kothari Gems", "Kothari & Gems"] {
      expect rename(team.meera, "Zaveri", taken) fails e
        and e.message.contains("already in the book")
    }

    rename(team.meera, "Kothari", "K Gems")
  })
}

test "a shop gets no second limit from a title, a legal ending or the other spelling"
    with scenarios {
  play(() => {
    asha = joined("Asha")
    _ = add_jeweler(asha, "Shah Jewellers", city: "Surat")
    refusal = "Shah Jewellers of Surat is already in the book."
    retyped = [
      "M/s Shah Jewellers",
      "Shah Jewelers",
      "Shah Jewellers Pvt. Ltd.",
      "M/S. SHAH JEWELERS PRIVATE LIMITED",
    ]
    for name in retyped {
      expect add_jeweler(asha, name, city: "Surat") fails e and e.message == refusal
    }

    _ = add_jeweler(asha, "M/s Shah Jewellers", city: "Pune")
    for other in ["M. S. Shah Jewellers", "Shah Jewellery", "Limited Shah Jewellers"] {
      _ = add_jeweler(asha, other, city: "Surat")
    }

    renamed = find_jeweler(asha, "Limited")
    for name in retyped {
      change = Edit.of(renamed.details, Details { name, city: "Surat" })
      expect asha.send(Server.jewelers.update(renamed.id, change)) fails e and e.message == refusal
    }
  })
}

test "a shop gets no second limit from an apostrophe or a space as well as a title or an ending"
    with scenarios {
  play(() => {
    asha = joined("Asha")
    for name in ["Soni Jewellers", "Kothari"] { _ = add_jeweler(asha, name) }
    refusal = "Soni Jewellers of Jaipur is already in the book."
    for name in [
      "M/s Soni Jeweller's",
      "Soni Jeweler’s Pvt. Ltd.",
      "M/s SoniJewellers",
      "Soni Jewel\u{ad}lers Ltd",
    ] {
      expect add_jeweler(asha, name) fails e and e.message == refusal
      expect rename(asha, "Kothari", name) fails e and e.message == refusal
    }

    for other in ["Soni Jewellery", "Soni Jeweller", "Soni Jewellers (P) Ltd"] {
      _ = add_jeweler(asha, other)
    }

    _ = add_jeweler(asha, "M/s Soni Jeweller's", city: "Pune")
    expect add_jeweler(asha, "M/s SoniJewellery") fails e
      and e.message == "Soni Jewellery of Jaipur is already in the book."
  })
}

test "a shop that was entered with an apostrophe gets no second limit without it" with scenarios {
  play(() => {
    asha = joined("Asha")
    _ = add_jeweler(asha, "Soni Jeweller's")
    for name in ["Soni Jewelers", "Soni Jewellers Pvt. Ltd."] {
      expect add_jeweler(asha, name) fails e
        and e.message == "Soni Jeweller's of Jaipur is already in the book."
    }
  })
}

test "of two jewelers whom a name matches, the refusal names the same one in either order"
    with scenarios {
  (other, named, typed) =
    each(("M. S. Shah", "Shah", "M/s Shah"), ("Shah Sons", "Shahandsons", "Shah & Sons"))
  listed = each([other, named], [named, other])
  play(() => {
    asha = joined("Asha")
    for name in listed { _ = add_jeweler(asha, name) }
    expect add_jeweler(asha, typed) fails e
      and e.message == "{named} of Jaipur is already in the book."
  })
}

test "an ending that's run into the trade isn't left out" with scenarios {
  play(() => {
    asha = joined("Asha")
    for name in ["Soni Jewellers", "Soni JewellersLtd"] { _ = add_jeweler(asha, name) }
    _ = add_jeweler(asha, "Soni Jewellers Ltd", city: "Pune")
    expect add_jeweler(asha, "Soni JewellersLtd", city: "Pune") fails e
      and e.message == "Soni Jewellers Ltd of Pune is already in the book."
  })
}

test "a pair that's already in the book can have a phone changed, but can't be joined by a third" {
  (first, second, third) = each(
    ("Shah Jewellers", "M/s Shah Jewelers", "Shah Jewellers LLP"),
    ("Soni Jewellers", "M/s Soni Jeweller's", "Soni Jewelers LLP"),
  )
  pair = [first, second].map(name => Details { name, city: "Surat" })
  var book = State {}
  for i, details in pair {
    book.jewelers.insert("{i}", Jeweler { details, added_by: "asha" })
  }

  for details in pair {
    check_not_listed(book, Details { ..details, phone: "98200 11223" }, was: details)
  }

  expect check_not_listed(book, Details { name: third, city: "Surat" }, was: none) fails _
}

test "each of a pair that's already in the book keeps its holding and its own limit" {
  var book = State { next_number: 3 }
  for i, name in ["Soni Jewellers", "M/s Soni Jeweller's"] {
    book.jewelers.insert("{i}", Jeweler {
      details: Details { name, city: "Jaipur" },
      added_by: "asha",
    })

    book.parcels.insert(i + 1, Parcel { ..lent(i + 1, 40_000), jeweler_id: "{i}" })
  }

  asha = backend.fake_user("asha")
  for id in ["0", "1"] {
    before = copy book
    var tx = saved_state.fake_tx("asha", march(2).start_of_day())
    was = access.jeweler(book, asha, id).details
    _ = update(asha, edit book, id, Edit.of(was, Details { ..was, phone: "98200 11223" }))
    _ = parcels.lend(asha, edit book, edit tx, id, "Ovals", 60_000, march(10))
    saved_state.run_rules(before, book, edit tx)
    expect tx.broken_rule is none and book.standing_of(id, march(2)).held == 100_000
  }
}

// Each link is its text and the number that it dials.
fn expect_phone_links(rep: TestClient, phone: Str, links: [(Text, Text)]) {
  id = rep.send(Server.jewelers.add(Details { name: "Shah {phone}", city: "Pune", phone }))
  tab = rep.open_tab("/jewelers/{id}")
  expect tab.texts(css("header hgroup > p"))[0] == "Pune · {phone}"
  expect tab.count(css("header hgroup a")) == links.size
  for (text, number) in links {
    expect tab.count(css("header hgroup a[href=\"tel:{number}\"]", text: text))
      == links.count(it => it.0 == text)
  }
}

test "each of a jeweler's phone numbers has its own link" with scenarios, test_tabs {
  play(() => {
    asha = joined("Asha")
    expect_phone_links(asha, "98200 11223 / 020-2445 6677", [
      ("98200 11223", "9820011223"), ("020-2445 6677", "02024456677"),
    ])
    expect_phone_links(asha, "020-2445 6677/78", [("020-2445 6677", "02024456677")])
  })
}

// What people put in a phone field, and the number in it.
table PhonePart | typed: Str         | number: Str? {
  mobile        | "+91 98200 11223"  | "+919820011223"
  landline      | "(020) 2445-6677"  | "02024456677"
  seven_digits  | "244 5667"         | "2445667"
  labeled       | "Shop: 2445 6677"  | "24456677"
  extension     | "2445 6677 ext 12" | "24456677"
  devanagari    | "९८२०० ११२२३"      | "9820011223"
  odd_spacing   | "98200_11223"      | "9820011223"
  six_digits    | "24-45-66"         | none
  remark        | "after 11 am"      | none
}

table Separator | typed: Str {
  slash         | "/"
  spaced_slash  | " / "
  comma         | ", "
  semicolon     | ";"
}

test "a phone field shows as typed, and each number in it dials just itself" (
  parts: [PhonePart; 3],
  separators: [Separator; 2],
) with scenarios, test_tabs {
  play(() => {
    phone =
      parts[0].typed + separators[0].typed + parts[1].typed + separators[1].typed + parts[2].typed
    links = parts.filter_map(part => (Text(part.typed), Text(try part.number)))
    expect_phone_links(joined("Asha"), phone, links)
  })
}
