import test_tabs { css }
import server/scenarios { anonymous, wait }
import server/two_worlds
import ./main { play }
import ./testing/records { march }
import ./testing/requests { add_jeweler }
import ./testing/team { joined, signed_in }

with scenarios

test "a rep writes notes about a jeweler, and deletes one" with test_tabs {
  play(() => {
    asha = joined("Asha")
    asha.send(Server.notes.add(add_jeweler(asha, "Mehta"), "About someone else", none))
    tab = asha.open_tab("/jewelers/{add_jeweler(asha, "Shah")}")
    tab.type("New note", "Likes ovals")
    tab.click("Add the note")
    tab.type("New note", "Call back")
    tab.type("Follow up on (optional)", "2027-02-28")
    tab.click("Add the note")
    expect tab.is_visible("That day has already passed.")
    tab.type("Follow up on (optional)", "2027-03-05")
    tab.click("Add the note")
    expect tab.texts(css("#notes li"))
      == ["Call back 1 Mar 2027 · Follow up on 5 Mar 2027", "Likes ovals 1 Mar 2027"]

    tab.click("Delete the note “Call back”")
    tab.click("Delete")
    expect tab.texts(css("#notes .note")) == ["Likes ovals"]
  })
}

test "a follow-up is on the first screen from its day until it's done" with test_tabs {
  play(() => {
    asha = joined("Asha")
    for (name, day) in [("Shah", 2), ("Mehta", 1), ("Zaveri", 3)] {
      asha.send(Server.notes.add(add_jeweler(asha, name), "Call back", march(day)))
    }

    wait(24h)
    tab = asha.open_tab("/")
    expect tab.texts(css("#follow-ups .name")) == ["Mehta", "Shah"]
    tab.click("Done with Mehta")
    expect tab.texts(css("#follow-ups .name")) == ["Shah"]
  })
}

test "nobody else can tell what a note says or whom it's about, even an admin" {
  set_time_limit(5m)
  two_worlds.run(play, worlds => {
    (asha, vikram) = (joined("Asha"), joined("Vikram"))
    (shah, mehta) = (add_jeweler(asha, "Shah"), add_jeweler(asha, "Mehta"))
    _ = worlds.secretly_either(
      owner: asha,
      outsiders: [vikram, signed_in("admin"), anonymous()],
      () => asha.post_call(Server.notes.add(shah, "Likes ovals", march(1))),
      () => asha.post_call(Server.notes.add(mehta, "Haggles", none)),
    )
  })
}

test "nobody else can tell that a note was written" {
  set_time_limit(5m)
  two_worlds.run(play, worlds => {
    (asha, vikram) = (joined("Asha"), joined("Vikram"))
    shah = add_jeweler(asha, "Shah")
    _ = worlds.secretly(
      owner: asha,
      outsiders: [vikram, signed_in("admin")],
      () => asha.post_call(Server.notes.add(shah, "Likes ovals", march(1))),
    )
  })
}
