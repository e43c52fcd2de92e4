import test_tabs { css }
import server/scenarios { wait }
import ./main { play }
import ./testing/books { fill_book }
import ./testing/requests { find_jeweler, ladder_of, lend_parcel, set_limits }
import ./testing/team { signed_in }

with scenarios

test "a rep sees who is on each rung, but can't change the ladder" with test_tabs {
  play(() => {
    asha = fill_book().asha
    tab = asha.open_tab("/ladder")
    expect tab.texts(css(".steps li")) == [
      "5 · Partner ₹25,00,000 0 jewelers holding ₹0",
      "4 · Trusted ₹12,00,000 0 jewelers holding ₹0",
      "3 · Regular ₹5,00,000 1 jeweler holding ₹3,75,000",
      "2 · Trial ₹2,50,000 1 jeweler holding ₹0",
      "1 · First look ₹1,00,000 3 jewelers holding ₹2,20,000",
    ]
    expect not tab.is_visible("Change the ladder")
    tab.click("3 jewelers")
    expect tab.texts(css(".row-link")) == ["Bhima Gold House", "Kothari Gems", "Zaveri Brothers"]
    expect set_limits(asha, [9_000_000]) fails e and e.kind is :forbidden
  })
}

test "a manager is shown what a new ladder does, and its limits have to rise" with test_tabs {
  play(() => {
    team = fill_book()
    tab = team.meera.open_tab("/ladder")
    tab.click("Change the ladder")
    tab.type("Limit of rung 3", "2,50,000")
    tab.click("Save the ladder")
    expect tab.has_text(css("dialog"), "has to be higher than the one before it.")

    tab.type("Limit of rung 1", "150000")
    tab.type("Limit of rung 3", "300000")
    tab.click("Remove the top rung")
    tab.click("Add a top rung")
    tab.type("Name of rung 5", "Family")
    tab.type("Limit of rung 5", "5000000")
    wait(2s)
    expect tab.texts(css("dialog .alert")) == [
      "This raises the limit of 3 jewelers, and lowers that of 1. Shah & Sons would be over the limit.",
    ]
    tab.click("Save the ladder")
    expect tab.is_visible("5 · Family")
    _ = lend_parcel(team.asha, find_jeweler(team.asha, "Zaveri").id, 150_000)
  })
}

test "a history is counted again on each new ladder" {
  play(() => {
    meera = fill_book().meera
    set_limits(meera, [700_000])
    expect find_jeweler(meera, "Shah").room == 325_000
    set_limits(meera, [1, 2, 3, 4])
    expect find_jeweler(meera, "Shah").limit == 3
  })
}

test "one manager's ladder doesn't overwrite another's unseen" {
  play(() => {
    meera = fill_book().meera
    stale = meera.send(Server.limits.current())
    set_limits(signed_in("admin"), [500])
    expect meera.send(Server.limits.set(Edit.of(stale, ladder_of([900])))) fails e
      and e.code == "changed_elsewhere"
  })
}
