// The City filter on Jewelers.
import test_tabs { BrowserTab, css }
import server/scenarios { wait }
import ./main { play }
import ./testing/requests { add_jeweler }
import ./testing/team { joined }

with scenarios, test_tabs

// Each is its label and its count. The filter has to be open.
fn choices(tab: BrowserTab) -> List<Text> { tab.texts(css("label:has([type=checkbox])")) }

fn listed(tab: BrowserTab) -> List<Text> { tab.texts(css("tbody .row-link")) }

test "a city is one choice, however its jewelers' entries spell it" {
  play(() => {
    asha = joined("Asha")
    for (name, city) in [
      ("Mehta Gems", "Surat"),
      ("Bhima", "Surat "),
      ("Kothari", "surat"),
      ("Shah", "Navi Mumbai"),
      ("Soni", "Navi Mumbai"),
      ("Zaveri", "navi-mumbai"),
      ("Jain", "Mumbai"),
      ("Parekh", "Bombay"),
    ] {
      _ = add_jeweler(asha, name, city: city)
    }

    tab = asha.open_tab("/jewelers")
    tab.click("Filter by City")
    expect choices(tab) == ["Bombay 1", "Mumbai 1", "Navi Mumbai 3", "Surat 3"]
    tab.click(css("label", text: "Surat 3"))
    expect listed(tab) == ["Bhima", "Kothari", "Mehta Gems"]
    tab.reload()
    expect listed(tab) == ["Bhima", "Kothari", "Mehta Gems"]
    tab.click(css("[aria-label^='Filter by City']"))
    tab.click(css("label", text: "Mumbai 1"))
    expect listed(tab) == ["Bhima", "Jain", "Kothari", "Mehta Gems"]
  })
}

test "a ticked city stays ticked when another spelling becomes the commonest" {
  play(() => {
    asha = joined("Asha")
    for (name, city) in [("Bhima", "Surat"), ("Jain", "Pune")] {
      _ = add_jeweler(asha, name, city: city)
    }

    tab = asha.open_tab("/jewelers")
    tab.click("Filter by City")
    tab.click(css("label", text: "Surat 1"))
    for name in ["Kothari", "Mehta"] { _ = add_jeweler(asha, name, city: "SURAT") }
    wait(5s)
    expect choices(tab) == ["Pune 1", "SURAT 3"] and listed(tab) == ["Bhima", "Kothari", "Mehta"]
  })
}

test "sorting by City keeps a city together, and a search finds it as it was typed" {
  play(() => {
    asha = joined("Asha")
    for (name, city) in [
      ("A", "Newasa"), ("B", "New Delhi"), ("C", "Agra"), ("D", "new-delhi"), ("E", "New Delhi"),
    ] {
      _ = add_jeweler(asha, name, city: city)
    }

    tab = asha.open_tab("/jewelers")
    tab.click(css("th button", text: "City"))
    expect listed(tab) == ["C", "A", "B", "D", "E"]
    for (words, found) in [("new-delhi", "D"), ("NEW delhi", "BDE"), ("wde", "")] {
      tab.type("Search", words)
      wait(2s)
      expect listed(tab).join("") == found
    }
  })
}

table Town    | spelled: Str {
  navi_mumbai | "Navi Mumbai"
  mumbai      | "Mumbai"
  anand       | "An and"
  an          | "An"
  unknown     | "? ?"
}

type Habit = as_given | lower | run_together | hyphen | ampersand

table Padding | text: Str {
  nothing     | ""
  space       | " "
  no_break    | "\u{a0}"
}

data Entry { town: Town, habit: Habit, before: Padding, after: Padding }
type Entries = List<Entry> where 1 <= it.size <= 9

fn Entry.spelling(self) -> Text {
  match @habit {
    :as_given => @town.spelled
    :lower => @town.spelled.lower_ascii()
    :run_together => @town.spelled.replace(" ", "")
    :hyphen => "{@town.spelled.replace(" ", "-")}."
    :ampersand => @town.spelled.replace(" ", " & ")
  }
}

test "each city is one choice, in its commonest spelling, and lists just its own jewelers" (
  entries: Entries,
) {
  set_time_limit(120s)
  play(() => {
    asha = joined("Asha")
    for i, entry in entries {
      _ = add_jeweler(
        asha,
        "Shop {i}",
        city: entry.before.text + entry.spelling() + entry.after.text,
      )
    }

    tab = asha.open_tab("/jewelers")
    tab.click("Filter by City")
    offered = choices(tab)
    towns = Town.all.filter(town => entries.any(entry => entry.town == town))
    expect offered.size == towns.size
    for town in towns {
      spellings = entries.filter(entry => entry.town == town).map(entry => entry.spelling())
      most = spellings.map(one => spellings.count(other => other == one)).max()
      commonest = spellings.filter(one => spellings.count(other => other == one) == most)
      theirs =
        offered.filter(choice => commonest.any(label => choice == "{label} {spellings.size}"))
      expect theirs.size == 1

      var names = List<Text>()
      for i, entry in entries {
        if entry.town == town { names.push("Shop {i}") }
      }

      tab.click(css("label", text: theirs[0]))
      expect listed(tab) == names
      tab.click(css("label", text: theirs[0]))
    }
  })
}
