// Typing what was bought and returned, in Settle's dialog and in correcting the amounts.
import test_tabs { BrowserTab, css }
import server/scenarios
import ./main { play }
import ./testing/books { fill_book, lend_to_shah }
import ./testing/requests { as_it_is, record_part, rung_held_bought, settle_parcel }
import ./testing/screens { begin_correcting, choose_part, memo_values }

with scenarios, test_tabs

fn amounts(tab: BrowserTab) -> (Text, Text) { (tab.value("Bought (₹)"), tab.value("Returned (₹)")) }

test "a slip in Bought leaves the Returned that was typed, and so is refused" {
  play(() => {
    (team, _) = lend_to_shah(60_000, due: 10)
    asha = team.asha.open_tab("/parcels/1")
    asha.click("Settle #1")
    asha.type("Returned (₹)", "40000")
    expect asha.is_visible("Enter what they bought.")
    asha.type("Bought (₹)", "2000")
    expect amounts(asha) == ("2000", "40000")
    asha.click("Record the settlement")
    expect asha.has_text(css("dialog"), "come to ₹42,000")
    expect rung_held_bought(team.asha, "Shah") == (1, 60_000, 0)
    asha.type("Bought (₹)", "20000")
    asha.click("Record the settlement")
    expect memo_values(asha)[6..] == ["₹20,000", "₹40,000"]

    meera = team.meera.open_tab("/parcels/1")
    begin_correcting(meera, "Correct the amounts")
    meera.type("Returned (₹)", "35000")
    meera.type("Bought (₹)", "2500")
    meera.click("Correct the amounts")
    expect meera.has_text(css("dialog"), "come to ₹37,500")
    expect rung_held_bought(team.asha, "Shah") == (2, 0, 20_000)
    meera.type("Bought (₹)", "25000")
    meera.click("Correct the amounts")
    expect memo_values(meera)[6..] == ["₹25,000", "₹35,000"]
  })
}

test "Returned follows Bought only while it's blank, or has the app's own figure" {
  play(() => {
    tab = lend_to_shah(60_000, due: 10).0.asha.open_tab("/parcels/1")
    tab.click("Settle #1")
    tab.type("Bought (₹)", "2000")
    expect amounts(tab) == ("2000", "58000")
    tab.type("Bought (₹)", "20000")
    expect amounts(tab) == ("20000", "40000")
    tab.type("Returned (₹)", "30000")
    tab.type("Bought (₹)", "25000")
    expect amounts(tab) == ("25000", "30000")
    tab.type("Returned (₹)", "")
    tab.type("Bought (₹)", "10000")
    expect amounts(tab) == ("10000", "50000")
    tab.type("Returned (₹)", "1")
    tab.click("Bought it all")
    expect amounts(tab) == ("60000", "0")
    tab.type("Bought (₹)", "15000")
    expect amounts(tab) == ("15000", "45000")
  })
}

// `rest` is what that leaves of ₹600.
table Typed | text: Str | rest: Str {
  blank     | ""        | ""
  space     | " "       | ""
  zero      | "0"       | "600"
  hundred   | "100"     | "500"
  five      | "500"     | "100"
  too_much  | "700"     | ""
  paise     | "1.5"     | ""
}

type Step = bought(Typed) | returned(Typed) | bought_it_all | returned_it_all
type Steps = List<Step> where it.size <= 12
type Place = settling | correcting_a_settlement | correcting_a_part

// Opens a dialog whose amounts should come to ₹600.
fn open_dialog(place: Place) -> BrowserTab {
  meera = lend_to_shah(1_200, due: 10).0.meera
  record_part(meera, 1, 300, 300)
  if place is not :settling { _ = settle_parcel(meera, 1, 300) }
  tab = meera.open_tab("/parcels/1")
  if place is :settling {
    tab.click("Settle #1")
  } else {
    begin_correcting(tab, "Correct the amounts")
  }

  if place is :correcting_a_part {
    // What was typed for the settlement goes when the part is chosen.
    tab.type("Returned (₹)", "1")
    choose_part(tab, "1")
  }

  tab
}

fn check_typing(tab: BrowserTab, steps: [Step]) {
  var bought = "", returned = "", is_theirs = false
  for step in steps {
    match step {
      :bought(typed) => {
        tab.type("Bought (₹)", typed.text)
        bought = typed.text
        if not is_theirs { returned = typed.rest }
      }
      :returned(typed) => {
        tab.type("Returned (₹)", typed.text)
        (returned, is_theirs) = (typed.text, not typed.text.is_blank())
      }
      :bought_it_all => {
        tab.click("Bought it all")
        (bought, returned, is_theirs) = ("600", "0", false)
      }
      :returned_it_all => {
        tab.click("Returned it all")
        (bought, returned, is_theirs) = ("0", "600", false)
      }
    }

    shown = amounts(tab)
    expect shown.0.trim() == bought.trim() and shown.1.trim() == returned.trim()
  }
}

test "typing one amount never changes another that was typed" (place: Place, steps: Steps) {
  play(() => check_typing(open_dialog(place), steps))
}

test "whatever is typed as returned stays, even the app's own figure or a slip" {
  play(() => {
    tab = open_dialog(each(Place.settling, :correcting_a_settlement, :correcting_a_part))
    check_typing(tab, Typed.all.flat_map(typed => [
      Step.bought(:hundred),
      :returned(typed),
      :bought(:zero),
      :bought(:blank),
      :returned_it_all,
    ]))
  })
}

test "either dialog answers an amount that isn't one, and saves nothing" {
  (is_correcting, typed) = (each(false, true), each("", " ", "half", "1.5", "-1"))
  play(() => {
    meera = fill_book().meera
    number = if is_correcting { 9 } else { 10 }
    (tab, seen) = (meera.open_tab("/parcels/{number}"), as_it_is(meera, number))
    if is_correcting {
      begin_correcting(tab, "Correct the amounts", "A typo")
    } else {
      tab.click("Settle #10")
    }

    tab.type("Bought (₹)", typed)
    tab.type("Returned (₹)", "40000")
    before = tab.texts(css("dialog"))
    tab.click(if is_correcting { "Correct the amounts" } else { "Record the settlement" })

    // A browser's own message isn't part of the page, but it puts the focus back in the field.
    expect tab.texts(css("dialog")) != before or tab.is_focused("Bought (₹)")
    expect as_it_is(meera, number).value == seen.value
  })
}
