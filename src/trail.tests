import test_tabs { css }
import server/scenarios { move_clock, wait }
import ./main { play }
import ./overview
import ./testing/books { fill_book, lend_to_shah, pass_ovals_to_mehta }
import ./testing/records { march }
import ./testing/requests {
  add_jeweler, correct_bought, correct_part, find_jeweler, lend_parcel, move_due_date, pass_on,
  record_part, reopen_parcel, rung_held_bought, settle_parcel, strike_out_part,
}
import ./testing/screens { begin_correcting, memo_values, trail_lines }
import ./testing/team { Team, new_team, signed_in }

with scenarios, test_tabs

test "a settlement that a manager backdates is in their name, with the day that they recorded it" {
  play(() => {
    team = fill_book()
    _ = settle_parcel(team.meera, 7, 500, day: 2)
    expect trail_lines(team.asha.open_tab("/parcels/7")) == [
      "Lent ₹70,000 Asha · 1 Mar 2027",
      "Settled on 2 Mar 2027: ₹500 bought, ₹69,500 returned Meera · 4 Mar 2027",
    ]
  })
}

test "a manager mends a typo a month later, and the trail keeps all that the settlement has said" {
  play(() => {
    asha = new_team().asha
    shah = add_jeweler(asha, "Shah")
    _ = settle_parcel(asha, lend_parcel(asha, shah, 50_000), 10_000)
    expect settle_parcel(asha, lend_parcel(asha, shah, 200_000, due: 2), 12_000).rung == 3
    wait(24h * 32)

    meera = signed_in("Meera")
    tab = meera.open_tab("/parcels/2")
    begin_correcting(tab, "Correct the amounts", "Left out a zero")
    expect tab.is_visible("The book has ₹12,000 bought, ₹1,88,000 returned.")
    tab.type("Bought (₹)", "1,20,000")
    tab.click("Correct the amounts")
    expect memo_values(tab)[6..] == ["₹1,20,000", "₹80,000"]
    expect rung_held_bought(meera, "Shah") == (3, 0, 130_000)
    expect meera.send(Server.overview.get(:everyone)).bought_this_month.value == 0

    for (bought, rung) in [(0, 2), (1, 3)] {
      correct_bought(meera, 2, bought)
      expect find_jeweler(meera, "Shah").rung == rung
    }

    trail: List<Text> = [
      "Lent ₹2,00,000 Asha · 1 Mar 2027",
      "Settled on 1 Mar 2027: ₹12,000 bought, ₹1,88,000 returned Asha · 1 Mar 2027",
      "Amounts corrected from ₹12,000 bought, ₹1,88,000 returned to ₹1,20,000 bought, ₹80,000 returned Meera · 2 Apr 2027 · “Left out a zero”",
      "Amounts corrected from ₹1,20,000 bought, ₹80,000 returned to ₹0 bought, ₹2,00,000 returned Meera · 2 Apr 2027 · “A typo”",
      "Amounts corrected from ₹0 bought, ₹2,00,000 returned to ₹1 bought, ₹1,99,999 returned Meera · 2 Apr 2027 · “A typo”",
    ]
    tab.reload()
    expect trail_lines(tab) == trail
    begin_correcting(tab, "Reopen the settlement", "Wrong parcel")
    tab.click("Reopen the settlement")
    expect trail_lines(tab) == trail + ["Settlement reopened Meera · 2 Apr 2027 · “Wrong parcel”"]
  })
}

test "a settlement that follows a corrected and reopened one has its own place in the trail" {
  play(() => {
    meera = fill_book().meera
    correct_bought(meera, 9, 9_000)
    reopen_parcel(meera, 9)
    _ = settle_parcel(meera, 9, 7_000, day: 3)
    correct_bought(meera, 9, 0)
    expect meera.send(Server.trail.of_parcel(9)).map(entry => entry.deed) == [
      :settled(march(4), Amounts { bought: 8_000, returned: 32_000 }),
      :amounts_corrected(
        Amounts { bought: 8_000, returned: 32_000 },
        Amounts { bought: 9_000, returned: 31_000 },
      ),
      :reopened,
      :settled(march(3), Amounts { bought: 7_000, returned: 33_000 }),
      :amounts_corrected(
        Amounts { bought: 7_000, returned: 33_000 },
        Amounts { bought: 0, returned: 40_000 },
      ),
    ]
  })
}

test "each part and settlement is listed once, as first typed, whatever is done to it later" {
  play(() => {
    Team { asha, meera, .. } = lend_to_shah(60_000, due: 10).0
    record_part(asha, 1, 0, 10_000)
    _ = settle_parcel(asha, 1, 0)
    correct_part(meera, 1, 1, 4_000, 6_000)
    correct_bought(meera, 1, 5_000)
    reopen_parcel(meera, 1)
    record_part(asha, 1, 0, 20_000)
    strike_out_part(meera, 1, 1)
    _ = settle_parcel(asha, 1, 0)

    tab = asha.open_tab("/parcels/1")
    expect trail_lines(tab) == [
      "Lent ₹60,000 Asha · 1 Mar 2027",
      "Part 1, 1 Mar 2027: ₹0 bought, ₹10,000 returned Asha · 1 Mar 2027",
      "Settled on 1 Mar 2027: ₹0 bought, ₹50,000 returned Asha · 1 Mar 2027",
      "Part 1 corrected from ₹0 bought, ₹10,000 returned to ₹4,000 bought, ₹6,000 returned Meera · 1 Mar 2027 · “A typo”",
      "Amounts corrected from ₹0 bought, ₹50,000 returned to ₹5,000 bought, ₹45,000 returned Meera · 1 Mar 2027 · “A typo”",
      "Settlement reopened Meera · 1 Mar 2027 · “Wrong parcel”",
      "Part 2, 1 Mar 2027: ₹0 bought, ₹20,000 returned Asha · 1 Mar 2027",
      "Part 1 struck out, so ₹10,000 is out again Meera · 1 Mar 2027 · “Wrong parcel”",
      "Settled on 1 Mar 2027: ₹0 bought, ₹40,000 returned Asha · 1 Mar 2027",
    ]
    expect memo_values(tab)[6..] == ["₹0", "₹60,000"]
    expect tab.texts(css(".memo li small")) == ["Part 2, 1 Mar 2027"]
    expect find_jeweler(asha, "Shah").rung == 1
  })
}

test "parts keep their places among the corrections, even if the clock keeps going back" {
  play(() => {
    meera = lend_to_shah(900, due: 10).0.meera
    for step in 0..8 {
      match step {
        1 => move_due_date(meera, 1, 20)
        4 | 7 => _ = settle_parcel(meera, 1, 0)
        5 => reopen_parcel(meera, 1)
        else => record_part(meera, 1, 0, 10)
      }

      move_clock(-10m)
    }

    expect trail_lines(meera.open_tab("/parcels/1"))[1..].map(line => Text(line.first_bytes(7)))
      == ["Part 1,", "Due dat", "Part 2,", "Part 3,", "Settled", "Settlem", "Part 4,", "Settled"]
  })
}

test "a parcel that was passed on links to the last in its trail, and its memo keeps quiet" {
  play(() => {
    (team, shops) = pass_ovals_to_mehta()
    wait(48h)
    record_part(team.asha, 2, 10_000, 15_000)
    tab = team.vikram.open_tab("/parcels/2")
    expect not tab.has_text(css(".memo"), each("Shah", "#1", "Pune", "assed"))
    _ = pass_on(team.meera, 2, 0, 25_000, shops.kothari)
    tab.visit("/parcels/3")
    expect memo_values(tab)
      == ["Kothari", "Jaipur", "Five ovals", "₹25,000", "5 Mar 2027, by Meera", "17 Mar 2027"]
    expect trail_lines(tab)
      == ["Lent ₹25,000 Meera · 5 Mar 2027", "Passed on from #2 Meera · 5 Mar 2027"]
    tab.click("#2")
    expect trail_lines(tab) == [
      "Lent ₹50,000 Asha · 3 Mar 2027",
      "Passed on from #1 Asha · 3 Mar 2027",
      "Part 1, 5 Mar 2027: ₹10,000 bought, ₹15,000 returned Asha · 5 Mar 2027",
      "Settled on 5 Mar 2027: ₹0 bought, ₹25,000 returned Meera · 5 Mar 2027",
    ]
    tab.click("#1")
    expect tab.address() == "/parcels/1" and tab.count(css("main ol a")) == 0
  })
}
