// The books that scenes start from.
import time { Date }
import server/scenarios { wait }
import ../parcels { Settled }
import ../passing_on { PassedOn }
import ./requests { add_jeweler, as_it_is, lend_parcel, pass_on, record_part, settle_parcel }
import ./team { Team, new_team, signed_in }

// A small book with a jeweler in each kind of standing. It leaves the clock at 4 March.
pub fn fill_book() -> Team {
  team = new_team()
  Team { asha, vikram, .. } = team
  bhima = add_jeweler(asha, "Bhima Gold House", city: "Kochi")
  kothari = add_jeweler(asha, "Kothari Gems")
  mehta = add_jeweler(vikram, "Mehta Jewels", city: "Mumbai")
  shah = add_jeweler(asha, "Shah & Sons", city: "Pune")
  _ = add_jeweler(vikram, "Zaveri Brothers", city: "Rajkot")

  _ = settle_parcel(asha, lend_parcel(asha, shah, 80_000), 30_000)    // 1
  _ = settle_parcel(asha, lend_parcel(asha, shah, 200_000), 120_000)  // 2
  _ = settle_parcel(asha, lend_parcel(asha, shah, 50_000), 0)         // 3
  _ = lend_parcel(vikram, shah, 100_000, due: 11)                     // 4
  _ = lend_parcel(asha, shah, 275_000, due: 12)                       // 5

  _ = settle_parcel(vikram, lend_parcel(vikram, mehta, 90_000), 45_000)  // 6
  _ = lend_parcel(asha, kothari, 70_000, due: 2)                         // 7

  _ = settle_parcel(asha, lend_parcel(asha, bhima, 60_000), 10_000)  // 8
  kept_too_long = lend_parcel(asha, bhima, 40_000, due: 3)           // 9
  _ = lend_parcel(vikram, bhima, 150_000, due: 4)                    // 10
  wait(72h)
  _ = settle_parcel(asha, kept_too_long, 8_000, day: 4)

  team
}

// Starts a book in which Asha has lent parcel 1 to Shah. Also returns Shah's id.
pub fn lend_to_shah(value: Int, due: Int) -> (Team, Text) {
  team = new_team()
  shah = add_jeweler(team.asha, "Shah")
  _ = lend_parcel(team.asha, shah, value, due)
  (team, shah)
}

// Parcel 1 gets parts of 31 March, 2 April and then 30 March, and is settled on 2 April.
pub fn settle_across_two_months() {
  lender = new_team().asha
  due = Date.of(2027, 4, 10) else never
  _ = lender.send(Server.parcels.lend(add_jeweler(lender, "Shah"), "Rounds", 90_000, due))
  wait(24h * 30)
  (asha, meera) = (signed_in("Asha"), signed_in("Meera"))
  record_part(asha, 1, 30_000, 0)
  wait(48h)
  record_part(asha, 1, 10_000, 0)
  expect record_part(asha, 1, 5_000, 0, day: 30) fails e
    and e.message.starts_with("Only a manager can date")
  record_part(meera, 1, 5_000, 0, day: 30)
  _ = asha.send(Server.parcels.settle(as_it_is(asha, 1), 15_000, 30_000, none))
}

pub data Shops { shah: Text, mehta: Text, kothari: Text }

// Nothing has been lent to these yet.
pub fn add_three_shops() -> (Team, Shops) {
  team = new_team()
  shops = Shops {
    shah: add_jeweler(team.asha, "Shah", city: "Pune"),
    mehta: add_jeweler(team.asha, "Mehta", city: "Mumbai"),
    kothari: add_jeweler(team.asha, "Kothari", city: "Jaipur"),
  }

  (team, shops)
}

// Leaves the clock at 3 March, with parcel 2 just passed on from Shah to Mehta.
pub fn pass_ovals_to_mehta() -> (Team, Shops) {
  (team, shops) = add_three_shops()
  _ = lend_parcel(team.asha, shops.shah, 80_000)
  wait(48h)
  expect pass_on(team.asha, 1, 30_000, 50_000, shops.mehta) == PassedOn {
    settled: Settled { old_rung: 1, rung: 2, rung_name: "Trial", limit: 250_000 },
    number: 2,
    jeweler: "Mehta",
  }

  (team, shops)
}
