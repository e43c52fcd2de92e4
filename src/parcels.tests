// These call the server directly, as anyone could. A scene starts on 1 March, at 14:30 in India.
import tasks
import server/scenarios { anonymous, kill, move_clock, start, wait }
import ./main { play }
import ./testing/records { march }
import ./testing/requests { add_jeweler, as_it_is, lend_parcel, settle_parcel }
import ./testing/team { Team, joined, new_team }

test "parcels from different reps can fill a limit, but can't pass it" with scenarios {
  play(() => {
    (asha, vikram) = (joined("Asha"), joined("Vikram"))
    (shah, mehta) = (add_jeweler(asha, "Shah"), add_jeweler(asha, "Mehta"))
    expect lend_parcel(asha, shah, 60_000) == 1 and lend_parcel(asha, mehta, 100_000) == 2
    expect lend_parcel(vikram, shah, 40_001) fails e
      and e.message
        == "There's room for only ₹40,000. Shah holds ₹60,000 against a limit of ₹1,00,000."
    expect lend_parcel(vikram, shah, 40_000) == 3
  })
}

test "four reps lend at once to a jeweler with room for two parcels" with scenarios {
  play(() => {
    reps = ["Asha", "Vikram", "Neha", "Imran"].map(name => joined(name))
    lending = Server.parcels.lend(add_jeweler(reps[0], "Shah"), "Rounds", 40_000, march(10))
    simulate(only: [], () => {
      replies = tasks.map_index(reps.size, i => reps[i].post_call(lending))
      expect replies.count(reply => reply.status() == 200) == 2
      expect replies.count(reply => reply.contains("room for only ₹20,000")) == 2
    })
  })
}

test "lending stops at midnight in India, once a parcel is overdue" with scenarios {
  play(() => {
    asha = joined("Asha")
    shah = add_jeweler(asha, "Shah")
    _ = lend_parcel(asha, shah, 1_000, due: 1)
    wait(9h + 29m)
    _ = lend_parcel(asha, shah, 1_000)
    wait(2m)
    expect lend_parcel(asha, shah, 1_000) fails e
      and e.message.starts_with("Shah has an overdue parcel")
  })
}

test "a parcel needs a sensible due date, a jeweler and a rep" with scenarios {
  play(() => {
    asha = joined("Asha")
    shah = add_jeweler(asha, "Shah")
    expect asha.send(lending_for(shah, days: -1)) fails e
      and e.message == "That due date has already passed."
    expect asha.send(lending_for(shah, days: 91)) fails e
      and e.message == "Choose a due date within 90 days."
    expect asha.send(lending_for("nobody")) fails e and e.kind is :not_found
    expect anonymous().send(lending_for(shah)) fails e and e.kind is :signed_out
    expect asha.send(lending_for(shah, days: 90)) == 1
  })
}

fn lending_for(jeweler_id: Str, days: Int = 7) -> calls.ExportCall<Int> {
  Server.parcels.lend(jeweler_id, "Rounds", 30_000, march(1).plus_days(days) else never)
}

test "a parcel is lent once, through a crash, a failing disk and a restart" with scenarios {
  set_time_limit(120s)
  play(() => {
    asha = joined("Asha")
    (shah, same_call) = (add_jeweler(asha, "Shah"), asha.with_header("idempotency-key", "first"))
    _ = simulate(() => same_call.post_call(lending_for(shah)))
    expect same_call.send(lending_for(shah)) == 1
    kill()
    start([])
    expect lend_parcel(asha, shah, 70_001) fails e and e.message.contains("only ₹70,000")
  })
}

// ## Settling

test "a purchase on the due date raises the limit, and one a day late lowers it" with scenarios {
  play(() => {
    asha = joined("Asha")
    shah = add_jeweler(asha, "Shah")
    (first, second) =
      (lend_parcel(asha, shah, 50_000, due: 1), lend_parcel(asha, shah, 50_000, due: 1))
    expect settle_parcel(asha, first, 1)
      == Settled { old_rung: 1, rung: 2, rung_name: "Trial", limit: 250_000 }
    _ = lend_parcel(asha, shah, 200_000)

    wait(24h)
    expect settle_parcel(asha, second, 50_000, day: 2).limit == 100_000
    expect lend_parcel(asha, shah, 1) fails e
      and e.message.ends_with("Shah holds ₹2,00,000 against a limit of ₹1,00,000.")
  })
}

test "a day's settlements count in the order they were recorded, even if the clock is set back"
    with scenarios {
  set_back = each(0s, 30s, 10m)  // The store's clock stands still through a step of under a minute.
  play(() => {
    asha = joined("Asha")
    shah = add_jeweler(asha, "Shah")
    (late, on_time) = (lend_parcel(asha, shah, 900, due: 1), lend_parcel(asha, shah, 900))
    wait(24h)
    expect settle_parcel(asha, on_time, 900, day: 2).rung == 2
    move_clock(-set_back)
    expect settle_parcel(asha, late, 900, day: 2).rung == 1
  })
}

test "bought and returned have to add up to the parcel" with scenarios {
  play(() => {
    asha = joined("Asha")
    seen = as_it_is(asha, lend_parcel(asha, add_jeweler(asha, "Shah"), 900))
    for returned in [599, 601] {
      expect asha.send(Server.parcels.settle(seen, 300, returned, march(1))) fails e
        and e.message
          == "Bought and returned come to ₹{300 + returned}, but the parcel is worth ₹900."
    }
  })
}

test "a rep settles only their own parcels, and only a manager can backdate" with scenarios {
  play(() => {
    Team { asha, vikram, meera } = new_team()
    shah = add_jeweler(asha, "Shah")
    wait(24h)
    number = lend_parcel(asha, shah, 900, due: 2)
    wait(24h)
    expect settle_parcel(vikram, number, 900, day: 3) fails e
      and e.message.starts_with("Only the rep who lent")
    expect settle_parcel(asha, number, 900, day: 2) fails e
      and e.message.starts_with("Only a manager can date")
    expect settle_parcel(meera, number, 900, day: 4) fails e
      and e.message == "That day hasn't come yet."
    expect settle_parcel(meera, number, 900, day: 1) fails e
      and e.message == "That's before the parcel was lent."
    expect settle_parcel(meera, number, 900, day: 2).rung == 2
  })
}

test "a parcel that two people settle at once climbs one rung" with scenarios {
  play(() => {
    team = [joined("Asha"), joined("Meera", :manager)]
    shah = add_jeweler(team[0], "Shah")
    settling =
      Server.parcels.settle(as_it_is(team[0], lend_parcel(team[0], shah, 900)), 900, 0, march(1))
    simulate(only: [], () => {
      replies = tasks.map_index(team.size, i => team[i].post_call(settling))
      expect replies.count(reply => reply.contains("already been settled")) == 1
    })

    expect lend_parcel(team[0], shah, 250_001) fails e and e.message.contains("only ₹2,50,000")
  })
}
