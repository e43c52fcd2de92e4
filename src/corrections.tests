import tasks
import server/scenarios { TestClient, move_clock, wait }
import ./jewelers
import ./main { play }
import ./parcels
import ./testing/books { fill_book }
import ./testing/records { march }
import ./testing/requests {
  add_jeweler, as_it_is, correct_bought, find_jeweler, lend_parcel, move_due_date, reopen_parcel,
  rung_held_bought, settle_parcel, void_parcel,
}
import ./testing/team { joined }

test "a rep voids today's slip, but can't make an overdue parcel vanish" with scenarios {
  play(() => {
    asha = fill_book().asha
    void_parcel(asha, lend_parcel(asha, find_jeweler(asha, "Mehta").id, 250_000))
    mehta = find_jeweler(asha, "Mehta")
    expect (mehta.mark, mehta.rung, mehta.room) == (:ready, 2, 250_000)

    void_parcel(asha, lend_parcel(asha, find_jeweler(asha, "Zaveri").id, 100))
    expect find_jeweler(asha, "Zaveri").mark == :prospect
    expect void_parcel(asha, 7) fails e and e.kind is :forbidden
  })
}

test "a later due date makes an overdue parcel on time" with scenarios {
  play(() => {
    team = fill_book()
    expect move_due_date(team.meera, 7, 3) fails e and e.message.contains("already passed")
    move_due_date(team.meera, 7, 4)
    expect move_due_date(team.meera, 7, 4) fails e and e.message == "That's already its due date."
    expect settle_parcel(team.asha, 7, 500, day: 4).rung == 2
  })
}

test "a due date can be moved to 90 days from today, and no further" with scenarios {
  play(() => {
    meera = fill_book().meera
    (seen, last_day) = (as_it_is(meera, 7), march(4).plus_days(90) else never)
    expect meera.send(
      Server.corrections.move_due(seen, last_day.plus_days(1) else never, "Holi")
    ) fails e and e.message == "Choose a due date within 90 days."
    meera.send(Server.corrections.move_due(seen, last_day, "Holi"))
    expect "{meera.send(Server.parcels.one(7)).parcel.due}" == "2027-06-02"
  })
}

test "a due date isn't moved to before the loan, even if the clock is set back" with scenarios {
  play(() => {
    meera = fill_book().meera
    wait(9h + 35m)
    number = lend_parcel(meera, find_jeweler(meera, "Zaveri").id, 900)
    move_clock(-10m)
    expect move_due_date(meera, number, 4) fails e
      and e.message == "That's before the parcel was lent."
    move_due_date(meera, number, 5)
  })
}

test "reopening a settlement takes back its rung, and the stones count as held" with scenarios {
  play(() => {
    meera = fill_book().meera
    reopen_parcel(meera, 6)
    expect rung_held_bought(meera, "Mehta") == (1, 90_000, 0)
  })
}

test "nothing is done to a parcel from a screen that's out of date" with scenarios {
  play(() => {
    meera = fill_book().meera
    stale = as_it_is(meera, 5)
    _ = settle_parcel(meera, 5, 0, day: 4)
    reopen_parcel(meera, 5)
    expect meera.send(Server.parcels.settle(stale, 0, 275_000, march(4))) fails e
      and e.code == "changed_elsewhere"
    expect meera.send(Server.corrections.void(stale, "A slip")) fails e
      and e.code == "changed_elsewhere"
    expect meera.send(Server.corrections.move_due(stale, march(9), "Holi")) fails e
      and e.code == "changed_elsewhere"

    first_settlement = as_it_is(meera, 6)
    reopen_parcel(meera, 6)
    _ = settle_parcel(meera, 6, 500, day: 4)
    expect meera.send(Server.corrections.reopen(first_settlement, "A slip")) fails e
      and e.code == "changed_elsewhere"
  })
}

test "the server refuses each correction that the page doesn't offer" with scenarios {
  play(() => {
    team = fill_book()
    void_parcel(team.meera, 10)
    var offered = List<Text>()
    for (name, client) in [("Asha", team.asha), ("Vikram", team.vikram), ("Meera", team.meera)] {
      for number in [1, 5, 10] {
        shown = client.send(Server.parcels.one(number)).parcel
        if shown.may_void {
          offered.push("{name} voids {number}")
        } else {
          expect void_parcel(client, number) fails e and e.kind is :forbidden
        }

        if shown.may_move_due {
          offered.push("{name} moves {number}")
        } else {
          expect move_due_date(client, number, 20) fails e and e.kind is :forbidden
        }

        if shown.may_correct_amounts {
          offered.push("{name} corrects {number}")
        } else {
          expect correct_bought(client, number, 1) fails e and e.kind is :forbidden
        }

        if shown.may_reopen {
          offered.push("{name} reopens {number}")
        } else {
          expect reopen_parcel(client, number) fails e and e.kind is :forbidden
        }
      }
    }

    expect offered == ["Meera corrects 1", "Meera reopens 1", "Meera voids 5", "Meera moves 5"]
    expect settle_parcel(team.vikram, 10, 1, day: 4) fails e
      and e.message == "That parcel has been voided."
  })
}

// On 4 March, Asha settles parcel 1 late and then parcel 2 on time. Returns Asha and Meera.
fn settle_late_and_then_on_time() -> (TestClient, TestClient) {
  asha = joined("Asha")
  shah = add_jeweler(asha, "Shah")
  (late, on_time) = (lend_parcel(asha, shah, 40_000, due: 2), lend_parcel(asha, shah, 50_000))
  wait(72h)
  _ = settle_parcel(asha, late, 10_000, day: 4)
  expect settle_parcel(asha, on_time, 20_000, day: 4).rung == 2
  (asha, joined("Meera", :manager))
}

test "a late settlement whose amounts are put right is still late, and keeps its turn"
    with scenarios {
  play(() => {
    (_, meera) = settle_late_and_then_on_time()
    correct_bought(meera, 1, 15_000)
    expect meera.send(Server.parcels.one(1)).parcel.stage == :late
    expect rung_held_bought(meera, "Shah") == (2, 0, 35_000)
  })
}

test "a correction of amounts that's refused saves nothing" with scenarios {
  play(() => {
    (asha, meera) = settle_late_and_then_on_time()
    (shah, stale) = (find_jeweler(meera, "Shah").id, as_it_is(meera, 1))
    correct_bought(meera, 1, 15_000)
    (out, voided) = (lend_parcel(asha, shah, 900), lend_parcel(asha, shah, 900))
    void_parcel(asha, voided)
    (seen, record) = (as_it_is(meera, 1), meera.send(Server.jewelers.one(shah)))

    expect correct_bought(asha, 1, 16_000) fails e
      and e.message == "Only a manager can correct a settlement's amounts."
    expect meera.send(Server.corrections.correct_amounts(seen, 15_000, 24_999, "A typo")) fails e
      and e.message == "Bought and returned come to ₹39,999, but the parcel is worth ₹40,000."
    expect correct_bought(meera, 1, 15_000) fails e
      and e.message == "Those are already its amounts."
    expect meera.send(Server.corrections.correct_amounts(stale, 16_000, 24_000, "A typo")) fails e
      and e.code == "changed_elsewhere"
    expect correct_bought(meera, out, 1) fails e and e.message == "That parcel isn't settled."
    expect correct_bought(meera, voided, 1) fails e and e.message == "That parcel has been voided."

    unexplained = meera.post(
      "/_calls/corrections/correct_amounts",
      `{"seen":{"number":1,"is_out":false,"corrections":1},"bought":0,"returned":40000,"reason":" "}`,
    )
    expect unexplained.status() == 400 and unexplained.contains("Give a reason")
    expect meera.send(Server.jewelers.one(shah)) == record
  })
}

test "of two managers who correct the same amounts at once, one is told that they've changed"
    with scenarios {
  play(() => {
    managers = [settle_late_and_then_on_time().1, joined("Ravi", :manager)]
    seen = as_it_is(managers[0], 1)
    corrections = [
      Server.corrections.correct_amounts(seen, 15_000, 25_000, "A typo"),
      Server.corrections.correct_amounts(seen, 0, 40_000, "A typo"),
    ]
    simulate(only: [], () => {
      replies = tasks.map_index(managers.size, i => managers[i].post_call(corrections[i]))
      expect replies.count(reply => reply.contains("changed_elsewhere")) == 1
    })

    expect as_it_is(managers[0], 1).value.corrections == 1
  })
}
