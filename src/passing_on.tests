// These call the server directly, as anyone could. passing_on_screens.tests goes through the page.
import tasks
import server/scenarios { TestClient, kill, start, wait }
import ./main { play }
import ./overview { Total }
import ./parcels
import ./testing/books { add_three_shops, pass_ovals_to_mehta }
import ./testing/records { march }
import ./testing/requests {
  as_it_is, correct_bought, lend_parcel, pass_on, passing, record_part, reopen_parcel,
  rung_held_bought, void_parcel, whole_book,
}

with scenarios

fn out_now(client: TestClient) -> Total { client.send(Server.overview.get(:everyone)).out }

test "what came back in earlier parts isn't passed on" {
  play(() => {
    (team, shops) = pass_ovals_to_mehta()
    wait(48h)
    record_part(team.asha, 2, 10_000, 15_000)
    expect pass_on(team.asha, 2, 0, 40_000, shops.kothari) fails e
      and e.message.ends_with("but what's still out is worth ₹25,000.")
    expect pass_on(team.asha, 2, 0, 25_000, shops.kothari).settled.rung == 2
    expect whole_book(team.asha) == ["Shah 80000 bought", "Mehta 50000 bought", "Kothari 25000 out"]
  })
}

test "correcting the first parcel leaves the second alone, and voiding that leaves the first" {
  play(() => {
    (team, _) = pass_ovals_to_mehta()
    correct_bought(team.meera, 1, 35_000)
    expect whole_book(team.asha) == ["Shah 80000 bought", "Mehta 50000 out"]
    void_parcel(team.asha, 2)
    expect whole_book(team.asha) == ["Shah 80000 bought", "Mehta 50000 voided"]
    expect rung_held_bought(team.asha, "Shah") == (2, 0, 35_000)
    expect out_now(team.asha) == Total { value: 0, parcel_count: 0 }
  })
}

test "reopening the first parcel leaves the second alone, and it can be passed on again" {
  play(() => {
    (team, shops) = pass_ovals_to_mehta()
    stale = Seen.of(Version { number: 1, is_out: true, corrections: 0 })
    reopen_parcel(team.meera, 1)
    expect whole_book(team.asha) == ["Shah 80000 out", "Mehta 50000 out"]
    expect team.asha.send(passing(stale, 30_000, 50_000, shops.mehta)) fails e
      and e.code == "changed_elsewhere"
    _ = pass_on(team.asha, 1, 60_000, 20_000, shops.kothari)
    expect whole_book(team.asha) == ["Shah 80000 bought", "Mehta 50000 out", "Kothari 20000 out"]
  })
}

test "only its lender or a manager passes a parcel on" {
  play(() => {
    (team, shops) = add_three_shops()
    _ = lend_parcel(team.vikram, shops.shah, 40_000, due: 2)
    wait(72h)
    expect pass_on(team.asha, 1, 0, 40_000, shops.mehta) fails e and e.kind is :forbidden
    _ = pass_on(each(team.vikram, team.meera), 1, 0, 40_000, shops.mehta)
    expect whole_book(team.asha) == ["Shah 40000 late", "Mehta 40000 out"]
  })
}

test "a refusal says why, saves neither half, and uses up no number" {
  play(() => {
    (team, shops) = add_three_shops()
    seen = as_it_is(team.asha, lend_parcel(team.asha, shops.shah, 60_000))
    wait(24h)
    fair = Onward {
      jeweler_id: shops.mehta,
      stones: "Ovals",
      due: march(2).plus_days(90) else never,
    }

    too_far = Onward { ..fair, due: march(2).plus_days(91) else never }
    for (client, call, answer) in [
      (team.asha, passing(seen, 60_000, 0, shops.mehta), "there's nothing to pass on"),
      (team.asha, passing(seen, 10_000, 40_000, shops.mehta), "come to ₹50,000"),
      (team.asha, passing(seen, 0, 60_000, shops.shah), "Choose another jeweler."),
      (team.asha, passing(seen, 0, 60_000, "nobody"), "isn't in the book"),
      (team.asha, passing(seen, 0, 60_000, shops.mehta, due: 1), "has already passed"),
      (team.asha, Server.passing_on.record(seen, 0, 60_000, none, too_far), "within 90 days"),
      (team.meera, passing(seen, 0, 60_000, shops.mehta, day: 1), "dated before today"),
      (team.meera, passing(seen, 0, 60_000, shops.mehta, day: 3), "hasn't come yet"),
    ] {
      expect client.send(call) fails e and e.message.contains(answer)
      expect whole_book(client) == ["Shah 60000 out"]
    }

    expect team.asha.send(Server.passing_on.record(seen, 0, 60_000, march(2), fair)).number == 2
  })
}

test "stones aren't passed on over the next jeweler's limit, or to one who is overdue" {
  play(() => {
    (team, shops) = add_three_shops()
    _ = lend_parcel(team.asha, shops.shah, 80_000)
    _ = lend_parcel(team.vikram, shops.mehta, 50_000)
    _ = lend_parcel(team.vikram, shops.kothari, 100, due: 1)
    wait(24h)
    client = each(team.asha, team.meera)
    expect pass_on(client, 1, 29_999, 50_001, shops.mehta) fails e
      and e.message.starts_with("There's room for only ₹50,000. Mehta holds")
    expect pass_on(client, 1, 30_000, 50_000, shops.kothari) fails e
      and e.message.starts_with("Kothari has an overdue parcel")
    expect rung_held_bought(client, "Shah") == (1, 80_000, 0)
    expect pass_on(client, 1, 30_000, 50_000, shops.mehta).number == 4
  })
}

test "of two people who pass one parcel on at once, just one is saved, also after a restart" {
  play(() => {
    (team, shops) = add_three_shops()
    seen = as_it_is(team.asha, lend_parcel(team.asha, shops.shah, 60_000))
    tries = [(team.asha, shops.mehta), (team.meera, shops.kothari)]
    replies = simulate(only: [], () => {
      tasks.map_index(2, i => tries[i].0.post_call(passing(seen, 0, 60_000, tries[i].1)))
    })

    expect replies.count(reply => reply.contains("already been settled")) == 1
    taker = if replies[0].status() == 200 { "Mehta" } else { "Kothari" }
    kill()
    start([])
    expect whole_book(team.asha) == ["Shah 60000 all_returned", "{taker} 60000 out"]
    expect out_now(team.asha) == Total { value: 60_000, parcel_count: 1 }
  })
}

test "a loan and a passing on can't both take the same room" {
  play(() => {
    (team, shops) = add_three_shops()
    seen = as_it_is(team.asha, lend_parcel(team.asha, shops.shah, 60_000))
    lending = Server.parcels.lend(shops.mehta, "Pears", 50_000, march(10))
    replies = simulate(only: [], () => tasks.map_index(2, i => match i {
      0 => team.asha.post_call(passing(seen, 0, 60_000, shops.mehta))
      else => team.vikram.post_call(lending)
    }))

    expect replies.count(reply => reply.contains("room for only")) == 1
    expect whole_book(team.asha).join(", ")
      == if replies[0].status() == 200 {
        "Shah 60000 all_returned, Mehta 60000 out"
      } else {
        "Shah 60000 out, Mehta 50000 out"
      }
  })
}

test "both halves are saved or neither, through a crash, a failing disk and a restart" {
  set_time_limit(120s)
  play(() => {
    (team, shops) = add_three_shops()
    seen = as_it_is(team.asha, lend_parcel(team.asha, shops.shah, 60_000))
    (call, retrier) =
      (passing(seen, 0, 60_000, shops.mehta), team.asha.with_header("idempotency-key", "first"))
    reply = simulate(() => retrier.post_call(call))
    both: List<Text> = ["Shah 60000 all_returned", "Mehta 60000 out"]
    book = whole_book(team.asha)
    was_confirmed = reply.body.contains("Mehta")  // A crash may leave it with no status at all.
    expect book == both or (book == ["Shah 60000 out"] and not was_confirmed)
    expect retrier.send(call).number == 2
    kill()
    start([])
    expect whole_book(team.asha) == both
  })
}
