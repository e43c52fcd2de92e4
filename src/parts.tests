import tasks
import test_tabs { css }
import server/scenarios { TestClient, kill, start, wait }
import ./corrections
import ./main { play }
import ./parcels
import ./trail
import ./testing/books { lend_to_shah }
import ./testing/records { march }
import ./testing/requests {
  as_it_is, correct_part, find_jeweler, lend_parcel, move_due_date, record_part, reopen_parcel,
  rung_held_bought, settle_parcel, strike_out_part, void_parcel,
}
import ./testing/team { Team }

with scenarios

test "a part frees room for another rep, and its purchase climbs one rung when the rest is settled" {
  play(() => {
    (team, shah) = lend_to_shah(100_000, due: 15)
    wait(48h)
    record_part(team.asha, 1, 20_000, 70_000)
    expect rung_held_bought(team.asha, "Shah") == (1, 10_000, 20_000)
    expect lend_parcel(team.vikram, shah, 90_001, due: 20) fails e
      and e.message.contains("only ₹90,000")
    _ = lend_parcel(team.vikram, shah, 90_000, due: 20)

    wait(24h * 12)
    expect team.asha.send(
      Server.parcels.settle(as_it_is(team.asha, 1), 20_000, 80_000, none)
    ) fails e
      and e.message
        == "Bought and returned come to ₹1,00,000, but what's still out is worth ₹10,000."
    _ = settle_parcel(team.asha, 1, 0, day: 15)
    row = find_jeweler(team.asha, "Shah")
    expect (row.rung, row.held, row.mark, row.room) == (2, 90_000, :ready, 160_000)
    expect record_part(team.meera, 1, 1, 0) fails e
      and e.message == "That parcel has already been settled."
  })
}

test "a part that's refused saves nothing, and nobody voids a parcel that has one" {
  play(() => {
    (Team { asha, vikram, meera }, _) = lend_to_shah(60_000, due: 10)
    stale = as_it_is(asha, 1)
    record_part(asha, 1, 0, 10_000)
    before = asha.send(Server.parcels.one(1))

    expect record_part(asha, 1, 0, 0) fails e and e.message.contains("at least ₹1")
    expect record_part(asha, 1, 20_000, 30_000) fails e and e.message.contains("use Settle")
    expect record_part(asha, 1, 0, 50_001) fails e
      and e.message.contains("only ₹50,000 is still out")
    expect record_part(vikram, 1, 0, 1) fails e and e.message.starts_with("Only the rep who lent")
    expect meera.send(
      Server.parts.record(as_it_is(meera, 1), 0, 1, "", Date.of(2027, 2, 28))
    ) fails e and e.message == "That's before the parcel was lent."
    expect record_part(meera, 1, 0, 1, day: 2) fails e and e.message == "That day hasn't come yet."
    expect asha.send(Server.parts.record(stale, 0, 1, "", none)) fails e
      and e.code == "changed_elsewhere"
    expect asha.send(Server.parcels.settle(stale, 0, 50_000, none)) fails e
      and e.code == "changed_elsewhere"
    for client in [asha, meera] {
      expect void_parcel(client, 1) fails e
        and e.message == "A parcel that has a part can't be voided."
    }

    expect asha.send(Server.parcels.one(1)) == before
  })
}

test "a settlement and a part that have two things wrong are refused for the same one" {
  play(() => {
    Team { asha, vikram, meera } = lend_to_shah(60_000, due: 10).0
    stale = as_it_is(asha, 1)
    wait(24h)
    move_due_date(meera, 1, 20)
    fresh = as_it_is(asha, 1)
    requests: [(TestClient, Seen<Version>, Int, Date?, Str)] = [
      (vikram, fresh, 60_000, march(1), "Only a manager can date a settlement or a part before"),
      (vikram, stale, 60_000, none, "Only the rep who lent it, or a manager, can settle it."),
      (asha, stale, 70_000, none, "changed since"),
      (meera, fresh, 70_000, march(3), "Bought and returned come to ₹70,000"),
    ]
    for (client, seen, returned, day, answer) in requests {
      expect client.send(Server.parcels.settle(seen, 0, returned, day)) fails e
        and e.message.contains(answer)
      expect client.send(Server.parts.record(seen, 0, returned, "", day)) fails e
        and e.message.contains(answer)
    }
  })
}

test "a part's stones may have 200 characters, and no more" {
  size = each(200, 201)
  play(() => {
    reply = lend_to_shah(900, due: 10).0.asha.post(
      "/_calls/parts/record",
      `{"seen":{"number":1,"is_out":true,"corrections":0},"bought":1,"returned":0,"stones":"?"}`.replace(
        "?",
        "💎".repeat(size),
      ),
    )
    expect reply.status() == if size == 200 { 200 } else { 400 }
    expect reply.contains("up to 200 characters") == (size == 201)
  })
}

test "an overdue parcel takes parts, blocks lending to its last rupee, and is late by its settlement"
    with test_tabs {
  play(() => {
    (Team { asha, vikram, meera }, shah) = lend_to_shah(50_000, due: 10)
    expect settle_parcel(asha, 1, 10_000).rung == 2
    _ = lend_parcel(asha, shah, 200_000, due: 5)
    wait(72h)
    record_part(asha, 2, 150_000, 0)
    wait(48h)
    record_part(asha, 2, 0, 49_999)
    expect rung_held_bought(asha, "Shah") == (2, 1, 160_000)
    tab = asha.open_tab("/")
    expect tab.texts(css("#overdue .amount")) == ["₹1 of ₹2,00,000 1 day overdue"]
    expect tab.texts(css(".stats .danger")) == ["₹1"]
    expect lend_parcel(vikram, shah, 1) fails e and e.message.contains("has an overdue parcel")
    expect settle_parcel(meera, 2, 0, day: 5) fails e
      and e.message.contains("before one of the parcel's parts")
    _ = settle_parcel(asha, 2, 0, day: 6)
    expect rung_held_bought(asha, "Shah") == (1, 0, 160_000)
  })
}

test "correcting or reopening a settlement leaves the parts as they are" {
  play(() => {
    (Team { asha, meera, .. }, _) = lend_to_shah(900, due: 10)
    record_part(asha, 1, 100, 200)
    _ = settle_parcel(asha, 1, 600)
    expect meera.send(
      Server.corrections.correct_amounts(as_it_is(meera, 1), 0, 900, "A typo")
    ) fails e and e.message == "Bought and returned come to ₹900, but the settlement is worth ₹600."
    meera.send(Server.corrections.correct_amounts(as_it_is(meera, 1), 0, 600, "A typo"))
    expect rung_held_bought(asha, "Shah") == (2, 0, 100)
    reopen_parcel(meera, 1)
    expect rung_held_bought(asha, "Shah") == (1, 600, 100)
  })
}

test "of two parts that are sent at once from the same screen, just one is saved" {
  play(() => {
    (Team { asha, meera, .. }, _) = lend_to_shah(60_000, due: 10)
    senders = [asha, meera]
    recording = Server.parts.record(as_it_is(asha, 1), 0, 20_000, "", none)
    simulate(only: [], () => {
      replies = tasks.map_index(senders.size, i => senders[i].post_call(recording))
      expect replies.count(reply => reply.contains("changed_elsewhere")) == 1
    })

    expect rung_held_bought(asha, "Shah") == (1, 40_000, 0)
    kill()
    start([])
    expect rung_held_bought(asha, "Shah") == (1, 40_000, 0)
  })
}

// ## Mistakes

test "a part's correction that's refused saves nothing, and a part that's struck out is gone" {
  play(() => {
    (Team { asha, meera, .. }, _) = lend_to_shah(60_000, due: 10)
    record_part(asha, 1, 0, 10_000)
    stale = as_it_is(meera, 1)
    correct_part(meera, 1, 1, 1, 9_999)
    before = asha.send(Server.parcels.one(1))

    expect correct_part(asha, 1, 1, 10_000, 0) fails e and e.message.starts_with("Only a manager")
    expect strike_out_part(asha, 1, 1) fails e and e.message.starts_with("Only a manager")
    expect correct_part(meera, 1, 1, 1, 9_999) fails e
      and e.message == "Those are already its amounts."
    expect correct_part(meera, 1, 1, 0, 0) fails e
      and e.message.ends_with("the part is worth ₹10,000.")
    expect meera.send(Server.corrections.correct_part(stale, 1, 10_000, 0, "A typo")) fails e
      and e.code == "changed_elsewhere"
    expect meera.send(Server.corrections.strike_out_part(stale, 1, "A slip")) fails e
      and e.code == "changed_elsewhere"
    unexplained =
      `"seen":{"number":1,"is_out":true,"corrections":1,"parts":1},"part_number":1,"reason":" "`
    for (call, amounts) in [
      ("correct_part", `,"bought":10000,"returned":0`),
      ("strike_out_part", ""),
    ] {
      reply = meera.post("/_calls/corrections/{call}", "\{{unexplained}{amounts}\}")
      expect reply.status() == 400 and reply.contains("Give a reason")
    }

    expect asha.send(Server.parcels.one(1)) == before
    strike_out_part(meera, 1, 1)
    expect correct_part(meera, 1, 1, 10_000, 0) fails e and e.message.contains("struck out")
    expect strike_out_part(meera, 1, 1) fails e and e.message.contains("struck out")
    void_parcel(asha, 1)
    expect record_part(asha, 1, 0, 1) fails e and e.message == "That parcel has been voided."
  })
}

test "a part that's struck out neither holds back a settlement's day nor makes it a purchase" {
  play(() => {
    (Team { asha, meera, .. }, _) = lend_to_shah(900, due: 10)
    record_part(asha, 1, 0, 100)
    wait(48h)
    record_part(asha, 1, 200, 0)
    strike_out_part(meera, 1, 2)
    _ = settle_parcel(meera, 1, 0, day: 2)
    expect rung_held_bought(asha, "Shah") == (1, 0, 0)
    expect strike_out_part(meera, 1, 1) fails e
      and e.message == "That parcel has already been settled."
  })
}

test "striking out a part leaves the others their numbers, and an old screen still out of date" {
  play(() => {
    meera = lend_to_shah(900, due: 10).0.meera
    for returned in [10, 20] { record_part(meera, 1, 0, returned) }
    stale = as_it_is(meera, 1)
    strike_out_part(meera, 1, 1)
    record_part(meera, 1, 0, 30)
    expect meera.send(Server.parts.record(stale, 0, 1, "", none)) fails e
      and e.code == "changed_elsewhere"
    correct_part(meera, 1, 2, 5, 15)
    expect meera.send(Server.parcels.one(1)).parts.map(part => (part.number, part.amounts.returned))
      == [(2, 15), (3, 30)]

    deeds = meera.send(Server.trail.of_parcel(1)).map(entry => entry.deed)
    expect deeds is [
      :part_recorded(first),
      :part_recorded(second),
      :part_struck_out(_),
      :part_recorded(third),
      :part_corrected(_, _),
    ] and [first, second, third].map(part => part.amounts.returned) == [10, 20, 30]
  })
}
