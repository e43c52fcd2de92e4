import ../share/ladder { Rung }
import ./testing/records { lent, march, settled, with_part }

const three_rungs = Ladder {
  rungs: [
    Rung { name: "Low", limit: 100 },
    Rung { name: "Mid", limit: 200 },
    Rung { name: "Top", limit: 400 },
  ],
}

// Parcels worth 100 that were settled on one day, a minute apart, in these ways.
fn settled_as(outcomes: [Outcome]) -> List<Parcel> {
  List.filled_by(outcomes.size, i => {
    due = march(if outcomes[i] == :late { 9 } else { 10 })
    bought = if outcomes[i] == :all_returned { 0 } else { 1 }
    settled(Parcel { ..lent(i + 1, 100), due }, 10, bought, recorded_after: 1m * i)
  })
}

fn rung_after(parcels: [Parcel]) -> Int { Standing(three_rungs, parcels, march(20)).rung }

test "a purchase on time climbs, a late settlement drops, and a full return does neither" {
  expect rung_after([]) == 1
  expect rung_after(settled_as([:bought])) == 2
  expect rung_after(settled_as([:bought, :all_returned])) == 2
  expect rung_after(settled_as([:bought, :bought, :late])) == 2
}

test "a step off either end of the ladder isn't banked" {
  expect rung_after(settled_as([:late, :late, :bought])) == 2
  expect rung_after(settled_as([:bought, :bought, :bought, :bought, :late])) == 2
}

test "settlements count by their dates, and not by when they were lent or recorded" {
  late = settled(lent(1, 50), 12, 50)
  backdated = settled(lent(2, 50), 5, 50, recorded_after: 240h)
  expect rung_after([late, backdated]) == 1
}

test "the rung matches a plain count, however the parcels are listed" (outcomes: List<Outcome>) {
  var expected = 1
  for outcome in outcomes {
    if outcome == :bought and expected < 3 { expected += 1 }
    if outcome == :late and expected > 1 { expected -= 1 }
  }

  parcels = settled_as(outcomes)
  expect rung_after(parcels) == expected and rung_after(parcels.reversed()) == expected
}

test "the room is what's left of the limit, until a parcel is overdue" {
  parcels = [settled(lent(1, 90), 2, 10), lent(2, 30), lent(3, 45)]
  expect Standing(three_rungs, parcels, march(10)).room() == 125
  expect Standing(three_rungs, parcels, march(11)).room() == 0
  expect Standing(three_rungs, [lent(1, 150)], march(10)).room() == 0
}

fn is_ready(parcels: [Parcel], day: Int = 10) -> Bool {
  Standing(three_rungs, parcels, march(day)).is_ready(parcels)
}

test "a jeweler is ready for more after a climb, until they're late" {
  expect not is_ready([]) and not is_ready([settled(lent(1, 10), 2, 0)])
  expect is_ready(settled_as([:bought])) and is_ready(settled_as([:late, :bought, :all_returned]))
  expect not is_ready(settled_as([:bought, :bought, :late]))
}

test "a jeweler is only ready while there's room for more than their latest parcel" {
  climbed = settled(lent(1, 20), 2, 10)
  expect is_ready([climbed, lent(2, 99)]) and not is_ready([climbed, lent(2, 100)])
  expect not is_ready([climbed, lent(2, 10)], day: 11)
}

test "a part frees room at once, but what's left can still be overdue" {
  parcels = [with_part(lent(1, 100), 2, 20, 79)]
  expect Standing(three_rungs, parcels, march(10)).room() == 99
  expect Standing(three_rungs, parcels, march(11)).room() == 0
}

test "a parcel with parts makes one step, by the day of its settlement" {
  parcel = with_part(with_part(with_part(lent(1, 100), 2, 20, 0), 3, 30, 0), 4, 0, 10)
  expect rung_after([parcel]) == 1 and not is_ready([parcel])
  expect rung_after([settled(parcel, 10, each(0, 40))]) == 2
  expect rung_after([settled(lent(2, 10), 1, 10), settled(parcel, 11, 0)]) == 1
  expect rung_after([settled(with_part(lent(1, 100), 2, 0, 20), 10, 0)]) == 1
}

test "being ready goes by the latest parcel's full value, however much of it is back" {
  (climbed, latest) = (settled(lent(1, 20), 2, 10), lent(2, 150))
  expect not is_ready([climbed, with_part(latest, 3, 0, 100)])
  expect is_ready([climbed, with_part(latest, 3, 0, 101)])
}
