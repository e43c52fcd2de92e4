// Works out where a jeweler stands, from their parcels alone.
import time { Date }
import ../share/ladder { Ladder, Outcome }
import ../share/rupees { Value }
import ./parcel { Parcel }

// A settlement, as the ladder counts it.
pub data Event { number: Int, day: Date, recorded_at: Moment, outcome: Outcome }

// A settlement, and the rung that it left the jeweler on.
pub data Move { event: Event, rung: Int }

pub data Standing { rung: Int, limit: Int, held: Int, overdue_count: Size }

fn event_of(parcel: Parcel) -> Event? {
  claim (result is none) == (parcel.status is not :settled(_))
  claim if parcel.status is :settled(settled) and result is some(event) {
    (event.number, event.day, event.recorded_at)
        == (parcel.number, settled.day, settled.recorded_at)
      and (event.outcome == :late) == (settled.day > parcel.due)
      and (event.outcome == :bought) == (settled.day <= parcel.due and parcel.has_purchase())
  }

  settlement = try parcel.settlement()
  Event {
    number: parcel.number,
    day: settlement.day,
    recorded_at: settlement.recorded_at,
    outcome: try parcel.outcome(),
  }
}

// The order matters, since a step off either end of the ladder is lost.
spec fn are_in_order(first: Event, second: Event) -> Bool {
  first.day < second.day or (first.day == second.day and first.recorded_at <= second.recorded_at)
}

fn events(parcels: [Parcel]) -> List<Event> {
  claim is_permutation(result, parcels.filter_map(event_of))
  claim every i in 1..result.size { are_in_order(result[i - 1], result[i]) }
  claim result.size == parcels.count(is_settled)
  claim result.count(event => event.outcome == :bought) == parcels.count(was_bought_on_time)
  claim result.count(event => event.outcome == :late) == parcels.count(was_late)

  parcels.filter_map(event_of).sorted_by(event => (event.day, event.recorded_at))
}

// Whatever the order, each rung above the first takes a purchase of its own, and nothing but a late
// settlement costs one. So with none late, this allows just one rung.
spec fn is_earned(rung: Int, ladder: Ladder, bought_count: Int, late_count: Int) -> Bool {
  min(1 + bought_count, ladder.rungs.size) - late_count <= rung <= 1 + bought_count
}

fn climb(ladder: Ladder, settled: [Event]) -> List<Move> {
  claim result.map(move => move.event) == settled
  claim every move in result { 1 <= move.rung <= ladder.top() }
  claim every i in 0..result.size {
    result[i].rung == ladder.step(if i == 0 { 1 } else { result[i - 1].rung }, settled[i].outcome)
  }

  claim every move in result {
    move.rung == 1 or any event in settled { event.outcome == :bought }
  }

  claim is_earned(
    result.last()?.rung else 1,
    ladder,
    settled.count(event => event.outcome == :bought),
    settled.count(event => event.outcome == :late),
  )

  var moves = List<Move>(), rung = 1
  for event in settled {
    rung = ladder.step(rung, event.outcome)
    moves.push(Move { event, rung })
  }

  moves
}

// Gives the oldest first.
pub fn history(ladder: Ladder, parcels: [Parcel]) -> List<Move> {
  // It has each settlement once, in order, and each takes one step from where the last one ended.
  claim is_permutation(result.map(move => move.event), parcels.filter_map(event_of))
  claim every i in 1..result.size { are_in_order(result[i - 1].event, result[i].event) }
  claim every move in result { 1 <= move.rung <= ladder.top() }
  claim every i in 0..result.size {
    result[i].rung
      == ladder.step(if i == 0 { 1 } else { result[i - 1].rung }, result[i].event.outcome)
  }

  // However many parts it has, a parcel makes one step once it's settled, and none before.
  claim result.size == parcels.count(is_settled)

  climb(ladder, events(parcels))
}

spec fn is_settled(parcel: Parcel) -> Bool { parcel.status is :settled(_) }

spec fn was_bought_on_time(parcel: Parcel) -> Bool {
  parcel.status is :settled(settled) and parcel.has_purchase() and settled.day <= parcel.due
}

spec fn was_late(parcel: Parcel) -> Bool {
  parcel.status is :settled(settled) and settled.day > parcel.due
}

pub fn Standing.new(ladder: Ladder, parcels: [Parcel], today: Date) -> Standing {
  claim 1 <= result.rung <= ladder.rungs.size
    and result.limit == ladder.rungs[result.rung - 1].limit
  claim result.rung == (history(ladder, parcels).last()?.rung else 1)
  claim is_earned(result.rung, ladder, parcels.count(was_bought_on_time), parcels.count(was_late))
  claim result.held == parcels.sum(parcel => parcel.still_out())
  claim (result.overdue_count > 0)
    == any parcel in parcels { parcel.status is :out and today > parcel.due }

  rung = history(ladder, parcels).last()?.rung else 1
  Standing {
    rung,
    limit: ladder.rung(rung).limit,
    held: parcels.sum(parcel => parcel.held()),
    overdue_count: parcels.count(parcel => parcel.is_overdue(today)),
  }
}

// The largest parcel that they may be lent now.
pub fn Standing.room(self) -> Int {
  claim result >= 0
  claim every value: Value {
    (value <= result) == (@overdue_count == 0 and @held + value <= @limit)
  }

  if @overdue_count > 0 { 0 } else { max(0, @limit - @held) }
}

// Whether they've earned a larger parcel than their latest, and have room for it.
pub fn Standing.is_ready(self, parcels: [Parcel]) -> Bool {
  claim result
    == (@overdue_count == 0
      and has_bought_since_late(events(parcels))
      and latest_value(parcels) is some(value)
      and @held + value < @limit)

  // A rep is never sent to offer a parcel that would be refused.
  claim if result { @overdue_count == 0 and @held < @limit }

  latest = latest_value(parcels) else return false
  deciding = events(parcels).last_where(event => event.outcome != :all_returned)?.outcome
  deciding == :bought and @room() > latest
}

spec fn has_bought_since_late(settled: [Event]) -> Bool {
  any i in 0..settled.size {
    settled[i].outcome == :bought and every j in i..settled.size { settled[j].outcome != :late }
  }
}

pub fn latest_value(parcels: [Parcel]) -> Int? {
  claim (result is none) == every parcel in parcels { parcel.status is :voided }
  claim if result is some(value) {
    any latest in parcels {
      latest.value == value
        and latest.status is not :voided
        and every other in parcels { other.status is :voided or other.number <= latest.number }
    }
  }

  parcels.filter(parcel => parcel.status is not :voided).max_by(parcel => parcel.number)?.value
}
