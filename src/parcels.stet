// Lending a parcel, and settling it.
import calls { Seen }
import time { Date }
import server/backend { Now, Tx, User }
import ../share/india
import ../share/rupees { Share, Value, rupees }
import ../share/terms
import ./access
import ./parcel { Parcel, Settlement }
import ./parcel_row { ParcelRow, PartRow, Version }
import ./roles { Role }
import ./standing { Standing }
import ./state { State }

pub type Stones = parcel.Stones

// Forms start from this, since a device's own date may be another.
export query todays_date(_: User, now: Now, _db: State) -> Date { india.date(now) }

// A parcel, and what else its memo shows. The parts are by day, and then in the order recorded.
pub data ParcelRecord { parcel: ParcelRow, city: Text, parts: List<PartRow> }

export query one(user: User, now: Now, db: State, number: Int) -> ParcelRecord {
  today = india.date(now)
  saved = access.parcel(db, user, number, :read, today)
  ParcelRecord {
    parcel: ParcelRow(db, user, saved, today),
    city: access.jeweler(db, user, saved.jeweler_id).details.city,
    parts: saved.parts.map(part => PartRow(part)).sorted_by(row => row.day),
  }
}

// `refusal` is why the user may not settle it.
pub data ToSettle { parcel: ParcelRow, refusal: Text? }

export query to_settle(user: User, now: Now, db: State, number: Int) -> ToSettle {
  today = india.date(now)
  saved = access.parcel(db, user, number, :read, today)
  ToSettle {
    parcel: ParcelRow(db, user, saved, today),
    refusal: access.parcel_refusal(user, saved, :settle, today).map(reason => Text(reason)),
  }
}

// Returns the parcel's number.
export mutation lend(
  user: User,
  edit db: State,
  edit tx: Tx,
  jeweler_id: Text,
  stones: Stones,
  value: Value,
  due: Date,
) -> Int {
  spec lent_on = india.date(old tx.now)
  spec was = (old db).standing_of(jeweler_id, lent_on)

  // The rules would all hold if every parcel were refused, so this says exactly when one is lent.
  claim succeeds
    == ((old db).jewelers.row(jeweler_id) is not none
      and 0 <= time.days_between(lent_on, due) <= 90
      and was.overdue_count == 0
      and was.held + value <= was.limit)

  claim if succeeds {
    db.parcels.row(result)
        == Parcel { number: result, jeweler_id, rep_id: tx.user_id, stones, value, lent_on, due }
      and db.parcels.differs_only_at(old db.parcels, result)
  }

  loan = checked_loan(db, user, tx, jeweler_id, stones, value, due, room_field: "value")
  save_loan(edit db, loan)
}

// Returns the parcel that the book would gain. If there's no room, `room_field` is told so.
pub fn checked_loan(
  db: State,
  user: User,
  tx: Tx,
  jeweler_id: Str,
  stones: Stones,
  value: Value,
  due: Date,
  room_field: Str,
) -> Parcel {
  today = india.date(tx.now)
  jeweler = access.jeweler(db, user, jeweler_id)
  terms.check_due(due, today)
  check_room(jeweler.details.name, db.standing_of(jeweler_id, today), value, room_field)
  Parcel {
    number: db.next_number,
    jeweler_id,
    rep_id: tx.user_id,
    stones,
    value,
    lent_on: today,
    due,
  }
}

// Returns the parcel's number.
pub fn save_loan(edit db: State, loan: Parcel) -> Int {
  db.next_number += 1
  db.parcels.insert(loan.number, loan)
  loan.number
}

fn check_room(name: Str, standing: Standing, value: Value, field: Str) {
  claim succeeds == (standing.overdue_count == 0 and standing.held + value <= standing.limit)

  if standing.overdue_count > 0 {
    fail calls.invalid("{name} has an overdue parcel, which has to be settled first.")
  }

  if value > standing.room() {
    holding = "{name} holds {rupees(standing.held)} against a limit of {rupees(standing.limit)}"
    fail calls.invalid("There's room for only {rupees(standing.room())}. {holding}.", field: field)
  }
}

// Where a settlement has left its jeweler.
pub data Settled { old_rung: Int, rung: Int, rung_name: Text, limit: Int }

// With no `day`, it's settled today. A page can't fill that in, since its date may be stale.
export mutation settle(
  user: User,
  edit db: State,
  edit tx: Tx,
  seen: Seen<Version>,
  bought: Share,
  returned: Share,
  day: Date?,
) -> Settled {
  spec dated = day else india.date(old tx.now)
  claim succeeds
    == ((old db).parcels.row(seen.value.number) is some(was)
      and was.status is :out
      and seen.value == Version(was)
      and bought + returned == was.still_out()
      and (every part in was.parts { part.day <= dated })
      and was.lent_on <= dated <= india.date(tx.now)
      and (user.role >= Role.manager.rank()
        or (was.rep_id == user.id and dated == india.date(tx.now))))

  claim if succeeds {
    db.parcels.row(seen.value.number)?.status is some(:settled(kept))
      and (kept.bought, kept.returned, kept.day) == (bought, returned, dated)
      and db.parcels.differs_only_at(old db.parcels, seen.value.number)
  }

  settled = checked_settlement(db, user, tx, seen, bought, returned, day)
  save_settlement(edit db, seen.value.number, settled, india.date(tx.now))
}

// Returns the parcel as it would be once it's settled.
pub fn checked_settlement(
  db: State,
  user: User,
  tx: Tx,
  seen: Seen<Version>,
  bought: Share,
  returned: Share,
  day: Date?,
) -> Parcel {
  (number, today) = (seen.value.number, india.date(tx.now))
  settled_on = day else today
  saved =
    access.parcel(db, user, number, if settled_on < today { :backdate } else { :settle }, today)
  seen.check_unchanged(Version(saved))
  recorded_at = db.recording_time(saved.jeweler_id, settled_on, tx.now)
  settlement = Settlement {
    day: settled_on,
    bought,
    returned,
    recorded_by: tx.user_id,
    recorded_at,
  }

  check_settlement(saved, settlement, today)
  Parcel { ..saved, status: :settled(settlement) }
}

pub fn save_settlement(edit db: State, number: Int, settled: Parcel, today: Date) -> Settled {
  old_rung = db.standing_of(settled.jeweler_id, today).rung
  db.parcels.put(number, settled)
  Standing { rung, limit, .. } = db.standing_of(settled.jeweler_id, today)
  Settled { old_rung, rung, rung_name: db.ladder.rung(rung).name, limit }
}

fn check_settlement(saved: Parcel, settlement: Settlement, today: Date) {
  claim succeeds
    == (settlement.bought + settlement.returned == saved.held()
      and saved.lent_on <= settlement.day <= today
      and every part in saved.parts { part.day <= settlement.day })

  whole = if saved.parts.is_empty() { "the parcel" } else { "what's still out" }
  check_amounts(settlement.bought, settlement.returned, whole, worth: saved.held())
  check_day(saved, settlement.day, today)
  if saved.parts.any(part => part.day > settlement.day) {
    fail calls.invalid(
      "A settlement can't be dated before one of the parcel's parts.",
      field: "day",
    )
  }
}

pub fn check_day(saved: Parcel, day: Date, today: Date) {
  if day > today {
    fail calls.invalid("That day hasn't come yet.", field: "day")
  }

  if day < saved.lent_on {
    fail calls.invalid("That's before the parcel was lent.", field: "day")
  }
}

// `whole` names what they have to add up to.
pub fn check_amounts(bought: Share, returned: Share, whole: Str, worth: Int) {
  claim succeeds == (bought + returned == worth)

  total = Int(bought) + returned
  if total != worth {
    fail calls.invalid(
      "Bought and returned come to {rupees(total)}, but {whole} is worth {rupees(worth)}."
    )
  }
}
