// Lending a parcel.
part of parcels

pub type Stones = parcel.Stones

// Returns the parcel's number.
export mutation lend(
  user: User,
  edit db: State,
  edit tx: Tx,
  jeweler_id: Text,
  stones: Stones,
  value: Value,
  due: Date,
) -> Int {
  spec lent_on = india.date(old tx.now)
  spec was = (old db).standing_of(jeweler_id, lent_on)

  // The rules would all hold if every parcel were refused, so this says exactly when one is lent.
  claim succeeds
    == ((old db).jewelers.row(jeweler_id) is not none
      and 0 <= time.days_between(lent_on, due) <= 90
      and was.overdue_count == 0
      and was.held + value <= was.limit)

  claim if succeeds {
    db.parcels.row(result)
        == Parcel { number: result, jeweler_id, rep_id: tx.user_id, stones, value, lent_on, due }
      and db.parcels.differs_only_at(old db.parcels, result)
  }

  loan = checked_loan(db, user, tx, jeweler_id, stones, value, due, room_field: "value")
  save_loan(edit db, loan)
}

// Returns the parcel that the book would gain. If there's no room, `room_field` is told so.
pub fn checked_loan(
  db: State,
  user: User,
  tx: Tx,
  jeweler_id: Str,
  stones: Stones,
  value: Value,
  due: Date,
  room_field: Str,
) -> Parcel {
  today = india.date(tx.now)
  jeweler = access.jeweler(db, user, jeweler_id)
  terms.check_due(due, today)
  check_room(jeweler.details.name, db.standing_of(jeweler_id, today), value, room_field)
  Parcel {
    number: db.next_number,
    jeweler_id,
    rep_id: tx.user_id,
    stones,
    value,
    lent_on: today,
    due,
  }
}

// Returns the parcel's number.
pub fn save_loan(edit db: State, loan: Parcel) -> Int {
  db.next_number += 1
  db.parcels.insert(loan.number, loan)
  loan.number
}

fn check_room(name: Str, standing: Standing, value: Value, field: Str) {
  claim succeeds == (standing.overdue_count == 0 and standing.held + value <= standing.limit)

  if standing.overdue_count > 0 {
    fail calls.invalid("{name} has an overdue parcel, which has to be settled first.")
  }

  if value > standing.room() {
    holding = "{name} holds {rupees(standing.held)} against a limit of {rupees(standing.limit)}"
    fail calls.invalid("There's room for only {rupees(standing.room())}. {holding}.", field: field)
  }
}
