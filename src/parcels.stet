// Lending a parcel, and settling it.
import calls
import time { Date }
import server/backend { Tx, User }
import ../share/india
import ../share/rupees { Value, rupees }
import ../share/terms
import ./access
import ./parcel { Parcel }
import ./standing { Standing }
import ./state { State }

pub type Stones = parcel.Stones

// Returns the parcel's number.
export mutation lend(
  user: User,
  edit db: State,
  edit tx: Tx,
  jeweler_id: Text,
  stones: Stones,
  value: Value,
  due: Date,
) -> Int {
  today = india.date(tx.now)
  jeweler = access.jeweler(db, user, jeweler_id)
  terms.check_due(due, today)
  check_room(jeweler.details.name, db.standing_of(jeweler_id, today), value)

  number = db.next_number
  db.next_number += 1
  db.parcels.insert(number, Parcel {
    number,
    jeweler_id,
    rep_id: tx.user_id,
    stones,
    value,
    lent_on: today,
    due,
  })

  number
}

fn check_room(name: Str, standing: Standing, value: Value) {
  // The rules would all hold if every parcel were refused, so this says exactly when one fits.
  claim succeeds == (standing.overdue_count == 0 and standing.held + value <= standing.limit)

  if standing.overdue_count > 0 {
    fail calls.invalid("{name} has an overdue parcel, which has to be settled first.")
  }

  if value > standing.room() {
    holding = "{name} holds {rupees(standing.held)} against a limit of {rupees(standing.limit)}"
    fail calls.invalid(
      "There's room for only {rupees(standing.room())}. {holding}.",
      field: "value",
    )
  }
}
