// Putting a parcel's record right. Each correction stays on the parcel, with its author and reason.
import calls { Seen }
import time { Date }
import server/backend { Tx, User }
import ../share/india
import ../share/terms
import ./access
import ./parcel { Change, Correction, Parcel }
import ./parcel_row { Version }
import ./state { State }

pub type Reason = parcel.Reason

// For a parcel that was recorded by mistake.
export mutation void(user: User, edit db: State, edit tx: Tx, seen: Seen<Version>, reason: Reason) {
  var saved = access.parcel(db, user, seen.value.number, :void, india.date(tx.now))
  seen.check_unchanged(Version(saved))
  saved.status = :voided
  saved.corrections.push(correction(tx, :voided, reason))
  db.parcels.put(seen.value.number, saved)
}

export mutation move_due(
  user: User,
  edit db: State,
  edit tx: Tx,
  seen: Seen<Version>,
  due: Date,
  reason: Reason,
) {
  today = india.date(tx.now)
  var saved = access.parcel(db, user, seen.value.number, :move_due, today)
  seen.check_unchanged(Version(saved))
  terms.check_due(due, today)
  if due == saved.due {
    fail calls.invalid("That's already its due date.", field: "due")
  }

  saved.corrections.push(correction(tx, :due_moved(saved.due, due), reason))
  saved.due = due
  db.parcels.put(seen.value.number, saved)
}

// Takes back a settlement that was wrong. The limit isn't checked, since no stones go out by this.
export mutation reopen(
  user: User,
  edit db: State,
  edit tx: Tx,
  seen: Seen<Version>,
  reason: Reason,
) {
  var saved = access.parcel(db, user, seen.value.number, :reopen, india.date(tx.now))
  seen.check_unchanged(Version(saved))
  wrong = saved.settlement() else panic("only a settled parcel may be reopened")
  saved.status = :out
  saved.corrections.push(correction(tx, :reopened(wrong), reason))
  db.parcels.put(seen.value.number, saved)
}

fn correction(tx: Tx, change: Change, reason: Reason) -> Correction {
  Correction { change, reason, made_by: tx.user_id, made_at: tx.now }
}
