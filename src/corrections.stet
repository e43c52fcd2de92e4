// Putting a parcel's record right. Each correction stays on the parcel, with its author and reason.
must only panic explicitly

import calls { Seen }
import time { Date }
import server/backend { Tx, User }
import ../share/india
import ../share/terms
import ./access
import ./parcel { Change, Correction, Parcel }
import ./parcel_row { Version }
import ./roles { Role }
import ./state { State }

pub type Reason = parcel.Reason

// For a parcel that was recorded by mistake.
export mutation void(user: User, edit db: State, edit tx: Tx, seen: Seen<Version>, reason: Reason) {
  claim succeeds
    == (as_seen(old db, seen) is some(was)
      and was.status is :out
      and (user.role >= Role.manager.rank()
        or (was.rep_id == user.id and was.lent_on == india.date(tx.now))))
  claim if succeeds { corrected(old db, db, seen, reason)?.status == :voided }

  var saved = access.parcel(db, user, seen.value.number, :void, india.date(tx.now))
  seen.check_unchanged(Version(saved))
  saved.status = :voided
  saved.corrections.push(correction(tx, :voided, reason))
  db.parcels.put(seen.value.number, saved)
}

export mutation move_due(
  user: User,
  edit db: State,
  edit tx: Tx,
  seen: Seen<Version>,
  due: Date,
  reason: Reason,
) {
  claim succeeds
    == (as_seen(old db, seen) is some(was)
      and was.status is :out
      and user.role >= Role.manager.rank()
      and due != was.due
      and due >= was.lent_on
      and 0 <= time.days_between(india.date(tx.now), due) <= 90)
  claim if succeeds { corrected(old db, db, seen, reason)?.due == due }

  today = india.date(tx.now)
  var saved = access.parcel(db, user, seen.value.number, :move_due, today)
  seen.check_unchanged(Version(saved))
  terms.check_due(due, today)
  if due < saved.lent_on {
    fail calls.invalid("That's before the parcel was lent.", field: "due")
  }

  if due == saved.due {
    fail calls.invalid("That's already its due date.", field: "due")
  }

  saved.corrections.push(correction(tx, :due_moved(saved.due, due), reason))
  saved.due = due
  db.parcels.put(seen.value.number, saved)
}

// Takes back a settlement that was wrong. The limit isn't checked, since no stones go out by this.
export mutation reopen(
  user: User,
  edit db: State,
  edit tx: Tx,
  seen: Seen<Version>,
  reason: Reason,
) {
  claim succeeds
    == (as_seen(old db, seen)?.status is some(:settled(_)) and user.role >= Role.manager.rank())
  claim if succeeds { corrected(old db, db, seen, reason)?.status == :out }

  var saved = access.parcel(db, user, seen.value.number, :reopen, india.date(tx.now))
  seen.check_unchanged(Version(saved))
  wrong = saved.settlement() else panic("only a settled parcel may be reopened")
  saved.status = :out
  saved.corrections.push(correction(tx, :reopened(wrong), reason))
  db.parcels.put(seen.value.number, saved)
}

fn correction(tx: Tx, change: Change, reason: Reason) -> Correction {
  Correction { change, reason, made_by: tx.user_id, made_at: tx.now }
}

// The parcel that the caller was shown, unless it has changed since.
spec fn as_seen(db: State, seen: Seen<Version>) -> Parcel? {
  saved = try db.parcels.row(seen.value.number)
  if seen.value == Version(saved) { saved } else { none }
}

// That parcel afterwards, if no other has changed and its latest correction gives this reason.
spec fn corrected(before: State, after: State, seen: Seen<Version>, reason: Str) -> Parcel? {
  saved = try after.parcels.row(seen.value.number)
  is_alone = after.parcels.differs_only_at(before.parcels, seen.value.number)
  if is_alone and saved.corrections.last()?.reason == reason { saved } else { none }
}
