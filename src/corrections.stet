// Putting a parcel's record right. Each correction stays on the parcel, with its author and reason.
must only panic explicitly

import calls { Seen }
import time { Date }
import server/backend { Tx, User }
import ../share/india
import ../share/rupees { Share }
import ../share/terms
import ./access
import ./checks { check_amounts }
import ./mending
import ./parcel { Change, Correction, Parcel, Part, Settlement }
import ./parcel_row { Version }
import ./roles { Role }
import ./state { State }

pub type Reason = parcel.Reason

// For a parcel that was recorded by mistake.
export mutation void(user: User, edit db: State, edit tx: Tx, seen: Seen<Version>, reason: Reason) {
  claim succeeds
    == (as_seen(old db, seen) is some(was)
      and was.status is :out
      and was.parts.is_empty()
      and (user.role >= Role.manager.rank()
        or (was.rep_id == user.id and was.lent_on == india.date(tx.now))))
  claim if succeeds { corrected(old db, db, seen, reason)?.status == :voided }

  var saved = access.parcel_to_change(db, user, seen, :void, india.date(tx.now))
  mending.void(edit saved)
  saved.corrections.push(correction(tx, :voided, reason))
  db.parcels.put(seen.value.number, saved)
}

export mutation move_due(
  user: User,
  edit db: State,
  edit tx: Tx,
  seen: Seen<Version>,
  due: Date,
  reason: Reason,
) {
  claim succeeds
    == (as_seen(old db, seen) is some(was)
      and was.status is :out
      and user.role >= Role.manager.rank()
      and due != was.due
      and due >= was.lent_on
      and 0 <= time.days_between(india.date(tx.now), due) <= 90)
  claim if succeeds { corrected(old db, db, seen, reason)?.due == due }

  today = india.date(tx.now)
  var saved = access.parcel_to_change(db, user, seen, :move_due, today)
  terms.check_due(due, today)
  if due < saved.lent_on {
    fail calls.invalid("That's before the parcel was lent.", field: "due")
  }

  if due == saved.due {
    fail calls.invalid("That's already its due date.", field: "due")
  }

  saved.corrections.push(correction(tx, :due_moved(saved.due, due), reason))
  saved.due = due
  db.parcels.put(seen.value.number, saved)
}

// For a settlement that was mistyped. It keeps its day, its turn and who recorded it.
export mutation correct_amounts(
  user: User,
  edit db: State,
  edit tx: Tx,
  seen: Seen<Version>,
  bought: Share,
  returned: Share,
  reason: Reason,
) {
  claim succeeds
    == (as_seen(old db, seen) is some(was)
      and was.status is :settled(typed)
      and user.role >= Role.manager.rank()
      and bought + returned == typed.bought + typed.returned
      and (bought, returned) != (typed.bought, typed.returned))
  claim if succeeds {
    corrected(old db, db, seen, reason)?.status is some(:settled(kept))
      and (kept.bought, kept.returned) == (bought, returned)
  }

  claim if succeeds {
    as_seen(old db, seen) is some(was)
      and corrected(old db, db, seen, reason) is some(now)
      and counts_the_same(was, now)
  }

  var saved = access.parcel_to_change(db, user, seen, :correct_amounts, india.date(tx.now))
  wrong = saved.settlement() else panic("only a settled parcel has amounts to correct")
  whole = if saved.parts.is_empty() { "the parcel" } else { "the settlement" }
  check_amounts(bought, returned, whole, worth: Int(wrong.bought) + wrong.returned)
  right = Settlement { ..wrong, bought, returned }
  if right == wrong { fail calls.invalid("Those are already its amounts.") }
  mending.replace_settlement(edit saved, right)
  saved.corrections.push(correction(tx, :amounts_corrected(wrong, right), reason))
  db.parcels.put(seen.value.number, saved)
}

// The jeweler holds as much, and the settlement takes the same turn. It also makes the same step on
// the ladder, unless an on-time purchase has appeared or vanished.
spec fn counts_the_same(was: Parcel, now: Parcel) -> Bool {
  (:settled(first), :settled(second)) = (was.status, now.status) else return false
  now.held() == was.held()
    and now.parts == was.parts
    and (second.day, second.recorded_at) == (first.day, first.recorded_at)
    and (now.outcome() == :late) == (was.outcome() == :late)
    and (now.outcome() == was.outcome() or now.has_purchase() != was.has_purchase())
}

// Takes back a settlement that didn't happen, or has the wrong day. The limit isn't checked, since
// no stones go out by this.
export mutation reopen(
  user: User,
  edit db: State,
  edit tx: Tx,
  seen: Seen<Version>,
  reason: Reason,
) {
  claim succeeds
    == (as_seen(old db, seen)?.status is some(:settled(_)) and user.role >= Role.manager.rank())
  claim if succeeds { corrected(old db, db, seen, reason)?.status == :out }
  claim if succeeds {
    corrected(old db, db, seen, reason)?.parts == as_seen(old db, seen)?.parts
  }

  var saved = access.parcel_to_change(db, user, seen, :reopen, india.date(tx.now))
  wrong = saved.settlement() else panic("only a settled parcel may be reopened")
  saved.status = :out
  saved.corrections.push(correction(tx, :reopened(wrong), reason))
  db.parcels.put(seen.value.number, saved)
}

// For a part that was mistyped. It keeps its total, its day, its stones and who recorded it.
export mutation correct_part(
  user: User,
  edit db: State,
  edit tx: Tx,
  seen: Seen<Version>,
  part_number: Int,
  bought: Share,
  returned: Share,
  reason: Reason,
) {
  claim succeeds
    == (as_seen(old db, seen) is some(was)
      and numbered(was, part_number) is some(typed)
      and user.role >= Role.manager.rank()
      and bought + returned == typed.bought + typed.returned
      and (bought, returned) != (typed.bought, typed.returned))

  // The jeweler holds as much, and any settlement is as late as it was, and takes the same turn.
  claim if succeeds {
    as_seen(old db, seen) is some(was)
      and corrected(old db, db, seen, reason) is some(now)
      and (any kept in now.parts {
        (kept.number, kept.bought, kept.returned) == (part_number, bought, returned)
      })
      and now.still_out() == was.still_out()
      and now.status == was.status
      and now.due == was.due
  }

  var saved = access.parcel_to_change(db, user, seen, :correct_part, india.date(tx.now))
  position = position_of(saved, part_number)
  wrong = saved.parts[position]
  check_amounts(bought, returned, "the part", worth: wrong.total())
  right = Part { ..wrong, bought, returned }
  if right == wrong { fail calls.invalid("Those are already its amounts.") }
  saved.corrections.push(correction(tx, :part_corrected(wrong, right, saved.settlement()), reason))
  mending.replace_part(edit saved, position, right)
  db.parcels.put(seen.value.number, saved)
}

// Takes back a part that didn't happen, or has the wrong day or total. As with reopening, the limit
// isn't checked.
export mutation strike_out_part(
  user: User,
  edit db: State,
  edit tx: Tx,
  seen: Seen<Version>,
  part_number: Int,
  reason: Reason,
) {
  claim succeeds
    == (as_seen(old db, seen) is some(was)
      and was.status is :out
      and numbered(was, part_number) is not none
      and user.role >= Role.manager.rank())
  claim if succeeds {
    as_seen(old db, seen) is some(was)
      and numbered(was, part_number) is some(struck)
      and corrected(old db, db, seen, reason) is some(now)
      and now.corrections.last()?.change == :part_struck_out(struck)
      and now.still_out() == was.still_out() + struck.bought + struck.returned
  }

  var saved = access.parcel_to_change(db, user, seen, :strike_out_part, india.date(tx.now))
  position = position_of(saved, part_number)
  saved.corrections.push(correction(tx, :part_struck_out(saved.parts[position]), reason))
  mending.remove_part(edit saved, position)
  db.parcels.put(seen.value.number, saved)
}

fn position_of(saved: Parcel, part_number: Int) -> Int {
  saved.find_part(part_number)
    else fail calls.invalid("That part has been struck out, or was never recorded.")
}

spec fn numbered(saved: Parcel, part_number: Int) -> Part? {
  saved.parts.first_where(part => part.number == part_number)
}

fn correction(tx: Tx, change: Change, reason: Reason) -> Correction {
  Correction { change, reason, made_by: tx.user_id, made_at: tx.now }
}

// The parcel that the caller was shown, unless it has changed since.
spec fn as_seen(db: State, seen: Seen<Version>) -> Parcel? {
  saved = try db.parcels.row(seen.value.number)
  if seen.value == Version(saved) { saved } else { none }
}

// That parcel afterwards, if no other has changed and its latest correction gives this reason.
spec fn corrected(before: State, after: State, seen: Seen<Version>, reason: Str) -> Parcel? {
  saved = try after.parcels.row(seen.value.number)
  is_alone = after.parcels.differs_only_at(before.parcels, seen.value.number)
  if is_alone and saved.corrections.last()?.reason == reason { saved } else { none }
}
