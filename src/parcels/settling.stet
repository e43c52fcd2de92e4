// Settling a parcel.
part of parcels

// Where a settlement has left its jeweler.
pub data Settled { old_rung: Int, rung: Int, rung_name: Text, limit: Int }

// With no `day`, it's settled today. A page can't fill that in, since its date may be stale.
export mutation settle(
  user: User,
  edit db: State,
  edit tx: Tx,
  seen: Seen<Version>,
  bought: Share,
  returned: Share,
  day: Date?,
) -> Settled {
  spec dated = day else india.date(old tx.now)
  claim succeeds
    == ((old db).parcels.row(seen.value.number) is some(was)
      and was.status is :out
      and seen.value == Version(was)
      and bought + returned == was.still_out()
      and (every part in was.parts { part.day <= dated })
      and was.lent_on <= dated <= india.date(tx.now)
      and (user.role >= Role.manager.rank()
        or (was.rep_id == user.id and dated == india.date(tx.now))))

  claim if succeeds {
    db.parcels.row(seen.value.number)?.status is some(:settled(kept))
      and (kept.bought, kept.returned, kept.day) == (bought, returned, dated)
      and db.parcels.differs_only_at(old db.parcels, seen.value.number)
  }

  settled = checked_settlement(db, user, tx, seen, bought, returned, day)
  save_settlement(edit db, seen.value.number, settled, india.date(tx.now))
}

// Returns the parcel as it would be once it's settled.
pub fn checked_settlement(
  db: State,
  user: User,
  tx: Tx,
  seen: Seen<Version>,
  bought: Share,
  returned: Share,
  day: Date?,
) -> Parcel {
  today = india.date(tx.now)
  settled_on = day else today
  saved = access.parcel_to_settle(db, user, seen, settled_on, today)
  recorded_at = db.recording_time(saved.jeweler_id, settled_on, tx.now)
  settlement = Settlement {
    day: settled_on,
    bought,
    returned,
    recorded_by: tx.user_id,
    recorded_at,
  }

  check_settlement(saved, settlement, today)
  Parcel { ..saved, status: :settled(settlement) }
}

pub fn save_settlement(edit db: State, number: Int, settled: Parcel, today: Date) -> Settled {
  old_rung = db.standing_of(settled.jeweler_id, today).rung
  db.parcels.put(number, settled)
  Standing { rung, limit, .. } = db.standing_of(settled.jeweler_id, today)
  Settled { old_rung, rung, rung_name: db.ladder.rung(rung).name, limit }
}

fn check_settlement(saved: Parcel, settlement: Settlement, today: Date) {
  claim succeeds
    == (settlement.bought + settlement.returned == saved.held()
      and saved.lent_on <= settlement.day <= today
      and every part in saved.parts { part.day <= settlement.day })

  whole = if saved.parts.is_empty() { "the parcel" } else { "what's still out" }
  check_amounts(settlement.bought, settlement.returned, whole, worth: saved.held())
  check_day(saved, settlement.day, today)
  if saved.parts.any(part => part.day > settlement.day) {
    fail calls.invalid(
      "A settlement can't be dated before one of the parcel's parts.",
      field: "day",
    )
  }
}
