// Settling a parcel, and lending what it returned to the next jeweler, in one change.
import calls { Seen }
import time { Date }
import server/backend { Tx, User }
import ../share/india
import ../share/rupees { Share, Value }
import ./access
import ./parcel { Parcel }
import ./parcel_row { Version }
import ./parcels { Settled, Stones, checked_loan, checked_settlement, save_loan, save_settlement }
import ./roles { Role }
import ./state { State }

// Where the returned stones go next.
pub data Onward { jeweler_id: Text, stones: Stones, due: Date }

// `number` and `jeweler` are the new parcel's.
pub data PassedOn { settled: Settled, number: Int, jeweler: Text }

// `day` is the settlement's, as in `parcels.settle`, but any other than today is refused.
export mutation record(
  user: User,
  edit db: State,
  edit tx: Tx,
  seen: Seen<Version>,
  bought: Share,
  returned: Share,
  day: Date?,
  onward: Onward,
) -> PassedOn {
  spec lent_on = india.date(old tx.now)
  spec taker = (old db).standing_of(onward.jeweler_id, lent_on)
  claim succeeds
    == ((old db).parcels.row(seen.value.number) is some(was)
      and was.status is :out
      and seen.value == Version(was)
      and bought + returned == was.still_out()
      and returned > 0
      and (day else lent_on) == lent_on
      and was.lent_on <= lent_on
      and (every part in was.parts { part.day <= lent_on })
      and (user.role >= Role.manager.rank() or was.rep_id == user.id)
      and onward.jeweler_id != was.jeweler_id
      and (old db).jewelers.row(onward.jeweler_id) is not none
      and 0 <= time.days_between(lent_on, onward.due) <= 90
      and taker.overdue_count == 0
      and taker.held + returned <= taker.limit)

  claim if succeeds {
    db.parcels.row(seen.value.number)?.status is some(:settled(kept))
      and (kept.bought, kept.returned, kept.day) == (bought, returned, lent_on)
  }

  claim if succeeds {
    (old db).parcels.row(result.number) is none
      and db.parcels.row(result.number) is some(loan)
      and (loan.jeweler_id, loan.stones, loan.due) == (onward.jeweler_id, onward.stones, onward.due)
      and (loan.rep_id, loan.lent_on) == (tx.user_id, lent_on)
      and loan.value == returned
      and loan.passed_on_from == seen.value.number
  }

  claim if succeeds {
    every other: Int {
      other == seen.value.number
        or other == result.number
        or db.parcels.row(other) == (old db).parcels.row(other)
    }
  }

  // No stone is counted twice or lost: between them, the two parcels have out all that wasn't
  // bought.
  claim if succeeds {
    (old db).parcels.row(seen.value.number) is some(was)
      and db.parcels.row(seen.value.number) is some(now)
      and db.parcels.row(result.number) is some(loan)
      and now.still_out() + loan.still_out() == was.still_out() - bought
  }

  (first, today) = (seen.value.number, india.date(tx.now))
  settled = checked_settlement(db, user, tx, seen, bought, returned, day)
  if (day else today) < today {
    fail calls.invalid("Stones can't be passed on from a settlement that's dated before today.")
  }

  value = Value.of(returned)
    else fail calls.invalid("Nothing is returned, so there's nothing to pass on.")
  Onward { jeweler_id, stones, due } = onward
  if jeweler_id == settled.jeweler_id {
    fail calls.invalid("That's who is returning them. Choose another jeweler.", field: "jeweler_id")
  }

  loan = checked_loan(db, user, tx, jeweler_id, stones, value, due, room_field: "jeweler_id")
  PassedOn {
    settled: save_settlement(edit db, first, settled, today),
    number: save_loan(edit db, Parcel { ..loan, passed_on_from: first }),
    jeweler: access.jeweler(db, user, jeweler_id).details.name,
  }
}
