// Recording some of a parcel as bought or returned, while the rest stays out.
import calls { Seen }
import time { Date }
import server/backend { Tx, User }
import ../share/india
import ../share/rupees { Share, rupees }
import ./access
import ./checks { check_day }
import ./parcel { Parcel, Part }
import ./parcel_row { Version }
import ./roles { Role }
import ./state { State }

pub type PartStones = parcel.PartStones

// With no `day`, it's of today. Whoever may settle a parcel on a day may record a part on it.
export mutation record(
  user: User,
  edit db: State,
  edit tx: Tx,
  seen: Seen<Version>,
  bought: Share,
  returned: Share,
  stones: PartStones,
  day: Date?,
) {
  spec dated = day else india.date(old tx.now)
  claim succeeds
    == ((old db).parcels.row(seen.value.number) is some(was)
      and was.status is :out
      and seen.value == Version(was)
      and 1 <= bought + returned < was.still_out()
      and was.lent_on <= dated <= india.date(tx.now)
      and (user.role >= Role.manager.rank()
        or (was.rep_id == user.id and dated == india.date(tx.now))))

  claim if succeeds {
    (old db).parcels.row(seen.value.number) is some(was)
      and db.parcels.row(seen.value.number) is some(now)
      and now.parts.last() is some(kept)
      and (kept.bought, kept.returned, kept.stones, kept.day) == (bought, returned, stones, dated)
      and now.status is :out
      and now.due == was.due
      and now.still_out() == was.still_out() - bought - returned
      and db.parcels.differs_only_at(old db.parcels, seen.value.number)
  }

  today = india.date(tx.now)
  back_on = day else today
  var saved = access.parcel_to_settle(db, user, seen, back_on, today)
  check_total(Int(bought) + returned, still_out: saved.held())
  check_day(saved, back_on, today)
  part = Part {
    number: saved.next_part_number(),
    day: back_on,
    bought,
    returned,
    stones,
    recorded_by: tx.user_id,
    recorded_at: tx.now,
    corrections_before: saved.corrections.size,
  }

  saved.parts.push(part)
  db.parcels.put(seen.value.number, saved)
}

fn check_total(total: Int, still_out: Int) {
  if total == 0 {
    fail calls.invalid("Enter at least ₹1 as bought or returned.")
  }

  if total == still_out {
    fail calls.invalid("That's all that's still out, so use Settle instead.")
  }

  if total > still_out {
    fail calls.invalid(
      "Bought and returned come to {rupees(total)}, but only {rupees(still_out)} is still out."
    )
  }
}
