// The tests behind `State.rules`. Each compares the book before a change with the book after it.
import time
import server/saved_state { Tx }
import ../share/india
import ../share/terms
import ./matching { Reading }
import ./parcel { Change, Parcel, Part }
import ./parcel_row { Version }
import ./roles { Role }
import ./state { State }

// A new parcel has to take the next number, so a change adds at most one, and `loans_fit` can't be
// passed by two that each fit.
pub fn loans_are_genuine(before: State, after: State, tx: Tx) -> Bool {
  after.parcels.all_changes(before.parcels, (number, old_parcel, new_parcel) => {
    (none, some(parcel)) = (old_parcel, new_parcel) else return true
    number == before.next_number
      and parcel.number == number
      and parcel.status is :out
      and parcel.parts.is_empty()
      and parcel.rep_id == tx.user_id
      and parcel.lent_on == india.date(tx.now)
      and after.jewelers.has(parcel.jeweler_id)
  })
}

pub fn loans_fit(before: State, after: State, tx: Tx) -> Bool {
  after.parcels.all_changes(before.parcels, (_, old_parcel, new_parcel) => {
    (none, some(parcel)) = (old_parcel, new_parcel) else return true
    standing = before.standing_of(parcel.jeweler_id, india.date(tx.now))
    standing.overdue_count == 0
      and standing.held + parcel.value <= standing.limit
      and keeps_the_room(before, after, parcel)
  })
}

// The standing from before a change only holds if that doesn't also cut a limit, or edit one of the
// jeweler's parcels. So a loan may only edit the parcel that it's passed on from.
fn keeps_the_room(before: State, after: State, loan: Parcel) -> Bool {
  after.ladder == before.ladder
    and after.parcels.all_changes(before.parcels, (number, old_parcel, _) => {
      was = old_parcel else return true
      number == loan.passed_on_from and was.jeweler_id != loan.jeweler_id
    })
}

// Stones are passed on in the very change that settles their parcel, as of today.
pub fn passes_are_genuine(before: State, after: State, tx: Tx) -> Bool {
  after.parcels.all_changes(before.parcels, (_, old_parcel, new_parcel) => {
    (none, some(parcel)) = (old_parcel, new_parcel) else return true
    first = parcel.passed_on_from else return true
    before.parcels.get(first)?.status is some(:out)
      and after.parcels.get(first)?.status is some(:settled(settlement))
      and settlement.day == india.date(tx.now)
      and settlement.returned == parcel.value
  })
}

pub fn due_dates_are_in_term(before: State, after: State, tx: Tx) -> Bool {
  after.parcels.all_new_values(
    before.parcels,
    parcel => parcel.due,
    due => 0 <= time.days_between(india.date(tx.now), due) <= terms.longest_days,
  )
}

// One that's already there keeps its day and its recording, and so its turn.
pub fn settlements_are_genuine(before: State, after: State, tx: Tx) -> Bool {
  after.parcels.all_changes(before.parcels, (_, old_parcel, new_parcel) => {
    parcel = new_parcel else return true
    :settled(settlement) = parcel.status else return true
    if old_parcel?.status is some(:settled(was)) {
      return settlement.day == was.day
        and settlement.recorded_by == was.recorded_by
        and settlement.recorded_at == was.recorded_at
    }

    settlement.day <= india.date(tx.now)
      and settlement.recorded_by == tx.user_id
      and settlement.recorded_at == before.recording_time(parcel.jeweler_id, settlement.day, tx.now)
  })
}

pub fn loans_are_permanent(before: State, after: State) -> Bool {
  after.parcels.all_changes(before.parcels, (_, old_parcel, new_parcel) => {
    was = old_parcel else return true
    now = new_parcel else return false
    now.number == was.number
      and now.jeweler_id == was.jeweler_id
      and now.rep_id == was.rep_id
      and now.stones == was.stones
      and now.value == was.value
      and now.lent_on == was.lent_on
      and now.passed_on_from == was.passed_on_from
  })
}

pub fn parcel_edits_are_allowed(before: State, after: State, tx: Tx) -> Bool {
  after.parcels.all_changes(before.parcels, (_, old_parcel, new_parcel) => {
    (some(was), some(now)) = (old_parcel, new_parcel) else return true
    is_manager(tx) or (was.rep_id == tx.user_id and lender_may_make(was, now, tx))
  })
}

fn lender_may_make(was: Parcel, now: Parcel, tx: Tx) -> Bool {
  if was.status is not :out or now.due != was.due { return false }
  match now.status {
    :settled(settlement) => settlement.day == india.date(tx.now)
    :voided => was.lent_on == india.date(tx.now)
    :out => now.corrections == was.corrections and now.parts.last()?.day == india.date(tx.now)
  }
}

pub fn corrections_are_kept(before: State, after: State, tx: Tx) -> Bool {
  after.parcels.all_changes(before.parcels, (_, old_parcel, new_parcel) => {
    now = new_parcel else return true
    was = old_parcel else return now.corrections.is_empty()
    is_on_record(was, now, tx)
  })
}

// Any edit but a plain settlement or a new part has to add a correction that says just what it did,
// and leave the earlier ones alone.
fn is_on_record(was: Parcel, now: Parcel, tx: Tx) -> Bool {
  // Nobody can bring back a voided parcel, or touch a settled one and lose what it said.
  claim if was.status is :voided { not result }
  claim if result and was.status is :settled(settlement) {
    now.due == was.due
      and (now.status == was.status
        or any kept in now.corrections { kept.change.replaced() == settlement })
  }

  // What a part says stays on the parcel or goes into a correction, and no correction is lost.
  claim if result {
    (every part in was.parts {
      now.parts.has(part) or any kept in now.corrections { kept.change.replaced_part() == part }
    }) and every kept in was.corrections { now.corrections.has(kept) }
  }

  // Each edit moves the Version on, so an old screen's never matches again.
  claim if result {
    Version(now).corrections > Version(was).corrections
      or (Version(now).corrections == Version(was).corrections
        and Version(was).is_out
        and (not Version(now).is_out or Version(now).parts > Version(was).parts))
  }

  if was.status is :out and now.status is :settled(_) and now.due == was.due {
    return now.corrections == was.corrections and now.parts == was.parts
  }

  if now.parts.size > was.parts.size { return only_adds_a_part(was, now, tx) }

  added = now.corrections.last() else return false
  describes(added.change, was, now)
    and added.made_by == tx.user_id
    and added.made_at == tx.now
    and now.corrections[..now.corrections.size - 1] == was.corrections
}

// The part can't be dated ahead, and has to say who recorded it and when.
fn only_adds_a_part(was: Parcel, now: Parcel, tx: Tx) -> Bool {
  added = now.parts.last() else return false
  was.status is :out
    and now.status is :out
    and now.due == was.due
    and now.corrections == was.corrections
    and now.parts[..now.parts.size - 1] == was.parts
    and was.lent_on <= added.day <= india.date(tx.now)
    and added.recorded_by == tx.user_id
    and added.recorded_at == tx.now
    and added.number == was.next_part_number()
    and added.corrections_before == was.corrections.size
}

fn describes(change: Change, was: Parcel, now: Parcel) -> Bool {
  if change.replaced_part() is none and now.parts != was.parts { return false }
  match change {
    :voided => was.status is :out and now.status is :voided and now.due == was.due
    :due_moved(from, to) =>
      was.status is :out and now.status is :out and from == was.due and to == now.due and from != to
    :reopened(undone) =>
      was.status == :settled(undone) and now.status is :out and now.due == was.due
    :amounts_corrected(from, to) => was.status == :settled(from)
      and now.status == :settled(to)
      and from != to
      and now.due == was.due
    :part_corrected(from, to, settlement) => now.status == was.status
      and now.due == was.due
      and settlement == was.settlement()
      and from != to
      and to.total() == from.total()
      and to == Part { ..from, bought: to.bought, returned: to.returned }
      and swaps_one_part(was, now, from, [to])
    :part_struck_out(struck) => was.status is :out
      and now.status is :out
      and now.due == was.due
      and swaps_one_part(was, now, struck, [])
  }
}

fn swaps_one_part(was: Parcel, now: Parcel, gone: Part, in_its_place: [Part]) -> Bool {
  position = was.find_part(gone.number) else return false
  was.parts[position] == gone
    and now.parts == was.parts[..position] + in_its_place + was.parts[position + 1..]
}

// A second entry for one business would give it a second limit.
pub fn jewelers_are_distinct(before: State, after: State) -> Bool {
  Reading.all.all(reading => names_are_distinct(before, after, reading))
}

fn names_are_distinct(before: State, after: State, reading: Reading) -> Bool {
  after.jewelers.all_new_values(
    before.jewelers,
    jeweler => matching.identity(jeweler.details, reading),
    identity => after.jewelers.count_by(it => it.identity, identity) <= 1,
  )
}

pub fn borrowers_stay_themselves(before: State, after: State, tx: Tx) -> Bool {
  after.jewelers.all_changes(before.jewelers, (id, old_jeweler, new_jeweler) => {
    was = old_jeweler else return true
    if not before.has_lent_to(id) { return true }
    now = new_jeweler else return false
    is_manager(tx)
      or (now.details.name == was.details.name and now.details.city == was.details.city)
  })
}

pub fn is_manager(tx: Tx) -> Bool { tx.role >= Role.manager.rank() }
