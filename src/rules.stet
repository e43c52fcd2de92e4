// The tests behind `State.rules`. Each compares the book before a change with the book after it.
import server/saved_state { Tx }
import ../share/india
import ./state { State }

// A new parcel has to take the next number, so a change adds at most one, and `loans_fit` can't be
// passed by two that each fit.
pub fn loans_are_genuine(before: State, after: State, tx: Tx) -> Bool {
  after.parcels.all_changes(before.parcels, (number, old_parcel, new_parcel) => {
    (none, some(parcel)) = (old_parcel, new_parcel) else return true
    number == before.next_number
      and parcel.number == number
      and parcel.status is :out
      and parcel.rep_id == tx.user_id
      and parcel.lent_on == india.date(tx.now)
      and after.jewelers.has(parcel.jeweler_id)
  })
}

pub fn loans_fit(before: State, after: State, tx: Tx) -> Bool {
  after.parcels.all_changes(before.parcels, (_, old_parcel, new_parcel) => {
    (none, some(parcel)) = (old_parcel, new_parcel) else return true
    standing = before.standing_of(parcel.jeweler_id, india.date(tx.now))
    standing.overdue_count == 0 and standing.held + parcel.value <= standing.limit
  })
}
