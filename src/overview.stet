// The first screen: who is overdue, what's due soon, and who is ready for a larger parcel.
import time { Date }
import server/backend { Now, User }
import ../share/india
import ./access
import ./jeweler_row { JewelerRow }
import ./parcel { Parcel }
import ./parcel_row { ParcelRow }
import ./state { State }

pub type Scope = everyone | mine

pub data Total { value: Int, parcel_count: Int }

// The parcels are in the order of their due dates, and the jeweler with the most room comes first.
pub data Overview {
  today: Date,
  out: Total,
  bought_this_month: Total,
  overdue: List<ParcelRow>,
  due_this_week: List<ParcelRow>,
  ready: List<JewelerRow>,
}

export query get(user: User, now: Now, db: State, scope: Scope) -> Overview {
  today = india.date(now)
  parcels =
    access.parcels(db, user).filter(parcel => scope is :everyone or parcel.rep_id == user.id)
  out = parcels
    .filter(parcel => parcel.status is :out)
    .sorted_by(parcel => parcel.due)
    .map(parcel => ParcelRow(db, user, parcel, today))

  Overview {
    today,
    out: Total { value: out.sum(row => row.value), parcel_count: out.size },
    bought_this_month: bought_in(parcels, today.year_month()),
    overdue: out.filter(row => row.stage is :overdue),
    due_this_week: out.filter(row => -7 <= row.days_late <= 0),
    ready: ready_among(db, user, parcels, today),
  }
}

fn bought_in(parcels: [Parcel], month: time.YearMonth) -> Total {
  sales = parcels
    .filter_map(parcel => parcel.settlement())
    .filter(settlement => settlement.bought > 0 and settlement.day.year_month() == month)
  Total { value: sales.sum(sale => Int(sale.bought)), parcel_count: sales.size }
}

// Of the jewelers who were lent these parcels, those who are ready for a larger one.
fn ready_among(db: State, user: User, parcels: [Parcel], today: Date) -> List<JewelerRow> {
  borrowers =
    Set.of(parcels.filter(parcel => parcel.status is not :voided).map(parcel => parcel.jeweler_id))
  jeweler_row.all(db, user, today)
    .filter(row => row.mark is :ready and borrowers.has(row.id))
    .sorted_by(row => -row.room)
}
