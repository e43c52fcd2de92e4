// The first screen: who is overdue, what's due soon, and who is ready for a larger parcel.
import time { Date }
import server/backend { Now, User }
import ../share/india
import ./access
import ./jeweler_row { JewelerRow }
import ./parcel { Parcel }
import ./parcel_row { ParcelRow }
import ./state { State }

pub type Scope = everyone | mine

pub data Total { value: Int, parcel_count: Int }

// The parcels are in the order of their due dates, and the jeweler with the most room comes first.
pub data Overview {
  today: Date,
  out: Total,
  bought_this_month: Total,
  overdue: List<ParcelRow>,
  due_this_week: List<ParcelRow>,
  ready: List<JewelerRow>,
}

export query get(user: User, now: Now, db: State, scope: Scope) -> Overview {
  spec shown = parcels_in(db, user, scope)
  spec day = india.date(now)

  // It's only refused if a parcel has lost its jeweler, which no change can bring about.
  claim if fails {
    any parcel in shown { db.jewelers.row(parcel.jeweler_id) is none }
  }

  // Every overdue parcel is listed, and no other is.
  claim if succeeds {
    every parcel in shown {
      if parcel.status is :out and day > parcel.due {
        any row in result.overdue { row.shows(parcel) }
      }
    }
  }

  claim if succeeds {
    every row in result.overdue {
      any parcel in shown {
        parcel.status is :out and day > parcel.due and row.shows(parcel)
      }
    }
  }

  claim if succeeds { lists_the_ready(result.ready, db, shown, day) }

  // A rep isn't sent to chase the wrong jeweler, or to offer more than can be lent.
  claim if succeeds {
    (every row in result.overdue { says_whom_to_chase(row, db, day) })
      and every row in result.ready { row.is_true_of(db, day) }
  }

  today = india.date(now)
  parcels = parcels_in(db, user, scope)
  out = rows_out(db, user, parcels, today)
  Overview {
    today,
    out: Total { value: out.sum(row => row.still_out), parcel_count: out.size },
    bought_this_month: bought_in(parcels, today.year_month()),
    overdue: out.filter(row => row.stage is :overdue),
    due_this_week: out.filter(row => -7 <= row.days_late <= 0),
    ready: ready_among(db, user, parcels, today),
  }
}

spec fn says_whom_to_chase(row: ParcelRow, db: State, today: Date) -> Bool {
  db.jewelers.row(row.jeweler_id)?.details.name == row.jeweler
    and db.jewelers.row(row.jeweler_id)?.details.city == row.city
    and row.days_late == time.days_between(row.due, today)
}

fn parcels_in(db: State, user: User, scope: Scope) -> List<Parcel> {
  claim every parcel: Parcel {
    result.has(parcel)
      == (db.has_parcel(parcel) and (scope is :everyone or parcel.rep_id == user.id))
  }

  access.parcels(db, user).filter(parcel => scope is :everyone or parcel.rep_id == user.id)
}

fn rows_out(db: State, user: User, parcels: [Parcel], today: Date) -> List<ParcelRow> {
  claim if fails {
    any parcel in parcels { db.jewelers.row(parcel.jeweler_id) is none }
  }

  claim if succeeds {
    every parcel in parcels {
      if parcel.status is :out {
        any row in result { row.shows(parcel) }
      }
    }
  }

  claim if succeeds {
    every row in result {
      (row.stage == :overdue) == (today > row.due)
        and says_whom_to_chase(row, db, today)
        and any parcel in parcels { parcel.status is :out and row.shows(parcel) }
    }
  }

  parcels
    .filter(parcel => parcel.status is :out)
    .sorted_by(parcel => parcel.due)
    .map(parcel => ParcelRow(db, user, parcel, today))
}

fn bought_in(parcels: [Parcel], month: time.YearMonth) -> Total {
  sales = parcels.map(parcel => bought_of(parcel, month))
  Total { value: sales.sum(), parcel_count: sales.count(sale => sale > 0) }
}

// Each part and settlement counts in its own month.
fn bought_of(parcel: Parcel, month: time.YearMonth) -> Int {
  var bought =
    parcel.parts.sum(part => if part.day.year_month() == month { Int(part.bought) } else { 0 })
  if parcel.status is :settled(settlement) and settlement.day.year_month() == month {
    bought += settlement.bought
  }

  bought
}

// Of the jewelers who were lent these parcels, those who are ready for a larger one.
fn ready_among(db: State, user: User, parcels: [Parcel], today: Date) -> List<JewelerRow> {
  claim lists_the_ready(result, db, parcels, today)
  claim every row in result { row.is_true_of(db, today) }

  borrowers = borrowers_of(parcels)
  jeweler_row.all(db, user, today)
    .filter(row => row.mark is :ready and borrowers.has(row.id))
    .sorted_by(row => -row.room)
}

spec fn lists_the_ready(rows: [JewelerRow], db: State, parcels: [Parcel], today: Date) -> Bool {
  every id: Text {
    (any row in rows { row.id == id })
      == (db.jewelers.row(id) is not none
        and db.standing_of(id, today).is_ready(db.parcels_of(id))
        and any parcel in parcels { parcel.jeweler_id == id and parcel.status is not :voided })
  }
}

fn borrowers_of(parcels: [Parcel]) -> Set<Text> {
  claim every id: Text {
    result.has(id)
      == any parcel in parcels { parcel.jeweler_id == id and parcel.status is not :voided }
  }

  Set.of(parcels.filter(parcel => parcel.status is not :voided).map(parcel => parcel.jeweler_id))
}
