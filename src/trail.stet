// All that has happened to a parcel since it was lent.
import time { Date }
import server/backend { Now, User }
import ../share/india
import ./access
import ./account { name_of }
import ./parcel { Settlement }
import ./state { State }

pub type Deed =
  | settled(day: Date, bought: Int, returned: Int)
  | due_moved(from: Date, to: Date)
  | reopened
  | voided

pub data Entry { recorded_on: Date, person: Text, deed: Deed, reason: Text? = none }

// Gives the oldest first.
export query of_parcel(user: User, now: Now, db: State, number: Int) -> List<Entry> {
  saved = access.parcel(db, user, number, :read, india.date(now))
  var entries = List<Entry>()
  for correction in saved.corrections {
    if correction.change is :reopened(undone) { entries.push(settling(db, undone)) }
    entries.push(Entry {
      recorded_on: india.date(correction.made_at),
      person: name_of(db, correction.made_by),
      deed: match correction.change {
        :due_moved(from, to) => :due_moved(from, to)
        :reopened(_) => :reopened
        :voided => :voided
      },
      reason: correction.reason,
    })
  }

  if saved.settlement() is some(settlement) { entries.push(settling(db, settlement)) }
  entries
}

fn settling(db: State, settlement: Settlement) -> Entry {
  Entry {
    recorded_on: india.date(settlement.recorded_at),
    person: name_of(db, settlement.recorded_by),
    deed: :settled(settlement.day, settlement.bought, settlement.returned),
  }
}
