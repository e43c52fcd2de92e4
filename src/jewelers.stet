// The prospect book. The page calls these as Server.jewelers.list and so on.
import calls
import time { Date }
import server/backend { Now, Tx, User }
import ../share/india
import ./access
import ./jeweler { Jeweler }
import ./jeweler_row { JewelerRow }
import ./parcel_row { ParcelRow }
import ./state { State }

pub type Details = jeweler.Details

export query list(user: User, now: Now, db: State) -> List<JewelerRow> {
  jeweler_row.all(db, user, india.date(now))
}

// What falls due soonest comes first in `out`.
pub data JewelerRecord { jeweler: JewelerRow, out: List<ParcelRow>, today: Date }

export query one(user: User, now: Now, db: State, id: Text) -> JewelerRecord {
  (saved, today) = (access.jeweler(db, user, id), india.date(now))
  parcels = access.parcels_of(db, user, id)
  rows = parcels.map(parcel => ParcelRow(db, user, parcel, today))
  JewelerRecord {
    jeweler: JewelerRow(db, user, id, saved, today),
    out: rows.filter(row => row.version.is_out).sorted_by(row => row.due),
    today,
  }
}

// Returns the new jeweler's id.
export mutation add(edit db: State, edit tx: Tx, details: Details) -> Text {
  id = tx.new_id()
  check_not_listed_twice(db, id, details)
  db.jewelers.insert(id, Jeweler { details, added_by: tx.user_id })
  id
}

fn check_not_listed_twice(db: State, id: Str, details: Details) {
  (listed_id, listed) = db.jewelers.find(it => it.identity, details.identity()) else return
  if listed_id == id { return }
  Details { name, city, .. } = listed.details
  fail calls.invalid("{name} of {city} is already in the book.", field: "name")
}
