// The prospect book. The page calls these as Server.jewelers.list and so on.
import calls { Edit }
import fields
import time { Date }
import server/backend { Now, Tx, User }
import ../share/india
import ../share/ladder { Ladder }
import ./access
import ./account
import ./jeweler { Jeweler }
import ./jeweler_row { JewelerRow }
import ./matching { Reading }
import ./parcel_row { ParcelRow }
import ./standing { Move }
import ./state { State }

pub type Details = jeweler.Details

export query list(user: User, now: Now, db: State) -> List<JewelerRow> {
  jeweler_row.all(db, user, india.date(now))
}

export query name(user: User, db: State, id: Text) -> Text {
  access.jeweler(db, user, id).details.name
}

// `rung` is where its settlement left the jeweler, or none if it was voided.
pub data PastParcel { parcel: ParcelRow, rung: Int? }

pub PastParcel is fields.Fields

// `out` begins with what's due soonest. `past` begins with the latest settlement, and ends with any
// voided parcels.
pub data JewelerRecord {
  jeweler: JewelerRow,
  added_by: Text,
  out: List<ParcelRow>,
  past: List<PastParcel>,
  ladder: Ladder,
  today: Date,
  may_rename: Bool,
}

export query one(user: User, now: Now, db: State, id: Text) -> JewelerRecord {
  (saved, today) = (access.jeweler(db, user, id), india.date(now))
  parcels = access.parcels_of(db, user, id)
  rows = parcels.map(parcel => ParcelRow(db, user, parcel, today))
  JewelerRecord {
    jeweler: JewelerRow(db, user, id, saved, today),
    added_by: account.name_of(db, saved.added_by),
    out: rows.filter(row => row.version.is_out).sorted_by(row => row.due),
    past: past_parcels(rows, standing.history(db.ladder, parcels)),
    ladder: db.ladder,
    today,
    may_rename: access.may_rename(db, user, id),
  }
}

fn past_parcels(rows: [ParcelRow], moves: [Move]) -> List<PastParcel> {
  by_number = Map.of(rows, row => (row.number, row))
  settled = moves.reversed().map(move => PastParcel {
    parcel: by_number.get(move.event.number) else panic("each move is of one of their parcels"),
    rung: move.rung,
  })

  settled
    + rows.filter(row => row.stage is :voided).map(row => PastParcel { parcel: row, rung: none })
}

// Returns the new jeweler's id.
export mutation add(edit db: State, edit tx: Tx, details: Details) -> Text {
  id = tx.new_id()
  check_not_listed(db, details, was: none)
  db.jewelers.insert(id, Jeweler { details, added_by: tx.user_id })
  id
}

export mutation update(user: User, edit db: State, id: Text, change: Edit<Details>) -> Details {
  saved = access.jeweler(db, user, id)
  details = change.over(saved.details)
  is_renamed = details.name != saved.details.name or details.city != saved.details.city
  if is_renamed and not access.may_rename(db, user, id) {
    fail calls.forbidden("They've had a parcel, so only a manager can change their name or city.")
  }

  check_not_listed(db, details, was: saved.details)
  db.jewelers.put(id, Jeweler { ..saved, details })
  details
}

// If several jewelers match, the refusal names the one that's found by the earliest reading.
fn check_not_listed(db: State, details: Details, was: Details?) {
  namesakes = Reading.all.filter_map(reading => namesake(db, details, was, reading))
  listed = namesakes.first() else return
  Details { name, city, .. } = listed.details
  fail calls.invalid("{name} of {city} is already in the book.", field: "name")
}

// A jeweler may keep an identity that they already had.
fn namesake(db: State, details: Details, was: Details?, reading: Reading) -> Jeweler? {
  identity = matching.identity(details, reading)
  if was is some(earlier) and matching.identity(earlier, reading) == identity { return none }
  try db.jewelers.all_with_key(it => it.identity, identity).values().first()
}
