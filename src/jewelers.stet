// The prospect book. The page calls these as Server.jewelers.list and so on.
import calls
import fields
import server/backend { Tx, User }
import ./access
import ./jeweler { Jeweler }
import ./state { State }

pub type Details = jeweler.Details

pub data JewelerRow { key id: Text, details: Details }

pub JewelerRow is fields.Fields

export query list(user: User, db: State) -> List<JewelerRow> {
  access.jewelers(db, user).map(((id, saved)) => JewelerRow { id, details: saved.details })
}

// Returns the new jeweler's id.
export mutation add(edit db: State, edit tx: Tx, details: Details) -> Text {
  id = tx.new_id()
  check_not_listed_twice(db, id, details)
  db.jewelers.insert(id, Jeweler { details, added_by: tx.user_id })
  id
}

fn check_not_listed_twice(db: State, id: Str, details: Details) {
  (listed_id, listed) = db.jewelers.find(it => it.identity, details.identity()) else return
  if listed_id == id { return }
  Details { name, city, .. } = listed.details
  fail calls.invalid("{name} of {city} is already in the book.", field: "name")
}
