// Who may see and do what. Queries and mutations get their rows from these functions, and don't
// test the user themselves.
import calls
import server/backend { User }
import ./jeweler { Jeweler }
import ./parcel { Parcel, Status }
import ./roles { Role }
import ./state { State }

// The whole team shares the book, so reading it takes only a signed-in user.
pub fn jewelers(db: State, _user: User) -> List<(Text, Jeweler)> { db.jewelers.all().to_list() }

pub fn jeweler(db: State, _user: User, id: Str) -> Jeweler {
  db.jewelers.get(id) else fail calls.not_found("That jeweler isn't in the book.")
}

pub fn parcels_of(db: State, _user: User, jeweler_id: Str) -> List<Parcel> {
  db.parcels_of(jeweler_id)
}

fn is_manager(user: User) -> Bool { user.role >= Role.manager.rank() }

pub type ParcelAction = read | settle | backdate

type Relation = manager | lender | colleague

// The first row that matches wins.
table role_refusal(action: ParcelAction, who: Relation) -> Str? {
  :read     | _        => none
  _         | :manager => none
  :settle   | :lender  => none
  :settle   | _        => "Only the rep who lent this parcel, or a manager, can settle it."
  :backdate | _        => "Only a manager can date a settlement before today."
}

table status_refusal(action: ParcelAction, status: Status) -> Str? {
  :read | _           => none
  _     | :out        => none
  _     | :settled(_) => "That parcel has already been settled."
}

// Returns why `user` may not do this, or none if they may.
fn parcel_refusal(user: User, saved: Parcel, action: ParcelAction) -> Str? {
  role_refusal(action, relation(user, saved)) else status_refusal(action, saved.status)
}

fn relation(user: User, saved: Parcel) -> Relation {
  if is_manager(user) { :manager } else if saved.rep_id == user.id { :lender } else { :colleague }
}

// Queries ask this, so the page offers only what the server would allow.
pub fn may(user: User, saved: Parcel, action: ParcelAction) -> Bool {
  parcel_refusal(user, saved, action) is none
}

// Returns the parcel if `user` may do `action` to it. Otherwise the page shows why they may not.
pub fn parcel(db: State, user: User, number: Int, action: ParcelAction) -> Parcel {
  saved = db.parcels.get(number) else fail calls.not_found("There's no such parcel.")
  if parcel_refusal(user, saved, action) is some(reason) { fail calls.forbidden(reason) }
  saved
}
