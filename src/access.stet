// Who may see and do what. Queries and mutations get their rows from these functions, and don't
// test the user themselves.
import calls { Seen }
import time { Date }
import server/backend { User }
import server/members { Member, Members }
import server/private_rows
import ./jeweler { Jeweler }
import ./note { Note }
import ./parcel { Parcel, Status }
import ./parcel_row { Version }
import ./roles { Role }
import ./state { State }

// The whole team shares the book, so reading it takes only a signed-in user.
pub fn jewelers(db: State, _user: User) -> List<(Text, Jeweler)> { db.jewelers.all().to_list() }

pub fn jeweler(db: State, _user: User, id: Str) -> Jeweler {
  db.jewelers.get(id) else fail calls.not_found("That jeweler isn't in the book.")
}

pub fn parcels(db: State, _user: User) -> List<Parcel> {
  claim every parcel in result { db.has_parcel(parcel) }
  claim every number: Int {
    if db.parcels.row(number) is some(parcel) { result.has(parcel) }
  }

  db.parcels.all().values()
}

pub fn parcels_of(db: State, _user: User, jeweler_id: Str) -> List<Parcel> {
  db.parcels_of(jeweler_id)
}

fn is_manager(user: User) -> Bool { user.role >= Role.manager.rank() }

// Renaming a jeweler hands their rung to another business, and frees their name for a clean record.
pub fn may_rename(db: State, user: User, jeweler_id: Str) -> Bool {
  is_manager(user) or not db.has_lent_to(jeweler_id)
}

// Each of these is a role's rank.
pub fn may_invite(sender: Int, invitee: Int) -> Bool {
  sender >= Role.admin.rank() or (sender >= Role.manager.rank() and invitee == Role.rep.rank())
}

claim every role: Role {
  may_invite(Role.admin.rank(), role.rank())
    and may_invite(Role.manager.rank(), role.rank()) == (role == :rep)
    and not may_invite(Role.rep.rank(), role.rank())
}

// Whether this member has yet to accept an invitation that its sender could no longer send.
pub fn has_lapsed_invitation(db: State, team: Members, id: Str) -> Bool {
  some(Member { invited: true, role, .. }) = team.get(id) else return false
  sender_id = db.inviters.get(id) else return false
  sender = team.get(sender_id) else return true
  sender.disabled or not may_invite(sender.role, role)
}

pub fn lapsed_invitations(db: State, team: Members) -> List<Text> {
  db.inviters.all().keys().filter(id => has_lapsed_invitation(db, team, id))
}

// Recording a part counts as settling.
pub type ParcelAction =
  | read
  | settle
  | backdate
  | void
  | move_due
  | correct_amounts
  | reopen
  | correct_part
  | strike_out_part

type Relation = manager | lender | colleague

// The first row that matches wins.
table role_refusal(action: ParcelAction, who: Relation, was_lent_today: Bool) -> Str? {
  :read            | _        | _    => none
  _                | :manager | _    => none
  :settle          | :lender  | _    => none
  :settle          | _        | _    => "Only the rep who lent it, or a manager, can settle it."
  :void            | :lender  | true => none
  :void            | _        | _    => "A rep can only void what they lent today. Ask a manager."
  :backdate        | _        | _    => "Only a manager can date a settlement or a part before today."
  :move_due        | _        | _    => "Only a manager can move a due date."
  :correct_amounts | _        | _    => "Only a manager can correct a settlement's amounts."
  :reopen          | _        | _    => "Only a manager can reopen a settlement."
  :correct_part    | _        | _    => "Only a manager can correct a part's amounts."
  :strike_out_part | _        | _    => "Only a manager can strike out a part."
}

table status_refusal(action: ParcelAction, status: Status, has_parts: Bool) -> Str? {
  :read                       | _           | _    => none
  _                           | :voided     | _    => "That parcel has been voided."
  :correct_part               | _           | _    => none
  :correct_amounts or :reopen | :settled(_) | _    => none
  :correct_amounts or :reopen | :out        | _    => "That parcel isn't settled."
  _                           | :settled(_) | _    => "That parcel has already been settled."
  :void                       | :out        | true => "A parcel that has a part can't be voided."
  _                           | :out        | _    => none
}

// Returns why `user` may not do this, or none if they may.
pub fn parcel_refusal(user: User, saved: Parcel, action: ParcelAction, today: Date) -> Str? {
  role_refusal(action, relation(user, saved), was_lent_today: saved.lent_on == today)
    else status_refusal(action, saved.status, has_parts: not saved.parts.is_empty())
}

fn relation(user: User, saved: Parcel) -> Relation {
  if is_manager(user) { :manager } else if saved.rep_id == user.id { :lender } else { :colleague }
}

// Queries ask this, so the page offers only what the server would allow.
pub fn may(user: User, saved: Parcel, action: ParcelAction, today: Date) -> Bool {
  parcel_refusal(user, saved, action, today) is none
}

// Returns the parcel if `user` may do `action` to it. Otherwise the page shows why they may not.
pub fn parcel(db: State, user: User, number: Int, action: ParcelAction, today: Date) -> Parcel {
  saved = db.parcels.get(number) else fail calls.not_found("There's no such parcel.")
  if parcel_refusal(user, saved, action, today) is some(reason) { fail calls.forbidden(reason) }
  saved
}

// Returns the parcel if `user` may do `action` to it, and it hasn't changed since they saw it.
pub fn parcel_to_change(
  db: State,
  user: User,
  seen: Seen<Version>,
  action: ParcelAction,
  today: Date,
) -> Parcel {
  saved = parcel(db, user, seen.value.number, action, today)
  seen.check_unchanged(Version(saved))
  saved
}

// For a settlement or a part that's dated `day`.
pub fn parcel_to_settle(
  db: State,
  user: User,
  seen: Seen<Version>,
  day: Date,
  today: Date,
) -> Parcel {
  parcel_to_change(db, user, seen, if day < today { :backdate } else { :settle }, today)
}

// This is the only way to look inside a note, as main.stet claims.
pub fn own_note(db: State, user: User, id: Str) -> Note? {
  claim (result is not none) == (db.notes.row((user.id, id))?.owner == user.id)

  stored = try db.notes.get((user.id, id))
  try stored.read(private_rows.read_as(user.id))
}

// Gives the oldest first, each with its id.
pub fn own_notes(db: State, user: User) -> List<(Text, Note)> {
  claim every (id, note) in result { own_note(db, user, id) == note }
  claim every id: Text {
    if own_note(db, user, id) is some(note) { result.has((id, note)) }
  }

  db.notes.all().under(user.id).keys().filter_map(((_, id)) => (id, try own_note(db, user, id)))
}
