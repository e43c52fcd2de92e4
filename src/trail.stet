// All that has happened to a parcel since it was lent.
import time { Date }
import server/backend { Now, User }
import ../share/india
import ../share/rupees { Amounts }
import ./access
import ./account { name_of }
import ./parcel { Change, Correction, Parcel, Part, Settlement }
import ./parcel_row { PartRow, amounts_of }
import ./state { State }

pub type Deed =
  | passed_on_from(number: Int)
  | part_recorded(PartRow)
  | settled(day: Date, amounts: Amounts)
  | amounts_corrected(from: Amounts, to: Amounts)
  | part_corrected(from: PartRow, to: PartRow)
  | part_struck_out(PartRow)
  | due_moved(from: Date, to: Date)
  | reopened
  | voided

pub data Entry { recorded_on: Date, person: Text, deed: Deed, reason: Text? = none }

// Gives the oldest first.
export query of_parcel(user: User, now: Now, db: State, number: Int) -> List<Entry> {
  saved = access.parcel(db, user, number, :read, india.date(now))
  var entries = List<Entry>()
  if saved.passed_on_from is some(first) {
    person = name_of(db, saved.rep_id)
    entries.push(Entry { recorded_on: saved.lent_on, person, deed: :passed_on_from(first) })
  }

  // The corrections cut a parcel's history into stretches. Each stretch has any number of parts,
  // and then at most one settlement, since only a correction can undo that.
  parts = parts_as_first_typed(saved).group_by(part => part.corrections_before)
  for stretch in 0..=saved.corrections.size {
    if parts.get(stretch) is some(recorded) {
      for part in recorded { entries.push(recording(db, part)) }
    }

    if settlement_made_in(saved, stretch) is some(made) { entries.push(settling(db, made)) }
    if saved.corrections.get(stretch) is some(next) { entries.push(correcting(db, next)) }
  }

  entries
}

// A settlement may stand through many stretches, but only the first of those began with the parcel
// out, so it's listed once. No correction has touched it by then, so it's as it was first typed.
fn settlement_made_in(saved: Parcel, stretch: Int) -> Settlement? {
  began_settled = stretch > 0 and leaves_it_settled(saved.corrections[stretch - 1].change)
  if began_settled { return none }
  next = saved.corrections.get(stretch) else return saved.settlement()
  settlement_before(next.change)
}

fn leaves_it_settled(change: Change) -> Bool {
  match change {
    :amounts_corrected(_, _) => true
    :part_corrected(_, _, settlement) => settlement is not none
    :reopened(_) | :voided | :due_moved(_, _) | :part_struck_out(_) => false
  }
}

// The settlement that stood when this change was made.
fn settlement_before(change: Change) -> Settlement? {
  if change is :part_corrected(_, _, settlement) { settlement } else { change.replaced() }
}

// This includes those that have been struck out, and gives the oldest first.
fn parts_as_first_typed(saved: Parcel) -> List<Part> {
  var by_number = Map.of(saved.parts, part => (part.number, part))
  for correction in reverse saved.corrections {
    if correction.change.replaced_part() is some(earlier) { by_number[earlier.number] = earlier }
  }

  by_number.values().sorted_by(part => part.number)
}

fn recording(db: State, part: Part) -> Entry {
  Entry {
    recorded_on: india.date(part.recorded_at),
    person: name_of(db, part.recorded_by),
    deed: :part_recorded(PartRow(part)),
  }
}

fn settling(db: State, settlement: Settlement) -> Entry {
  Entry {
    recorded_on: india.date(settlement.recorded_at),
    person: name_of(db, settlement.recorded_by),
    deed: :settled(settlement.day, amounts_of(settlement)),
  }
}

fn correcting(db: State, correction: Correction) -> Entry {
  Entry {
    recorded_on: india.date(correction.made_at),
    person: name_of(db, correction.made_by),
    deed: deed_of(correction.change),
    reason: correction.reason,
  }
}

fn deed_of(change: Change) -> Deed {
  match change {
    :due_moved(from, to) => :due_moved(from, to)
    :amounts_corrected(from, to) => :amounts_corrected(amounts_of(from), amounts_of(to))
    :part_corrected(from, to, _) => :part_corrected(PartRow(from), PartRow(to))
    :part_struck_out(part) => :part_struck_out(PartRow(part))
    :reopened(_) => :reopened
    :voided => :voided
  }
}
