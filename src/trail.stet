// All that has happened to a parcel since it was lent.
import time { Date }
import server/backend { Now, User }
import ../share/india
import ../share/rupees { Amounts }
import ./access
import ./account { name_of }
import ./parcel { Change, Parcel, Part, Settlement }
import ./parcel_row { PartRow, amounts_of }
import ./state { State }

pub type Deed =
  | passed_on_from(number: Int)
  | part_recorded(PartRow)
  | settled(day: Date, amounts: Amounts)
  | amounts_corrected(from: Amounts, to: Amounts)
  | part_corrected(from: PartRow, to: PartRow)
  | part_struck_out(PartRow)
  | due_moved(from: Date, to: Date)
  | reopened
  | voided

pub data Entry { recorded_on: Date, person: Text, deed: Deed, reason: Text? = none }

// Gives the oldest first.
export query of_parcel(user: User, now: Now, db: State, number: Int) -> List<Entry> {
  saved = access.parcel(db, user, number, :read, india.date(now))
  var entries = List<Entry>()
  if saved.passed_on_from is some(first) {
    person = name_of(db, saved.rep_id)
    entries.push(Entry { recorded_on: saved.lent_on, person, deed: :passed_on_from(first) })
  }

  var parts_to_list = parts_as_first_typed(saved).reversed()

  // Each settlement is listed once, with the amounts that it was first given.
  var is_listed = false
  for position, correction in saved.corrections {
    while parts_to_list.last()?.corrections_before == position
        and parts_to_list.pop() is some(part) {
      entries.push(recording(db, part))
    }

    if not is_listed and settlement_before(correction.change) is some(first) {
      entries.push(settling(db, first))
    }

    is_listed = correction.change is :amounts_corrected(_, _) | :part_corrected(_, _, some(_))
    entries.push(Entry {
      recorded_on: india.date(correction.made_at),
      person: name_of(db, correction.made_by),
      deed: match correction.change {
        :due_moved(from, to) => :due_moved(from, to)
        :amounts_corrected(from, to) => :amounts_corrected(amounts_of(from), amounts_of(to))
        :part_corrected(from, to, _) => :part_corrected(PartRow(from), PartRow(to))
        :part_struck_out(part) => :part_struck_out(PartRow(part))
        :reopened(_) => :reopened
        :voided => :voided
      },
      reason: correction.reason,
    })
  }

  for part in reverse parts_to_list { entries.push(recording(db, part)) }
  if not is_listed and saved.settlement() is some(settlement) {
    entries.push(settling(db, settlement))
  }

  entries
}

// This includes those that have been struck out, and gives the oldest first.
fn parts_as_first_typed(saved: Parcel) -> List<Part> {
  var by_number = Map.of(saved.parts, part => (part.number, part))
  for correction in reverse saved.corrections {
    if correction.change.replaced_part() is some(earlier) { by_number[earlier.number] = earlier }
  }

  by_number.values().sorted_by(part => part.number)
}

fn settlement_before(change: Change) -> Settlement? {
  if change is :part_corrected(_, _, settlement) { settlement } else { change.replaced() }
}

fn recording(db: State, part: Part) -> Entry {
  Entry {
    recorded_on: india.date(part.recorded_at),
    person: name_of(db, part.recorded_by),
    deed: :part_recorded(PartRow(part)),
  }
}

fn settling(db: State, settlement: Settlement) -> Entry {
  Entry {
    recorded_on: india.date(settlement.recorded_at),
    person: name_of(db, settlement.recorded_by),
    deed: :settled(settlement.day, amounts_of(settlement)),
  }
}
