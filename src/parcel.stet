// A parcel of stones, as the book saves one.
import time { Date }
import ../share/ladder { Outcome }
import ../share/rupees { Share, Value }

pub type Stones = Text
  where not it.is_blank() and it.char_count() <= 200, "Describe the stones in up to 200 characters."

pub data Settlement {
  day: Date,
  bought: Share,
  returned: Share,
  recorded_by: Text,
  recorded_at: Moment,
}

// It's empty if nobody said which.
pub type PartStones = Text where it.char_count() <= 200, "Say which stones in up to 200 characters."

// Some of a parcel that was bought or returned ahead of its settlement.
pub data Part {
  number: Int,  // This counts from 1, in the order recorded.
  day: Date,
  bought: Share,
  returned: Share,
  stones: PartStones,
  recorded_by: Text,
  recorded_at: Moment,
  // This gives it its place in the trail, which a clock that's set back couldn't.
  corrections_before: Int,
} where bought + returned >= 1

pub fn Part.total(self) -> Int { Int(@bought) + @returned }

fn total_of(parts: [Part]) -> Int { parts.sum(part => part.total()) }

pub type Status = out | settled(Settlement) | voided

pub type Reason = Text
  where not it.is_blank() and it.char_count() <= 200, "Give a reason, in up to 200 characters."

pub type Change =
  | voided
  | due_moved(from: Date, to: Date)
  | reopened(Settlement)
  | amounts_corrected(from: Settlement, to: Settlement)
  // `settlement` is the one that stood at the time, which the trail has to list first.
  | part_corrected(from: Part, to: Part, settlement: Settlement?)
  | part_struck_out(Part)

// The settlement that this took off the parcel.
pub fn Change.replaced(self) -> Settlement? {
  match self {
    :reopened(settlement) | :amounts_corrected(settlement, _) => settlement
    :voided | :due_moved(_, _) | :part_corrected(_, _, _) | :part_struck_out(_) => none
  }
}

// The part that this took off the parcel.
pub fn Change.replaced_part(self) -> Part? {
  match self {
    :part_struck_out(part) | :part_corrected(part, _, _) => part
    :voided | :due_moved(_, _) | :reopened(_) | :amounts_corrected(_, _) => none
  }
}

pub data Correction { change: Change, reason: Reason, made_by: Text, made_at: Moment }

pub data Parcel {
  number: Int,
  jeweler_id: Text,
  rep_id: Text,
  stones: Stones,
  value: Value,
  lent_on: Date,
  due: Date,
  status: Status = :out,
  corrections: List<Correction> = [],
  // These are in the order recorded. One that's struck out is only kept in its correction.
  parts: List<Part> = [],
  // The number of the parcel whose settlement returned these stones. Only the trail shows it.
  passed_on_from: Int? = none,
}
  where lent_on <= due,
    total_of(parts) < value,
    status is not :settled(settlement)
      or total_of(parts) + settlement.bought + settlement.returned == value,
    status is not :settled(settlement) or lent_on <= settlement.day,
    status is not :settled(settlement) or parts.all(part => part.day <= settlement.day),
    status is not :voided or parts.is_empty()

pub fn Parcel.settlement(self) -> Settlement? {
  if @status is :settled(settlement) { settlement } else { none }
}

// How much of it the jeweler still has on approval.
pub fn Parcel.held(self) -> Int {
  claim result == @still_out()

  if @status is :out { @value - total_of(@parts) } else { 0 }
}

// This and `returned` count the parts and any settlement.
pub fn Parcel.bought(self) -> Int {
  claim (result > 0) == @has_purchase()

  @parts.sum(part => Int(part.bought)) + (@settlement()?.bought else 0)
}

pub fn Parcel.returned(self) -> Int {
  @parts.sum(part => Int(part.returned)) + (@settlement()?.returned else 0)
}

pub fn Parcel.next_part_number(self) -> Int {
  @parts.size + @corrections.count(kept => kept.change is :part_struck_out(_)) + 1
}

// Returns the part's position in `parts`.
pub fn Parcel.find_part(self, number: Int) -> Int? {
  claim if result is some(position) { 0 <= position < @parts.size }

  @parts.find_where(part => part.number == number)
}

pub fn Parcel.is_overdue(self, today: Date) -> Bool { @status is :out and @due < today }

pub fn Parcel.outcome(self) -> Outcome? {
  settlement = try @settlement()
  ladder.outcome(@due, settlement.day, @bought())
}

pub proof fn no_rupee_goes_missing(parcel: Parcel) {
  claim if parcel.status is not :voided {
    parcel.bought() + parcel.returned() + parcel.held() == parcel.value
      and (parcel.status is :settled(_)) == (parcel.held() == 0)
  }

  // A part never frees more room than its parcel took.
  claim 0 <= parcel.held() <= parcel.value
}

// Claims use these two, so that they don't share a slip in `held` or `bought`.
pub spec fn Parcel.still_out(self) -> Int {
  if @status is :out { @value - @parts.sum(part => part.bought + part.returned) } else { 0 }
}

pub spec fn Parcel.has_purchase(self) -> Bool {
  (@status is :settled(settlement) and settlement.bought > 0)
    or any part in @parts { part.bought > 0 }
}
