// A parcel of stones, as the book saves one.
import time { Date }
import ../share/ladder { Outcome }
import ../share/rupees { Share, Value }

pub type Stones = Text
  where not it.is_blank() and it.char_count() <= 200, "Describe the stones in up to 200 characters."

pub data Settlement {
  day: Date,
  bought: Share,
  returned: Share,
  recorded_by: Text,
  recorded_at: Moment,
}

pub type Status = out | settled(Settlement) | voided

pub type Reason = Text
  where not it.is_blank() and it.char_count() <= 200, "Give a reason, in up to 200 characters."

pub type Change =
  | voided
  | due_moved(from: Date, to: Date)
  | reopened(Settlement)
  | amounts_corrected(from: Settlement, to: Settlement)

// The settlement that this took off the parcel.
pub fn Change.replaced(self) -> Settlement? {
  match self {
    :reopened(settlement) | :amounts_corrected(settlement, _) => settlement
    :voided | :due_moved(_, _) => none
  }
}

pub data Correction { change: Change, reason: Reason, made_by: Text, made_at: Moment }

pub data Parcel {
  number: Int,
  jeweler_id: Text,
  rep_id: Text,
  stones: Stones,
  value: Value,
  lent_on: Date,
  due: Date,
  status: Status = :out,
  corrections: List<Correction> = [],
}
  where lent_on <= due,
    status is not :settled(settlement) or settlement.bought + settlement.returned == value,
    status is not :settled(settlement) or lent_on <= settlement.day

pub fn Parcel.settlement(self) -> Settlement? {
  if @status is :settled(settlement) { settlement } else { none }
}

// How much of it the jeweler still has on approval.
pub fn Parcel.held(self) -> Int {
  if @status is :out { @value } else { 0 }
}

pub fn Parcel.is_overdue(self, today: Date) -> Bool { @status is :out and @due < today }

pub fn Parcel.outcome(self) -> Outcome? {
  settlement = try @settlement()
  ladder.outcome(@due, settlement.day, settlement.bought)
}

pub proof fn no_rupee_goes_missing(parcel: Parcel) {
  claim if parcel.status is :settled(settlement) {
    settlement.bought + settlement.returned == parcel.value
  }
}
