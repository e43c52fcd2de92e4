// How long a jeweler may keep a parcel.
import calls
import time { Date }

// Without a longest term, a mistyped year would keep a parcel from ever being late.
pub const longest_days = 90

pub fn check_due(due: Date, today: Date) {
  claim succeeds == (0 <= time.days_between(today, due) <= 90)

  if due < today {
    fail calls.invalid("That due date has already passed.", field: "due")
  }

  if time.days_between(today, due) > longest_days {
    fail calls.invalid("Choose a due date within {longest_days} days.", field: "due")
  }
}
