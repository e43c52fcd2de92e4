// The checks that settlements, parts and their corrections share.
import calls
import time { Date }
import ../share/rupees { Share, rupees }
import ./parcel { Parcel }

pub fn check_day(saved: Parcel, day: Date, today: Date) {
  if day > today {
    fail calls.invalid("That day hasn't come yet.", field: "day")
  }

  if day < saved.lent_on {
    fail calls.invalid("That's before the parcel was lent.", field: "day")
  }
}

// `whole` names what they have to add up to.
pub fn check_amounts(bought: Share, returned: Share, whole: Str, worth: Int) {
  claim succeeds == (bought + returned == worth)

  total = Int(bought) + returned
  if total != worth {
    fail calls.invalid(
      "Bought and returned come to {rupees(total)}, but {whole} is worth {rupees(worth)}."
    )
  }
}
