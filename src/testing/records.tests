// Dates and saved records, made by hand with no server.
import time { Date }
import ../parcel { Parcel, Part, Settlement }

// A scene starts on 1 March 2027, at 14:30 in India.
pub fn march(day: Int) -> Date {
  Date.of(2027, 3, day) else panic("that's not a day in March")
}

// A parcel that's out, and is due on 10 March.
pub fn lent(number: Int, value: Int) -> Parcel {
  Parcel {
    number,
    jeweler_id: "shah",
    rep_id: "asha",
    stones: "Rounds",
    value,
    lent_on: march(1),
    due: march(10),
  }
}

pub fn settled(parcel: Parcel, day: Int, bought: Int, recorded_after: Duration = 0s) -> Parcel {
  settlement = Settlement {
    day: march(day),
    bought,
    returned: parcel.held() - bought,
    recorded_by: "asha",
    recorded_at: march(day).start_of_day() + recorded_after,
  }

  Parcel { ..parcel, status: :settled(settlement) }
}

// The part that Asha would record next, on a day in March.
pub fn next_part(parcel: Parcel, day: Int, bought: Int, returned: Int) -> Part {
  Part {
    number: parcel.parts.size + 1,
    day: march(day),
    bought,
    returned,
    stones: "Pears",
    recorded_by: "asha",
    recorded_at: march(day).start_of_day(),
    corrections_before: parcel.corrections.size,
  }
}

pub fn with_part(parcel: Parcel, day: Int, bought: Int, returned: Int) -> Parcel {
  Parcel { ..parcel, parts: parcel.parts + [next_part(parcel, day, bought, returned)] }
}
