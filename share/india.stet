// The firm's calendar. A due date means the same to everyone, wherever their device or the server
// is.
import time { Date }

// India has one time zone, and no summer time.
const utc_offset = 330m

pub fn date(moment: Moment) -> Date { time.date(moment + utc_offset) }

test "the day changes at midnight in India, which is 18:30 in UTC" {
  midnight = time.parse("2027-03-01T18:30:00Z") else panic("that's a time")
  expect "{date(midnight - 1ms)}" == "2027-03-01" and "{date(midnight)}" == "2027-03-02"
}
