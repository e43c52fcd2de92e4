// How the screens put dates and amounts into words.
import time { Date }
import ../../share/rupees { Amounts, rupees }
import ../../src/parcel_row { PartRow }

// The day comes first, as it does in India, whatever the device's language.
pub fn date(day: Date) -> Text {
  "{day.day} {time.month_names[day.month - 1].first_bytes(3)} {day.year}"
}

pub fn days(count: Int) -> Text { count.with_noun("day", "days") }

pub fn due(days_late: Int) -> Text {
  match days_late {
    0 => "Due today"
    -1 => "Due tomorrow"
    else => if days_late > 0 { "{days(days_late)} overdue" } else { "Due in {days(-days_late)}" }
  }
}

expect due(-2) == "Due in 2 days" and due(-1) == "Due tomorrow" and due(1) == "1 day overdue"

pub fn amounts(split: Amounts) -> Text {
  "{rupees(split.bought)} bought, {rupees(split.returned)} returned"
}

pub fn part_title(part: PartRow) -> Text { "Part {part.number}, {date(part.day)}" }
