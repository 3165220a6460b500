// Time in the simulation is a count of hours from midnight on Monday 2 November 2026.
import time

// The console opens with nine weeks of history, so that last month's allowances were whole ones
// too.
pub const quarter_start = 9 * 7 * 24 + 9
pub const quarter_days = 91
pub const quarter_end = quarter_start + quarter_days * 24

const weekdays: List<Text> = ["Mon", "Tue", "Wed", "Thu", "Fri", "Sat", "Sun"]

const months: List<Text> = [
  "Jan", "Feb", "Mar", "Apr", "May", "Jun", "Jul", "Aug", "Sep", "Oct", "Nov", "Dec",
]

pub fn is_weekend(hour: Int) -> Bool { hour / 24 % 7 >= 5 }

// As in "4 Jan".
pub fn date(hour: Int) -> Text {
  first_day = time.Date.parse("2026-11-02") else panic("the first day is a date")
  day = first_day.plus_days(hour / 24) else panic("the simulation stays near its first day")
  "{day.day} {months[day.month - 1]}"
}

// As in "Mon 4 Jan".
pub fn day(hour: Int) -> Text { "{weekdays[hour / 24 % 7]} {date(hour)}" }

pub fn time_of_day(hour: Int) -> Text { "{(hour % 24).zero_pad(2)}:00" }

// As in "Mon 4 Jan, 09:00".
pub fn moment(hour: Int) -> Text { "{day(hour)}, {time_of_day(hour)}" }

// As in "2 days 5 hours".
pub fn span(hours: Int) -> Text {
  (days, rest) = ((hours / 24).with_noun("day", "days"), (hours % 24).with_noun("hour", "hours"))
  if hours < 24 { rest } else if hours % 24 == 0 { days } else { "{days} {rest}" }
}
