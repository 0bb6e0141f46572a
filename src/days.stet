// Calendar days, as the records and the command line write them.
import time { Date }

// Counts from 1970-01-01, so an earlier day is a smaller number.
pub type Day = time.DayNumber

// 0001-01-01.
pub const first_day: Day = -719_162

// A day that's given as an option.
pub type GivenDay = Date where it.day_number() >= first_day, "must be in the years 0001 to 9999"

// Reads exactly YYYY-MM-DD, for a real Gregorian day in the years 0001 to 9999.
pub fn parse(text: Str) -> Day? {
  day = (try Date.parse(text)).day_number()
  if day >= first_day { day } else { none }
}

pub fn format(day: Day) -> Text { "{Date.from_day_number(day)}" }
