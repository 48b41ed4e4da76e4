// Days and weeks. A day is a number, counted from January 1, 1970, so that the rules are plain
// arithmetic. It's a date on the person's own calendar, and has no time zone.
import time { Date }

// A day that can be saved. The years 1970 to 2999 keep out a half-typed year such as 0027.
pub type Day = Int where 0 <= it <= 376_199

// Monday is 1 and Sunday is 7.
pub type Weekday = Int where 1 <= it <= 7

pub fn weekday(day: Int) -> Weekday {
  // Day 0 was a Thursday.
  (day.floor_mod(7) + 3) % 7 + 1
}

// Weeks run from Monday to Sunday for everyone. If they followed the device's language, a change of
// language would judge past weeks afresh.
pub fn monday_of(day: Int) -> Int {
  claim weekday(result) == 1 and result <= day < result + 7

  day - (weekday(day) - 1)
}

pub fn next_monday(day: Int) -> Int { monday_of(day) + 7 }

// The first and last Mondays whose whole weeks can be saved.
const first_monday = 4
const last_monday = 376_191

// Returns where a run of weeks begins, once it's been moved to lie within the years 1970 to 2999.
pub fn fit_weeks(first: Int, week_count: Int) -> Day {
  require 1 <= week_count <= 53
  claim if weekday(first) == 1 { weekday(result) == 1 }
  claim Day.of(next_monday(result + 7 * week_count - 1) - 1) is not none
  claim if 4 <= first <= 376_198 - 7 * week_count { result == first }

  first.clamp(first_monday, last_monday - 7 * (week_count - 1))
}

pub fn day_of(date: Date) -> Day? { Day.of(date.day_number()) }

pub fn date_of(day: Int) -> Date { Date.from_day_number(day) }
