// Days and weeks. A day is a number, counted from January 1, 1970, so that the rules are plain
// arithmetic. It's a date on the person's own calendar, and has no time zone.
import time { Date }

// A day that can be saved. The years 1970 to 2999 keep out a half-typed year such as 0027.
pub type Day = Int where 0 <= it <= 376_199

const last_day = 376_199

// Monday is 1 and Sunday is 7.
pub type Weekday = Int where 1 <= it <= 7

pub fn weekday(day: Int) -> Weekday {
  // Day 0 was a Thursday.
  (day.floor_mod(7) + 3) % 7 + 1
}

// The first week with a day that can be saved begins before 1970.
pub type FirstDay = Int where -6 <= it <= last_day

// The person chooses this. It doesn't follow the device's language, which can differ between their
// devices.
pub table WeekStart | weekday: Weekday {
  monday            | 1
  sunday            | 7
}

// Returns the first day of the week that a day is in.
pub fn WeekStart.first_day(self, day: Int) -> Int {
  claim weekday(result) == @weekday and result <= day < result + 7

  day - (weekday(day) + 7 - @weekday) % 7
}

pub table WeekStart.weekdays(self) -> List<Weekday> {
  :monday => [1, 2, 3, 4, 5, 6, 7]
  :sunday => [7, 1, 2, 3, 4, 5, 6]
}

// Returns the Saturday of the week that a day is in.
pub fn WeekStart.saturday_of(self, day: Int) -> Int {
  claim weekday(result) == 6 and @first_day(result) == @first_day(day)

  @first_day(day) + if self == :monday { 5 } else { 6 }
}

pub fn monday_of(day: Int) -> Int { WeekStart.monday.first_day(day) }

// Returns where a run of weeks begins, once it's been moved to lie within the years 1970 to 2999.
pub fn WeekStart.fit_weeks(self, first: Int, week_count: Int) -> Day {
  require 1 <= week_count <= 53
  claim if weekday(first) == @weekday { weekday(result) == @weekday }
  claim Day.of(@first_day(result + 7 * week_count - 1) + 6) is not none
  claim if self == :monday and 4 <= first <= 376_198 - 7 * week_count { result == first }
  claim if self == :sunday and 3 <= first <= 376_197 - 7 * week_count { result == first }

  first.clamp(@first_day(6), @first_day(last_day + 1) - 7 * week_count)
}

pub fn day_of(date: Date) -> Day? { Day.of(date.day_number()) }

pub fn date_of(day: Int) -> Date { Date.from_day_number(day) }
