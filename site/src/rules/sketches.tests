// The days, schedules and habits that any test can build on. fixtures.tests has what needs a page.
import ./days { Day, WeekStart }
import ./habits { Habit, Label }
import ./judging { Logbook, Verdict }
import ./pauses { Pause }
import ./schedules { Rhythm, Schedule, Timeline }
import ./targets { Amount, Target, Unit }
import ./tracker { Tracker }

// This is February 1, 2027.
pub const monday: Day = 20_850

// Returns a day of March 2027. Zero is February 28, and so on back.
pub fn march(day: Int) -> Day { 20_877 + day }

pub fn daily(amount: Amount, unit: Unit) -> Schedule {
  Schedule { rhythm: :daily, target: Target { amount, unit } }
}

// Returns a tracker with just this habit, whose id is 1. `done` has the days of March on which it's
// checked off.
pub fn one_habit(name: Str, schedule: Schedule, from: Day = march(1), done: [Int] = []) -> Tracker {
  var tracker = Tracker()
  id = tracker.add_habit(Label { name }, schedule, from)
  for day in done { tracker.check(id, march(day), march(day)) }

  tracker
}

// Reads a habit's days from a line of text, which begins on `monday`. An x is a check mark, a ~ is
// a paused day, a * is both, and a dot is neither. Spaces part the weeks.
pub fn sketch(rhythm: Rhythm, days: Str, week_start: WeekStart = :monday) -> Logbook {
  var habit = Habit {
    id: 1,
    label: Label { name: "Swim" },
    timeline: Timeline(monday, Schedule(rhythm)),
  }

  var pauses = List<Pause>()
  for offset, drawn in days.replace(" ", "").bytes {
    day = monday + offset
    if drawn is 'x' | '*' { habit.set_checked(day, true) }
    if drawn is '~' | '*' { pauses.push(Pause { reason: "Away", first: day, last: day }) }
  }

  Logbook { habit, pauses, week_start }
}

pub table mark(verdict: Verdict) -> Str {
  :not_started => "_"
  :paused      => "~"
  :done        => "x"
  :rest        => "."
  :missed      => "!"
  :due         => "?"
  :upcoming    => ">"
}
