// Lets a test draw a habit's days as a line of text, which begins on a Monday.
import ./days { Day, WeekStart }
import ./habits { Habit, Label }
import ./judging { Logbook, Verdict }
import ./pauses { Pause }
import ./schedules { Rhythm, Schedule, Timeline }
import ./targets { Amount, Target, Unit }

// This is February 1, 2027.
pub const monday: Day = 20_850

pub fn daily(amount: Amount, unit: Unit) -> Schedule {
  Schedule { rhythm: :daily, target: Target { amount, unit } }
}

// An x is a check mark, a ~ is a paused day, a * is both, and a dot is neither. Spaces part the
// weeks.
pub fn sketch(rhythm: Rhythm, days: Str, week_start: WeekStart = :monday) -> Logbook {
  var habit = Habit {
    id: 1,
    label: Label { name: "Swim" },
    timeline: Timeline(monday, Schedule(rhythm)),
  }

  var pauses = List<Pause>()
  for offset, drawn in days.replace(" ", "").bytes {
    day = monday + offset
    if drawn is 'x' | '*' { habit.set_checked(day, true) }
    if drawn is '~' | '*' { pauses.push(Pause { reason: "Away", first: day, last: day }) }
  }

  Logbook { habit, pauses, week_start }
}

pub table mark(verdict: Verdict) -> Str {
  :not_started => "_"
  :paused      => "~"
  :done        => "x"
  :rest        => "."
  :missed      => "!"
  :due         => "?"
  :upcoming    => ">"
}
