import ./days { WeekStart }
import ./schedules { Quota, Rhythm, Schedule }
import ./sketches { monday, sketch }
import ./targets { Quantity, Target }

// Returns the current streak and the best, if the last day that's drawn is today.
fn streaks(rhythm: Rhythm, days: Str) -> (Int, Int) {
  today = monday + days.replace(" ", "").size - 1
  found = count_streaks(history(sketch(rhythm, days), today))
  (found.current, found.best)
}

test "a miss ends the current streak, and the best is remembered" {
  expect streaks(:daily, "xxx.xx") == (2, 3)
  expect streaks(:daily, "xxx..") == (0, 3)
}

test "today doesn't break a streak while there's still time" {
  expect streaks(:daily, "xxx.") == (3, 3)
}

test "paused days neither extend nor break a streak, even with a check mark" {
  expect streaks(:daily, "xx~*~xx") == (4, 4)
}

test "a streak counts check marks across rest days, including extra ones" {
  expect streaks(:weekly(2), "x..x... .x.xx.. ...") == (5, 5)
  expect streaks(:on_days([7]), "......x ..x...x .") == (3, 3)
}

test "a habit that hasn't started has no streak" {
  expect count_streaks(history(sketch(:daily, ""), monday - 3)) == Streaks {}
}

test "the share kept is rounded down" {
  expect Tally { done: 999, missed: 1 }.percent_kept() == 99
  expect tally([:rest, :paused, :due]).percent_kept() is none
  expect tally([:done, :rest, :missed, :done]).percent_kept() == 66
}

// The numbers are small, so that amounts often fall just short of a target, or just reach it.
type Pages = Int where 1 <= it <= 4

data LivedDay {
  new_schedule: (Rhythm, Pages?)?,
  pages: Pages?,
  is_paused: Bool,
  new_start: WeekStart?,
}

// The model lives through the days in order, and never looks back or ahead. It gives a weekly habit
// a number of spare days, where the real code compares what's needed with the days left.
test "streaks agree with a diary that's kept day by day" (diary: List<LivedDay>) {
  var log = sketch(:daily, diary.map(day => if day.is_paused { "~" } else { "." }).join(""))

  // The diary begins on a Monday, so a week from Sunday has already lost a day.
  var since_monday = 0, since_sunday = 1
  var rhythm = Rhythm.daily, aim: Pages? = none, current = 0, best = 0
  for at, day in diary {
    if day.new_schedule is some(next) {
      (rhythm, aim) = next
      target = aim.map(pages => Target { amount: Quantity(pages), unit: "pages" })
      log.habit.timeline.change(monday + at, Schedule { rhythm, target })
    }

    if day.new_start is some(start) {
      log.habit.settle_weeks(log.week_start, monday + at)
      log.week_start = start
    }

    // With no target, any reading at all gets a check mark.
    if day.pages is some(pages) {
      if aim is none {
        log.habit.checks.add(monday + at)
      } else {
        log.habit.amounts[monday + at] = Quantity(pages)
      }
    }

    if at % 7 == 0 { since_monday = 0 }
    if at % 7 == 6 { since_sunday = 0 }
    if day.is_paused { continue }
    if (day.pages else 0) >= (aim else 1) {
      current += 1
      best = max(best, current)
      continue
    }

    since_monday += 1
    since_sunday += 1
    skipped = if log.week_start == :sunday { since_sunday } else { since_monday }
    match rhythm {
      :daily => current = 0
      :on_days(weekdays) => if weekdays.has(at % 7 + 1) { current = 0 }
      :weekly(quota) => if skipped > 7 - quota { current = 0 }
    }
  }

  expect count_streaks(history(log, monday + diary.size)) == Streaks { current, best }
}
