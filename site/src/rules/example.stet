// The made-up person whose habits a first visit shows.
import random
import ./days { Day, monday_of }
import ./habits { Label }
import ./judging { Logbook }
import ./pauses { Pause }
import ./schedules { Rhythm, Schedule }
import ./tracker { Tracker }

// Clearing knows a saved example by these three, so it would need the old values if they changed.
pub const weeks_lived = 52

// The habits' ids count from 1, in this order.
pub const made_up_habits: List<(Label, Rhythm)> = [
  (Label { name: "Stretch", symbol: :stretch }, :daily),
  (Label { name: "Swim", symbol: :swim, color: :blue }, :weekly(2)),
  (Label { name: "Call home", symbol: :phone, color: :pink }, :on_days([7])),
  (Label { name: "Read", symbol: :book, color: :violet }, :daily),
]

// Each has its reason, and its first and last days, counted from the Monday of the first visit.
pub const made_up_pauses: List<(Text, Int, Int)> = [
  ("Flu", -110, -104), ("Lisbon", -18, -14), ("Cabin trip", 11, 13),
]

// The example is made afresh each day until it's saved. With a random stamp, its habits would count
// as replaced at midnight, and a form that's open on one would close. Nor can the stamp be 0, which
// habits have if they were saved before there were stamps. The example shows once a save has gone,
// with the same ids, and mustn't pass for those habits.
const stamp = -1

// The recent days have just one miss, which is there for the visitor to fill in.
const recent_days = 35
const days_since_the_miss = 5

pub fn example_tracker(today: Day) -> Tracker {
  make_example(today) catch _ { panic("the example breaks a rule") }
}

fn make_example(today: Day) -> Tracker {
  monday = monday_of(today)
  start = monday - 7 * weeks_lived

  // It needs the past year and next week, so there's none if a clock has been reset to 1970.
  if Day.of(start) is none or Day.of(monday + 13) is none { return Tracker() }

  var tracker = Tracker()
  for (label, rhythm) in made_up_habits {
    tracker.add_habit(label, Schedule(rhythm), start, stamp: stamp)
  }

  (stretch, swim, book) = (1, 2, 4)
  tracker.set_schedule_from(swim, Schedule(:weekly(3)), monday - 84, start)
  tracker.set_schedule_from(book, Schedule(:weekly(5)), monday - 7, start)
  tracker.mark_as_example(today)

  // The pauses name their habits, so that they never cover one that the visitor adds.
  ids = tracker.habits.map(habit => habit.id)
  for (reason, first, last) in made_up_pauses {
    tracker.add_pause(Pause {
      reason,
      first: monday + first,
      last: monday + last,
      scope: :only(copy ids),
    })
  }

  live_through(edit tracker, start, today)
  tracker.uncheck(stretch, today - days_since_the_miss)
  tracker
}

fn live_through(edit tracker: Tracker, start: Day, today: Day) {
  var dice = random.new(7)
  for at in 0..tracker.habits.size {
    for day in start..today {
      log = tracker.logbook(tracker.habits[at])
      if dice.below(100) < percent_chance(log, day, today) {
        tracker.check(log.habit.id, day, today)
      }
    }
  }
}

fn percent_chance(log: Logbook, day: Day, today: Day) -> Int {
  match (log.demand(day), log.habit.timeline.rhythm_on(day)) {
    (:urgent, _) => if today - day <= recent_days { 100 } else { 91 }
    (:can_wait, some(:weekly(quota))) if log.week_at(day, quota).needed() > 0 => 50
    else => 0
  }
}
