// Tells what a person has done with the example from what was made up.
import ./days { Day }
import ./example { weeks_lived }
import ./habits { Habit }
import ./tracker { Tracker }

// The made-up history ends on the day before this one. An older save tells only the week, by where
// its habits begin. So its Monday stands in, which errs toward keeping check marks.
pub fn made_on(tracker: Tracker) -> Int {
  if tracker.example_made_on is some(day) { return day }
  starts = tracker.habits.filter(habit => habit.is_example).map(habit => habit.timeline.start)
  (starts.max() else 0) + 7 * weeks_lived
}

// An example habit that the person has used, with just the check marks that are their own.
pub data Used { id: Int, name: Text, checks: Set<Day> }

pub fn own_checks(tracker: Tracker, habit: Habit) -> Set<Day> {
  first = made_on(tracker)
  habit.checks.filter(day => day >= first)
}

pub fn is_used(tracker: Tracker, habit: Habit) -> Bool {
  habit.is_example and not own_checks(tracker, habit).is_empty()
}

// Returns what clearing has to ask about.
pub fn used_habits(tracker: Tracker) -> List<Used> {
  tracker.habits
    .filter(habit => is_used(tracker, habit))
    .map(habit => Used { id: habit.id, name: habit.label.name, checks: own_checks(tracker, habit) })
}
