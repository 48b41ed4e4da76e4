// Tells what a person has done with the example from what was made up.
import ./days { Day, monday_of }
import ./example { made_up_habits, made_up_pauses, weeks_lived }
import ./habits { Habit }
import ./pauses { Pause }
import ./tracker { Tracker }

// The made-up history ends on the day before this one. An older save tells only the week, by where
// its habits begin. So its Monday stands in, which errs toward keeping check marks.
pub fn made_on(tracker: Tracker) -> Int {
  claim if tracker.example_made_on is some(day) { result == day }

  if tracker.example_made_on is some(day) { return day }
  starts = tracker.habits.filter(habit => habit.is_example).map(habit => habit.timeline.start)
  (starts.max() else 0) + 7 * weeks_lived
}

// An example habit that the person has used, with just the days on which a check mark or an amount
// is their own.
pub data Used { id: Int, name: Text, logged_days: Set<Day> }

fn own_days(tracker: Tracker, habit: Habit) -> Set<Day> {
  first = made_on(tracker)
  Set.of(habit.logged_days().filter(day => day >= first))
}

fn has_new_name(habit: Habit) -> Bool {
  (label, _) = made_up_habits.get(habit.id - 1) else return true
  habit.label.name != label.name
}

fn is_used(tracker: Tracker, habit: Habit) -> Bool {
  habit.is_example and (has_new_name(habit) or not own_days(tracker, habit).is_empty())
}

// Returns what clearing has to ask about.
pub fn used_habits(tracker: Tracker) -> List<Used> {
  tracker.habits.filter(habit => is_used(tracker, habit)).map(habit => Used {
    id: habit.id,
    name: habit.label.name,
    logged_days: own_days(tracker, habit),
  })
}

// Returns a used habit as if the person had added it themselves, and any other as it is.
pub fn made_own(tracker: Tracker, habit: Habit, today: Day) -> Habit {
  spec is_kept = habit.is_example
    and (has_new_name(habit) or any day: Day { habit.is_logged(day) and day >= made_on(tracker) })
  claim is_kept or identical(result, habit)
  claim result.id == habit.id and result.label == habit.label
  claim every weeks in result.past_weeks { habit.past_weeks.has(weeks) }
  claim if is_kept {
    not result.is_example and every day: Day {
      result.checks.has(day) == (habit.checks.has(day) and day >= made_on(tracker))
        and result.amounts.get(day)
          == if day >= made_on(tracker) { habit.amounts.get(day) } else { none }
    }
  }

  // It begins at its first check mark or amount, or today, whichever is sooner, and keeps its
  // schedules.
  claim if is_kept {
    first = result.timeline.start
    (first == today or (first < today and result.is_logged(first)))
      and every day: Day { first <= day or not result.is_logged(day) }
  }

  claim every day: Day {
    if day >= result.timeline.start { result.timeline.on(day) == habit.timeline.on_or_first(day) }
  }

  if not is_used(tracker, habit) { return habit }
  own = own_days(tracker, habit)
  start = min(own.keys().min() else today, today)
  Habit {
    ..habit,
    timeline: habit.timeline.starting_on(start),
    past_weeks: habit.past_weeks.filter(it => it.until > start),
    checks: habit.checks.filter(day => own.has(day)),
    amounts: habit.amounts.filter((day, _) => own.has(day)),
    is_example: false,
  }
}

// A pause is known by its value, so one with another reason, other days or other habits is the
// person's own. The example's habits have the first ids, and some may have been deleted.
fn is_made_up(tracker: Tracker, pause: Pause) -> Bool {
  monday = monday_of(made_on(tracker))
  made_up_pauses.has((pause.reason, pause.first - monday, pause.last - monday))
    and pause.scope != :every_habit
    and tracker.habits.all(habit => pause.applies_to(habit.id) == (habit.id <= made_up_habits.size))
}

// The example's habits keep just the days of a made-up pause that they've really lived through. A
// habit that left the example in an older save, by being renamed, keeps all of it.
spec fn goes_on_covering(tracker: Tracker, pause: Pause, id: Int, day: Int, today: Day) -> Bool {
  is_example = any habit in tracker.habits { habit.id == id and habit.is_example }
  pause.covers(id, day)
    and (not is_example or not is_made_up(tracker, pause) or made_on(tracker) <= day < today)
}

pub spec fn stays_paused(tracker: Tracker, id: Int, day: Int, today: Day) -> Bool {
  any pause in tracker.pauses { goes_on_covering(tracker, pause, id, day, today) }
}

pub fn pauses_to_keep(tracker: Tracker, today: Day) -> List<Pause> {
  claim every id: Int {
    every day: Int {
      result.any(pause => pause.covers(id, day)) == stays_paused(tracker, id, day, today)
    }
  }

  tracker.pauses.flat_map(pause => what_remains(tracker, pause, today))
}

fn what_remains(tracker: Tracker, pause: Pause, today: Day) -> List<Pause> {
  claim every id: Int {
    every day: Int {
      result.any(part => part.covers(id, day)) == goes_on_covering(tracker, pause, id, day, today)
    }
  }

  if not is_made_up(tracker, pause) { return [pause] }
  ids = tracker.habits.filter(habit => habit.is_example).map(habit => habit.id)
  var parts = List<Pause>()
  if pause.without(ids) is some(for_others) { parts.push(for_others) }
  if pause.part(ids, made_on(tracker), today) is some(lived) { parts.push(lived) }
  parts
}
