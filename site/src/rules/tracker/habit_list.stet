// Adding, renaming, moving and deleting habits.
part of tracker

// Returns the new habit's id.
pub fn Tracker.add_habit(
  edit self,
  label: Label,
  schedule: Schedule,
  start: Day,
  stamp: Int = 0,
) -> ignorable Int {
  claim not (old self).has_id(result) and @pauses == old @pauses
  claim @habits.size == old @habits.size + 1
    and identical(@habits[..old @habits.size], old @habits[..])
  claim @habits.last() is some(added)
    and added.id == result
    and added.stamp == stamp
    and added.label == label
    and added.checks.is_empty()
    and added.amounts.is_empty()
    and not added.is_example
    and added.past_weeks.is_empty()
    and added.timeline == Timeline(start, schedule)

  @habits.push(Habit { id: @next_id, label, timeline: Timeline(start, schedule), stamp })
  @next_id += 1
  @next_id - 1
}

pub fn Tracker.relabel(edit self, id: Int, label: Label) {
  claim fails == not (old self).has_id(id)
  claim changes_only(id, old self, self)
  claim every at, before in old @habits {
    before.id != id or @habits[at] == Habit { ..before, label }
  }

  edit habit = @habits[@position_of(id)]
  habit.label = label
}

// Puts a habit just before another, or last if there's no such other.
pub fn Tracker.move_habit(edit self, id: Int, before: Int?) {
  claim fails == not (old self).has_id(id)
  claim is_permutation(@habits, old @habits) and @pauses == old @pauses

  habit = @habits.remove(@position_of(id))
  @habits.insert(@habits.find_where(other => other.id == before) else @habits.size, habit)
}

// A pause that was only for this habit goes with it.
pub fn Tracker.remove_habit(edit self, id: Int) {
  claim fails == not (old self).has_id(id)
  claim identical(@habits, old @habits.filter(habit => habit.id != id))
  claim if succeeds {
    every pause in @pauses { pause.scope == :every_habit or not pause.applies_to(id) }
  }

  claim keeps_paused_days(old self, self)
  claim keeps_verdicts(old self, self)

  if not @has_id(id) { fail Refusal.no_such_habit }
  @remove_habits([id])
  proof the_rest_are_judged_as_before(old self, self)
}

fn Tracker.remove_habits(edit self, ids: [Int]) {
  claim keeps_paused_days(old self, self)

  @habits.retain(habit => not ids.has(habit.id))
  @pauses = without_repeats(@pauses.filter_map(pause => pause.without(ids)))
}

fn without_repeats(pauses: [Pause]) -> List<Pause> {
  claim every pause: Pause { result.has(pause) == pauses.has(pause) }

  var kept = List<Pause>()
  for pause in pauses { kept.push_unique(pause) }

  kept
}

// Given a new stamp, this makes each habit one that nothing refers to yet.
pub fn Tracker.restamp(edit self, stamp: Int) {
  claim identical(self, Tracker { ..old self, habits: @habits })
  claim @habits.size == old @habits.size
  claim every at, habit in old @habits { identical(@habits[at], Habit { ..habit, stamp }) }

  for edit habit in @habits { habit.stamp = stamp }
}

spec fn keeps_paused_days(before: Tracker, after: Tracker) -> Bool {
  every habit in after.habits {
    every day: Int {
      after.logbook(habit).is_paused(day) == before.logbook(habit).is_paused(day)
    }
  }
}

spec fn keeps_verdicts(before: Tracker, after: Tracker) -> Bool {
  every habit in after.habits {
    always_judged_alike(before.logbook(habit), after.logbook(habit))
  }
}

proof fn the_rest_are_judged_as_before(before: Tracker, after: Tracker) {
  require keeps_paused_days(before, after) and after.week_start == before.week_start
  claim keeps_verdicts(before, after)

  prove every habit in after.habits {
    always_judged_alike(before.logbook(habit), after.logbook(habit))
  } by {
    fairness.only_the_days_matter(before.logbook(habit), after.logbook(habit))
  }
}
