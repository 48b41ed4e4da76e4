// Check marks and amounts. Each change claims when it's accepted, what it does to its day, and
// which verdicts it can change. What those claims share is spelled out below the changes.
part of tracker

pub fn Tracker.check(edit self, id: Int, day: Day, today: Day) {
  claim succeeds
    == any habit in old @habits { habit.id == id and habit.timeline.start <= day <= today }
  claim if fails { identical(self, old self) } else { checks_off(id, day, old self, self) }
  claim adds_no_miss(old self, self)

  if day > today { fail Refusal.in_the_future }
  edit habit = @habits[@position_of(id)]
  if day < habit.timeline.start { fail Refusal.not_started }
  habit.set_checked(day, true)
  proof logging_more_never_hurts(id, day, old self, self)
}

// Moves a habit's start back to a day, and checks that day off.
pub fn Tracker.start_earlier(edit self, id: Int, day: Day, today: Day) {
  claim fails == (day > today or not (old self).has_id(id))
  claim if fails { identical(self, old self) } else { checks_off(id, day, old self, self) }
  claim adds_no_miss(old self, self)

  if day > today { fail Refusal.in_the_future }
  edit habit = @habits[@position_of(id)]
  habit.timeline.start_by(day)
  habit.set_checked(day, true)
  proof logging_more_never_hurts(id, day, old self, self)
}

pub fn Tracker.uncheck(edit self, id: Int, day: Day) {
  claim fails == not (old self).has_id(id)
  claim clears(id, day, old self, self)
  claim rejudges_only_that_week(day, old self, self)

  @habits[@position_of(id)].set_checked(day, false)
  proof logging_bears_only_on_its_week(day, old self, self)
}

// `unit` is the one that the person was shown. Another tab may have changed it, or a new day come.
pub fn Tracker.set_amount(edit self, id: Int, day: Day, amount: Amount, unit: Str, today: Day) {
  claim succeeds
    == any habit in old @habits { habit.id == id and takes_amount(habit, day, unit, today) }
  claim if fails { identical(self, old self) } else { sets(id, day, amount, old self, self) }
  claim adds_no_miss_unless_less(day, amount, old self, self)
  claim rejudges_only_that_week(day, old self, self)

  if day > today { fail Refusal.amount_too_soon }
  edit habit = @habits[@position_of(id)]
  if day < habit.timeline.start { fail Refusal.not_started }
  if habit.unit_on(day) != unit { fail Refusal.unit_changed }
  habit.amounts[day] = amount
  proof logging_more_never_hurts(id, day, old self, self)
  proof logging_bears_only_on_its_week(day, old self, self)
}

pub fn Tracker.add_amount(edit self, id: Int, day: Day, more: Amount, unit: Str, today: Day) {
  claim succeeds == any habit in old @habits {
    habit.id == id
      and takes_amount(habit, day, unit, today)
      and habit.amount_on(day) + more <= 1_000_000
  }

  claim if fails { identical(self, old self) } else { adds(id, day, more, old self, self) }
  claim adds_no_miss(old self, self)

  sum = Amount.of(@habits[@position_of(id)].amount_on(day) + more) else fail Refusal.too_much
  @set_amount(id, day, sum, unit, today)
}

// Moves a habit's start back to a day, and gives that day an amount, which may fall short.
pub fn Tracker.start_earlier_with(
  edit self,
  id: Int,
  day: Day,
  amount: Amount,
  unit: Str,
  today: Day,
) {
  claim succeeds == any habit in old @habits {
    habit.id == id and day <= today and habit.unit_on(day) == unit
  }

  claim if fails { identical(self, old self) } else { sets(id, day, amount, old self, self) }
  claim adds_no_miss_unless_less(day, amount, old self, self)

  if day > today { fail Refusal.amount_too_soon }
  edit habit = @habits[@position_of(id)]
  if habit.unit_on(day) != unit { fail Refusal.unit_changed }
  habit.timeline.start_by(day)
  habit.amounts[day] = amount
  proof logging_more_never_hurts(id, day, old self, self)
}

spec fn takes_amount(habit: Habit, day: Day, unit: Str, today: Day) -> Bool {
  day <= today and habit.timeline.on(day)?.target is some(target) and target.unit == unit
}

// Says that nothing has changed but what one habit has logged on one day, and that habit's start if
// the day was before it.
spec fn logs_only(id: Int, day: Day, before: Tracker, after: Tracker) -> Bool {
  changes_only(id, before, after) and every at, was in before.habits {
    now = after.habits[at]
    if was.id == id {
      now == Habit { ..was, checks: now.checks, amounts: now.amounts, timeline: now.timeline }
        and keeps_other_marks(was, now, day)
        and now.timeline.start == min(day, was.timeline.start)
        and now.timeline.first == was.timeline.first
        and now.timeline.changes == was.timeline.changes
    }
  }
}

spec fn keeps_other_marks(before: Habit, after: Habit, day: Day) -> Bool {
  every other: Day {
    other == day
      or (after.checks.has(other) == before.checks.has(other)
        and after.amounts.get(other) == before.amounts.get(other))
  }
}

spec fn checks_off(id: Int, day: Day, before: Tracker, after: Tracker) -> Bool {
  logs_only(id, day, before, after) and every at, was in before.habits {
    now = after.habits[at]
    if was.id == id { now.is_checked(day) and raises_to_the_target(was, now, day) }
  }
}

spec fn raises_to_the_target(before: Habit, after: Habit, day: Day) -> Bool {
  if before.target_on(day) is some(target) {
    after.amount_on(day) == max(before.amount_on(day), target.amount)
      and after.checks == before.checks
  } else {
    after.amounts == before.amounts
  }
}

spec fn sets(id: Int, day: Day, amount: Amount, before: Tracker, after: Tracker) -> Bool {
  logs_only(id, day, before, after) and every at, was in before.habits {
    now = after.habits[at]
    if was.id == id { now.checks == was.checks and now.amount_on(day) == amount }
  }
}

spec fn adds(id: Int, day: Day, more: Amount, before: Tracker, after: Tracker) -> Bool {
  logs_only(id, day, before, after) and every at, was in before.habits {
    now = after.habits[at]
    if was.id == id {
      now.checks == was.checks and now.amount_on(day) == was.amount_on(day) + more
    }
  }
}

// Unlike logging, clearing a day before the start doesn't move the start.
spec fn clears(id: Int, day: Day, before: Tracker, after: Tracker) -> Bool {
  changes_only(id, before, after) and every at, was in before.habits {
    now = after.habits[at]
    if was.id == id {
      now == Habit { ..was, checks: now.checks, amounts: now.amounts }
        and keeps_other_marks(was, now, day)
        and not now.is_checked(day)
        and not now.is_logged(day)
    }
  }
}

// Says that none of the days that any habit already had has turned into a miss.
spec fn adds_no_miss(before: Tracker, after: Tracker) -> Bool {
  after.habits.size == before.habits.size and every at, was in before.habits {
    has_no_new_misses(before.logbook(was), after.logbook(after.habits[at]))
  }
}

// Says the same of each habit whose day didn't have more than this amount.
spec fn adds_no_miss_unless_less(
  day: Day,
  amount: Amount,
  before: Tracker,
  after: Tracker,
) -> Bool {
  after.habits.size == before.habits.size and every at, was in before.habits {
    amount < was.amount_on(day)
      or has_no_new_misses(before.logbook(was), after.logbook(after.habits[at]))
  }
}

// Clearing or logging less can bring misses back, but only from that day to the end of its week.
spec fn rejudges_only_that_week(day: Day, before: Tracker, after: Tracker) -> Bool {
  after.habits.size == before.habits.size and every at, was in before.habits {
    differ_only_that_week(before.logbook(was), after.logbook(after.habits[at]), day)
  }
}

// A habit gains no miss unless the day has lost its check mark.
proof fn logging_more_never_hurts(id: Int, day: Day, before: Tracker, after: Tracker) {
  require logs_only(id, day, before, after)
  claim every at, was in before.habits {
    (was.is_checked(day) and not after.habits[at].is_checked(day))
      or has_no_new_misses(before.logbook(was), after.logbook(after.habits[at]))
  }

  prove every at, was in before.habits {
    (was.is_checked(day) and not after.habits[at].is_checked(day))
      or has_no_new_misses(before.logbook(was), after.logbook(after.habits[at]))
  } by {
    if after.habits[at].is_checked(day) or not was.is_checked(day) {
      fairness.adding_never_hurts(before.logbook(was), after.logbook(after.habits[at]))
    }
  }
}

proof fn logging_bears_only_on_its_week(day: Day, before: Tracker, after: Tracker) {
  require after.pauses == before.pauses and after.week_start == before.week_start
  require after.habits.size == before.habits.size and every at, was in before.habits {
    now = after.habits[at]
    now == Habit { ..was, checks: now.checks, amounts: now.amounts }
      and keeps_other_marks(was, now, day)
  }

  claim rejudges_only_that_week(day, before, after)

  prove every at, was in before.habits {
    differ_only_that_week(before.logbook(was), after.logbook(after.habits[at]), day)
  } by {
    fairness.a_day_bears_only_on_its_week(before.logbook(was), after.logbook(after.habits[at]), day)
  }
}
