// Check marks and amounts.
part of tracker

pub fn Tracker.check(edit self, id: Int, day: Day, today: Day) {
  claim succeeds
    == any habit in old @habits { habit.id == id and habit.timeline.start <= day <= today }
  claim if fails { identical(self, old self) }
  claim changes_only(id, old self, self)
  claim if succeeds {
    any habit in @habits { habit.id == id and habit.is_checked(day) }
  }

  claim every at, before in old @habits {
    if succeeds and before.id == id {
      after = @habits[at]
      after == Habit { ..before, checks: after.checks, amounts: after.amounts }
        and keeps_other_marks(before, after, day)
        and raises_to_the_target(before, after, day)
    }
  }

  // No day turns into a miss.
  claim every at, before in old @habits {
    has_no_new_misses((old self).logbook(before), @logbook(@habits[at]))
  }

  if day > today { fail Refusal.in_the_future }
  edit habit = @habits[@position_of(id)]
  if day < habit.timeline.start { fail Refusal.not_started }
  habit.set_checked(day, true)
  prove every at, before in old @habits {
    has_no_new_misses((old self).logbook(before), @logbook(@habits[at]))
  } by {
    fairness.adding_never_hurts((old self).logbook(before), @logbook(@habits[at]))
  }
}

// Moves a habit's start back to a day, and checks that day off.
pub fn Tracker.start_earlier(edit self, id: Int, day: Day, today: Day) {
  claim fails == (day > today or not (old self).has_habit(id))
  claim if fails { identical(self, old self) }
  claim changes_only(id, old self, self)
  claim every at, before in old @habits {
    if succeeds and before.id == id {
      after = @habits[at]
      after == Habit {
        ..before,
        checks: after.checks,
        amounts: after.amounts,
        timeline: after.timeline,
      }
        and after.is_checked(day)
        and raises_to_the_target(before, after, day)
        and keeps_other_marks(before, after, day)
        and after.timeline.start == min(day, before.timeline.start)
        and after.timeline.first == before.timeline.first
        and after.timeline.changes == before.timeline.changes
    }
  }

  // None of the days that a habit already had turns into a miss.
  claim every at, before in old @habits {
    has_no_new_misses((old self).logbook(before), @logbook(@habits[at]))
  }

  if day > today { fail Refusal.in_the_future }
  edit habit = @habits[@position_of(id)]
  habit.timeline.start_by(day)
  habit.set_checked(day, true)
  prove every at, before in old @habits {
    has_no_new_misses((old self).logbook(before), @logbook(@habits[at]))
  } by {
    fairness.adding_never_hurts((old self).logbook(before), @logbook(@habits[at]))
  }
}

pub fn Tracker.uncheck(edit self, id: Int, day: Day) {
  claim fails == not (old self).has_habit(id)
  claim changes_only(id, old self, self)
  claim every at, before in old @habits {
    if before.id == id {
      after = @habits[at]
      after == Habit { ..before, checks: after.checks, amounts: after.amounts }
        and keeps_other_marks(before, after, day)
        and not after.is_checked(day)
        and not after.is_logged(day)
    }
  }

  // It can bring misses back, but only from that day to the end of its week.
  claim every at, before in old @habits {
    differ_only_that_week((old self).logbook(before), @logbook(@habits[at]), day)
  }

  @habits[@position_of(id)].set_checked(day, false)
  prove every at, before in old @habits {
    differ_only_that_week((old self).logbook(before), @logbook(@habits[at]), day)
  } by {
    fairness.a_day_bears_only_on_its_week((old self).logbook(before), @logbook(@habits[at]), day)
  }
}

// `unit` is the one that the person was shown. Another tab may have changed it, or a new day come.
pub fn Tracker.set_amount(edit self, id: Int, day: Day, amount: Amount, unit: Str, today: Day) {
  claim succeeds
    == any habit in old @habits { habit.id == id and takes_amount(habit, day, unit, today) }
  claim if fails { identical(self, old self) }
  claim changes_only(id, old self, self)
  claim every at, before in old @habits {
    if succeeds and before.id == id {
      after = @habits[at]
      after == Habit { ..before, amounts: after.amounts }
        and keeps_other_marks(before, after, day)
        and after.amount_on(day) == amount
    }
  }

  // Logging more turns no day into a miss. Logging less can, but only in the rest of its week.
  claim every at, before in old @habits {
    if amount >= before.amount_on(day) {
      has_no_new_misses((old self).logbook(before), @logbook(@habits[at]))
    }
  }

  claim every at, before in old @habits {
    differ_only_that_week((old self).logbook(before), @logbook(@habits[at]), day)
  }

  if day > today { fail Refusal.amount_too_soon }
  edit habit = @habits[@position_of(id)]
  if day < habit.timeline.start { fail Refusal.not_started }
  if habit.unit_on(day) != unit { fail Refusal.unit_changed }
  habit.amounts[day] = amount
  prove every at, before in old @habits {
    amount < before.amount_on(day)
      or has_no_new_misses((old self).logbook(before), @logbook(@habits[at]))
  } by {
    if amount >= before.amount_on(day) {
      fairness.adding_never_hurts((old self).logbook(before), @logbook(@habits[at]))
    }
  }

  prove every at, before in old @habits {
    differ_only_that_week((old self).logbook(before), @logbook(@habits[at]), day)
  } by {
    fairness.a_day_bears_only_on_its_week((old self).logbook(before), @logbook(@habits[at]), day)
  }
}

pub fn Tracker.add_amount(edit self, id: Int, day: Day, more: Amount, unit: Str, today: Day) {
  claim succeeds == any habit in old @habits {
    habit.id == id
      and takes_amount(habit, day, unit, today)
      and habit.amount_on(day) + more <= 1_000_000
  }

  claim if fails { identical(self, old self) }
  claim changes_only(id, old self, self)
  claim every at, before in old @habits {
    if succeeds and before.id == id {
      after = @habits[at]
      after == Habit { ..before, amounts: after.amounts }
        and keeps_other_marks(before, after, day)
        and after.amount_on(day) == before.amount_on(day) + more
    }
  }

  claim every at, before in old @habits {
    has_no_new_misses((old self).logbook(before), @logbook(@habits[at]))
  }

  sum = Amount.of(@habits[@position_of(id)].amount_on(day) + more) else fail Refusal.too_much
  @set_amount(id, day, sum, unit, today)
}

// Moves a habit's start back to a day, and gives that day an amount, which may fall short.
pub fn Tracker.start_earlier_with(
  edit self,
  id: Int,
  day: Day,
  amount: Amount,
  unit: Str,
  today: Day,
) {
  claim succeeds == any habit in old @habits {
    habit.id == id and day <= today and habit.unit_on(day) == unit
  }

  claim if fails { identical(self, old self) }
  claim changes_only(id, old self, self)
  claim every at, before in old @habits {
    if succeeds and before.id == id {
      after = @habits[at]
      after == Habit { ..before, amounts: after.amounts, timeline: after.timeline }
        and after.amount_on(day) == amount
        and keeps_other_marks(before, after, day)
        and after.timeline.start == min(day, before.timeline.start)
        and after.timeline.first == before.timeline.first
        and after.timeline.changes == before.timeline.changes
    }
  }

  // Logging more turns none of the days that a habit already had into a miss.
  claim every at, before in old @habits {
    if amount >= before.amount_on(day) {
      has_no_new_misses((old self).logbook(before), @logbook(@habits[at]))
    }
  }

  if day > today { fail Refusal.amount_too_soon }
  edit habit = @habits[@position_of(id)]
  if habit.unit_on(day) != unit { fail Refusal.unit_changed }
  habit.timeline.start_by(day)
  habit.amounts[day] = amount
  prove every at, before in old @habits {
    amount < before.amount_on(day)
      or has_no_new_misses((old self).logbook(before), @logbook(@habits[at]))
  } by {
    if amount >= before.amount_on(day) {
      fairness.adding_never_hurts((old self).logbook(before), @logbook(@habits[at]))
    }
  }
}

spec fn keeps_other_marks(before: Habit, after: Habit, day: Day) -> Bool {
  every other: Day {
    other == day
      or (after.checks.has(other) == before.checks.has(other)
        and after.amounts.get(other) == before.amounts.get(other))
  }
}

spec fn raises_to_the_target(before: Habit, after: Habit, day: Day) -> Bool {
  if before.target_on(day) is some(target) {
    after.amount_on(day) == max(before.amount_on(day), target.amount)
      and after.checks == before.checks
  } else {
    after.amounts == before.amounts
  }
}

spec fn takes_amount(habit: Habit, day: Day, unit: Str, today: Day) -> Bool {
  day <= today and habit.timeline.on(day)?.target is some(target) and target.unit == unit
}
