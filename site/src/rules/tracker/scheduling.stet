// Changing a habit's schedule, in three layers, each of which calls the next:
//
// - `save_schedule_edits` is the page's only way in. It refuses a form whose plans are out of date.
// - `replace_plans` makes a change the habit's only plan. It refuses to give a logged day a new
//   unit.
// - `set_schedule_from` puts a schedule in force, and keeps any plan for an earlier day. It refuses
//   to backdate.
part of tracker

// A habit as it was when its form was opened, on `day`.
pub data Opening { habit: Habit, day: Day }

// Saves what a form has edited of the latest schedule. Another tab may have changed the rest.
pub fn Tracker.save_schedule_edits(
  edit self,
  id: Int,
  opening: Opening,
  edited: Change,
  today: Day,
) {
  claim changes_only_the_timeline(id, old self, self)
  claim if fails {
    identical(self, old self)
  } else {
    has_the_same_plans(id, opening, today, old self)
      and applies_nothing_unseen(id, edited, today, old self, self)
  }

  // If nothing has happened meanwhile, it's accepted as any new schedule is.
  claim every habit in old @habits {
    if habit.id == id and habit.timeline == opening.habit.timeline and today == opening.day {
      succeeds == (edited.from >= today and keeps_units(habit, edited, today))
    }
  }

  timeline = @habits[@position_of(id)].timeline

  // The date may have gone back, as after a flight west.
  since = min(opening.day, today)
  plans = timeline.plans_after(since)
  if plans != opening.habit.timeline.plans_after(since) { fail Refusal.plan_changed }
  if plans.any(plan => plan.from <= today) { fail Refusal.plan_begun }
  schedule =
    timeline.latest().schedule.with_edits(opening.habit.timeline.latest().schedule, edited.schedule)
  @replace_plans(id, Change { ..edited, schedule }, today)
}

pub fn Tracker.replace_plans(edit self, id: Int, change: Change, today: Day) {
  claim succeeds == any habit in old @habits {
    habit.id == id and change.from >= today and keeps_units(habit, change, today)
  }

  claim changes_only_the_timeline(id, old self, self)
  claim if fails { identical(self, old self) } else { follows(id, change, today, old self, self) }
  claim keeps_the_past(today, old self, self)
  claim keeps_done_days(today, old self, self)
  claim keeps_logged_units(old self, self)

  if change.from < today { fail Refusal.in_the_past }
  position = @position_of(id)
  if clash_of_units(@habits[position], change, today) is some(refusal) { fail refusal }
  current = @habits[position].timeline.on_or_first(today)
  if change.schedule == current and @habits[position].is_only_planned(today) {
    @habits[position].timeline = Timeline(change.from, change.schedule)
    return
  }

  // Setting today's schedule again drops every planned change. Setting just the new one would leave
  // any that comes before it.
  @set_schedule_from(id, current, today, today)
  @set_schedule_from(id, change.schedule, change.from, today)

  // A habit that has yet to start is brought forward, if its schedule is to apply sooner.
  edit timeline = @habits[position].timeline
  if change.from < timeline.start { timeline.start_by(change.from) }
}

pub fn Tracker.set_schedule_from(edit self, id: Int, schedule: Schedule, from: Day, today: Day) {
  claim fails == (from < today or not (old self).has_id(id))
  claim changes_only_the_timeline(id, old self, self)
  claim if fails { identical(self, old self) } else { is_in_force(id, schedule, from, self) }
  claim keeps_the_past(from, old self, self)

  if from < today { fail Refusal.in_the_past }
  @habits[@position_of(id)].timeline.change(from, schedule)

  // Each earlier day still has its own schedule, and no other schedule bears on its verdict.
  prove every at, habit in old @habits {
    judged_alike((old self).logbook(habit), @logbook(@habits[at]), from)
      and week_scores_alike((old self).logbook(habit), @logbook(@habits[at]), from)
  } by {
    fairness.the_past_stands((old self).logbook(habit), @logbook(@habits[at]), from)
    goals.past_scores_stand((old self).logbook(habit), @logbook(@habits[at]), from)
  }
}

fn clash_of_units(habit: Habit, change: Change, today: Day) -> Refusal? {
  claim (result is none) == keeps_units(habit, change, today)

  // The day that's named is the first from which the same schedule would be accepted.
  claim if result is some(:already_logged(first_free)) {
    first_free > change.from and every from: Day {
      keeps_units(habit, Change { ..change, from }, today) == (from >= first_free)
    }
  }

  unit = habit.timeline.on_or_first(today).unit()
  logged = habit.logged_days().filter(day => day >= today)
  last = logged.max() else return none
  if logged.all(
    day => habit.unit_on(day) == if day < change.from { unit } else { change.schedule.unit() }
  ) {
    return none
  }

  // After a flight west, a change that's still planned may have been logged under already.
  if logged.any(day => habit.unit_on(day) != unit) { return :plan_in_use }
  :already_logged(last + 1)
}

// Says that a change leaves each day that has a check mark or an amount with the unit that it has.
spec fn keeps_units(habit: Habit, change: Change, today: Day) -> Bool {
  every day: Day {
    schedule = if day >= change.from { change.schedule } else { habit.timeline.on_or_first(today) }
    if day >= today and habit.is_logged(day) { habit.unit_on(day) == schedule.unit() }
  }
}

spec fn changes_only_the_timeline(id: Int, before: Tracker, after: Tracker) -> Bool {
  changes_only(id, before, after) and every at, habit in before.habits {
    after.habits[at] == Habit { ..habit, timeline: after.habits[at].timeline }
  }
}

// Changing a schedule never changes how an earlier day is judged or an earlier week is scored, now
// or at any later time.
spec fn keeps_the_past(until: Day, before: Tracker, after: Tracker) -> Bool {
  after.habits.size == before.habits.size and every at, was in before.habits {
    judged_alike(before.logbook(was), after.logbook(after.habits[at]), until)
      and week_scores_alike(before.logbook(was), after.logbook(after.habits[at]), until)
  }
}

spec fn is_in_force(id: Int, schedule: Schedule, from: Day, tracker: Tracker) -> Bool {
  every habit in tracker.habits {
    every day: Day {
      if habit.id == id and day >= max(from, habit.timeline.start) {
        habit.timeline.on(day) == schedule
      }
    }
  }
}

// Says that the habit has the change's schedule from its date on. Until then it has today's,
// whatever had been planned.
spec fn follows(id: Int, change: Change, today: Day, before: Tracker, after: Tracker) -> Bool {
  after.habits.size == before.habits.size and every at, was in before.habits {
    now = after.habits[at].timeline
    if was.id == id {
      now.start == start_after(was, change, today)
        and every day: Day { day < change.from or now.on(day) == change.schedule }
        and every day in max(today, now.start)..change.from {
          now.on(day) == (was.timeline.on(today) else was.timeline.first)
        }
    }
  }
}

// A habit that's still only a plan begins on the new date, if that's all that has changed.
// Otherwise the start moves only if the schedule is to apply sooner.
spec fn start_after(habit: Habit, change: Change, today: Day) -> Int {
  is_only_a_plan = today < habit.timeline.start
    and habit.checks.is_empty()
    and habit.amounts.is_empty()
    and habit.timeline.changes.is_empty()
  is_moved = is_only_a_plan and change.schedule == habit.timeline.first
  if is_moved { change.from } else { min(habit.timeline.start, change.from) }
}

// No check mark stops counting, and nor does an amount, unless its own day's target is raised.
spec fn keeps_done_days(today: Day, before: Tracker, after: Tracker) -> Bool {
  after.habits.size == before.habits.size and every at, habit in before.habits {
    every day: Day {
      is_raised = habit.target_on(day) is some(was)
        and after.habits[at].target_on(day) is some(now)
        and now.amount > was.amount
      if before.logbook(habit).is_done(day) {
        after.logbook(after.habits[at]).is_done(day) or (day >= today and is_raised)
      }
    }
  }
}

// Pages never become minutes, and a check mark never becomes an amount, or the reverse.
spec fn keeps_logged_units(before: Tracker, after: Tracker) -> Bool {
  after.habits.size == before.habits.size and every at, was in before.habits {
    every day: Day {
      if day >= was.timeline.start and was.is_logged(day) {
        after.habits[at].unit_on(day) == was.unit_on(day)
      }
    }
  }
}

// Says that no plan has been added, changed, removed or reached since the form opened.
spec fn has_the_same_plans(id: Int, opening: Opening, today: Day, tracker: Tracker) -> Bool {
  every habit in tracker.habits {
    every plan: Change {
      if habit.id == id and plan.from > opening.day {
        is_start_or_change(habit.timeline, plan) == is_start_or_change(opening.habit.timeline, plan)
          and (plan.from > today or not is_start_or_change(habit.timeline, plan))
      }
    }
  }
}

spec fn is_start_or_change(timeline: Timeline, change: Change) -> Bool {
  change == Change { from: timeline.start, schedule: timeline.first }
    or timeline.changes.has(change)
}

// From the form's date, the rhythm and the target are each what it showed, or what's in force today
// anyway. So a plan that it didn't show is never moved to that date.
spec fn applies_nothing_unseen(
  id: Int,
  edited: Change,
  today: Day,
  before: Tracker,
  after: Tracker,
) -> Bool {
  after.habits.size == before.habits.size and every at, was in before.habits {
    present = was.timeline.on_or_first(today)
    if was.id == id {
      after.habits[at].timeline.on(edited.from) is some(saved)
        and (saved.rhythm == edited.schedule.rhythm or saved.rhythm == present.rhythm)
        and (saved.target == edited.schedule.target or saved.target == present.target)
    }
  }
}
