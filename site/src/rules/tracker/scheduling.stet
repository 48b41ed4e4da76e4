// Changing a habit's schedule.
part of tracker

pub fn Tracker.reschedule(edit self, id: Int, schedule: Schedule, from: Day, today: Day) {
  claim fails == (from < today or not (old self).has_habit(id))
  claim changes_only_the_timeline(id, old self, self)
  claim if fails { identical(self, old self) }
  claim if succeeds {
    every habit in @habits {
      every day: Day {
        if habit.id == id and day >= max(from, habit.timeline.start) {
          habit.timeline.on(day) == schedule
        }
      }
    }
  }

  // Changing a schedule never changes how an earlier day is judged, now or at any later time.
  claim @habits.size == old @habits.size
  claim every at, habit in old @habits {
    judged_alike((old self).logbook(habit), @logbook(@habits[at]), from)
  }

  claim every at, habit in old @habits {
    scored_alike((old self).logbook(habit), @logbook(@habits[at]), from)
  }

  if from < today { fail Refusal.in_the_past }
  @habits[@position_of(id)].timeline.change(from, schedule)

  // Each earlier day still has its own schedule, and no other schedule bears on its verdict.
  prove every at, habit in old @habits {
    judged_alike((old self).logbook(habit), @logbook(@habits[at]), from)
  } by {
    fairness.the_past_stands((old self).logbook(habit), @logbook(@habits[at]), from)
  }

  prove every at, habit in old @habits {
    scored_alike((old self).logbook(habit), @logbook(@habits[at]), from)
  } by {
    goals.past_scores_stand((old self).logbook(habit), @logbook(@habits[at]), from)
  }
}

// Reschedules a habit, and drops any change that was planned for it and hasn't begun.
pub fn Tracker.replan(edit self, id: Int, plan: Change, today: Day) {
  claim succeeds == any habit in old @habits {
    habit.id == id and plan.from >= today and keeps_units(habit, plan, today)
  }

  claim if fails { identical(self, old self) }
  claim changes_only_the_timeline(id, old self, self)
  claim if succeeds {
    every habit in @habits {
      every day: Day {
        if habit.id == id and day >= plan.from { habit.timeline.on(day) == plan.schedule }
      }
    }
  }

  claim @habits.size == old @habits.size
  claim every at, habit in old @habits {
    judged_alike((old self).logbook(habit), @logbook(@habits[at]), today)
  }

  claim every at, habit in old @habits {
    scored_alike((old self).logbook(habit), @logbook(@habits[at]), today)
  }

  // Until the plan begins, today's schedule stays, whatever had been planned.
  claim every at, habit in old @habits {
    every day in max(today, @habits[at].timeline.start)..plan.from {
      if succeeds and habit.id == id {
        @habits[at].timeline.on(day) == (habit.timeline.on(today) else habit.timeline.first)
      }
    }
  }

  // A habit that's still only a plan begins on the new date, if that's all that has changed.
  // Otherwise the start moves only if the schedule is to apply sooner.
  claim every at, habit in old @habits {
    start = habit.timeline.start
    is_only_a_plan = today < start
      and habit.checks.is_empty()
      and habit.amounts.is_empty()
      and habit.timeline.changes.is_empty()
    is_moved = is_only_a_plan and plan.schedule == habit.timeline.first
    if succeeds and habit.id == id {
      @habits[at].timeline.start == if is_moved { plan.from } else { min(start, plan.from) }
    }
  }

  // No check mark stops counting, and nor does an amount, unless its own day's target is raised.
  claim every at, habit in old @habits {
    every day: Day {
      is_raised = habit.target_on(day) is some(was)
        and @habits[at].target_on(day) is some(now)
        and now.amount > was.amount
      if (old self).logbook(habit).is_done(day) {
        @logbook(@habits[at]).is_done(day) or (day >= today and is_raised)
      }
    }
  }

  // Pages never become minutes, and a check mark never becomes an amount, or the reverse.
  claim every at, habit in old @habits {
    every day: Day {
      if day >= habit.timeline.start and habit.is_logged(day) {
        @habits[at].unit_on(day) == habit.unit_on(day)
      }
    }
  }

  if plan.from < today { fail Refusal.in_the_past }
  position = @position_of(id)
  if clash_of_units(@habits[position], plan, today) is some(refusal) { fail refusal }
  current = @habits[position].timeline.current(today)
  if plan.schedule == current and @habits[position].is_only_planned(today) {
    @habits[position].timeline = Timeline(plan.from, plan.schedule)
    return
  }

  @reschedule(id, current, today, today)
  @reschedule(id, plan.schedule, plan.from, today)

  // A habit that has yet to start is brought forward, if its schedule is to apply sooner.
  edit timeline = @habits[position].timeline
  if plan.from < timeline.start { timeline.start_by(plan.from) }
}

fn clash_of_units(habit: Habit, plan: Change, today: Day) -> Refusal? {
  claim (result is none) == keeps_units(habit, plan, today)

  // The day that's named is the first from which the same schedule would be accepted.
  claim if result is some(:already_logged(first_free)) {
    first_free > plan.from and every from: Day {
      keeps_units(habit, Change { ..plan, from }, today) == (from >= first_free)
    }
  }

  unit = habit.timeline.current(today).unit()
  logged = habit.logged_days().filter(day => day >= today)
  last = logged.max() else return none
  if logged.all(
    day => habit.unit_on(day) == if day < plan.from { unit } else { plan.schedule.unit() }
  ) {
    return none
  }

  // After a flight west, a change that's still planned may have been logged under already.
  if logged.any(day => habit.unit_on(day) != unit) { return :plan_in_use }
  :already_logged(last + 1)
}

// A habit's schedules as they were when its form was opened, on `day`.
pub data Opening { timeline: Timeline, day: Day }

// Saves what a form has edited of the latest schedule. Another tab may have changed the rest.
pub fn Tracker.replan_from_form(edit self, id: Int, opening: Opening, edited: Change, today: Day) {
  claim if fails { identical(self, old self) }
  claim changes_only_the_timeline(id, old self, self)

  // No planned schedule or start has been added, changed, removed or reached since the form opened.
  claim every habit in old @habits {
    every plan: Change {
      if succeeds and habit.id == id and plan.from > opening.day {
        has_plan(habit.timeline, plan) == has_plan(opening.timeline, plan)
          and (plan.from > today or not has_plan(habit.timeline, plan))
      }
    }
  }

  // From the form's date, the rhythm and the target are each what it showed, or what's in force
  // today anyway. So a plan that it didn't show is never moved to that date.
  claim every at, habit in old @habits {
    present = habit.timeline.current(today)
    if succeeds and habit.id == id {
      @habits[at].timeline.on(edited.from) is some(saved)
        and (saved.rhythm == edited.schedule.rhythm or saved.rhythm == present.rhythm)
        and (saved.target == edited.schedule.target or saved.target == present.target)
    }
  }

  // If nothing has happened meanwhile, it's accepted as any new schedule is.
  claim every habit in old @habits {
    if habit.id == id and opening == Opening { timeline: habit.timeline, day: today } {
      succeeds == (edited.from >= today and keeps_units(habit, edited, today))
    }
  }

  timeline = @habits[@position_of(id)].timeline

  // The date may have gone back, as after a flight west.
  since = min(opening.day, today)
  plans = timeline.plans_after(since)
  if plans != opening.timeline.plans_after(since) { fail Refusal.plan_changed }
  if plans.any(plan => plan.from <= today) { fail Refusal.plan_begun }
  schedule =
    timeline.latest().schedule.with_edits(opening.timeline.latest().schedule, edited.schedule)
  @replan(id, Change { ..edited, schedule }, today)
}

spec fn changes_only_the_timeline(id: Int, before: Tracker, after: Tracker) -> Bool {
  changes_only(id, before, after) and every at, habit in before.habits {
    after.habits[at] == Habit { ..habit, timeline: after.habits[at].timeline }
  }
}

// Says that a plan leaves each day that has a check mark or an amount with the unit that it has.
spec fn keeps_units(habit: Habit, plan: Change, today: Day) -> Bool {
  every day: Day {
    schedule = if day >= plan.from { plan.schedule } else { habit.timeline.current(today) }
    if day >= today and habit.is_logged(day) { habit.unit_on(day) == schedule.unit() }
  }
}

// Says that this is the habit's start or one of its changes.
spec fn has_plan(timeline: Timeline, plan: Change) -> Bool {
  plan == Change { from: timeline.start, schedule: timeline.first } or timeline.changes.has(plan)
}
