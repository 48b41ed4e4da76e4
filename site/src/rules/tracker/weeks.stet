// Choosing the day that weeks start on.
part of tracker

// It applies from today, as a new schedule does.
pub fn Tracker.choose_week_start(edit self, start: WeekStart, today: Day) {
  claim @week_start == start
  claim if start == old @week_start { identical(self, old self) }

  // No check mark, amount, pause or schedule is added, removed or moved.
  claim identical(self, Tracker { ..old self, habits: @habits, week_start: start })
  claim @habits.size == old @habits.size
  claim every at, habit in old @habits {
    identical(@habits[at], Habit { ..habit, past_weeks: @habits[at].past_weeks })
  }

  claim every habit in @habits {
    every day: Day {
      if start != old @week_start and day >= today { @logbook(habit).week_start_on(day) == start }
    }
  }

  // Nobody gains or loses a miss by choosing.
  claim every at, habit in old @habits {
    judged_alike((old self).logbook(habit), @logbook(@habits[at]), today)
  }

  // Nor is a finished week ever counted again by other days.
  claim every at, habit in old @habits {
    wall_scores_alike((old self).logbook(habit), @logbook(@habits[at]), today)
  }

  if start == @week_start { return }
  for edit habit in @habits { habit.settle_weeks(@week_start, today) }

  @week_start = start
  prove every at, habit in old @habits {
    wall_scores_alike((old self).logbook(habit), @logbook(@habits[at]), today)
  } by {
    goals.finished_weeks_stand((old self).logbook(habit), @logbook(@habits[at]), today)
  }
}
