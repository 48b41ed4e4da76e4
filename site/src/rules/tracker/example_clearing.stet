// The two ways to clear the example. clearing.stet tells what's the person's own in it, and
// clearing.tests has the tests.
part of tracker

pub fn Tracker.mark_as_example(edit self, today: Day) {
  @example_made_on = today
  for edit habit in @habits { habit.is_example = true }
}

// Any habits that the person has added themselves are kept. `given_up` is what they were asked
// about, which another tab may since have added to.
pub fn Tracker.clear_example(edit self, given_up: [Used]) {
  claim fails == (used_habits(old self) != given_up)
  claim if fails { identical(self, old self) }
  claim if succeeds {
    identical(@habits, old @habits.filter(habit => not habit.is_example))
  }

  claim if succeeds { gives_up_every_own_day(given_up, old self) }
  claim keeps_paused_days(old self, self)
  claim keeps_verdicts(old self, self)

  if used_habits(self) != given_up { fail Refusal.example_changed }
  @remove_example()
  proof the_rest_are_judged_as_before(old self, self)
}

// Makes the example habits that the person has used their own, and removes the example's others.
pub fn Tracker.keep_mine(edit self, today: Day) {
  claim identical(
    @habits,
    old @habits
      .map(habit => made_own(old self, habit, today))
      .filter(habit => not habit.is_example),
  )

  claim keeps_every_own_day(old self, self)
  claim keeps_real_pauses(today, old self, self)
  claim keeps_own_habits(old self, self)

  before = copy self
  @pauses = pauses_to_keep(before, today)
  @habits = before.habits.map(habit => made_own(before, habit, today))
  @remove_example()
  prove every habit in before.habits {
    habit.is_example or always_judged_alike(before.logbook(habit), @logbook(habit))
  } by {
    if not habit.is_example {
      fairness.only_the_days_matter(before.logbook(habit), @logbook(habit))
    }
  }
}

fn Tracker.remove_example(edit self) {
  claim identical(@habits, old @habits.filter(habit => not habit.is_example))
  claim keeps_paused_days(old self, self)

  ids = @habits.filter(habit => habit.is_example).map(habit => habit.id)
  proof filter_same(@habits, habit => not ids.has(habit.id), habit => not habit.is_example)
  @remove_habits(ids)
  @example_made_on = none
}

// Says that an example habit has a check mark or an amount on a day after the made-up history.
spec fn is_own_day(tracker: Tracker, habit: Habit, day: Day) -> Bool {
  habit.is_example and habit.is_logged(day) and day >= made_on(tracker)
}

// No such day is lost, unless it was given up.
spec fn gives_up_every_own_day(given_up: [Used], before: Tracker) -> Bool {
  every habit in before.habits {
    every day: Day {
      if is_own_day(before, habit, day) {
        any used in given_up { used.id == habit.id and used.logged_days.has(day) }
      }
    }
  }
}

// No such day is lost, or left before its habit's start.
spec fn keeps_every_own_day(before: Tracker, after: Tracker) -> Bool {
  every habit in before.habits {
    every day: Day {
      if is_own_day(before, habit, day) {
        any kept in after.habits {
          kept.id == habit.id
            and kept.checks.has(day) == habit.checks.has(day)
            and kept.amounts.get(day) == habit.amounts.get(day)
            and kept.is_checked(day) == habit.is_checked(day)
            and kept.timeline.start <= day
        }
      }
    }
  }
}

// A day stays paused, unless the pause was made up and the day wasn't lived through.
spec fn keeps_real_pauses(today: Day, before: Tracker, after: Tracker) -> Bool {
  every habit in after.habits {
    every day: Int {
      after.logbook(habit).is_paused(day) == stays_paused(before, habit.id, day, today)
    }
  }
}

// The habits that weren't in the example are untouched.
spec fn keeps_own_habits(before: Tracker, after: Tracker) -> Bool {
  every habit in before.habits {
    habit.is_example
      or (after.habits.has(habit)
        and always_judged_alike(before.logbook(habit), after.logbook(habit)))
  }
}
