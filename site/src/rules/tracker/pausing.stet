// Adding, removing and ending pauses, and finding what one covers.
part of tracker

// A pause is known by its value, so one that's there already isn't added again.
pub fn Tracker.add_pause(edit self, pause: Pause) {
  claim identical(@habits, old @habits) and @pauses.has(pause)
  claim every other: Pause {
    other == pause or @pauses.has(other) == old @pauses.has(other)
  }

  claim pauses_just_its_days(pause, old self, self)
  claim breaks_no_streak(old self, self)
  claim is_confined_to(pause, old self, self)

  if not @pauses.has(pause) { @pauses.push(pause) }
  proof a_pause_is_confined(pause, old self, self)
  prove every habit in @habits {
    has_no_new_misses((old self).logbook(habit), @logbook(habit))
  } by {
    fairness.adding_never_hurts((old self).logbook(habit), @logbook(habit))
  }
}

pub fn Tracker.remove_pause(edit self, pause: Pause) {
  claim fails == not old @pauses.has(pause)
  claim identical(@habits, old @habits)
  claim every other: Pause {
    @pauses.has(other) == (other != pause and old @pauses.has(other))
  }

  claim is_confined_to(pause, old self, self)

  if not @pauses.has(pause) { fail Refusal.no_such_pause }
  @pauses.retain(other => other != pause)
  proof a_pause_is_confined(pause, old self, self)
}

// Makes yesterday a pause's last day, or removes it if it hadn't begun by then.
pub fn Tracker.end_pause(edit self, pause: Pause, today: Day) {
  claim identical(@habits, old @habits)
  claim is_lifted_from(pause, today, old self, self)

  // Coming back early never changes how an earlier day was judged.
  claim every habit in @habits {
    judged_alike((old self).logbook(habit), @logbook(habit), today)
  }

  // Another tab may have changed it.
  if not @pauses.has(pause) { return }
  @remove_pause(pause)
  if pause.cut_short(today) is some(rest) { @add_pause(rest) }
  prove every habit in @habits {
    judged_alike((old self).logbook(habit), @logbook(habit), today)
  } by {
    fairness.the_past_stands((old self).logbook(habit), @logbook(habit), today)
  }
}

pub fn Tracker.habits_under(self, pause: Pause) -> List<Identity> {
  @habits.filter(it => pause.applies_to(it.id)).map(it => it.identity())
}

// Counts the check marks on the days that a pause covers.
pub fn Tracker.checks_under(self, pause: Pause) -> Int {
  @habits.sum(habit => habit.checks.count(day => pause.covers(habit.id, day)))
}

pub fn Tracker.amounts_under(self, pause: Pause) -> Int {
  @habits.sum(habit => habit.amounts.count((day, _) => pause.covers(habit.id, day)))
}

// Says that the days that the pause covers are now paused, and no others that weren't before.
spec fn pauses_just_its_days(pause: Pause, before: Tracker, after: Tracker) -> Bool {
  every habit in after.habits {
    every day: Int {
      after.logbook(habit).is_paused(day)
        == (pause.covers(habit.id, day) or before.logbook(habit).is_paused(day))
    }
  }
}

// A new pause never breaks a streak, even on the days around it.
spec fn breaks_no_streak(before: Tracker, after: Tracker) -> Bool {
  every habit in after.habits {
    has_no_new_misses(before.logbook(habit), after.logbook(habit))
  }
}

// Says that from today on, only the other pauses count.
spec fn is_lifted_from(pause: Pause, today: Day, before: Tracker, after: Tracker) -> Bool {
  every habit in after.habits {
    every day: Int {
      if day >= today {
        after.logbook(habit).is_paused(day)
          == any other in before.pauses { other != pause and other.covers(habit.id, day) }
      }
    }
  }
}

// Says that no verdict differs before the pause, or for a habit that it isn't for.
spec fn is_confined_to(pause: Pause, before: Tracker, after: Tracker) -> Bool {
  every habit in before.habits {
    if pause.applies_to(habit.id) {
      judged_alike(before.logbook(habit), after.logbook(habit), pause.first)
    } else {
      always_judged_alike(before.logbook(habit), after.logbook(habit))
    }
  }
}

proof fn a_pause_is_confined(pause: Pause, before: Tracker, after: Tracker) {
  require after.week_start == before.week_start
  require every other in before.pauses { other == pause or after.pauses.has(other) }
  require every other in after.pauses { other == pause or before.pauses.has(other) }
  claim is_confined_to(pause, before, after)

  prove every habit in before.habits {
    judged_alike(before.logbook(habit), after.logbook(habit), pause.first)
      and (pause.applies_to(habit.id)
        or always_judged_alike(before.logbook(habit), after.logbook(habit)))
  } by {
    fairness.the_past_stands(before.logbook(habit), after.logbook(habit), pause.first)
    if not pause.applies_to(habit.id) {
      fairness.only_the_days_matter(before.logbook(habit), after.logbook(habit))
    }
  }
}
