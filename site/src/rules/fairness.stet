// The promises that the page makes about its verdicts. Each is proved for every habit, every set of
// pauses and every day, and none of this is in the built page.
import ./days { Day, weekday }
import ./habits { Habit }
import ./judging { Logbook }
import ./schedules { Quota }

pub spec fn paused_between(log: Logbook, from: Int, to: Int) -> Int {
  range_list(from, to).count(it => log.is_paused(it))
}

pub spec fn open_between(log: Logbook, from: Int, to: Int) -> Int {
  range_list(from, to).count(it => not log.is_paused(it))
}

pub spec fn done_between(log: Logbook, from: Int, to: Int) -> Int {
  range_list(from, to).count(it => log.is_done(it))
}

// Counts the days on which the habit was neither done nor paused.
spec fn skipped_between(log: Logbook, from: Int, to: Int) -> Int {
  to - from - paused_between(log, from, to) - done_between(log, from, to)
}

// An unpaused day under a target is done exactly when its amount reaches that day's target.
pub proof fn done_at_the_target(log: Logbook, day: Day, today: Day) {
  require day <= today and not log.is_paused(day)
  claim if log.habit.timeline.on(day)?.target is some(target) {
    (log.verdict(day, today) == :done)
      == (log.habit.amounts.get(day) is some(amount) and amount >= target.amount)
  }

  claim if log.habit.timeline.on(day) is some(schedule) and schedule.target is none {
    (log.verdict(day, today) == :done) == log.habit.checks.has(day)
  }
}

// A day that falls short is judged as if it had no amount, and so is every other day.
pub proof fn a_short_day_counts_for_nothing(short: Logbook, blank: Logbook, day: Day) {
  require short.habit.target_on(day) is some(target) and short.habit.amount_on(day) < target.amount
  require blank == Logbook { ..short, habit: Habit { ..short.habit, amounts: blank.habit.amounts } }
  require every other: Day {
    blank.habit.amounts.get(other)
      == if other == day { none } else { short.habit.amounts.get(other) }
  }

  claim always_judged_alike(short, blank)

  prove every last: Day { judged_alike(short, blank, last + 1) } by {
    the_past_stands(short, blank, last + 1)
  }
}

pub proof fn set_days_are_urgent(log: Logbook, day: Day) {
  require not log.is_paused(day)
  claim if log.habit.timeline.rhythm_on(day) == :daily { log.demand(day) == :urgent }
  claim if log.habit.timeline.rhythm_on(day) is some(:on_days(weekdays)) {
    (log.demand(day) == :urgent) == weekdays.has(weekday(day))
  }
}

// A weekly habit is urgent exactly when the check marks still needed equal or exceed the days left.
pub proof fn urgent_when_days_run_out(log: Logbook, day: Day, quota: Quota) {
  require log.habit.timeline.rhythm_on(day) == :weekly(quota) and not log.is_paused(day)

  spec goal = quota - paused_between(log, log.week_began(day), log.next_week(day))
  spec needed = goal - done_between(log, log.week_began(day), day)
  spec days_left = open_between(log, day, log.next_week(day))
  claim (log.demand(day) == :urgent) == (needed >= days_left)

  // Put another way, it's urgent once the week's spare days are spent, whatever is paused later on.
  claim (log.demand(day) == :urgent)
    == (skipped_between(log, log.week_began(day), day) >= 7 - quota)

  days_add_up(log, log.week_began(day), day, log.next_week(day))
}

// In a week from Sunday to Saturday, those are the days left through Saturday.
pub proof fn a_week_from_sunday(log: Logbook, saturday: Int, day: Day, quota: Quota) {
  require log.week_start_on(day) == :sunday
  require saturday - 6 <= day <= saturday and weekday(saturday) == 6
  require log.habit.timeline.rhythm_on(day) == :weekly(quota) and not log.is_paused(day)

  spec goal = quota - paused_between(log, saturday - 6, saturday + 1)
  spec needed = goal - done_between(log, saturday - 6, day)
  claim (log.demand(day) == :urgent) == (needed >= open_between(log, day, saturday + 1))

  urgent_when_days_run_out(log, day, quota)
}

// Only choosing sets `week_start` or adds to `past_weeks`, so this is whoever has never chosen
// Sunday.
pub proof fn weeks_begin_on_monday_until_chosen(log: Logbook, day: Day) {
  require log.week_start == :monday and log.habit.past_weeks.is_empty()
  claim log.week_began(day) == day - (weekday(day) - 1)
}

proof fn days_add_up(log: Logbook, from: Int, day: Int, to: Int) {
  require from <= day <= to
  decreases to - day
  claim paused_between(log, from, to) + open_between(log, day, to)
    == paused_between(log, from, day) + to - day
  claim if day < to and not log.is_paused(day) { open_between(log, day, to) >= 1 }

  if day < to { days_add_up(log, from, day, to - 1) }
}

pub spec fn judged_alike(before: Logbook, after: Logbook, until: Int) -> Bool {
  every day: Day {
    every today: Day {
      day >= until or after.verdict(day, today) == before.verdict(day, today)
    }
  }
}

pub spec fn always_judged_alike(before: Logbook, after: Logbook) -> Bool {
  every day: Day {
    every today: Day { after.verdict(day, today) == before.verdict(day, today) }
  }
}

pub spec fn is_same_day(before: Logbook, after: Logbook, day: Int) -> Bool {
  after.habit.timeline.rhythm_on(day) == before.habit.timeline.rhythm_on(day)
    and after.habit.is_checked(day) == before.habit.is_checked(day)
    and after.is_paused(day) == before.is_paused(day)
    and after.week_began(day) == before.week_began(day)
}

spec fn has_same_weeks(before: Logbook, after: Logbook) -> Bool {
  after.week_start == before.week_start and after.habit.past_weeks == before.habit.past_weeks
}

// No verdict depends on a schedule, a check mark or a paused day that comes after its own day.
pub proof fn the_past_stands(before: Logbook, after: Logbook, until: Int) {
  require after.habit.timeline.start == before.habit.timeline.start
  require every day: Int { day >= until or is_same_day(before, after, day) }
  claim judged_alike(before, after, until)

  prove every day: Day { day >= until or after.demand(day) == before.demand(day) } by {
    if day < until {
      no_more_urgent(before, after, day)
      no_more_urgent(after, before, day)
    }
  }
}

// Nothing else bears on a verdict, such as a name, another habit, or which pause covers a day.
pub proof fn only_the_days_matter(before: Logbook, after: Logbook) {
  require after.habit.timeline == before.habit.timeline
    and after.habit.checks == before.habit.checks
    and after.habit.amounts == before.habit.amounts
  require every day: Int { after.is_paused(day) == before.is_paused(day) }
  require has_same_weeks(before, after)
  claim always_judged_alike(before, after)

  prove every day: Day { judged_alike(before, after, day + 1) } by {
    the_past_stands(before, after, day + 1)
  }
}

// Says that `after` starts no later than `before`, and has kept a day's pause and its check mark.
pub spec fn only_adds(before: Logbook, after: Logbook, day: Int) -> Bool {
  after.habit.timeline.start <= before.habit.timeline.start
    and (after.is_paused(day) or not before.is_paused(day))
    and (after.habit.is_checked(day) or not before.habit.is_checked(day))
}

// It leaves out any days that `after` has gained by starting earlier.
pub spec fn has_no_new_misses(before: Logbook, after: Logbook) -> Bool {
  every day: Day {
    every today: Day {
      if day >= before.habit.timeline.start and after.verdict(day, today) == :missed {
        before.verdict(day, today) == :missed
      }
    }
  }
}

// Adding a pause or filling in a check mark never turns any day into a miss.
pub proof fn adding_never_hurts(before: Logbook, after: Logbook) {
  require has_same_weeks(before, after) and every day: Int { only_adds(before, after, day) }
  require every day: Day {
    day < before.habit.timeline.start
      or after.habit.timeline.rhythm_on(day) == before.habit.timeline.rhythm_on(day)
  }

  claim has_no_new_misses(before, after)

  prove every day: Day {
    if after.demand(day) == :urgent { before.demand(day) is :urgent | :not_started }
  } by {
    if day >= before.habit.timeline.start { no_more_urgent(before, after, day) }
  }
}

// Says that `day` is no earlier than `from`, and is judged in a week that `from` is part of.
spec fn looks_back_to(log: Logbook, day: Day, from: Day) -> Bool {
  log.week_began(day) <= from <= day
}

// Says that the verdicts differ only from a day to the end of its week.
pub spec fn differ_only_that_week(before: Logbook, after: Logbook, from: Day) -> Bool {
  every day: Day {
    every today: Day {
      looks_back_to(before, day, from) or after.verdict(day, today) == before.verdict(day, today)
    }
  }
}

pub proof fn a_day_bears_only_on_its_week(before: Logbook, after: Logbook, changed: Day) {
  require after.habit.timeline.start == before.habit.timeline.start
    and has_same_weeks(before, after)
  require every day: Int { day == changed or is_same_day(before, after, day) }
  claim differ_only_that_week(before, after, changed)

  prove every day: Day {
    looks_back_to(before, day, changed) or after.demand(day) == before.demand(day)
  } by {
    if not looks_back_to(before, day, changed) {
      no_more_urgent(before, after, day)
      no_more_urgent(after, before, day)
    }
  }
}

proof fn no_more_urgent(before: Logbook, after: Logbook, day: Day) {
  require after.week_began(day) == before.week_began(day)
  require every other in before.week_began(day)..day + 1 { only_adds(before, after, other) }
  require after.habit.timeline.rhythm_on(day) == before.habit.timeline.rhythm_on(day)
  claim if after.demand(day) == :urgent { before.demand(day) == :urgent }

  if not after.is_paused(day) and after.habit.timeline.rhythm_on(day) is some(:weekly(quota)) {
    urgent_when_days_run_out(before, day, quota)
    urgent_when_days_run_out(after, day, quota)
    no_more_skipped(before, after, before.week_began(day), day)
  }
}

proof fn no_more_skipped(before: Logbook, after: Logbook, from: Int, to: Int) {
  require from <= to and every day in from..to { only_adds(before, after, day) }
  decreases to - from
  claim skipped_between(after, from, to) <= skipped_between(before, from, to)

  if from < to { no_more_skipped(before, after, from, to - 1) }
}

spec fn has_miss(log: Logbook, from: Day, to: Day, today: Day) -> Bool {
  any day in from..to { log.verdict(day, today) == :missed }
}

// A finished week with one quota has a miss exactly if it fell short. So whoever meets the quota
// keeps their streak, and whoever waits until the page says "must" still meets the quota.
pub proof fn a_week_has_a_miss_if_it_fell_short(
  log: Logbook,
  began: Day,
  quota: Quota,
  today: Day,
) {
  require began + 7 <= today and every day in began..began + 7 { log.week_began(day) == began }
  require every day in began..began + 7 { log.habit.timeline.rhythm_on(day) == :weekly(quota) }

  spec goal = quota - paused_between(log, began, began + 7)
  claim has_miss(log, began, began + 7, today) == (done_between(log, began, began + 7) < goal)

  misses_so_far(log, began, began + 7, quota, today)
}

proof fn misses_so_far(log: Logbook, began: Day, to: Day, quota: Quota, today: Day) {
  require began <= to <= began + 7 and to <= today
  require every day in began..to { log.week_began(day) == began }
  require every day in began..to { log.habit.timeline.rhythm_on(day) == :weekly(quota) }
  decreases to - began
  claim has_miss(log, began, to, today) == (skipped_between(log, began, to) > 7 - quota)

  if began < to {
    misses_so_far(log, began, to - 1, quota, today)
    if not log.is_paused(to - 1) { urgent_when_days_run_out(log, to - 1, quota) }
  }
}
