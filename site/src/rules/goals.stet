// The promises that the page makes about a week's goal. None of this is in the built page.
import ./days { Day, weekday }
import ./fairness { done_between, open_between, paused_between }
import ./habits { Habit }
import ./judging { Logbook }
import ./schedules { Quota }
import ./streaks { days_judged }
import ./tiles { WallScore, wall_score, week_score }

// Says that this quota is in force on `day`, and that it began on `first`, whatever the targets.
spec fn has_quota_since(log: Logbook, quota: Quota, first: Day, day: Day) -> Bool {
  timeline = log.habit.timeline
  first <= day
    and timeline.rhythm_on(first - 1) != :weekly(quota)
    and every other in first..day + 1 { timeline.rhythm_on(other) == :weekly(quota) }
}

proof fn the_first_day_is_found(log: Logbook, quota: Quota, first: Day, day: Day) {
  require has_quota_since(log, quota, first, day)
  decreases day
  claim log.habit.timeline.rhythm_since(day) == first

  if first < day { the_first_day_is_found(log, quota, first, day - 1) }
}

// On its first day, a quota asks for no more check marks than there are days left.
pub proof fn a_new_quota_is_within_reach(log: Logbook, quota: Quota, first: Day) {
  require has_quota_since(log, quota, first, first)
  claim log.week_at(first, quota).needed() <= open_between(log, first, log.next_week(first))
}

// Whoever checks off every unpaused day from a quota's first day to the week's last sees the goal
// met.
pub proof fn doing_every_day_is_enough(
  log: Logbook,
  quota: Quota,
  first: Day,
  last: Day,
  today: Day,
) {
  require last - 6 <= first and last <= today
  require has_quota_since(log, quota, first, last)
  require every day in first..last + 1 { log.is_paused(day) or log.habit.is_checked(day) }
  claim if week_score(log, last, today) is some(score) {
    score.done >= score.goal
  } else {
    paused_between(log, last - 6, last + 1) == 7
  }

  the_first_day_is_found(log, quota, first, last)
}

// Neither today's date nor any check mark since `first` comes into this, so a miss can't lower it.
spec fn goal_of(log: Logbook, quota: Quota, first: Day, began: Int) -> Int {
  usual = max(0, quota - paused_between(log, began, began + 7))
  if first < began { return usual }
  min(usual, done_between(log, began, first) + open_between(log, first, began + 7))
}

// These are the figures on a card, and in a day's explanation.
pub proof fn each_day_goes_by_the_goal(log: Logbook, quota: Quota, first: Day, day: Day) {
  require has_quota_since(log, quota, first, day)

  spec week = log.week_at(day, quota)
  claim week.goal() == goal_of(log, quota, first, log.week_began(day))
  claim week.needed() == max(0, week.goal() - done_between(log, log.week_began(day), day))
  claim if not log.is_paused(day) {
    (log.demand(day) == :urgent) == (week.needed() >= week.days_left)
  }

  the_first_day_is_found(log, quota, first, day)
}

pub proof fn the_score_goes_by_the_goal(
  log: Logbook,
  quota: Quota,
  first: Day,
  last: Day,
  today: Day,
) {
  require last - 6 <= today
  require has_quota_since(log, quota, first, min(last, today))
  claim if week_score(log, last, today) is some(score) {
    score.goal == goal_of(log, quota, first, last - 6)
      and score.done == done_between(log, last - 6, min(last, today) + 1)
  } else {
    paused_between(log, last - 6, last + 1) == 7
  }

  the_first_day_is_found(log, quota, first, min(last, today))
}

// A week has no score if it hasn't come, if it's all paused, or if it isn't under a quota.
pub proof fn only_a_quota_is_scored(log: Logbook, last: Day, today: Day) {
  claim (week_score(log, last, today) is not none)
    == (today >= last - 6
      and log.habit.timeline.rhythm_on(min(last, today)) is some(:weekly(_))
      and paused_between(log, last - 6, last + 1) < 7)
}

// A score counts just the days that the wall shows as done.
pub proof fn the_score_matches_the_wall(log: Logbook, last: Day, today: Day) {
  claim if week_score(log, last, today) is some(score) {
    score.done == days_judged(log, :done, last - 6, last, today)
  }

  done_days_are_counted(log, last - 6, last, today)
}

proof fn done_days_are_counted(log: Logbook, first: Int, last: Int, today: Day) {
  decreases last + 1 - first
  require -6 <= first <= last + 1
  claim days_judged(log, :done, first, last, today)
    == done_between(log, first, min(last, today) + 1)

  if first <= last { done_days_are_counted(log, first, last - 1, today) }
}

// Says that any seven days that are over before `until` have the same score, whether or not the
// wall shows them as a week.
pub spec fn week_scores_alike(before: Logbook, after: Logbook, until: Day) -> Bool {
  every last: Day {
    every today: Day {
      if last < until {
        week_score(after, last, today) == week_score(before, last, today)
      }
    }
  }
}

pub proof fn past_scores_stand(before: Logbook, after: Logbook, until: Day) {
  spec was = before.habit.timeline
  spec now = after.habit.timeline

  require after.pauses == before.pauses and after.habit.id == before.habit.id
  require after.habit.checks == before.habit.checks and now.start == was.start
  require after.habit.amounts == before.habit.amounts
  require every day in 0..until {
    now.on(day) == was.on(day) and now.rhythm_since(day) == was.rhythm_since(day)
  }

  claim week_scores_alike(before, after, until)

  prove every day: Int { day >= until or after.is_done(day) == before.is_done(day) }
  prove every last: Day {
    every today: Day {
      if last < until {
        week_score(after, last, today) == week_score(before, last, today)
      }
    }
  } by {
    if last < until and last - 6 <= today {
      latest = min(last, today)
      if was.rhythm_on(latest) is some(:weekly(quota)) {
        the_same_week(before, after, last - 6, latest, quota)
      }
    }
  }
}

proof fn the_same_week(before: Logbook, after: Logbook, began: Int, day: Day, quota: Quota) {
  require day - 6 <= began <= day
  require day >= before.habit.timeline.start and day >= after.habit.timeline.start
  require after.habit.timeline.rhythm_since(day) == before.habit.timeline.rhythm_since(day)
  require every other: Int { other > day or after.is_done(other) == before.is_done(other) }
  require every other: Int { after.is_paused(other) == before.is_paused(other) }
  claim after.week_from(began, day, quota) == before.week_from(began, day, quota)
}

// Says that the wall has the same score, counted by the same days, for each week that's over before
// `until` whichever day it begins on.
pub spec fn wall_scores_alike(before: Logbook, after: Logbook, until: Day) -> Bool {
  every saturday: Day {
    every today: Day {
      if weekday(saturday) == 6 and saturday + 1 < until {
        wall_score(after, saturday, today) == wall_score(before, saturday, today)
      }
    }
  }
}

pub proof fn finished_weeks_stand(before: Logbook, after: Logbook, until: Day) {
  require after.pauses == before.pauses
  require identical(after.habit, Habit { ..before.habit, past_weeks: after.habit.past_weeks })
  require every day: Int {
    if max(day, before.habit.timeline.start) < until {
      after.week_start_on(day) == before.week_start_on(day)
    }
  }

  claim wall_scores_alike(before, after, until)
}

// A week that was judged by one choice through to its last day is scored by its own days, under the
// wall's week that shares its Saturday. Only a week from Monday that's chosen the next day, and so
// shares that place, can take it.
pub proof fn a_week_is_scored_by_its_own_days(log: Logbook, last: Day, today: Day) {
  require last >= 1 and log.next_week(last) == last + 1

  spec start = log.week_start_on(last)

  require start == :monday or log.week_start_on(last + 1) == :sunday

  claim wall_score(log, start.saturday_of(last), today)
    == week_score(log, last, today).map(score => WallScore { score, start })
}

// From the day of choosing, this week's score goes by the same week as the card does.
pub proof fn this_week_goes_by_the_choice(log: Logbook, last: Day, today: Day) {
  require last >= 1 and log.next_week(today) == last + 1
  require every day: Int { day < today or log.week_start_on(day) == log.week_start }
  claim wall_score(log, log.week_start.saturday_of(today), today)
    == week_score(log, last, today).map(score => WallScore { score, start: log.week_start })
}
