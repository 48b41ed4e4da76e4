// How far a weekly habit has got with its week, which is what its card reports.
import ./agenda { next_urgent_day }
import ./days { Day }
import ./fairness { open_between }
import ./judging { Logbook }
import ./schedules { Quota }

// Today's goal is unmet in the first two cases, and met in the others.
pub type Progress =
  | short
  | done_for_today(more: Int)
  | next_due(Day)
  | done_for_the_week
  | covered_by_pause

pub fn week_progress(log: Logbook, quota: Quota, today: Day) -> Progress {
  require log.habit.timeline.rhythm_on(today) == :weekly(quota) and not log.is_paused(today)

  spec lacking = log.week_at(today, quota).needed() - Int(log.is_done(today))
  spec days_after = open_between(log, today + 1, log.next_week(today))
  claim (result == :short) == (lacking > 0 and not log.is_done(today))
  claim (result is :done_for_today(_)) == (lacking > 0 and log.is_done(today))

  // It never asks for more check marks than there are days for, and otherwise asks for them all.
  claim if result is :done_for_today(more) { 0 <= more <= days_after }
  claim if result is :done_for_today(more) {
    more == lacking or (more == days_after and more < lacking)
  }

  // Whoever is told that the week needs no more can stay away for the rest of it, and miss nothing.
  claim if result is :done_for_the_week | :covered_by_pause {
    every day: Day {
      every later: Day {
        if today <= day < log.next_week(today) { log.verdict(day, later) != :missed }
      }
    }
  }

  // A pause gets the credit just if the check marks wouldn't be enough with no pauses at all.
  claim if result is :done_for_the_week | :covered_by_pause {
    counted = log.week_at(today, quota).done + Int(log.is_done(today))
    unpaused = Logbook { ..log, pauses: [] }
    (result == :covered_by_pause) == (counted < unpaused.week_at(today, quota).goal())
  }

  // The day that's named instead is the week's next urgent one.
  claim if result is :next_due(due) {
    today < due < log.next_week(today)
      and log.demand(due) == :urgent
      and every day in today + 1..due { log.demand(day) != :urgent }
  }

  week = log.week_at(today, quota)
  done = week.done + Int(log.is_done(today))

  // Today is one of the days left. Saying so spares the prover a long search.
  prove week.days_left == days_after + 1 and days_after >= 0
  if done < week.goal() {
    if not log.is_done(today) { return :short }
    return :done_for_today(min(week.goal() - done, week.days_left - 1))
  }

  // Today's quota is met, but a planned schedule may ask for more.
  if next_urgent_day(log, today) is some(due) and due < log.next_week(today) {
    return :next_due(due)
  }

  // Today is done or can wait, and no later day of the week is urgent.
  prove log.habit.is_checked(today) or log.demand(today) != :urgent
  prove every day: Day {
    if today < day < log.next_week(today) { log.demand(day) != :urgent }
  }

  if done < log.unpaused_goal(today, quota) { :covered_by_pause } else { :done_for_the_week }
}
