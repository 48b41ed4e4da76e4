// Puts schedules, days, verdicts and refusals into words.
import locale
import ./rules/agenda { next_urgent_day }
import ./rules/days { Day, WeekStart, date_of }
import ./rules/judging { Logbook, Verdict }
import ./rules/progress { week_progress }
import ./rules/schedules { Quota, Rhythm, Schedule, Weekdays }
import ./rules/targets { Quantity, Target }
import ./rules/tiles { Score, Tile }
import ./rules/tracker { Refusal }

pub fn schedule_text(schedule: Schedule) -> Text {
  how_often = rhythm_text(schedule.rhythm)
  target = schedule.target else return how_often
  "{amount_text(target.amount, target.unit)} · {how_often}"
}

pub fn number_text(number: Quantity) -> Text {
  number.text().without_trailing_zeros().with_commas()
}

pub fn amount_text(amount: Quantity, unit: Str) -> Text { "{number_text(amount)} {unit}" }

// Gives "12 of 20 pages".
pub fn progress_text(amount: Quantity, target: Target) -> Text {
  "{number_text(amount)} of {amount_text(target.amount, target.unit)}"
}

pub fn rhythm_text(rhythm: Rhythm) -> Text {
  match rhythm {
    :daily => "Every day"
    :on_days(weekdays) => weekdays_text(weekdays)
    :weekly(1) => "Once a week"
    :weekly(2) => "Twice a week"
    :weekly(quota) => "{quota} times a week"
  }
}

fn weekdays_text(weekdays: Weekdays) -> Text {
  match weekdays {
    [only] => "{locale.weekday_name(only)}s"
    [1, 2, 3, 4, 5] => "Weekdays"
    [6, 7] => "Weekends"
    else => weekdays.map(it => locale.weekday_name(it, short: true)).join(", ")
  }
}

pub table week_span_text(start: WeekStart) -> Str {
  :monday => "Monday to Sunday"
  :sunday => "Sunday to Saturday"
}

pub fn week_text(start: WeekStart) -> Text { "from {week_span_text(start)}" }

// Gives "Mar 4", with the year only if it isn't this one.
pub fn day_text(day: Int, today: Day) -> Text {
  is_this_year = date_of(day).year == date_of(today).year
  locale.date(date_of(day), if is_this_year { :month_and_day } else { :medium })
}

pub fn range_text(first: Int, last: Int, today: Day) -> Text {
  if first == last { return day_text(first, today) }
  "{day_text(first, today)} – {day_text(last, today)}"
}

// Names a day that's today or later, as one would in speech.
pub fn coming_day_text(day: Day, today: Day) -> Text {
  match day - today {
    0 => "today"
    1 => "tomorrow"
    2..=6 => locale.date(date_of(day), :weekday)
    else => day_text(day, today)
  }
}

// Says why a habit is where it is in today's list.
pub fn advice(log: Logbook, today: Day) -> Text {
  timeline = log.habit.timeline
  schedule = timeline.on(today) else return "Starts {coming_day_text(timeline.start, today)}"
  if log.pause_on(today) is some(pause) {
    return "{pause.reason}, through {coming_day_text(pause.last, today)}"
  }

  if schedule.rhythm is :weekly(quota) { return weekly_advice(log, quota, today) }
  if log.demand(today) == :urgent {
    return if log.is_done(today) { "Done for today" } else { "Due today" }
  }

  next = next_urgent_day(log, today) else return "Nothing is due"
  next_due_text(next, today)
}

fn next_due_text(day: Day, today: Day) -> Text { "Next due {coming_day_text(day, today)}" }

fn weekly_advice(log: Logbook, quota: Quota, today: Day) -> Text {
  match week_progress(log, quota, today) {
    :short => shortfall_advice(log, quota, today)
    :done_for_today(0) => "Done for today"
    :done_for_today(more) => "Done for today, {more} more this week"
    :next_due(day) => next_due_text(day, today)
    :done_for_the_week => "Done for the week"
    :covered_by_pause => "A pause covers the rest of this week’s quota"
  }
}

fn shortfall_advice(log: Logbook, quota: Quota, today: Day) -> Text {
  shortfall = shortfall_text(log, quota, today)
  if log.demand(today) == :can_wait and next_urgent_day(log, today) is some(next) {
    return "{shortfall}. Can wait until {coming_day_text(next, today)}"
  }

  week = log.week_at(today, quota)
  if week.needed() > week.days_left { "{shortfall}. Today still counts" } else { shortfall }
}

fn shortfall_text(log: Logbook, quota: Quota, day: Day) -> Text {
  week = log.week_at(day, quota)
  is_lowered = week.goal() < log.unpaused_goal(day, quota)
  allowance = if is_lowered { ", allowing for a pause" } else { "" }
  "{week.needed()} needed with {week.days_left.with_noun("day", "days")} left{allowance}"
}

pub table verdict_text(verdict: Verdict) -> Str {
  :not_started => "Not started"
  :paused      => "Paused"
  :done        => "Done"
  :rest        => "Rest day"
  :missed      => "Missed"
  :due         => "Due"
  :upcoming    => "Still to come"
}

// Says how a day was judged, and why.
pub fn explanation(log: Logbook, tile: Tile, today: Day) -> Text {
  date = "{locale.date(date_of(tile.day), :short_weekday)}, {day_text(tile.day, today)}"
  "{date} · {verdict_text(tile.verdict)} · {grounds(log, tile, today)}"
}

fn grounds(log: Logbook, tile: Tile, today: Day) -> Text {
  timeline = log.habit.timeline
  schedule = timeline.on(tile.day) else return "Tracked from {day_text(timeline.start, today)}"
  reason = reason_text(log, schedule, tile)
  target = schedule.target else return reason
  "{progress_text(log.habit.amount_on(tile.day), target)} · {reason}"
}

fn reason_text(log: Logbook, schedule: Schedule, tile: Tile) -> Text {
  if log.pause_on(tile.day) is some(pause) {
    if not log.habit.is_logged(tile.day) { return pause.reason }
    logged = if schedule.target is none { "check mark" } else { "amount" }
    return "{pause.reason}, so this {logged} isn’t counted"
  }

  rule = rule_text(log, schedule.rhythm, tile.day)
  if tile.verdict == :done { return "{rule} · Streak of {tile.streak}" }
  if tile.verdict is :missed | :due and schedule.rhythm is :weekly(quota) {
    return "{rule} · {shortfall_text(log, quota, tile.day)}"
  }

  rule
}

// A day that was judged in another week than the one that the wall draws says so.
fn rule_text(log: Logbook, rhythm: Rhythm, day: Day) -> Text {
  start = log.week_start_on(day)
  if rhythm is not :weekly(_) or start == log.week_start { return rhythm_text(rhythm) }
  "{rhythm_text(rhythm)}, counted {week_text(start)}"
}

pub fn score_text(score: Score) -> Text {
  match (score.done, score.goal) {
    (0, 0) => "none needed"
    (done, 0) => "{done} done, none needed"
    (done, goal) => "{done} of {goal}"
  }
}

pub fn refusal_text(refusal: Refusal) -> Text {
  match refusal {
    :no_such_habit =>
      "A habit that this was for has been deleted or replaced, so nothing was changed."
    :no_such_pause => "That pause has since been changed or removed."
    :in_the_future => "A day can’t be checked off before it comes."
    :not_started => "That day is before the habit’s first."
    :in_the_past => "A new schedule can’t begin before today."
    :amount_too_soon => "A day takes no amount before it comes."
    :too_much => "A day’s amount can’t come to more than 1,000,000."
    :unit_changed => "That day’s target has changed, so nothing was logged."
    :example_changed => "The example has just changed in another tab, so nothing was cleared."
    :already_logged(first_free) => {
      date = locale.date(date_of(first_free), :long)
      "Adding or dropping a target, or changing its unit, has to begin after your last check mark or amount. The first day that would work is {date}."
    }
    :plan_in_use => "A day under the planned schedule already has a check mark or an amount. Try again once that day has come."
    :plan_changed => "The planned schedule or start has changed since this form was opened, so nothing was saved. Cancel and edit the habit again to see it."
    :plan_begun => "The planned schedule has already begun, so nothing was saved. Cancel and edit the habit again to change it from today on."
  }
}
