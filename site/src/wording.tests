import ./rules/days { WeekStart }
import ./rules/schedules { Timeline }
import ./rules/sketches { monday, sketch }
import ./rules/targets { Target }
import ./rules/tiles { week_score }

expect rhythm_text(:on_days([6, 7])) == "Weekends"

expect schedule_text(Schedule { rhythm: :daily, target: Target { amount: 10_000, unit: "steps" } })
  == "10,000 steps · Every day"

expect amount_text(0.8, "km") == "0.8 km"
expect score_text(Score { done: 0, goal: 0 }) == "none needed"

type Offset = Int where 0 <= it <= 6
type Few = List<Offset> where it.size <= 2

// The model works from the rules as they're written, on days that count from the week's first.
// The quota begins on `first`, and may be followed by a change to every day from `planned`.
test "a weekly card and its score agree with a plain model" (
  quota: Quota,
  one: Offset,
  another: Offset,
  is_new_habit: Bool,
  planned: Offset,
  checked: List<Offset>,
  paused: Few,
  week_start: WeekStart,
) {
  began = if week_start == :sunday { monday + 6 } else { monday }
  (first, today) = (min(one, another), max(one, another))
  start = if is_new_habit { first } else { 0 }
  days = List.filled_by(7, day => day)
  open = days.filter(day => day == today or not paused.has(day))
  marks = days.filter(day => start <= day <= today and checked.has(day))
  drawn = days.map(day => ["~", "*", ".", "x"][Int(marks.has(day)) + 2 * Int(open.has(day))])
  var log = sketch(:daily, ".".repeat(began - monday) + drawn.join(""), week_start: week_start)
  log.habit.timeline = Timeline(began + start, Schedule(:daily))
  log.habit.timeline.change(began + first, Schedule(:weekly(quota)))
  if planned > today { log.habit.timeline.change(began + planned, Schedule(:daily)) }

  done = marks.filter(day => open.has(day))
  room = done.count(day => day < first) + open.count(day => day >= first)
  goal = min(max(0, quota - (7 - open.size)), room)
  expect week_score(log, began + 6, began + today) == Score { done: done.size, goal }

  // With no pauses, the check marks on paused days would count too.
  unpaused_goal = min(quota, marks.count(day => day < first) + 7 - first)
  card = advice(log, began + today)
  days_after = open.count(day => day > today)
  if done.size < goal and not done.has(today) {
    figures = "{goal - done.size} needed with {(days_after + 1).with_noun("day", "days")} left"
    expect card.starts_with(figures)
    expect card.contains("Can wait") == (goal - done.size <= days_after)
    expect card.starts_with("{figures}, allowing for a pause") == (goal < unpaused_goal)
  } else if done.size < goal {
    more = min(goal - done.size, days_after)
    expect card
      == if more == 0 { "Done for today" } else { "Done for today, {more} more this week" }
  } else if planned > today and open.first_where(day => day >= planned) is some(due) {
    // It takes a browser to name a weekday, so quotas.tests reads that part.
    expect card.starts_with("Next due ")
    expect week_progress(log, quota, began + today) == :next_due(began + due)
  } else if done.size < unpaused_goal {
    expect card == "A pause covers the rest of this week’s quota"
  } else {
    expect card == "Done for the week"
  }
}
