// What the wall shows for a stretch of days.
import ./days { Day, WeekStart }
import ./habits { Habit }
import ./judging { Logbook, Verdict }
import ./schedules { Change, Timeline }
import ./streaks { streak_on, streaks_through }

// `streak` is the streak as the day ended.
pub data Tile { key day: Day, verdict: Verdict, streak: Int }

pub fn Tile.is_in_streak(self, today: Day) -> Bool { @streak > 0 and @day <= today }

pub fn tiles_between(log: Logbook, first: Day, last: Day, today: Day) -> List<Tile> {
  claim result.size == max(0, last + 1 - first)
  claim every at, tile in result {
    tile.day == first + at and tile.verdict == log.verdict(tile.day, today)
  }

  // A day shows the same streak, whichever day the wall begins on.
  claim every tile in result { tile.streak == streak_on(log, tile.day, today) }

  var streaks = streaks_through(log, first - 1, today)
  var tiles = List<Tile>()
  for day in first..=last {
    verdict = log.verdict(day, today)
    streaks = streaks.after(verdict)
    tiles.push(Tile { day, verdict, streak: streaks.current })
  }

  tiles
}

// Returns how much of a short day's tile is filled, or none if the day isn't short. It's kept
// from both ends, so that 1 of 100 doesn't look empty, nor 99 of 100 full.
pub fn percent_filled(habit: Habit, day: Day) -> Int? {
  claim (result is not none)
    == (habit.target_on(day) is some(target) and 0 < habit.amount_on(day) < target.amount)
  claim if result is some(percent) { 25 <= percent < 75 }

  target = try habit.target_on(day)
  amount = try habit.amounts.get(day)
  if amount < target.amount { 25 + 50 * amount.units / target.amount.units } else { none }
}

// The label for a new schedule, which has room from one day until just before another.
pub data Caption { change: Change, from: Int, until: Int }

pub fn captions_between(timeline: Timeline, first: Day, last: Day) -> List<Caption> {
  shown = timeline.changes.filter(change => first <= change.from <= last)
  var captions = List.filled_by(shown.size, at => Caption {
    change: shown[at],
    from: shown[at].from,
    until: shown.get(at + 1)?.from else last + 1,
  })

  // Near the end of the wall, a label goes before its line, or it would be cut off. It then shares
  // the days between with the label before it.
  change = shown.last() else return captions
  at = shown.size - 1
  from = if at > 0 { (shown[at - 1].from + change.from).ceil_div(2) } else { first }
  days_wanted = if change.schedule.target is none { 3 } else { 6 }
  if last + 1 - change.from < min(days_wanted, change.from - from) {
    captions[at] = Caption { change, from, until: change.from }
    if at > 0 { captions[at - 1].until = from }
  }

  captions
}

pub data Score { done: Int, goal: Int }

// Returns the check marks of the week that ends on `last`, against its quota. It goes by the
// schedule on the week's latest day so far, and is none if that has no quota, or if the week is all
// paused or still to come.
pub fn week_score(log: Logbook, last: Day, today: Day) -> Score? {
  if last - 6 > today { return none }
  latest = min(last, today)
  some(:weekly(quota)) = log.habit.timeline.rhythm_on(latest) else return none
  week = log.week_from(last - 6, latest, quota)
  if week.paused == 7 { return none }
  Score { done: week.done + Int(log.is_done(latest)), goal: week.goal() }
}

// `start` says which days the score counts.
pub data WallScore { score: Score, start: WeekStart }

// Returns the score to show under one of the wall's weeks. That's known by its Saturday, which it
// has whichever day it begins on.
pub fn wall_score(log: Logbook, saturday: Day, today: Day) -> WallScore? {
  start = scored_start(log, saturday)
  last = try Day.of(start.first_day(saturday) + 6)
  WallScore { score: try week_score(log, last, today), start }
}

// A week from Monday and one from Sunday share six days, and so a place on the wall. It goes to
// whichever was in force last. That's the one that this Saturday was judged in, unless Monday was
// chosen the next day, which is still in its week.
fn scored_start(log: Logbook, saturday: Day) -> WeekStart {
  if log.week_start_on(saturday + 1) == :monday { :monday } else { log.week_start_on(saturday) }
}
