// A streak is a run of check marks with no missed day among them. Counting check marks, and not
// days or weeks, lets one streak carry on through any change of schedule.
import ./days { Day }
import ./judging { Logbook, Verdict }

pub data Streaks { current: Int = 0, best: Int = 0 }

// Returns the streaks after one more day.
pub fn Streaks.after(self, verdict: Verdict) -> Streaks {
  match verdict {
    :done => Streaks { current: @current + 1, best: max(@best, @current + 1) }
    :missed => Streaks { current: 0, best: @best }
    :not_started | :paused | :rest | :due | :upcoming => self
  }
}

spec fn streaks_of(verdicts: [Verdict]) -> (Int, Int) {
  last = verdicts.last() else return (0, 0)
  (current, best) = streaks_of(verdicts[..verdicts.size - 1])
  next = if last == :missed { 0 } else if last == :done { current + 1 } else { current }
  (next, max(best, next))
}

spec fn is_unbroken(verdicts: [Verdict], from: Int, to: Int) -> Bool {
  every at in from..to { verdicts.get(at) != :missed }
}

spec fn marks(verdicts: [Verdict], from: Int, to: Int) -> Int {
  range_list(from, to).count(at => verdicts.get(at) == :done)
}

pub fn count_streaks(verdicts: [Verdict]) -> Streaks {
  spec size = verdicts.size
  claim (result.current, result.best) == streaks_of(verdicts)

  // The current streak is all the check marks since the last miss.
  claim any from in 0..=size {
    (from == 0 or verdicts[from - 1] == :missed)
      and is_unbroken(verdicts, from, size)
      and result.current == marks(verdicts, from, size)
  }

  // The best is the highest that the current streak has ever been.
  claim every to in 0..=size { streaks_of(verdicts[..to]).0 <= result.best }
  claim any to in 0..=size { streaks_of(verdicts[..to]).0 == result.best }

  var streaks = Streaks {}
  spec var run_start = 0
  for at, verdict in verdicts {
    invariant (streaks.current, streaks.best) == streaks_of(verdicts[..at])
    invariant 0 <= run_start <= at and (run_start == 0 or verdicts[run_start - 1] == :missed)
    invariant is_unbroken(verdicts, run_start, at)
      and streaks.current == marks(verdicts, run_start, at)

    streaks = streaks.after(verdict)
    spec run_start = if verdict == :missed { at + 1 } else { run_start }
  }

  streaks
}

// A paused day neither extends nor breaks a streak: both streaks are as if it had never been.
pub proof fn a_paused_day_is_skipped(before: [Verdict], after: [Verdict]) {
  decreases after.size
  claim streaks_of(before + [Verdict.paused] + after) == streaks_of(before + after)

  if after.size > 0 { a_paused_day_is_skipped(before, after[..after.size - 1]) }
}

// Returns the verdict on each day from `first` to `last`.
pub fn verdicts_between(log: Logbook, first: Day, last: Int, today: Day) -> List<Verdict> {
  claim result.size == max(0, last + 1 - first)
  claim every at, verdict in result { verdict == log.verdict(first + at, today) }

  List.filled_by(max(0, last + 1 - first), at => log.verdict(first + at, today))
}

// Returns the verdict on each day that the habit has had, including today.
pub fn history(log: Logbook, today: Day) -> List<Verdict> {
  spec start = log.habit.timeline.start
  claim result.size == max(0, today + 1 - start)
  claim every at, verdict in result { verdict == log.verdict(start + at, today) }

  verdicts_between(log, log.habit.timeline.start, today, today)
}

// The streak as a day ended.
pub spec fn streak_on(log: Logbook, day: Day, today: Day) -> Int {
  decreases day

  if day < log.habit.timeline.start or log.verdict(day, today) == :missed { return 0 }
  earlier = if day > 0 { streak_on(log, day - 1, today) } else { 0 }
  if log.verdict(day, today) == :done { earlier + 1 } else { earlier }
}

// Returns the streaks as the day `last` ended.
pub fn streaks_through(log: Logbook, last: Int, today: Day) -> Streaks {
  claim result.current == if Day.of(last) is some(day) { streak_on(log, day, today) } else { 0 }

  verdicts = verdicts_between(log, log.habit.timeline.start, last, today)
  proof streaks_go_by_the_days(log, verdicts, today)
  count_streaks(verdicts)
}

proof fn streaks_go_by_the_days(log: Logbook, verdicts: [Verdict], today: Day) {
  spec start = log.habit.timeline.start

  require every at, verdict in verdicts {
    Day.of(start + at) is some(day) and verdict == log.verdict(day, today)
  }

  decreases verdicts.size

  claim if verdicts.size > 0 {
    streaks_of(verdicts).0 == streak_on(log, start + verdicts.size - 1, today)
  }

  if verdicts.size > 0 {
    streaks_go_by_the_days(log, verdicts[..verdicts.size - 1], today)
  }
}

// How many days were done, and how many were missed.
pub data Tally { done: Size, missed: Size }

pub fn tally(verdicts: [Verdict]) -> Tally {
  claim result.done == verdicts.count(it => it == :done)
  claim result.missed == verdicts.count(it => it == :missed)

  Tally { done: verdicts.count(it => it == :done), missed: verdicts.count(it => it == :missed) }
}

pub spec fn days_judged(log: Logbook, verdict: Verdict, first: Int, last: Int, today: Day) -> Int {
  range_list(first, last + 1)
    .count(it => Day.of(it) is some(day) and log.verdict(day, today) == verdict)
}

pub fn tally_between(log: Logbook, first: Day, last: Day, today: Day) -> Tally {
  claim result.done == days_judged(log, :done, first, last, today)
  claim result.missed == days_judged(log, :missed, first, last, today)

  tally(verdicts_between(log, first, last, today))
}

// It's rounded down, so that 100% means no misses at all. It's none until there's a day to go by.
pub fn Tally.percent_kept(self) -> Int? {
  spec judged = @done + @missed
  claim (result is none) == (judged == 0)
  claim if result is some(percent) { percent * judged <= 100 * @done < (percent + 1) * judged }
  claim if result is some(percent) { (percent == 100) == (@missed == 0) }

  if @done + @missed == 0 { none } else { 100 * @done / (@done + @missed) }
}
