// How a habit went under each of its schedules.
import ./days { Day }
import ./judging { Logbook }
import ./schedules { Change, Schedule }
import ./streaks { Tally, tally, verdicts_between }

// `last` is none for the latest schedule.
pub data Period { schedule: Schedule, first: Day, last: Day?, tally: Tally }

pub fn periods(log: Logbook, today: Day) -> List<Period> {
  timeline = log.habit.timeline
  changes = [Change { from: timeline.start, schedule: timeline.first }] + timeline.changes
  List.filled_by(changes.size, at => {
    first = changes[at].from
    last: Day? = if changes.get(at + 1) is some(next) { next.from - 1 } else { none }
    verdicts = verdicts_between(log, first, min(last else today, today), today)
    Period { schedule: changes[at].schedule, first, last, tally: tally(verdicts) }
  })
}
