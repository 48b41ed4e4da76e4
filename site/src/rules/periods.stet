// How a habit went under each of its schedules.
import ./days { Day }
import ./judging { Logbook }
import ./schedules { Schedule }
import ./streaks { Tally, days_judged, tally_between }
import ./targets { Quantity }

// `last` is none for the latest schedule.
pub data Period { schedule: Schedule, first: Day, last: Day?, tally: Tally, total: Quantity }

pub fn periods(log: Logbook, today: Day) -> List<Period> {
  // The periods follow one another from the start, with no gap or overlap.
  claim result.size == log.habit.timeline.changes.size + 1
  claim result[0].first == log.habit.timeline.start and result[result.size - 1].last is none
  claim every at in 1..result.size {
    result[at - 1].first < result[at].first and result[at - 1].last == result[at].first - 1
  }

  claim every period in result {
    every day: Day {
      if period.first <= day <= (period.last else day) {
        log.habit.timeline.on(day) == period.schedule
      }
    }
  }

  claim every period in result {
    last = min(period.last else today, today)
    period.tally.done == days_judged(log, :done, period.first, last, today)
      and period.tally.missed == days_judged(log, :missed, period.first, last, today)
      and period.total.units == amount_between(log, period.first, last)
  }

  changes = log.habit.timeline.start_and_changes()
  List.filled_by(changes.size, at => {
    first = changes[at].from
    last: Day? = if changes.get(at + 1) is some(next) { next.from - 1 } else { none }
    tally = tally_between(log, first, min(last else today, today), today)
    total = total_between(log, first, min(last else today, today))
    Period { schedule: changes[at].schedule, first, last, tally, total }
  })
}

// Adds up the amounts on the days that aren't paused, short or not, in hundredths.
spec fn amount_between(log: Logbook, first: Int, last: Int) -> Int {
  range_list(first, last + 1).sum(it => if Day.of(it) is some(day) and not log.is_paused(day) {
    log.habit.amount_on(day).units
  } else {
    0
  })
}

fn total_between(log: Logbook, first: Day, last: Day) -> Quantity {
  claim result.units == amount_between(log, first, last)

  var total: Quantity = 0
  for day in first..=last {
    if log.habit.amounts.get(day) is some(amount) and not log.is_paused(day) { total += amount }
  }

  total
}
