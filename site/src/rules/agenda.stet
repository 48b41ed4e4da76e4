// The morning's list, which separates what must happen today from what can wait.
import ./days { Day }
import ./judging { Logbook }
import ./streaks { Streaks, count_streaks, history, streak_on, streaks_through }
import ./tracker { Tracker }

// How far ahead to look for a habit's next urgent day.
const days_ahead = 366

// A habit with its streaks as of today.
pub data Standing { key id: Int, log: Logbook, streaks: Streaks }

pub fn standings(tracker: Tracker, today: Day) -> List<Standing> {
  claim result.size == tracker.habits.size
  claim every at, standing in result { standing.log == tracker.logbook(tracker.habits[at]) }
  claim every standing in result { standing.id == standing.log.habit.id }
  claim every standing in result {
    standing.streaks == count_streaks(history(standing.log, today))
  }

  // A card agrees with today's place on the wall.
  claim every standing in result {
    standing.streaks.current == streak_on(standing.log, today, today)
  }

  tracker.habits.map(habit => {
    log = tracker.logbook(habit)
    Standing { id: habit.id, streaks: streaks_through(log, today, today), log }
  })
}

// A habit stays in its group all day, so that the list doesn't jump when it's checked off.
pub data Agenda { must: List<Standing>, can_wait: List<Standing>, off: List<Standing> }

pub fn agenda_for(standings: [Standing], today: Day) -> Agenda {
  claim result.must == standings.filter(it => it.log.demand(today) == :urgent)
  claim result.can_wait == standings.filter(it => it.log.demand(today) == :can_wait)
  claim result.off == standings.filter(it => it.log.demand(today) is :paused | :not_started)
  claim result.must.size + result.can_wait.size + result.off.size == standings.size

  // Whatever isn't under "must" can be left undone, and today will never count as a miss.
  claim every standing in result.can_wait + result.off {
    every later: Day { standing.log.verdict(today, later) != :missed }
  }

  var agenda = Agenda { must: [], can_wait: [], off: [] }
  for standing in standings {
    match standing.log.demand(today) {
      :urgent => agenda.must.push(standing)
      :can_wait => agenda.can_wait.push(standing)
      :paused | :not_started => agenda.off.push(standing)
    }
  }

  agenda
}

pub fn missed_yesterday(standings: [Standing], today: Day) -> List<Standing> {
  claim result == standings.filter(
    it => today > 0
      and it.log.demand(today - 1) == :urgent
      and not it.log.habit.is_checked(today - 1)
  )

  yesterday = Day.of(today - 1) else return []
  standings.filter(standing => standing.log.verdict(yesterday, today) == :missed)
}

// Returns the first day after today on which the habit will be urgent, if it's left until then.
pub fn next_urgent_day(log: Logbook, today: Day) -> Day? {
  claim if result is some(found) { found > today and log.demand(found) == :urgent }
  claim if result is some(found) {
    every day in today + 1..found { log.demand(day) != :urgent }
  }

  claim if result is none {
    every day: Day {
      if today < day < today + days_ahead { log.demand(day) != :urgent }
    }
  }

  for ahead in 1..days_ahead {
    day = try Day.of(today + ahead)
    if log.demand(day) == :urgent { return day }
  }

  none
}
