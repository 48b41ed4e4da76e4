import ../sketches { mark, monday, one_habit }
import ../streaks { history }
import ../tiles { Score, WallScore, wall_score }

// Swims once a week, and only on Sundays or Mondays, which would leave a week from Sunday empty.
fn swimming_late_then_early() -> Tracker {
  var tracker = one_habit("Swim", Schedule(:weekly(1)), from: monday)
  for day in [6, 7, 20, 21] { tracker.check(1, monday + day, monday + day) }
  tracker
}

// Draws a habit's verdicts up to `today`, which counts from the first Monday.
fn drawn(tracker: Tracker, at: Int, today: Int) -> Text {
  history(tracker.logbook(tracker.habits[at]), monday + today).map(mark).join("")
}

test "choosing Sunday, or Monday again, leaves earlier days as they were judged" {
  var tracker = swimming_late_then_early()
  tracker.choose_week_start(:sunday, monday + 23)
  expect drawn(tracker, 0, 35) == "......xx............xx...........!.."
  tracker.choose_week_start(:monday, monday + 35)
  expect drawn(tracker, 0, 42) == "......xx............xx...........!.......!."
}

test "a habit that's added after choosing goes by the new weeks, even in the past" {
  var tracker = swimming_late_then_early()
  tracker.choose_week_start(:sunday, monday + 23)
  tracker.add_habit(Label { name: "Run" }, Schedule(:weekly(1)), monday + 7)
  expect drawn(tracker, 1, 23) == ".....!......!...."
}

test "a habit with no past has no days to hold to the old weeks" {
  var tracker = one_habit("Run", Schedule(:weekly(1)), from: monday + 14)
  tracker.choose_week_start(:sunday, monday + 14)
  tracker.start_earlier(1, monday, monday + 14)
  expect drawn(tracker, 0, 14) == "x...........!.."
}

test "changing my mind all day saves no more than changing it once" {
  var once = swimming_late_then_early()
  once.choose_week_start(:sunday, monday + 23)
  var often = copy once
  for start in [WeekStart.monday, :sunday, :sunday] { often.choose_week_start(start, monday + 23) }
  expect often == once
}

test "after a flight west, a new choice applies from the new today" {
  var tracker = swimming_late_then_early()
  tracker.choose_week_start(:sunday, monday + 23)
  tracker.choose_week_start(:monday, monday + 27)
  tracker.choose_week_start(:sunday, monday + 25)
  log = tracker.logbook(tracker.habits[0])
  expect [22, 23, 25, 27].map(day => log.week_start_on(monday + day))
    == [WeekStart.monday, :sunday, :sunday, :sunday]
}

type InFourWeeks = Int where 0 <= it < 28

test "the wall's scores agree with a plain model, whenever the week's first day is changed" (
  changed_on: Set<InFourWeeks>,
  swims: Set<InFourWeeks>,
) {
  var tracker = one_habit("Swim", Schedule(:weekly(3)), from: monday - 7)

  // Each day, its week takes the place of any other that has the same Saturday.
  var places = Map<Int, (WeekStart, Int)>()
  for day in 0..28 {
    if changed_on.has(day) {
      other: WeekStart = if tracker.week_start == :monday { :sunday } else { :monday }
      tracker.choose_week_start(other, monday + day)
    }

    if swims.has(day) { tracker.check(1, monday + day, monday + day) }
    first = if tracker.week_start == :monday { day / 7 * 7 } else { (day + 1) / 7 * 7 - 1 }
    places[(first + 1) / 7 * 7 + 5] = (tracker.week_start, first)
    for saturday, (start, began) in places {
      score = Score { done: swims.count(it => began <= it <= min(began + 6, day)), goal: 3 }
      expect wall_score(tracker.logbook(tracker.habits[0]), monday + saturday, monday + day)
        == WallScore { score, start }
    }
  }
}
