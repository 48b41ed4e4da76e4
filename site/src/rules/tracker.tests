import ./sketches { daily, mark, monday, one_habit }
import ./streaks { history }
import ./tiles { Score, WallScore, wall_score }

fn two_habits() -> Tracker {
  var tracker = Tracker()
  tracker.add_habit(Label { name: "Stretch" }, Schedule(:daily), monday)
  tracker.add_habit(Label { name: "Swim" }, Schedule(:weekly(3)), monday)
  tracker
}

test "a past day can be checked off, and a future one can't" {
  var tracker = two_habits()
  tracker.check(2, monday + 1, monday + 3)
  expect tracker.check(2, monday + 4, monday + 3) fails :in_the_future
  expect tracker.habits.map(habit => habit.checks.keys()) == [[], [monday + 1]]
  tracker.uncheck(2, monday + 1)
  expect tracker == two_habits()
}

test "a day before the start is checked off only by moving the start back" {
  var tracker = two_habits()
  expect tracker.check(1, monday - 2, monday) fails :not_started
  tracker.start_earlier(1, monday - 2, monday)
  expect tracker.habits[0].timeline.start == monday - 2
}

test "a schedule can't be backdated" {
  var tracker = two_habits()
  expect tracker.reschedule(1, Schedule(:weekly(1)), monday + 2, monday + 3) fails :in_the_past
  tracker.reschedule(1, Schedule(:weekly(1)), monday + 3, monday + 3)
  log = tracker.logbook(tracker.habits[0])
  expect log.verdict(monday + 2, monday + 5) == :missed
  expect log.verdict(monday + 3, monday + 5) == :rest
}

test "a plan that's refused leaves the one that was there" {
  var tracker = two_habits()
  planned = Change { from: monday + 7, schedule: Schedule(:weekly(2)) }
  tracker.replan(1, planned, monday + 3)
  expect tracker.replan(1, Change { ..planned, from: monday + 2 }, monday + 3) fails :in_the_past
  expect tracker.habits[0].timeline.changes == [planned]
}

test "a habit that has yet to start can be brought forward" {
  var tracker = two_habits()
  tracker.replan(1, Change { from: monday - 2, schedule: Schedule(:weekly(2)) }, monday - 5)
  expect tracker.habits[0].timeline == Timeline(monday - 2, Schedule(:weekly(2)))
}

test "planning a second schedule, or taking it back, doesn't put off a habit's start" {
  var tracker = two_habits()
  tracker.replan(1, Change { from: monday + 7, schedule: Schedule(:weekly(2)) }, monday - 5)
  expect tracker.habits[0].timeline.on(monday) == Schedule(:daily)
  tracker.replan(1, Change { from: monday + 7, schedule: Schedule(:daily) }, monday - 5)
  expect tracker == two_habits()
}

test "a deleted habit takes its own pauses with it, and its id isn't used again" {
  var tracker = two_habits()
  trip = Pause { reason: "Trip", first: monday, last: monday }
  tracker.add_pause(trip)
  tracker.add_pause(Pause { ..trip, scope: :only([2]) })
  tracker.add_pause(Pause { ..trip, scope: :only([1, 2]) })
  tracker.remove_habit(2)
  expect tracker.pauses == [trip, Pause { ..trip, scope: :only([1]) }]
  expect tracker.check(2, monday, monday) fails :no_such_habit
  expect tracker.add_habit(Label { name: "Read" }, Schedule(:daily), monday) == 3
}

// A pause is known by its value, so editing one of two that are alike would remove the other.
test "two pauses that a deletion makes alike become one" {
  var tracker = two_habits()
  trip = Pause { reason: "Trip", first: monday, last: monday, scope: :only([1]) }
  tracker.add_pause(trip)
  tracker.add_pause(Pause { ..trip, scope: :only([1, 2]) })
  tracker.remove_habit(2)
  expect tracker.pauses == [trip]
}

test "only its own habits' check marks are under a pause" {
  var tracker = two_habits()
  for id in [1, 2] { tracker.check(id, monday, monday) }
  sprain = Pause { reason: "Sprain", first: monday, last: monday, scope: :only([2]) }
  expect tracker.checks_under(sprain) == 1
}

test "a tracker reads back as it was saved" (tracker: Tracker) {
  expect json.try_decode<Tracker>(json.encode(tracker)) == tracker
}

test "saved text that breaks the rules isn't read" {
  saved = json.encode(two_habits())
  expect json.try_decode<Tracker>(saved) == two_habits()
  expect json.try_decode<Tracker>(saved.replace(`"id":2`, `"id":1`)) is none
  expect json.try_decode<Tracker>(saved.replace(`"weekly":3`, `"weekly":8`)) is none
}

test "ending a pause keeps its past, and doesn't bring back one that has gone" {
  var tracker = two_habits()
  trip = Pause { reason: "Trip", first: monday, last: monday + 6 }
  tracker.end_pause(trip, monday + 3)
  expect tracker == two_habits()
  tracker.add_pause(trip)
  tracker.end_pause(trip, monday + 3)
  expect tracker.pauses == [Pause { ..trip, last: monday + 2 }]
}

const reading = one_habit("Read", daily(20, "pages"), from: monday)

test "checking off a day raises its amount to the target and never lowers it, and unchecking clears it" {
  (logged, raised) = each((7, 20), (25, 25))
  var tracker = reading
  tracker.set_amount(1, monday, targets.Quantity(logged), "pages", monday)
  tracker.check(1, monday, monday)
  expect tracker.habits[0].amount_on(monday) == targets.Quantity(raised)
  tracker.uncheck(1, monday)
  expect tracker == reading
}

test "amounts add up exactly, to 1,000,000 and no further" {
  var tracker = reading
  for _ in 0..10 { tracker.add_amount(1, monday, 0.1, "pages", monday) }
  tracker.add_amount(1, monday, 999_999, "pages", monday)
  expect tracker.add_amount(1, monday, 0.01, "pages", monday) fails :too_much
  expect tracker.habits[0].amount_on(monday) == 1_000_000
}

test "an amount needs a day that has come, under a target in its unit" {
  var tracker = reading
  expect tracker.set_amount(1, monday + 1, 5, "pages", monday) fails :amount_too_soon
  expect tracker.set_amount(1, monday - 1, 5, "pages", monday) fails :not_started
  expect tracker.set_amount(1, monday, 5, "minutes", monday) fails :unit_changed
  expect tracker.start_earlier_with(1, monday - 1, 5, "minutes", monday) fails :unit_changed
  expect tracker == reading
  var plain = two_habits()
  expect plain.add_amount(1, monday, 1, "pages", monday) fails :unit_changed
}

test "a day that's added by starting earlier is judged by the first target" {
  var tracker = reading
  tracker.reschedule(1, daily(5, "pages"), monday + 1, monday + 1)
  tracker.start_earlier_with(1, monday - 2, 19, "pages", monday + 1)
  expect tracker.logbook(tracker.habits[0]).verdict(monday - 2, monday + 1) == :missed
}

test "a target can't be added, dropped or given another unit from a day that's been logged" {
  (before, after) = each(
    (Schedule(:daily), daily(20, "pages")),
    (daily(20, "pages"), Schedule(:daily)),
    (daily(20, "pages"), daily(20, "Pages")),
  )

  var tracker = one_habit("Read", before, from: monday)
  tracker.check(1, monday, monday)
  plan = Change { from: monday, schedule: after }
  expect tracker.replan(1, plan, monday) fails :already_logged(20_851)

  // A check mark can be dated after today, as after a flight west.
  tracker.check(1, monday + 1, monday + 1)
  expect tracker.replan(1, plan, monday) fails :already_logged(20_852)
  tracker.replan(1, Change { ..plan, from: monday + 2 }, monday)
  expect tracker.habits[0].timeline.changes == [Change { ..plan, from: monday + 2 }]
}

test "a short amount stands in the way of a new unit too, but not of a new number or rhythm" {
  var tracker = reading
  tracker.set_amount(1, monday, 5, "pages", monday)
  expect tracker.replan(
    1,
    Change { from: monday, schedule: daily(5, "minutes") },
    monday,
  ) fails :already_logged(_)
  easier = Schedule { ..daily(5, "pages"), rhythm: :weekly(2) }
  tracker.replan(1, Change { from: monday, schedule: easier }, monday)
  expect tracker.habits[0].amount_on(monday) == 5 and tracker.habits[0].is_checked(monday)
}

test "a planned unit can't be put off or taken back once it's been logged in, as after a flight west" {
  var tracker = reading
  plan = Change { from: monday + 1, schedule: daily(10, "minutes") }
  tracker.replan(1, plan, monday)
  tracker.set_amount(1, monday + 1, 5, "minutes", monday + 1)
  other = each(Change { ..plan, from: monday + 2 }, Change { ..plan, schedule: daily(20, "pages") })
  expect tracker.replan(1, other, monday) fails :plan_in_use
}

// Swims once a week, and only on Sundays or Mondays, which would leave a week from Sunday empty.
fn swimming_late_then_early() -> Tracker {
  var tracker = one_habit("Swim", Schedule(:weekly(1)), from: monday)
  for day in [6, 7, 20, 21] { tracker.check(1, monday + day, monday + day) }
  tracker
}

// Draws a habit's verdicts up to `today`, which counts from the first Monday.
fn drawn(tracker: Tracker, at: Int, today: Int) -> Text {
  history(tracker.logbook(tracker.habits[at]), monday + today).map(mark).join("")
}

test "choosing Sunday, or Monday again, leaves earlier days as they were judged" {
  var tracker = swimming_late_then_early()
  tracker.choose_week_start(:sunday, monday + 23)
  expect drawn(tracker, 0, 35) == "......xx............xx...........!.."
  tracker.choose_week_start(:monday, monday + 35)
  expect drawn(tracker, 0, 42) == "......xx............xx...........!.......!."
}

test "a habit that's added after choosing goes by the new weeks, even in the past" {
  var tracker = swimming_late_then_early()
  tracker.choose_week_start(:sunday, monday + 23)
  tracker.add_habit(Label { name: "Run" }, Schedule(:weekly(1)), monday + 7)
  expect drawn(tracker, 1, 23) == ".....!......!...."
}

test "a habit with no past has no days to hold to the old weeks" {
  var tracker = one_habit("Run", Schedule(:weekly(1)), from: monday + 14)
  tracker.choose_week_start(:sunday, monday + 14)
  tracker.start_earlier(1, monday, monday + 14)
  expect drawn(tracker, 0, 14) == "x...........!.."
}

test "changing my mind all day saves no more than changing it once" {
  var once = swimming_late_then_early()
  once.choose_week_start(:sunday, monday + 23)
  var often = copy once
  for start in [WeekStart.monday, :sunday, :sunday] { often.choose_week_start(start, monday + 23) }
  expect often == once
}

test "after a flight west, a new choice applies from the new today" {
  var tracker = swimming_late_then_early()
  tracker.choose_week_start(:sunday, monday + 23)
  tracker.choose_week_start(:monday, monday + 27)
  tracker.choose_week_start(:sunday, monday + 25)
  log = tracker.logbook(tracker.habits[0])
  expect [22, 23, 25, 27].map(day => log.week_start_on(monday + day))
    == [WeekStart.monday, :sunday, :sunday, :sunday]
}

test "an unsaved amount is carried over, unless the other tab changed its day, its unit or its habit" {
  var mine = reading
  mine.add_amount(1, monday + 1, 5, "pages", monday + 1)
  var theirs = reading
  step = each(0..4)
  match step {
    0 => theirs.add_amount(1, monday, 5, "pages", monday + 1)
    1 => theirs.add_amount(1, monday + 1, 5, "pages", monday + 1)
    2 => theirs.reschedule(1, daily(20, "minutes"), monday + 1, monday + 1)
    else => theirs.remove_habit(1)
  }

  var expected = copy theirs
  if step == 0 { expected.add_amount(1, monday + 1, 5, "pages", monday + 1) }
  is_whole = theirs.carry_over(reading, mine)
  expect is_whole == (step == 0) and theirs == expected
}

test "an unsaved clearing is carried over, and a check mark that both tabs made isn't lost" {
  var base = two_habits()
  base.check(1, monday, monday)
  var mine = copy base, theirs = copy base
  mine.uncheck(1, monday)
  mine.check(2, monday, monday)
  theirs.check(2, monday, monday)
  is_whole = theirs.carry_over(base, mine)
  expect is_whole and theirs == mine
}

type InFourWeeks = Int where 0 <= it < 28

test "the wall's scores agree with a plain model, whenever the week's first day is changed" (
  changed_on: Set<InFourWeeks>,
  swims: Set<InFourWeeks>,
) {
  var tracker = one_habit("Swim", Schedule(:weekly(3)), from: monday - 7)

  // Each day, its week takes the place of any other that has the same Saturday.
  var places = Map<Int, (WeekStart, Int)>()
  for day in 0..28 {
    if changed_on.has(day) {
      other: WeekStart = if tracker.week_start == :monday { :sunday } else { :monday }
      tracker.choose_week_start(other, monday + day)
    }

    if swims.has(day) { tracker.check(1, monday + day, monday + day) }
    first = if tracker.week_start == :monday { day / 7 * 7 } else { (day + 1) / 7 * 7 - 1 }
    places[(first + 1) / 7 * 7 + 5] = (tracker.week_start, first)
    for saturday, (start, began) in places {
      score = Score { done: swims.count(it => began <= it <= min(began + 6, day)), goal: 3 }
      expect wall_score(tracker.logbook(tracker.habits[0]), monday + saturday, monday + day)
        == WallScore { score, start }
    }
  }
}
