import ../sketches { daily, monday, one_habit }

test "a schedule can't be backdated" {
  var tracker = two_habits()
  expect tracker.set_schedule_from(
    1,
    Schedule(:weekly(1)),
    monday + 2,
    monday + 3,
  ) fails :in_the_past
  tracker.set_schedule_from(1, Schedule(:weekly(1)), monday + 3, monday + 3)
  log = tracker.logbook(tracker.habits[0])
  expect log.verdict(monday + 2, monday + 5) == :missed
  expect log.verdict(monday + 3, monday + 5) == :rest
}

test "a plan that's refused leaves the one that was there" {
  var tracker = two_habits()
  planned = Change { from: monday + 7, schedule: Schedule(:weekly(2)) }
  tracker.replace_plans(1, planned, monday + 3)
  expect tracker.replace_plans(
    1,
    Change { ..planned, from: monday + 2 },
    monday + 3,
  ) fails :in_the_past
  expect tracker.habits[0].timeline.changes == [planned]
}

test "a habit that has yet to start can be brought forward" {
  var tracker = two_habits()
  tracker.replace_plans(1, Change { from: monday - 2, schedule: Schedule(:weekly(2)) }, monday - 5)
  expect tracker.habits[0].timeline == Timeline(monday - 2, Schedule(:weekly(2)))
}

test "planning a second schedule, or taking it back, doesn't put off a habit's start" {
  var tracker = two_habits()
  tracker.replace_plans(1, Change { from: monday + 7, schedule: Schedule(:weekly(2)) }, monday - 5)
  expect tracker.habits[0].timeline.on(monday) == Schedule(:daily)
  tracker.replace_plans(1, Change { from: monday + 7, schedule: Schedule(:daily) }, monday - 5)
  expect tracker == two_habits()
}

test "a target can't be added, dropped or given another unit from a day that's been logged" {
  (before, after) = each(
    (Schedule(:daily), daily(20, "pages")),
    (daily(20, "pages"), Schedule(:daily)),
    (daily(20, "pages"), daily(20, "Pages")),
  )

  var tracker = one_habit("Read", before, from: monday)
  tracker.check(1, monday, monday)
  change = Change { from: monday, schedule: after }
  expect tracker.replace_plans(1, change, monday) fails :already_logged(20_851)

  // A check mark can be dated after today, as after a flight west.
  tracker.check(1, monday + 1, monday + 1)
  expect tracker.replace_plans(1, change, monday) fails :already_logged(20_852)
  tracker.replace_plans(1, Change { ..change, from: monday + 2 }, monday)
  expect tracker.habits[0].timeline.changes == [Change { ..change, from: monday + 2 }]
}

test "a short amount stands in the way of a new unit too, but not of a new number or rhythm" {
  var tracker = reading
  tracker.set_amount(1, monday, 5, "pages", monday)
  expect tracker.replace_plans(
    1,
    Change { from: monday, schedule: daily(5, "minutes") },
    monday,
  ) fails :already_logged(_)
  easier = Schedule { ..daily(5, "pages"), rhythm: :weekly(2) }
  tracker.replace_plans(1, Change { from: monday, schedule: easier }, monday)
  expect tracker.habits[0].amount_on(monday) == 5 and tracker.habits[0].is_checked(monday)
}

test "a planned unit can't be put off or taken back once it's been logged in, as after a flight west" {
  var tracker = reading
  plan = Change { from: monday + 1, schedule: daily(10, "minutes") }
  tracker.replace_plans(1, plan, monday)
  tracker.set_amount(1, monday + 1, 5, "minutes", monday + 1)
  other = each(Change { ..plan, from: monday + 2 }, Change { ..plan, schedule: daily(20, "pages") })
  expect tracker.replace_plans(1, other, monday) fails :plan_in_use
}
