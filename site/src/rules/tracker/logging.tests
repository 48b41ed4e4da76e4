import ../sketches { daily, monday }

test "a past day can be checked off, and a future one can't" {
  var tracker = two_habits()
  tracker.check(2, monday + 1, monday + 3)
  expect tracker.check(2, monday + 4, monday + 3) fails :in_the_future
  expect tracker.habits.map(habit => habit.checks.keys()) == [[], [monday + 1]]
  tracker.uncheck(2, monday + 1)
  expect tracker == two_habits()
}

test "a day before the start is checked off only by moving the start back" {
  var tracker = two_habits()
  expect tracker.check(1, monday - 2, monday) fails :not_started
  tracker.start_earlier(1, monday - 2, monday)
  expect tracker.habits[0].timeline.start == monday - 2
}

test "checking off a day raises its amount to the target and never lowers it, and unchecking clears it" {
  (logged, raised) = each((7, 20), (25, 25))
  var tracker = reading
  tracker.set_amount(1, monday, targets.Quantity(logged), "pages", monday)
  tracker.check(1, monday, monday)
  expect tracker.habits[0].amount_on(monday) == targets.Quantity(raised)
  tracker.uncheck(1, monday)
  expect tracker == reading
}

test "amounts add up exactly, to 1,000,000 and no further" {
  var tracker = reading
  for _ in 0..10 { tracker.add_amount(1, monday, 0.1, "pages", monday) }
  tracker.add_amount(1, monday, 999_999, "pages", monday)
  expect tracker.add_amount(1, monday, 0.01, "pages", monday) fails :too_much
  expect tracker.habits[0].amount_on(monday) == 1_000_000
}

test "an amount needs a day that has come, under a target in its unit" {
  var tracker = reading
  expect tracker.set_amount(1, monday + 1, 5, "pages", monday) fails :amount_too_soon
  expect tracker.set_amount(1, monday - 1, 5, "pages", monday) fails :not_started
  expect tracker.set_amount(1, monday, 5, "minutes", monday) fails :unit_changed
  expect tracker.start_earlier_with(1, monday - 1, 5, "minutes", monday) fails :unit_changed
  expect tracker == reading
  var plain = two_habits()
  expect plain.add_amount(1, monday, 1, "pages", monday) fails :unit_changed
}

test "a day that's added by starting earlier is judged by the first target" {
  var tracker = reading
  tracker.set_schedule_from(1, daily(5, "pages"), monday + 1, monday + 1)
  tracker.start_earlier_with(1, monday - 2, 19, "pages", monday + 1)
  expect tracker.logbook(tracker.habits[0]).verdict(monday - 2, monday + 1) == :missed
}
