import ../sketches { monday }

test "only its own habits' check marks are under a pause" {
  var tracker = two_habits()
  for id in [1, 2] { tracker.check(id, monday, monday) }
  sprain = Pause { reason: "Sprain", first: monday, last: monday, scope: :only([2]) }
  expect tracker.checks_under(sprain) == 1
}

test "ending a pause keeps its past, and doesn't bring back one that has gone" {
  var tracker = two_habits()
  trip = Pause { reason: "Trip", first: monday, last: monday + 6 }
  tracker.end_pause(trip, monday + 3)
  expect tracker == two_habits()
  tracker.add_pause(trip)
  tracker.end_pause(trip, monday + 3)
  expect tracker.pauses == [Pause { ..trip, last: monday + 2 }]
}
