import ../sketches { monday }

test "a deleted habit takes its own pauses with it, and its id isn't used again" {
  var tracker = two_habits()
  trip = Pause { reason: "Trip", first: monday, last: monday }
  tracker.add_pause(trip)
  tracker.add_pause(Pause { ..trip, scope: :only([2]) })
  tracker.add_pause(Pause { ..trip, scope: :only([1, 2]) })
  tracker.remove_habit(2)
  expect tracker.pauses == [trip, Pause { ..trip, scope: :only([1]) }]
  expect tracker.check(2, monday, monday) fails :no_such_habit
  expect tracker.add_habit(Label { name: "Read" }, Schedule(:daily), monday) == 3
}

// A pause is known by its value, so editing one of two that are alike would remove the other.
test "two pauses that a deletion makes alike become one" {
  var tracker = two_habits()
  trip = Pause { reason: "Trip", first: monday, last: monday, scope: :only([1]) }
  tracker.add_pause(trip)
  tracker.add_pause(Pause { ..trip, scope: :only([1, 2]) })
  tracker.remove_habit(2)
  expect tracker.pauses == [trip]
}
