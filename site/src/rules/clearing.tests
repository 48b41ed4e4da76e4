import json
import ./example { example_tracker }
import ./habits { Label }
import ./sketches { monday }

// Returns the example as it was saved before its date was.
fn older_save(today: Day) -> Tracker {
  text = json.encode(example_tracker(today)).replace(`,"example_made_on":` + "{today}", "")
  json.decode<Tracker>(text)
}

test "a check mark is mine from the day that the example was made" {
  today = monday + each(0..7)
  var tracker = example_tracker(today)
  for id in 1..=4 { tracker.check(id, today - 1, today) }
  expect used_habits(tracker) == []
  tracker.check(2, today, today)
  expect used_habits(tracker) == [Used { id: 2, name: "Swim", checks: Set.of([today]) }]
}

test "an older save's example counts as made on that week's Monday" {
  days_in = each(0..7)
  var tracker = older_save(monday + days_in)
  tracker.add_habit(Label { name: "Floss" }, :daily, monday + 30)
  tracker.start_earlier(1, monday - 400, monday + 30)
  expect made_on(tracker) == monday
}
