import json
import ./example { example_tracker }
import ./habits { Label }
import ./schedules { Change, Schedule, Timeline }
import ./sketches { daily, monday }

// Returns the example as it was saved before its date was.
fn older_save(today: Day) -> Tracker {
  text = json.encode(example_tracker(today)).replace(`,"example_made_on":` + "{today}", "")
  json.decode<Tracker>(text)
}

test "a check mark is mine from the day that the example was made" {
  today = monday + each(0..7)
  var tracker = example_tracker(today)
  for id in 1..=4 { tracker.check(id, today - 1, today) }
  expect used_habits(tracker) == []
  tracker.check(2, today, today)
  expect used_habits(tracker) == [Used { id: 2, name: "Swim", logged_days: Set.of([today]) }]
}

test "an older save's example counts as made on that week's Monday" {
  days_in = each(0..7)
  var tracker = older_save(monday + days_in)
  tracker.add_habit(Label { name: "Floss" }, Schedule(:daily), monday + 30)
  tracker.start_earlier(1, monday - 400, monday + 30)
  expect made_on(tracker) == monday
}

test "a kept habit is just like one that I added on the day of its first check mark" {
  var tracker = example_tracker(monday + 5)
  var added = Tracker()
  added.add_habit(tracker.label_of(1), Schedule(:daily), monday + 5)
  added.add_habit(tracker.label_of(2), Schedule(:weekly(3)), monday + 6)
  added.remove_habit(1)

  // It's still the same habit to a form that's open on it.
  added.restamp(tracker.habits[1].stamp)
  plan = Change { from: monday + 20, schedule: Schedule(:daily) }
  for day in [monday + 8, monday + 6] {
    tracker.check(2, day, monday + 9)
    added.check(2, day, monday + 9)
  }

  tracker.replace_plans(2, plan, monday + 9)
  added.replace_plans(2, plan, monday + 9)
  tracker.keep_mine(monday + 9)
  expect tracker.habits == added.habits and tracker.pauses == []
}

test "a kept habit has the old weeks only if it began before I chose Sunday" {
  var tracker = example_tracker(monday)
  tracker.check(1, monday, monday)
  tracker.choose_week_start(:sunday, monday + 1)
  tracker.check(2, monday + 1, monday + 1)
  tracker.keep_mine(monday + 1)
  expect tracker.habits.map(habit => tracker.logbook(habit).week_start_on(monday).name)
    == ["monday", "sunday"]
}

test "a kept habit begins today if its check marks are all later, as after a flight west" {
  var tracker = example_tracker(monday)
  tracker.check(1, monday, monday)
  tracker.keep_mine(monday - 1)
  expect tracker.habits[0].timeline == Timeline(monday - 1, Schedule(:daily))
  expect tracker.habits[0].checks.keys() == [monday]
}

const cabin = Pause {
  reason: "Cabin trip",
  first: monday + 11,
  last: monday + 13,
  scope: :only([1, 2, 3, 4]),
}

test "a made-up pause stays if I changed anything about it" {
  changed = each(
    Pause { ..cabin, reason: "Skiing" },
    Pause { ..cabin, first: monday + 12 },
    Pause { ..cabin, last: monday + 14 },
    Pause { ..cabin, scope: :only([1, 2, 3]) },
    Pause { ..cabin, scope: :only([1, 2, 3, 4, 5]) },
    Pause { ..cabin, scope: :every_habit },
  )

  var tracker = example_tracker(monday)
  tracker.add_habit(Label { name: "Floss" }, Schedule(:daily), monday)
  tracker.check(1, monday, monday)
  tracker.remove_pause(cabin)
  tracker.add_pause(changed)
  tracker.keep_mine(monday)
  expect tracker.pauses.size == 1 and tracker.pauses[0] == changed.without([2, 3, 4])
}

test "a made-up pause keeps only its past days, even after one of its habits is deleted" {
  var tracker = if each(true, false) { older_save(monday) } else { example_tracker(monday) }
  tracker.check(1, monday, monday)
  tracker.remove_habit(3)
  (today, last) = each((11, none), (12, some(11)), (14, some(13)), (30, some(13)))
  tracker.keep_mine(monday + today)
  expect tracker.pauses.size <= 1
  expect tracker.pauses.first()
    == last.map(day => Pause { ..cabin, last: monday + day, scope: :only([1]) })
}

test "a habit that was renamed in an older save keeps its year and its pauses, either way" {
  text = json.encode(older_save(monday))
  (start, rest) = text.cut_text(`"is_example":true`)
  var tracker =
    json.decode<Tracker>(start.replace("Stretch", "Yoga") + `"is_example":false` + (rest else ""))
  tracker.check(2, monday, monday)
  before = copy tracker
  if each(true, false) {
    tracker.keep_mine(monday)
  } else {
    tracker.clear_example(used_habits(before))
  }

  expect tracker.habits[0] == before.habits[0]
  expect tracker.pauses == before.pauses.map(pause => Pause { ..pause, scope: :only([1]) })
}

test "a new name is asked about, and a new look or schedule isn't" {
  var tracker = example_tracker(monday)
  tracker.relabel(1, Label { name: "Stretch", color: :gold })
  tracker.replace_plans(2, Change { from: monday, schedule: Schedule(:daily) }, monday)
  tracker.relabel(4, Label { name: "Swim" })
  expect used_habits(tracker).map(used => used.id) == [4]
  expect tracker.clear_example([]) fails :example_changed
  tracker.clear_example(used_habits(tracker))
  expect tracker.habits == []
}

test "a kept habit begins at its first amount, under the target of that day" {
  var tracker = example_tracker(monday)
  for (day, schedule) in [(monday, daily(10, "minutes")), (monday + 2, daily(20, "minutes"))] {
    tracker.replace_plans(1, Change { from: day, schedule }, day)
    tracker.add_amount(1, day + 1, 4, "minutes", day + 1)
  }

  expect tracker.clear_example([]) fails :example_changed
  tracker.keep_mine(monday + 5)
  habit = tracker.habits[0]
  expect habit.timeline.start == monday + 1 and habit.timeline.first == daily(10, "minutes")
  expect habit.logged_days() == [monday + 1, monday + 3] and habit.amount_on(monday + 3) == 4
}
