import json

test "each day has the schedule that was in force" {
  var timeline = Timeline(10, Schedule(:daily))
  timeline.change(20, Schedule(:weekly(3)))
  timeline.change(30, Schedule(:on_days([7])))
  expect timeline.on(9) is none
  expect timeline.on(10) == Schedule(:daily) and timeline.on(19) == Schedule(:daily)
  expect timeline.on(20) == Schedule(:weekly(3)) and timeline.on(29) == Schedule(:weekly(3))
  expect timeline.on(30) == Schedule(:on_days([7]))
}

test "a change replaces those that were planned for later" {
  var timeline = Timeline(10, Schedule(:daily))
  timeline.change(30, Schedule(:weekly(3)))
  timeline.change(20, Schedule(:weekly(2)))
  expect timeline.changes == [Change { from: 20, schedule: Schedule(:weekly(2)) }]
}

test "going back to the schedule in force leaves no change behind" {
  var timeline = Timeline(10, Schedule(:daily))
  timeline.change(20, Schedule(:weekly(3)))
  timeline.change(20, Schedule(:daily))
  expect timeline == Timeline(10, Schedule(:daily))
}

test "a change on the first day replaces the first schedule" {
  var timeline = Timeline(10, Schedule(:daily))
  timeline.change(10, Schedule(:weekly(3)))
  expect timeline == Timeline(10, Schedule(:weekly(3)))
}

test "the start only moves back" {
  var timeline = Timeline(10, Schedule(:daily))
  timeline.start_by(12)
  expect timeline.start == 10
  timeline.start_by(5)
  expect timeline.on(5) == Schedule(:daily) and timeline.on(4) is none
}

fn laps(amount: Int) -> Schedule {
  Schedule { rhythm: :weekly(3), target: Target { amount: targets.Quantity(amount), unit: "laps" } }
}

test "a new target is a change of schedule, but doesn't begin the rhythm afresh" {
  var timeline = Timeline(10, Schedule(:daily))
  timeline.change(20, Schedule(:weekly(3)))
  timeline.change(22, laps(40))
  timeline.change(24, laps(50))
  expect timeline.on(23) == laps(40) and timeline.on(24) == laps(50)
  expect [19, 20, 22, 24].map(day => timeline.rhythm_since(day)) == [10, 20, 20, 20]
}

test "schedules that were saved before there were targets are read and written as they were" {
  saved = `{"start":10,"first":"daily","changes":[{"from":20,"schedule":{"weekly":3}},`
    + `{"from":30,"schedule":{"on_days":[6,7]}}]}`
  timeline = json.decode<Timeline>(saved)
  expect [10, 20, 30].map(day => timeline.on_or_first(day))
    == [Schedule(:daily), Schedule(:weekly(3)), Schedule(:on_days([6, 7]))]
  expect json.encode(timeline) == saved
}

test "a saved target that breaks the rules isn't read" {
  saved = json.encode(Timeline(10, laps(40)))
  expect json.try_decode<Timeline>(saved) == Timeline(10, laps(40))
  for amount in ["0", "-1", "1.234", "1000000.01"] {
    expect json.try_decode<Timeline>(saved.replace("40.00", amount)) is none
  }

  for unit in ["", " ", "l".repeat(21)] {
    expect json.try_decode<Timeline>(saved.replace("laps", unit)) is none
  }
}
