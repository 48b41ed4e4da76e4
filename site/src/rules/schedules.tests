test "each day has the schedule that was in force" {
  var timeline = Timeline(10, :daily)
  timeline.change(20, :weekly(3))
  timeline.change(30, :on_days([7]))
  expect timeline.on(9) is none
  expect timeline.on(10) == :daily and timeline.on(19) == :daily
  expect timeline.on(20) == :weekly(3) and timeline.on(29) == :weekly(3)
  expect timeline.on(30) == :on_days([7])
}

test "a change replaces those that were planned for later" {
  var timeline = Timeline(10, :daily)
  timeline.change(30, :weekly(3))
  timeline.change(20, :weekly(2))
  expect timeline.changes == [Change { from: 20, schedule: :weekly(2) }]
}

test "going back to the schedule in force leaves no change behind" {
  var timeline = Timeline(10, :daily)
  timeline.change(20, :weekly(3))
  timeline.change(20, :daily)
  expect timeline == Timeline(10, :daily)
}

test "a change on the first day replaces the first schedule" {
  var timeline = Timeline(10, :daily)
  timeline.change(10, :weekly(3))
  expect timeline == Timeline(10, :weekly(3))
}

test "the start only moves back" {
  var timeline = Timeline(10, :daily)
  timeline.start_by(12)
  expect timeline.start == 10
  timeline.start_by(5)
  expect timeline.on(5) == :daily and timeline.on(4) is none
}
