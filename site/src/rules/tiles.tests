import ./schedules { Timeline }
import ./sketches { daily, monday, sketch }

test "each day shows the streak as it ended, which carries in from before the wall" {
  log = sketch(:daily, "xxx*x.x x")
  tiles = tiles_between(log, monday + 2, monday + 9, monday + 8)
  expect tiles.map(tile => tile.streak) == [3, 3, 4, 0, 1, 2, 2, 2]
  expect tiles.map(tile => Int(tile.is_in_streak(monday + 8))) == [1, 1, 1, 0, 1, 1, 1, 0]
}

test "only a week that has come, under a quota and not all paused, has a score" {
  sunday = monday + 6
  expect week_score(sketch(:weekly(3), "x"), sunday, monday) == Score { done: 1, goal: 3 }
  expect week_score(sketch(:weekly(3), "x"), sunday + 7, sunday) is none
  expect week_score(sketch(:weekly(3), "~~~~~~~"), sunday, monday) is none
  expect week_score(sketch(:daily, "x"), sunday, monday) is none
}

test "a score leaves out a check mark that's after today, as after a flight west" {
  expect week_score(sketch(:weekly(2), "xx"), monday + 6, monday) == Score { done: 1, goal: 2 }
}

test "only a short day is partly filled, and more so as it nears its target" {
  var habit = sketch(:daily, "").habit
  habit.timeline = Timeline(monday, daily(20, "pages"))
  habit.amounts[monday + 1] = 0.01
  habit.amounts[monday + 2] = 10
  habit.amounts[monday + 3] = 19.99
  habit.amounts[monday + 4] = 20
  expect List.filled_by(5, day => percent_filled(habit, monday + day))
    == [none, some(25), some(50), some(74), none]
}
