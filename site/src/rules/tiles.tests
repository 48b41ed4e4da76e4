import ./schedules { Schedule, Timeline }
import ./sketches { daily, monday, sketch }
import ./targets { Quantity }

test "each day shows the streak as it ended, which carries in from before the wall" {
  log = sketch(:daily, "xxx*x.x x")
  tiles = tiles_between(log, monday + 2, monday + 9, monday + 8)
  expect tiles.map(tile => tile.streak) == [3, 3, 4, 0, 1, 2, 2, 2]
  expect tiles.map(tile => Int(tile.is_in_streak(monday + 8))) == [1, 1, 1, 0, 1, 1, 1, 0]
}

test "only a week that has come, under a quota and not all paused, has a score" {
  sunday = monday + 6
  expect week_score(sketch(:weekly(3), "x"), sunday, monday) == Score { done: 1, goal: 3 }
  expect week_score(sketch(:weekly(3), "x"), sunday + 7, sunday) is none
  expect week_score(sketch(:weekly(3), "~~~~~~~"), sunday, monday) is none
  expect week_score(sketch(:daily, "x"), sunday, monday) is none
}

test "a score leaves out a check mark that's after today, as after a flight west" {
  expect week_score(sketch(:weekly(2), "xx"), monday + 6, monday) == Score { done: 1, goal: 2 }
}

test "only a short day is partly filled, and more so as it nears its target" {
  var habit = sketch(:daily, "").habit
  habit.timeline = Timeline(monday, daily(20, "pages"))
  habit.amounts[monday + 1] = 0.01
  habit.amounts[monday + 2] = 10
  habit.amounts[monday + 3] = 19.99
  habit.amounts[monday + 4] = 20
  expect List.filled_by(5, day => percent_filled(habit, monday + day))
    == [none, some(25), some(50), some(74), none]
}

type Offset = Int where 1 <= it <= 16

// The wall shows days 2 to 15, and the schedule changes on each of these days.
fn captions_on(days: [Offset]) -> List<Caption> {
  var timeline = Timeline(monday, Schedule(:daily))
  for day in days.sorted() { timeline.change(monday + day, daily(Quantity(day), "pages")) }

  captions_between(timeline, monday + 2, monday + 15)
}

fn rooms(days: [Offset]) -> List<(Int, Int)> {
  captions_on(days).map(it => (it.from - monday, it.until - monday))
}

test "a label has room up to the next one, and goes before its line only to gain room" {
  expect rooms([1, 3, 5, 16]) == [(3, 5), (5, 16)]
  expect rooms([14]) == [(2, 14)]
  expect rooms([12, 14]) == [(12, 14), (14, 16)]
  expect rooms([5, 14]) == [(5, 10), (10, 14)]
}

test "each new schedule on the wall has a label at its line, and no two share a day" (
  days: List<Offset>,
) {
  captions = captions_on(days)
  expect captions.size == Set.of(days).count(day => 2 <= day <= 15)
  var free = monday + 2
  for caption in captions {
    expect free <= caption.from < caption.until <= monday + 16
    expect caption.change.from == caption.from or caption.change.from == caption.until
    free = caption.until
  }
}
