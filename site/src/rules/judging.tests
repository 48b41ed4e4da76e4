import ./schedules { Schedule, Timeline }
import ./sketches { mark, monday, sketch }

// Draws the verdicts on the first weeks. `today` counts from the first Monday.
fn judged(log: Logbook, weeks: Int = 1, today: Int = 100) -> Text {
  List
    .filled_by(weeks, week => {
      List.filled_by(7, day => mark(log.verdict(monday + week * 7 + day, monday + today))).join("")
    })
    .join(" ")
}

test "a daily habit misses each past day without a check mark, and today is only due" {
  expect judged(sketch(:daily, "xx.x"), today: 4) == "xx!x?>>"
}

test "a habit on set days rests on the others, which can't stand in for them" {
  expect judged(sketch(:on_days([3, 7]), "..x...x .x....x"), weeks: 2) == "..x...x .x!...x"
}

test "a weekly habit misses only the days on which it was urgent" {
  expect judged(sketch(:weekly(3), "xxx....")) == "xxx...."
  expect judged(sketch(:weekly(3), "....xxx")) == "....xxx"
  expect judged(sketch(:weekly(3), "x.x....")) == "x.x...!"
  expect judged(sketch(:weekly(3), ".......")) == "....!!!"
  expect judged(sketch(:weekly(3), ".....x.")) == "....!x!"
}

test "extra check marks don't carry over to the next week" {
  expect judged(sketch(:weekly(1), "xxxxxxx ......."), weeks: 2) == "xxxxxxx ......!"
}

test "each paused day takes one off the week's quota" {
  expect judged(sketch(:weekly(3), "....~~~")) == "....~~~"
  expect judged(sketch(:weekly(3), ".....~~")) == "....!~~"
  expect judged(sketch(:weekly(3), "~x.....")) == "~x....!"
}

test "a check mark on a paused day isn't counted as well" {
  expect judged(sketch(:weekly(2), "*......")) == "~.....!"
}

test "a pause covers only its own habits, and overlapping pauses count once" {
  var log = sketch(:weekly(3), "~......")
  log.pauses.push(Pause { reason: "Cold", first: monday, last: monday + 1, scope: :only([1]) })
  log.pauses.push(Pause { reason: "Sprain", first: monday, last: monday + 6, scope: :only([2]) })
  expect judged(log) == "~~....!"
}

test "a midweek change counts the week's check marks, and leaves its verdicts" {
  var eased = sketch(:daily, "x.x....")
  eased.habit.timeline.change(monday + 3, Schedule(:weekly(3)))
  expect judged(eased) == "x!x...!"

  var raised = sketch(:weekly(1), ".......")
  raised.habit.timeline.change(monday + 5, Schedule(:weekly(6)))
  expect judged(raised) == ".....!!"
}

test "a habit that starts late in the week owes only the days that it has" {
  var log = sketch(:daily, ".....xx")
  log.habit.timeline = Timeline(monday + 5, Schedule(:weekly(3)))
  expect judged(log) == "_____xx"
}

test "a check mark in the future counts for nothing yet, as after a flight west" {
  expect judged(sketch(:daily, "xxx.~"), today: 1) == "xx>>~>>"
}

// These drawings still begin on a Monday, so a week ends just before each one's last day.
test "in weeks from Sunday, a quota runs out on Saturday" {
  expect judged(sketch(:weekly(3), "x.x...x .x.....", week_start: :sunday), weeks: 2)
    == "x.x..!x .x...!."
  expect judged(sketch(:weekly(3), "x.x..~~ .......", week_start: :sunday), weeks: 2)
    == "x.x..~~ ....!!."
}

test "in weeks from Sunday, a habit on set days keeps its days" {
  expect judged(sketch(:on_days([1, 7]), "", week_start: :sunday)) == "!.....!"
}
