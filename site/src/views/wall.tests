import test_tabs { BoundingBox, css, open_blank_tab, wait }
import ../fixtures { open_on, open_on_friday, scores, streaks_shown, three_habits, wall_row }
import ../rules/habits { Label }
import ../rules/pauses { Pause }
import ../rules/schedules { Schedule }
import ../rules/sketches { daily, march, one_habit }
import ../rules/tracker { Tracker }

with test_tabs

test "the wall shows each day's verdict, each week's score and the streaks" {
  tab = open_on_friday(three_habits())
  expect tab.texts(css(".range")) == ["Feb 8 – Mar 7"]
  expect tab.texts(css(".dates .is-today .date")) == ["5"]
  expect wall_row(tab, 1) == "_______ _______ xxxxxx! xxxx?>>"
  expect wall_row(tab, 2) == "_______ _______ x.x..x. .x...>>"
  expect wall_row(tab, 3) == "_______ _______ ......x .....>>"
  expect scores(tab) == ["3 of 3", "1 of 3"]
  expect tab.texts(css(".score.met")) == ["3 of 3"]
  expect streaks_shown(tab) == ["4/6", "4/4", "1/1"]
  expect [1, 2, 3].map(id => tab.count(css("#habit-{id} .in-streak"))) == [11, 12, 6]
  expect tab.name_of(css("#habit-2 .streak-start .tile")) == "Swim, Feb 22: Done"
}

test "filling in a forgotten day joins two streaks, and clearing it parts them" {
  tab = open_on_friday(three_habits())
  tab.click("Stretch, Feb 28: Missed")
  expect streaks_shown(tab)[0] == "11/11"
  tab.click("Stretch, Feb 28: Done")
  expect streaks_shown(tab)[0] == "4/6"
}

test "a day explains its verdict" {
  tab = open_on_friday(three_habits())
  tab.click("Swim, Feb 24: Done")
  expect tab.attribute("Swim, Feb 28: Missed", "data-tip")
    == "Sun, Feb 28 · Missed · 3 times a week · 1 needed with 1 day left"
  expect tab.attribute("Swim, Feb 27: Done", "data-tip")
    == "Sat, Feb 27 · Done · 3 times a week · Streak of 2"
}

test "a day that hasn't come can't be checked off" {
  tab = open_on_friday(three_habits())
  tab.click("Stretch, Mar 6: Still to come")
  expect tab.is_visible("A day can’t be checked off before it comes.")
  expect tab.attribute("Stretch, Mar 6: Still to come", "aria-pressed") == "false"
}

test "checking off a day before the start asks first" {
  tab = open_on_friday(three_habits())
  tab.click("Stretch, Feb 20: Not started")
  tab.click("Cancel")
  expect wall_row(tab, 1) == "_______ _______ xxxxxx! xxxx?>>"
  tab.click("Stretch, Feb 20: Not started")
  tab.click("Start earlier")
  expect wall_row(tab, 1) == "_______ _____x! xxxxxx! xxxx?>>"
}

test "a streak runs through a pause, whose check marks aren't counted" {
  var tracker = three_habits()
  tracker.add_pause(Pause { reason: "Away", first: march(-2), last: march(0) })
  tab = open_on_friday(tracker)
  expect wall_row(tab, 1) == "_______ _______ xxxx~~~ xxxx?>>"
  expect streaks_shown(tab) == ["8/8", "3/3", "0/0"]
  expect scores(tab) == ["2 done, none needed", "1 of 3"]
  expect tab.attribute("Swim, Feb 27: Paused", "data-tip")
    == "Sat, Feb 27 · Paused · Away, so this check mark isn’t counted"
  expect tab.attribute("Swim, Feb 27: Paused", "aria-pressed") == "true"
  expect tab.attribute("Swim, Feb 28: Paused", "data-tip") == "Sun, Feb 28 · Paused · Away"
}

test "a phone shows seven days at a time, and a streak carries in from the weeks before" {
  tab = open_on_friday(three_habits())
  tab.resize(390, 800)
  expect wall_row(tab, 2) == "x. .x..." and tab.count(css("#habit-2 .in-streak")) == 7
  expect scores(tab) == ["3 of 3", "1 of 3"]
  tab.click("Earlier")
  expect wall_row(tab, 2) == "__ x.x.."
  tab.click("This week")
  tab.click("Later")
  expect tab.texts(css(".range")) == ["Mar 6 – Mar 12"] and scores(tab) == ["1 of 3"]
}

test "a phone opens on today and the six days before, with the example's miss" {
  set_time_limit(120s)
  (days_in, range) = each((0, "Feb 23 – Mar 1"), (5, "Feb 28 – Mar 6"), (6, "Mar 1 – Mar 7"))
  tab = open_blank_tab()
  tab.resize(390, 800)
  wait(24h * days_in)
  tab.visit("/")
  expect tab.texts(css(".range")) == [range] and wall_row(tab, 1).replace(" ", "") == "x!xxxx?"
  expect not tab.overflows_horizontally(css("html"))
}

test "habits can be put in any order, and a move that's abandoned changes nothing" {
  tab = open_on_friday(three_habits())
  tab.focus("Move Stretch")
  for key in ["space", "down", "down", "space"] { tab.press(key) }
  expect tab.texts(css(".wall strong")) == ["Swim", "Call home", "Stretch"]
  tab.focus("Move Call home")
  for key in ["space", "up", "space", "space", "down", "escape"] { tab.press(key) }
  tab.reload()
  expect tab.texts(css(".wall strong")) == ["Call home", "Swim", "Stretch"]
}

test "the headings name each day, and give the year if it isn't this one" {
  tab = open_on_friday(three_habits())
  expect tab.texts(css(".dates small"))[19..24] == ["Sa", "Su", "Mar", "Tu", "We"]
  expect tab.texts(css(".dates .date"))[19..24] == ["27", "28", "1", "2", "3"]
  tab.click("Earlier")
  tab.click("Earlier")
  expect tab.texts(css(".range")) == ["Dec 14, 2026 – Jan 10"]
}

test "each week is scored by its own quota, up to Sunday, and not by one that's still planned" {
  var tracker = three_habits()
  tracker.check(2, march(0), march(5))
  tracker.set_schedule_from(2, Schedule(:weekly(2)), march(1), march(1))
  tracker.set_schedule_from(2, Schedule(:weekly(5)), march(7), march(5))
  tab = open_on_friday(tracker)
  expect scores(tab) == ["4 of 3", "1 of 2"]
  expect tab.texts(css(".score.met")) == ["4 of 3"]
  expect tab.texts(css("#habit-2 .name small")) == ["Twice a week"]
}

test "a day is explained by the schedule that it had, or would be given" {
  var tracker = three_habits()
  tracker.set_schedule_from(1, Schedule(:weekly(2)), march(1), march(1))
  tab = open_on_friday(tracker)
  expect tab.attribute("Stretch, Feb 28: Missed", "data-tip") == "Sun, Feb 28 · Missed · Every day"
  expect tab.attribute("Stretch, Feb 20: Not started", "data-tip")
    == "Sat, Feb 20 · Not started · Tracked from Feb 22"
  tab.click("Stretch, Feb 20: Not started")
  expect tab.has_text(css("dialog"), "by its first schedule, “Every day”")
}

test "nothing is asked about a day that wouldn't move the start" {
  var tracker = three_habits()
  tracker.add_habit(Label { name: "Read" }, Schedule(:daily), march(9))
  tab = open_on_friday(tracker)
  tab.click("Call home, Feb 22: Rest day")
  expect streaks_shown(tab)[2] == "2/2"
  tab.click("Read, Mar 6: Not started")
  expect tab.is_visible("A day can’t be checked off before it comes.")
}

// Says that there's at least a pixel between two boxes.
fn are_apart(a: BoundingBox, b: BoundingBox) -> Bool {
  max(a.x - b.x - b.width, b.x - a.x - a.width) >= 1
    or max(a.y - b.y - b.height, b.y - a.y - a.height) >= 1
}

test "on a phone, the line between weeks touches no schedule, label or score" {
  set_time_limit(120s)
  var tracker = one_habit("Read", daily(20, "pages"))
  tracker.add_habit(Label { name: "Swim" }, Schedule(:weekly(3)), march(1))
  tracker.set_schedule_from(2, daily(20, "lengths"), march(8), march(8))
  tracker.add_habit(Label { name: "Run" }, Schedule(:weekly(3)), march(1))
  tracker.choose_week_start(each(:monday, :sunday), march(1))
  tab = open_on(march(11), tracker)
  tab.resize(390, 800)
  lines = tab.bounding_boxes(css(".week-line"))
  expect lines.size == 3 and lines.all(line => line.height > 30)
  for text in tab.bounding_boxes(css(".name small, .new-schedule, .score")) {
    expect lines.all(line => are_apart(line, text))
  }
}

test "labels that are close together are shortened, and don't touch" {
  set_time_limit(120s)
  (width, first, second) = each((1280, 3, 5), (1280, 9, 14), (720, 4, 5), (390, 3, 5), (390, 6, 9))
  var tracker = one_habit("Read", daily(10, "pages"))
  tracker.set_schedule_from(1, daily(15, "pages"), march(first), march(first))
  tracker.set_schedule_from(1, daily(20, "pages"), march(second), march(first))
  tab = open_on(march(9), tracker)
  tab.resize(width, 800)
  [one, other] = tab.bounding_boxes(css(".new-schedule")) else panic("there aren't two labels")
  expect are_apart(one, other) and tab.overflows_horizontally(css(".new-schedule > span"))
}

test "on a phone, scores that name their days are whole, and touch neither each other nor the next row" {
  set_time_limit(120s)
  var tracker = Tracker()
  for name in ["Swim", "Run"] {
    tracker.add_habit(Label { name }, Schedule(:weekly(3)), march(1))
  }

  // Swim has the longest kind of score, "1 done, none needed".
  for monday in [march(8), march(15)] {
    tracker.check(1, monday, monday)
    tracker.add_pause(Pause {
      reason: "Away",
      first: monday + 1,
      last: monday + 3,
      scope: :only([1]),
    })
  }

  // The line between weeks comes after the sixth day that's showing, the third or the first.
  today = march(each(21, 24, 26))
  tracker.choose_week_start(:sunday, today)
  tab = open_on(today, tracker)
  tab.resize(390, 800)
  tab.click("Earlier")
  expect tab.count(css(".score small")) == 4
  (strip, scores) =
    (tab.bounding_box(css("#habit-1 .strip")), tab.bounding_boxes(css(".score > span")))
  others = scores + tab.bounding_boxes(css("#habit-2 .name, .strip .tile"))
  for at, score in scores {
    expect score.x >= strip.x - 0.5 and score.x + score.width <= strip.x + strip.width + 0.5
    expect others[at + 1..].all(other => are_apart(score, other))
  }
}
