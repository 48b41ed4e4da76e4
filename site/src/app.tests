import test_tabs { css, open_tab }
import ./fixtures { choose_start, open_on, open_on_friday, so_far, streaks_shown, three_habits }
import ./rules/habits { Label }
import ./rules/pauses { Pause }
import ./rules/schedules { Schedule }
import ./rules/sketches { daily, march, one_habit }
import ./rules/targets { Target }
import ./rules/tracker { Tracker }

with test_tabs

test "the page fits each width of window, even with a long name" {
  var tracker = three_habits()
  tracker.add_habit(Label { name: "W".repeat(60) }, Schedule(:daily), march(1))
  tab = open_on_friday(tracker)
  for width in [320, 719, 720, 940, 1160] {
    tab.resize(width, 800)
    expect not tab.overflows_horizontally(css("html"))
  }
}

test "ten years of a dozen habits are counted" {
  set_time_limit(120s)
  start = march(1) - 520 * 7
  var tracker = Tracker()
  for number in 0..12 {
    id = tracker.add_habit(Label { name: "Habit {number}" }, Schedule(:weekly(5)), start)
    for day in start..march(5) { tracker.check(id, day, march(5)) }
  }

  for trip in 0..50 {
    first = start + 70 * trip
    tracker.add_pause(Pause { reason: "Trip", first, last: first + 3 })
  }

  // That's 3,644 days, of which 200 are paused.
  tab = open_on_friday(tracker)
  tab.click("Habit 0 today")
  expect streaks_shown(tab)[..2] == ["3445/3445", "3444/3444"]
}

test "ten years of a dozen habits are counted, though the week's first day changed every month" {
  set_time_limit(120s)
  start = march(1) - 520 * 7
  var tracker = Tracker()
  for number in 0..12 {
    id = tracker.add_habit(Label { name: "Habit {number}" }, Schedule(:weekly(5)), start)
    for day in start..march(5) { tracker.check(id, day, march(5)) }
  }

  for month in 1..=120 {
    tracker.choose_week_start(if month % 2 == 1 { :sunday } else { :monday }, start + 30 * month)
  }

  tab = open_on_friday(tracker)
  choose_start(tab, "Sunday")
  expect streaks_shown(tab) == List.filled(12, "3644/3644")
}

test "the largest target fits a phone, on the page and in its dialogs" {
  set_time_limit(120s)
  tab = open_on(march(1), one_habit("Walk", daily(999_999.99, "W".repeat(20))))
  tab.resize(320, 800)
  tab.click("Walk today")
  expect not tab.overflows_horizontally(css("html"))
  for opener in ["Walk, Mar 1: Done", "Open Walk"] {
    tab.click(opener)
    expect not tab.overflows_horizontally(css("dialog"))
    tab.click("Close")
  }
}

test "ten years of a dozen habits' largest amounts are counted and added up" {
  set_time_limit(120s)
  start = march(1) - 520 * 7
  schedule = Schedule { rhythm: :weekly(5), target: Target { amount: 10_000, unit: "steps" } }
  var tracker = Tracker()
  for number in 0..12 {
    id = tracker.add_habit(Label { name: "Habit {number}" }, schedule, start)
    for day in start..march(5) { tracker.set_amount(id, day, 999_999.99, "steps", march(5)) }
  }

  tab = open_on_friday(tracker)
  tab.click("Add 1 to Habit 0")
  expect so_far(tab) == "1 of 10,000 steps" and streaks_shown(tab)[0] == "3644/3644"
  tab.click("Open Habit 0")
  expect tab.texts(css("dialog td:last-child")) == ["3,643,999,964.56 steps"]
}

test "clicking and typing at random never breaks the page" {
  set_time_limit(120s)
  open_tab("/").run_random_steps(80)
}

test "clicking and typing at random never breaks a habit with a target" {
  set_time_limit(120s)
  open_on_friday(one_habit("Read", daily(20, "pages"))).run_random_steps(80)
}
