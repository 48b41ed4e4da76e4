import test_tabs { css, open_tab }
import ./fixtures { march, open_on_friday, streaks_shown, three_habits }
import ./rules/habits { Label }
import ./rules/pauses { Pause }
import ./rules/schedules { Schedule }
import ./rules/tracker { Tracker }

with test_tabs

test "the page fits each width of window, even with a long name" {
  var tracker = three_habits()
  tracker.add_habit(Label { name: "W".repeat(60) }, Schedule(:daily), march(1))
  tab = open_on_friday(tracker)
  for width in [320, 719, 720, 940, 1160] {
    tab.resize(width, 800)
    expect not tab.overflows_horizontally(css("html"))
  }
}

test "ten years of a dozen habits are counted" {
  set_time_limit(120s)
  start = march(1) - 520 * 7
  var tracker = Tracker()
  for number in 0..12 {
    id = tracker.add_habit(Label { name: "Habit {number}" }, Schedule(:weekly(5)), start)
    for day in start..march(5) { tracker.check(id, day, march(5)) }
  }

  for trip in 0..50 {
    first = start + 70 * trip
    tracker.add_pause(Pause { reason: "Trip", first, last: first + 3 })
  }

  // That's 3,644 days, of which 200 are paused.
  tab = open_on_friday(tracker)
  tab.click("Habit 0 today")
  expect streaks_shown(tab)[..2] == ["3445/3445", "3444/3444"]
}

test "clicking and typing at random never breaks the page" {
  set_time_limit(120s)
  open_tab("/").run_random_steps(80)
}
