// A page that was left open on Friday morning, on a device that then slept until Saturday.
import json
import test_tabs { BrowserTab, css, open_tab, wait }
import ./fixtures {
  begin_editing, choose_start, save_from_elsewhere, saved_tracker, so_far, three_habits, wall_row,
}
import ./rules/pauses { Pause }
import ./rules/schedules { Schedule }
import ./rules/sketches { daily, march, one_habit }
import ./rules/tracker { Tracker }

with test_tabs, Calendar = FakeCalendar { day: march(5) }

shared type FakeCalendar { day: Day }

FakeCalendar is Calendar {
  fn today(self) -> Day { @day }
}

// It doesn't reload, since a fake can't answer a page that's on its way out.
fn open_with(tracker: Tracker) -> BrowserTab {
  tab = open_tab("/")
  save_from_elsewhere(tab, tracker)
  tab
}

// Timers stand still while a device sleeps, so the date changes and none of them runs.
fn sleep_until_saturday() { Calendar.day = march(6) }

test "a page that's shown again catches up at once" {
  tab = open_with(three_habits())
  tab.hide()
  sleep_until_saturday()
  tab.show()
  expect tab.is_visible("Saturday, March 6, 2027")
  expect tab.texts(css(".must strong")) == ["Stretch", "Swim"]
}

test "a page that isn't told of waking catches up within a minute" {
  tab = open_with(three_habits())
  sleep_until_saturday()
  expect tab.is_visible("Friday, March 5, 2027")
  wait(1m)
  expect tab.is_visible("Saturday, March 6, 2027")
}

test "a new schedule can't apply from the day on which the device fell asleep" {
  tab = open_with(three_habits())
  begin_editing(tab, "Stretch")
  tab.click("Times a week")
  sleep_until_saturday()
  tab.click("Save")
  expect tab.is_visible("A new schedule can’t begin before today.")
  tab.type("Schedule applies from", "2027-03-06")
  tab.click("Save")
  expect wall_row(tab, 1) == "_______ _______ xxxxxx! xxxx!.>"
}

test "just after waking, Undo can't take back yesterday's schedule" {
  tab = open_with(three_habits())
  begin_editing(tab, "Stretch")
  tab.click("Times a week")
  tab.click("Save")
  sleep_until_saturday()
  tab.click("Undo the last change")
  wait(1m)
  expect wall_row(tab, 1) == "_______ _______ xxxxxx! xxxx..>"
}

test "just after waking, Redo can't give yesterday a new schedule" {
  tab = open_with(three_habits())
  begin_editing(tab, "Stretch")
  tab.click("Times a week")
  tab.click("Save")
  tab.click("Undo the last change")
  sleep_until_saturday()
  tab.click("Redo")
  wait(1m)
  expect wall_row(tab, 1) == "_______ _______ xxxxxx! xxxx!?>"
}

test "just after waking, resuming leaves yesterday paused" {
  var tracker = three_habits()
  tracker.add_pause(Pause { reason: "Flu", first: march(4), last: march(10) })
  tab = open_with(tracker)
  sleep_until_saturday()
  tab.click("Resume today")
  wait(1m)
  expect wall_row(tab, 1) == "_______ _______ xxxxxx! xxx~~?>"
}

test "just after waking, a card checks off the new day, and only that can be undone" {
  tab = open_with(three_habits())
  tab.click("Swim today")
  sleep_until_saturday()
  tab.click("Stretch today")
  wait(1m)
  expect wall_row(tab, 1) == "_______ _______ xxxxxx! xxxx!x>"
  tab.click("Undo the last change")
  expect not tab.is_checked("Stretch today") and tab.is_disabled("Undo the last change")
}

test "just after waking, a card doesn't clear yesterday's check mark" {
  tab = open_with(three_habits())
  tab.click("Stretch today")
  sleep_until_saturday()
  tab.click("Stretch today")
  wait(1m)
  expect wall_row(tab, 1) == "_______ _______ xxxxxx! xxxxx?>"
}

test "just after waking, a card adds to the new day's amount" {
  tab = open_with(one_habit("Water", daily(8, "glasses")))
  tab.click("Water today")
  sleep_until_saturday()
  tab.click("Add 1 to Water")
  expect so_far(tab) == "1 of 8 glasses" and wall_row(tab, 1).ends_with(" !!!!x?>")
}

test "just after waking, the new day can be checked off on the wall" {
  tab = open_with(three_habits())
  sleep_until_saturday()
  tab.click("Stretch, Mar 6: Still to come")
  wait(1m)
  expect wall_row(tab, 1) == "_______ _______ xxxxxx! xxxx!x>"
}

test "just after waking, a suggested habit doesn't begin with a miss" {
  tab = open_with(Tracker())
  sleep_until_saturday()
  tab.click("Start with Stretch")
  wait(1m)
  expect wall_row(tab, 1) == "_______ _______ _______ _____?>"
}

test "just after waking, a form offers the new date" {
  tab = open_with(three_habits())
  sleep_until_saturday()
  tab.click(each("New habit", "Plan a pause"))
  expect tab.value("First day") == "2027-03-06"
}

test "Undo starts afresh if the date goes back, as after a flight west" {
  tab = open_with(three_habits())
  tab.click("Stretch today")
  Calendar.day = march(4)
  wait(1m)
  expect tab.is_disabled("Undo the last change")
  expect wall_row(tab, 1) == "_______ _______ xxxxxx! xxxx>>>"
}

test "just after waking, the wall still asks before it moves a start" {
  tab = open_with(one_habit("Read", Schedule(:daily), from: march(20)))
  sleep_until_saturday()
  tab.click("Read, Mar 6: Not started")
  expect tab.is_visible("Start “Read” on Mar 6?")
  tab.click("Cancel")
  expect tab.texts(css(".advice")) == ["Starts Mar 20"]
}

test "just after the date goes back, a card doesn't move a start" {
  tab = open_with(one_habit("Read", Schedule(:daily), from: march(5)))
  Calendar.day = march(4)
  tab.click("Read today")
  expect tab.texts(css(".advice")) == ["Starts tomorrow"]
  expect tab.is_visible("That day is before the habit’s first.")
}

test "a device whose clock was reset to 1970 still shows the habits, and can back them up" {
  Calendar.day = 0
  tab = open_with(three_habits())
  expect tab.texts(css(".off strong")) == ["Stretch", "Swim", "Call home"]
  tab.click("Download a backup")
  expect tab.downloads()[0].text() == json.encode(three_habits())
}

// These are the first and last days, and those around where a week or the example stops fitting.
test "the wall and a year are whole at both ends of the calendar, and the wall can turn back" {
  set_time_limit(120s)
  Calendar.day = each(376_190, 376_191, 376_199, 368, 367, 4, 0)
  tab = open_with(one_habit("Read", Schedule(:daily), from: Calendar.day))
  for (out, back) in [("Later", "Earlier"), ("Earlier", "Later")] {
    for _ in 0..3 { tab.click(out) }
    expect tab.count(css(".strip .tile")) == 28
    furthest = tab.texts(css(".range"))
    tab.click(back)
    expect tab.texts(css(".range")) != furthest
  }

  tab.click("Open Read")
  expect tab.count(css(".year .tile")) == 53 * 7
}

test "in weeks from Sunday too, the wall and a year are whole at both ends of the calendar" {
  set_time_limit(120s)
  Calendar.day = each(376_196, 376_197, 376_199, 3, 0)
  tab = open_with(one_habit("Read", Schedule(:daily), from: Calendar.day))
  choose_start(tab, "Sunday")
  for way in ["Later", "Earlier", "Earlier"] {
    tab.click(way)
    expect tab.count(css(".strip .tile")) == 28 and tab.count(css(".week")) == 4
  }

  tab.click("Open Read")
  expect tab.count(css(".year .tile")) == 53 * 7
}

test "just after waking, choosing Sunday spares the real yesterday" {
  tab = open_with(one_habit("Swim", Schedule(:weekly(2))))
  sleep_until_saturday()
  choose_start(tab, "Sunday")
  expect tab.is_visible("Swim, Mar 5: Rest day")
  expect tab.texts(css(".must .advice")) == ["2 needed with 1 day left. Today still counts"]
}

// March 5 is the day that the form opens with, and stands like any other once it has been chosen.
test "however the date moves under a form, a habit begins on the day chosen, or else when it's saved" {
  set_time_limit(120s)
  chosen = each(none, some(5), some(3))
  tab = open_with(Tracker())
  tab.click("New habit")
  tab.type("Name", "Walk")
  tab.click("Times a week")
  if chosen is some(day) {
    for typed in [1, day] { tab.type("First day", "2027-03-0{typed}") }
  }

  (saved_on, is_noticed) = each((6, false), (8, true), (4, false))
  Calendar.day = march(saved_on)
  first = chosen else saved_on
  if is_noticed {
    wait(1m)
    expect tab.value("First day") == "2027-03-0{first}"
  }

  tab.click("Add habit")
  expect saved_tracker(tab).habits[0].timeline.start == march(first)
}
