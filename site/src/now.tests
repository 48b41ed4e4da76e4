// A page that was left open on Friday morning, on a device that then slept until Saturday.
import json
import test_tabs { BrowserTab, css, open_tab, wait }
import ./fixtures { begin_editing, march, three_habits, wall_row }
import ./rules/tracker { Tracker }

with test_tabs, Calendar = FakeCalendar { day: march(5) }

shared type FakeCalendar { day: Day }

FakeCalendar is Calendar {
  fn today(self) -> Day { @day }
}

// It doesn't reload, since a fake can't answer a page that's on its way out.
fn open_with(tracker: Tracker) -> BrowserTab {
  tab = open_tab("/")
  tab.store(:unsent, "habits", json.encode(tracker))
  tab
}

// Timers stand still while a device sleeps, so the date changes and none of them runs.
fn sleep_until_saturday() { Calendar.day = march(6) }

test "a page that's shown again catches up at once" {
  tab = open_with(three_habits())
  tab.hide()
  sleep_until_saturday()
  tab.show()
  expect tab.is_visible("Saturday, March 6, 2027")
  expect tab.texts(css(".must strong")) == ["Stretch", "Swim"]
}

test "a page that isn't told of waking catches up within a minute" {
  tab = open_with(three_habits())
  sleep_until_saturday()
  expect tab.is_visible("Friday, March 5, 2027")
  wait(1m)
  expect tab.is_visible("Saturday, March 6, 2027")
}

test "a new schedule can't apply from the day on which the device fell asleep" {
  tab = open_with(three_habits())
  begin_editing(tab, "Stretch")
  tab.click("Times a week")
  sleep_until_saturday()
  tab.click("Save")
  expect tab.is_visible("A new schedule can’t begin before today.")
  tab.type("Schedule applies from", "2027-03-06")
  tab.click("Save")
  expect wall_row(tab, 1) == "_______ _______ xxxxxx! xxxx!.>"
}
