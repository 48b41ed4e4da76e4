import test_tabs { css, open_tab, wait }
import ../fixtures { add_on_card, open_on, save_from_elsewhere, so_far, streaks_shown, wall_row }
import ../rules/pauses { Pause }
import ../rules/sketches { daily, march, one_habit }

with test_tabs

test "amounts add up to a check mark, and the offer for yesterday makes up a short day" {
  tab = open_on(march(1), one_habit("Read", daily(20, "pages")))
  add_on_card(tab, "Read", "8")
  add_on_card(tab, "Read", "7")
  expect so_far(tab) == "15 of 20 pages" and tab.texts(css(".must .advice")) == ["Due today"]
  expect not tab.is_checked("Read today") and tab.value("Amount to add to Read") == ""
  add_on_card(tab, "Read", "10")
  expect so_far(tab) == "25 of 20 pages" and tab.texts(css(".advice")) == ["Done for today"]
  expect tab.is_checked("Read today")
  wait(24h)
  expect so_far(tab) == "0 of 20 pages"
  add_on_card(tab, "Read", "19")
  wait(24h)
  expect wall_row(tab, 1).ends_with(" x!?>>>>") and streaks_shown(tab) == ["0/1"]
  expect tab.name_of(css(".strip .short")) == "Read, Mar 2: Missed"
  tab.click("Check off Read for yesterday")
  expect streaks_shown(tab) == ["2/2"] and tab.count(css(".strip .short")) == 0
  expect tab.attribute("Read, Mar 2: Done", "data-tip")
    == "Tue, Mar 2 · Done · 20 of 20 pages · Every day · Streak of 2"
  tab.click("Undo")
  expect tab.attribute("Read, Mar 2: Missed", "data-tip")
    == "Tue, Mar 2 · Missed · 19 of 20 pages · Every day"
}

test "amounts are exact, a bad one changes nothing, and unchecking the card clears them" {
  tab = open_on(march(1), one_habit("Run", daily(0.8, "km")))
  add_on_card(tab, "Run", "0.7")
  add_on_card(tab, "Run", "0.1")
  expect so_far(tab) == "0.8 of 0.8 km" and tab.is_checked("Run today")
  bad_number = "Add a number above 0 and at most 1,000,000, with up to two decimal places."
  too_much = "A day’s amount can’t come to more than 1,000,000."
  for (typed, reason) in [
    ("-1", bad_number),
    ("1.234", bad_number),
    ("0", bad_number),
    ("1000000", too_much),
  ] {
    add_on_card(tab, "Run", typed)
    expect tab.is_visible(reason) and so_far(tab) == "0.8 of 0.8 km"
    expect tab.value("Amount to add to Run") == typed
    wait(10s)
    expect not tab.is_visible(reason)
  }

  tab.click("Run today")
  expect so_far(tab) == "0 of 0.8 km"
}

test "each entry is one Undo, and checking off the card raises the amount to the target" {
  tab = open_on(march(1), one_habit("Water", daily(8, "glasses")))
  tab.click("Add 1 to Water")
  tab.type("Amount to add to Water", "2")
  tab.press("enter")
  tab.click("Water today")
  for amount in [8, 3, 1] {
    expect so_far(tab) == "{amount} of 8 glasses"
    tab.click("Undo the last change")
  }

  expect so_far(tab) == "0 of 8 glasses" and tab.is_disabled("Undo the last change")
}

test "two tabs add to each other's amounts" {
  tabs = [open_on(march(1), one_habit("Water", daily(8, "glasses"))), open_tab("/")]
  for at in [0, 1, 1, 0] { tabs[at].click("Add 1 to Water") }
  for tab in tabs { expect so_far(tab) == "4 of 8 glasses" }
}

test "a tab that was frozen builds on what another has saved" {
  var tracker = one_habit("Read", daily(20, "pages"))
  tab = open_on(march(1), tracker)
  tracker.set_amount(1, march(1), 25, "pages", march(1))
  save_from_elsewhere(tab, tracker, is_heard: false)
  (control, amount) = each(("Add 1 to Read", 26), ("Read today", 25))
  tab.click(control)
  expect so_far(tab) == "{amount} of 20 pages"
}

test "pages aren't logged as minutes, if another tab changed the unit unnoticed" {
  var tracker = one_habit("Read", daily(20, "pages"))
  tab = open_on(march(1), tracker)
  tracker.set_schedule_from(1, daily(30, "minutes"), march(1), march(1))
  save_from_elsewhere(tab, tracker, is_heard: false)
  add_on_card(tab, "Read", "12")
  expect tab.is_visible("That day’s target has changed, so nothing was logged.")
  expect so_far(tab) == "0 of 30 minutes"
}

test "a paused card shows its amount, and takes no more" {
  var tracker = one_habit("Read", daily(20, "pages"))
  tracker.set_amount(1, march(1), 25, "pages", march(1))
  tracker.add_pause(Pause { reason: "Flu", first: march(1), last: march(1) })
  tab = open_on(march(1), tracker)
  expect so_far(tab) == "25 of 20 pages" and streaks_shown(tab) == ["0/0"]
  expect tab.count(css(".off :is(input, button)")) == 0
}
