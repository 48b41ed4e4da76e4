import test_tabs { BrowserTab, css, open_blank_tab, open_tab, role, wait }
import ../fixtures {
  add_on_card, begin_editing, choose_file, fill_in_target, open_on, set_on_wall, so_far,
  streaks_shown, wall_row,
}
import ../rules/schedules { Schedule }
import ../rules/sketches { daily, march, one_habit }
import ../rules/tracker { Tracker }

with test_tabs

fn explanation(tab: BrowserTab) -> Text? { tab.texts(css("#day-explanation")).first() }

test "a target begins after the last check mark, and the days before it still toggle at once" {
  tab = open_on(march(2), one_habit("Stretch", Schedule(:daily), done: [1, 2]))
  begin_editing(tab, "Stretch")
  fill_in_target(tab, "10", "minutes")
  tab.click("Save")
  expect tab.has_text(role(:alert), "March 3")
  tab.type("Schedule applies from", "2027-03-03")
  tab.click("Save")
  wait(24h)
  add_on_card(tab, "Stretch", "5")
  wait(24h)
  expect wall_row(tab, 1).ends_with(" xx!?>>>") and streaks_shown(tab) == ["0/2"]
  tab.click("Stretch, Mar 2: Done")
  expect wall_row(tab, 1).ends_with(" x!!?>>>") and explanation(tab) is none
}

test "an amount before the start asks to start earlier, and outlasts a reload and a backup" {
  set_time_limit(120s)
  tab = open_on(march(3), Tracker())
  tab.click("New habit")
  tab.type("Name", "Water")
  fill_in_target(tab, "8", "glasses")
  tab.click("Add habit")
  tab.click("Water, Mar 4: Still to come")
  expect tab.is_visible("A day takes no amount before it comes.")
    and tab.count(css("dialog form")) == 0
  tab.click("Close")

  set_on_wall(tab, "Water, Mar 1: Not started", "3")
  expect tab.has_text(css("dialog.confirm"), "by its first schedule, “8 glasses · Every day”")
  tab.click("Cancel")
  expect wall_row(tab, 1).ends_with(" __?>>>>")
  tab.click("Save")
  tab.click("Start earlier")
  expect wall_row(tab, 1).ends_with(" !!?>>>>")
  tab.click("Water, Mar 1: Missed")
  expect explanation(tab) == "Mon, Mar 1 · Missed · 3 of 8 glasses · Every day"
  tab.click("Set to 8 glasses")

  tab.click("Download a backup")
  phone = open_tab("/", browser: "phone")
  choose_file(phone, tab.downloads()[0].body)
  phone.click("Restore")
  tab.reload()
  for it in [tab, phone] {
    expect wall_row(it, 1).ends_with(" x!?>>>>")
    expect it.attribute("Water, Mar 1: Done", "data-tip")
      == "Mon, Mar 1 · Done · 8 of 8 glasses · Every day · Streak of 1"
  }
}

test "starting earlier with an amount is one Undo, and 0 doesn't move the start" {
  tab = open_on(march(1), one_habit("Read", daily(20, "pages")))
  set_on_wall(tab, "Read, Feb 27: Not started", "0")
  expect tab.count(css("dialog")) == 0 and tab.is_disabled("Undo the last change")
  set_on_wall(tab, "Read, Feb 27: Not started", "3")
  tab.click("Start earlier")
  tab.click("Undo the last change")
  expect wall_row(tab, 1).ends_with(" _______ ?>>>>>>") and tab.is_disabled("Undo the last change")
}

test "an amount is set and cleared by keyboard, and the focus goes back to its day" {
  tab = open_on(march(2), one_habit("Read", daily(20, "pages")))
  tab.focus("Read, Mar 2: Due")
  tab.press("left")
  for (typed, tile) in [("21", "Read, Mar 1: Done"), ("0", "Read, Mar 1: Missed")] {
    tab.press("space")
    expect tab.is_focused("Set the day’s amount")
    tab.type("Set the day’s amount", typed)
    tab.press("enter")
    expect tab.is_focused(tile)
  }

  tab.press("enter")
  expect explanation(tab) == "Mon, Mar 1 · Missed · 0 of 20 pages · Every day"
}

test "a bad amount is refused with a reason, and the day keeps what it had" {
  tab = open_on(march(1), one_habit("Read", daily(20, "pages")))
  set_on_wall(tab, "Read, Mar 1: Due", "12")
  for typed in ["", "-1", "1.234", "1000000.01"] {
    set_on_wall(tab, "Read, Mar 1: Due", typed)
    expect tab.has_text(role(:alert), "An amount is a number from 0 to 1,000,000")
    tab.press("escape")
    expect so_far(tab) == "12 of 20 pages"
  }
}

test "an amount that's dated after today, as after a flight west, can only be cleared" {
  var tracker = one_habit("Read", daily(20, "pages"))
  tracker.set_amount(1, march(2), 5, "pages", march(2))
  tab = open_on(march(1), tracker)
  set_on_wall(tab, "Read, Mar 2: Still to come", "6")
  expect tab.is_visible("A day takes no amount before it comes.")
  expect explanation(tab) == "Tue, Mar 2 · Still to come · 5 of 20 pages · Every day"
  tab.type("Set the day’s amount", "0")
  tab.click("Save")
  expect tab.attribute("Read, Mar 2: Still to come", "data-tip")
    == "Tue, Mar 2 · Still to come · 0 of 20 pages · Every day"
}

test "on a phone, a day can be read by touch, and stays as it was" {
  set_time_limit(120s)
  tab = open_blank_tab()
  tab.add_touch_screen()
  tab.resize(390, 800)
  tab.visit("/")
  tab.tap("Just explain")
  tab.tap("Stretch, Feb 24: Missed")
  expect explanation(tab) == "Wed, Feb 24 · Missed · Every day"
  tab.tap("Close")
  expect wall_row(tab, 1) == "x!xxxx ?" and tab.is_disabled("Undo the last change")

  tab.tap("Open Stretch")
  tab.tap(css(".year > :nth-child(52) > .is-missed"))
  expect tab.texts(css(".explanation")) == ["Wed, Feb 24 · Missed · Every day"]
  tab.tap("Close")

  tab.tap("Just explain")
  tab.tap("Stretch, Feb 24: Missed")
  expect wall_row(tab, 1) == "xxxxxx ?"
}

test "just explaining a day under a target asks for no amount" {
  tab = open_on(march(2), one_habit("Read", daily(20, "pages")))
  tab.click("Just explain")
  tab.click("Read, Mar 1: Missed")
  expect explanation(tab) == "Mon, Mar 1 · Missed · 0 of 20 pages · Every day"
  expect tab.count(css("dialog form")) == 0
}
