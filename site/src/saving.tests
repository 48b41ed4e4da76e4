// What the page does when there's no room to save.
import test_tabs { BrowserTab, css, open_tab, role, wait }
import ./fixtures { march, open_on, wall_row }
import ./rules/habits { Label }
import ./rules/schedules { Schedule }
import ./rules/tracker { Tracker }

with test_tabs

// Stretch is daily from March 1, and is checked off on that day.
fn stretching() -> Tracker {
  var tracker = Tracker()
  tracker.add_habit(Label { name: "Stretch" }, Schedule(:daily), march(1))
  tracker.check(1, march(1), march(1))
  tracker
}

fn this_week(tab: BrowserTab) -> Text { wall_row(tab, 1).replace("_______ ", "") }

// The page either warns that something is unsaved, or says that everything is saved.
fn is_warning(tab: BrowserTab) -> Bool {
  is_shown = tab.count(role(:alert), showing: "n’t saved") > 0
  expect is_shown != tab.has_text(css("footer"), "Your habits are saved")
  is_shown
}

test "after a failed save, later check marks are saved, along with another tab's" {
  first = open_on(march(6), stretching())
  second = open_tab("/")
  first.set_storage_full(true)
  first.click("Stretch, Mar 2: Missed")
  first.set_storage_full(false)
  second.click("Stretch, Mar 3: Missed")
  for day in [4, 5] { first.click("Stretch, Mar {day}: Missed") }
  first.reload()
  expect this_week(first) == "xxxxx?>"
}

test "a warning that can't be dismissed offers a backup, until there's room for the next change" {
  tab = open_on(march(6), stretching())
  expect not is_warning(tab)
  tab.set_storage_full(true)
  tab.click("Stretch, Mar 2: Missed")
  if tab.is_visible("Dismiss") { tab.click("Dismiss") }
  wait(1m)
  expect is_warning(tab)
  tab.click(css("[role=alert] button"))
  expect tab.downloads()[0].text().contains("[{march(1)},{march(2)}]")
  tab.set_storage_full(false)
  tab.click("Stretch, Mar 4: Missed")
  expect not is_warning(tab)
}
