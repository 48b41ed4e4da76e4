// What the page does when there's no room to save.
import json
import test_tabs { BrowserTab, css, open_tab, role, wait }
import ./fixtures { begin_editing, march, open_on, wall_row }
import ./rules/habits { Label }
import ./rules/schedules { Schedule }
import ./rules/tracker { Tracker }

with test_tabs

// Stretch is daily from March 1, and is checked off on that day.
fn stretching() -> Tracker {
  var tracker = Tracker()
  tracker.add_habit(Label { name: "Stretch" }, Schedule(:daily), march(1))
  tracker.check(1, march(1), march(1))
  tracker
}

fn this_week(tab: BrowserTab) -> Text { wall_row(tab, 1).replace("_______ ", "") }

// The page either warns that something is unsaved, or says that everything is saved.
fn is_warning(tab: BrowserTab) -> Bool {
  is_shown = tab.count(role(:alert), showing: "couldn't be saved") > 0
  expect is_shown != tab.has_text(css("footer"), "Your habits are saved")
  is_shown
}

test "after a failed save, later check marks are saved, along with another tab's" {
  first = open_on(march(6), stretching())
  second = open_tab("/")
  first.set_storage_full(true)
  first.click("Stretch, Mar 2: Missed")
  first.set_storage_full(false)
  second.click("Stretch, Mar 3: Missed")
  for day in [4, 5] { first.click("Stretch, Mar {day}: Missed") }
  first.reload()
  expect this_week(first) == "xxxxx?>"
}

test "a warning that can't be dismissed offers a backup, until there's room for the next change" {
  tab = open_on(march(6), stretching())
  expect not is_warning(tab)
  tab.set_storage_full(true)
  tab.click("Stretch, Mar 2: Missed")
  if tab.is_visible("Dismiss") { tab.click("Dismiss") }
  wait(1m)
  expect is_warning(tab)
  tab.click(css("[role=alert] button"))
  expect tab.downloads()[0].text().contains("[{march(1)},{march(2)}]")
  tab.set_storage_full(false)
  tab.click("Stretch, Mar 4: Missed")
  expect not is_warning(tab)
}

type Act = check | rename | undo | reload
type Step = fill | free | in_first(Act) | in_second(Act) | check_unheard
type Steps = List<Step> where it.size <= 10

// Stretch's name, and its days that are done.
data Sight { name: Text, done: Set<Int> }

fn showing(tab: BrowserTab) -> Sight {
  name = tab.texts(css(".wall strong"))[0]
  days = List.filled_by(12, at => at + 1)
  Sight { name, done: Set.of(days.filter(day => tab.is_visible("{name}, Mar {day}: Done"))) }
}

fn saved_tracker(tab: BrowserTab) -> Tracker {
  json.decode<Tracker>(tab.stored(:unsent, "habits") else panic("nothing is saved"))
}

fn saved(tab: BrowserTab) -> Sight {
  habit = saved_tracker(tab).habits[0]
  Sight { name: habit.label.name, done: Set.of(habit.checks.keys().map(day => day - march(0))) }
}

fn act_in(tab: BrowserTab, act: Act, day: Int) {
  name = showing(tab).name
  match act {
    :check => tab.click("{name}, Mar {day}: Missed")
    :rename => {
      begin_editing(tab, name)
      tab.type("Name", "{day}")
      tab.click("Save")
    }
    :undo => if tab.is_enabled("Undo the last change") { tab.click("Undo the last change") }
    :reload => tab.reload()
  }
}

// A third tab checks off a day, and these two hear of it only when they wake.
fn check_unheard(tabs: [BrowserTab], day: Int) {
  var tracker = saved_tracker(tabs[0])
  tracker.check(1, march(day), march(day))
  for tab in tabs { tab.hide() }
  tabs[0].store(:unsent, "habits", json.encode(tracker), is_heard: false)
  for tab in tabs { tab.show() }
}

fn expect_nothing_lost(steps: [Step]) {
  tabs = [open_on(march(14), stretching()), open_tab("/")]
  var is_full = false
  for at, step in steps {
    (were_showing, was_saved) = (tabs.map(showing), saved(tabs[0]))
    match step {
      :fill | :free => {
        is_full = step == :fill
        for tab in tabs { tab.set_storage_full(is_full) }
      }
      :in_first(act) => act_in(tabs[0], act, at + 2)
      :in_second(act) => act_in(tabs[1], act, at + 2)
      :check_unheard => if not is_full { check_unheard(tabs, at + 2) }
    }

    now_saved = saved(tabs[0])
    for tab in tabs { expect is_warning(tab) == (showing(tab) != now_saved) }
    if step is :in_first(:undo | :reload) | :in_second(:undo | :reload) { continue }

    // No check mark goes, whether it was saved or only showing, and every tab shows the saved ones.
    expect was_saved.done.all(day => now_saved.done.has(day))
    for number, tab in tabs {
      done = showing(tab).done
      expect (were_showing[number].done.keys() + now_saved.done.keys()).all(day => done.has(day))
    }

    if not is_full and step is :in_first(_) { expect not is_warning(tabs[0]) }
    if not is_full and step is :in_second(_) { expect not is_warning(tabs[1]) }
  }
}

test "whatever two tabs do as room comes and goes, each shows what's saved or warns that it doesn't" (
  later: Steps,
) {
  set_time_limit(120s)
  expect_nothing_lost([Step.fill, :in_first(:check)] + later)
}
