// What the page does when there's no room to save.
import test_tabs { BrowserTab, css, open_tab, role, wait }
import ../fixtures {
  add_on_card, begin_editing, check_unheard, cut_off, open_on, open_on_friday, restore,
  saved_tracker, so_far, store_from_elsewhere, streaks_shown, three_habits, wall_row,
  warns_of_unreadable,
}
import ../rules/schedules { Schedule }
import ../rules/sketches { daily, march, one_habit }

with test_tabs

fn this_week(tab: BrowserTab) -> Text { wall_row(tab, 1).replace("_______ ", "") }

// The page either warns that something is unsaved, or says that everything is saved.
fn warns_of_unsaved(tab: BrowserTab) -> Bool {
  is_shown = tab.count(role(:alert), showing: "couldn't be saved") > 0
  expect is_shown != tab.has_text(css("footer"), "Your habits are saved")
  is_shown
}

// These tabs hear of the check mark only when they wake.
fn check_while_hidden(tabs: [BrowserTab], day: Int) {
  for tab in tabs { tab.hide() }
  check_unheard(tabs[0], 1, march(day))
  for tab in tabs { tab.show() }
}

test "changes that there was no room to save are kept, and can be undone" {
  tab = open_on_friday(three_habits())
  tab.set_storage_full(true)
  tab.click("Stretch today")
  tab.click("Swim today")
  expect tab.has_text(role(:alert), "couldn't be saved")
  tab.hide()
  tab.show()
  tab.click("Undo the last change")
  tab.set_storage_full(false)
  tab.click("Call home today")
  tab.reload()
  expect streaks_shown(tab) == ["5/6", "4/4", "2/2"]
}

test "after a failed save, later check marks are saved, along with another tab's" {
  first = open_on(march(6), one_habit("Stretch", Schedule(:daily), done: [1]))
  second = open_tab("/")
  first.set_storage_full(true)
  first.click("Stretch, Mar 2: Missed")
  first.set_storage_full(false)
  second.click("Stretch, Mar 3: Missed")
  for day in [4, 5] { first.click("Stretch, Mar {day}: Missed") }
  first.reload()
  expect this_week(first) == "xxxxx?>"
}

test "a warning that can't be dismissed offers a backup, until there's room for the next change" {
  tab = open_on(march(6), one_habit("Stretch", Schedule(:daily), done: [1]))
  expect not warns_of_unsaved(tab)
  tab.set_storage_full(true)
  tab.click("Stretch, Mar 2: Missed")
  if tab.is_visible("Dismiss") { tab.click("Dismiss") }
  wait(1m)
  expect warns_of_unsaved(tab)
  tab.click(css("[role=alert] button"))
  expect tab.downloads()[0].text().contains("[{march(1)},{march(2)}]")
  tab.set_storage_full(false)
  tab.click("Stretch, Mar 4: Missed")
  expect not warns_of_unsaved(tab)
}

test "an unsaved change that can't be kept stops showing, and is reported until that's dismissed" {
  first = open_on(march(6), one_habit("Stretch", Schedule(:daily), done: [1]))
  first.set_storage_full(true)
  act_in(first, :check, 2)
  act_in(first, :rename, 0)
  first.set_storage_full(false)
  open_tab("/").click("Stretch, Mar 3: Missed")
  wait(10m)
  expect first.texts(css(".wall strong")) == ["Stretch"] and this_week(first) == "xxx!!?>"
  expect first.has_text(css("body"), "changes that this one had no room for are lost")
  expect warns_of_unsaved(first) and first.is_disabled("Undo the last change")
}

test "an unsaved amount gives way to another tab's for the same day, and then nothing is unsaved" {
  first = open_on(march(1), one_habit("Read", daily(20, "pages")))
  second = open_tab("/")
  first.set_storage_full(true)
  add_on_card(first, "Read", "5")
  expect so_far(first) == "5 of 20 pages" and warns_of_unsaved(first)
  first.set_storage_full(false)
  add_on_card(second, "Read", "8")
  expect so_far(first) == "8 of 20 pages" and not warns_of_unsaved(first)
  expect first.has_text(css("body"), "are lost")
  first.click("Add 1 to Read")
  expect so_far(second) == "9 of 20 pages"
}

test "an unsaved clearing outlasts another tab's save, and an unsaved pause doesn't" {
  first = open_on(march(6), one_habit("Stretch", Schedule(:daily), done: [1, 2]))
  second = open_tab("/")
  first.set_storage_full(true)
  first.click("Stretch, Mar 1: Done")
  first.click("Plan a pause")
  first.type("First day", "2027-03-03")
  first.type("Last day", "2027-03-04")
  first.click("Save pause")
  expect this_week(first) == "!x~~!?>"
  first.set_storage_full(false)
  second.click("Stretch, Mar 5: Missed")
  expect this_week(first) == "!x!!x?>" and first.count(css(".pauses :is(li, summary)")) == 0
  expect first.has_text(css("body"), "are lost") and warns_of_unsaved(first)
  first.click("Stretch today")
  expect not warns_of_unsaved(first)
  expect this_week(second) == "!x!!xx>" and streaks_shown(second) == ["2/2"]
}

test "an unsaved habit's form and check mark don't pass to one that another tab adds" {
  tab = open_on(march(5), Tracker())
  tab.set_storage_full(true)
  for target in ["Start with Swim", "Swim today"] { tab.click(target) }
  begin_editing(tab, "Swim")
  tab.set_storage_full(false)
  open_tab("/").click("Start with Stretch")
  expect tab.count(css("dialog")) == 0 and not tab.is_checked("Stretch today")
}

test "an unsaved check mark doesn't pass to a habit that another tab restores" {
  tab = open_on(march(5), one_habit("Swim", Schedule(:daily)))
  tab.set_storage_full(true)
  tab.click("Swim today")
  tab.set_storage_full(false)
  restore(open_tab("/"), one_habit("Piano", Schedule(:daily)))
  expect not tab.is_checked("Piano today") and tab.has_text(css("body"), "are lost")
}

test "a backup also has the changes that there was no room to save" {
  tab = open_on_friday(three_habits())
  if each(true, false) { store_from_elsewhere(tab, cut_off) }
  tab.set_storage_full(true)
  tab.click("New habit")
  tab.type("Name", "Floss")
  tab.click("Add habit")
  tab.click("Download a backup")
  expect tab.downloads()[0].text().contains("Floss")
}

test "a backup has both what's unsaved and what another tab has saved, and nothing is lost" {
  tab = open_on(march(6), one_habit("Stretch", Schedule(:daily), done: [1]))
  tab.set_storage_full(true)
  tab.click("Stretch, Mar 2: Missed")
  tab.set_storage_full(false)
  check_while_hidden([tab], 3)
  tab.click("Get a backup")
  expect tab.downloads()[0].text().contains("[{march(1)},{march(3)},{march(2)}]")
  expect not tab.has_text(css("body"), "are lost")
}

test "discarding unreadable habits keeps the changes that there was no room to save" {
  tab = open_tab("/")
  store_from_elsewhere(tab, cut_off)
  tab.set_storage_full(true)
  for target in ["Stretch today", "Discard them", "Discard"] { tab.click(target) }
  wait(1s)
  expect not warns_of_unreadable(tab) and tab.is_checked("Stretch today")
}

test "a change is saved once discarding unreadable habits has made room" {
  tab = open_tab("/")
  store_from_elsewhere(tab, cut_off)
  tab.set_storage_full(true)
  tab.click("Stretch today")
  for target in ["Discard them", "Discard"] { tab.click(target) }
  tab.set_storage_full(false)
  tab.click("Swim today")
  tab.reload()
  expect tab.is_checked("Stretch today") and tab.is_checked("Swim today")
}

test "unreadable habits that turn up while there's no room aren't saved over" {
  tab = open_on(march(6), one_habit("Stretch", Schedule(:daily), done: [1]))
  tab.set_storage_full(true)
  tab.click("Stretch, Mar 2: Missed")
  tab.set_storage_full(false)
  store_from_elsewhere(tab, cut_off, is_heard: each(true, false))
  tab.click("Stretch, Mar 3: Missed")
  tab.reload()
  tab.click("Download them")
  expect this_week(tab) == "xxx!!?>" and tab.downloads()[0].text() == cut_off
}

test "the warning is in sight on a phone, wherever the page has scrolled to" {
  set_time_limit(120s)
  tab = open_tab("/")
  tab.resize(390, 600)
  tab.set_storage_full(true)
  tab.click("Stretch today")
  box = tab.bounding_box(css(".unsaved"))
  expect box.y > 0.0 and box.y + box.height < 600.0
}

type Act = check | rename | undo | reload
type Step = fill | free | in_first(Act) | in_second(Act) | check_unheard

// Each has its own day, from the 3rd to the 7th.
type Steps = List<Step> where it.size <= 5

// Stretch's name, and its days that are done.
data Sight { name: Text, done: Set<Int> }

fn showing(tab: BrowserTab) -> Sight {
  days = List.filled_by(7, at => at + 1)
  Sight {
    name: tab.texts(css(".wall strong"))[0],
    done: Set.of(days.filter(day => tab.count(css("#day-1-{march(day)}.is-done")) == 1)),
  }
}

fn saved(tab: BrowserTab) -> Sight {
  habit = saved_tracker(tab).habits[0]
  Sight { name: habit.label.name, done: Set.of(habit.checks.keys().map(day => day - march(0))) }
}

fn act_in(tab: BrowserTab, act: Act, day: Int) {
  match act {
    :check => tab.click(css("#day-1-{march(day)}"))
    :rename => {
      begin_editing(tab, tab.texts(css(".wall strong"))[0])
      tab.type("Name", "{day}")
      tab.click("Save")
    }
    :undo => if tab.is_enabled("Undo the last change") { tab.click("Undo the last change") }
    :reload => tab.reload()
  }
}

test "whatever two tabs do as room comes and goes, each shows what's saved or warns that it doesn't" (
  later: Steps,
) {
  set_time_limit(120s)
  tabs = [open_on(march(7), one_habit("Stretch", Schedule(:daily), done: [1])), open_tab("/")]
  for tab in tabs { tab.resize(390, 800) }
  var is_full = false, were_showing = tabs.map(showing), was_saved = saved(tabs[0])
  for day, step in [Step.fill, :in_first(:check)] + later {
    match step {
      :fill | :free => {
        is_full = step == :fill
        for tab in tabs { tab.set_storage_full(is_full) }
      }
      :in_first(act) => act_in(tabs[0], act, day + 1)
      :in_second(act) => act_in(tabs[1], act, day + 1)
      :check_unheard => if not is_full { check_while_hidden(tabs, day + 1) }
    }

    (now_showing, now_saved) = (tabs.map(showing), saved(tabs[0]))
    for at, tab in tabs {
      expect warns_of_unsaved(tab) == (now_showing[at] != now_saved)
    }

    if step is not :in_first(:undo | :reload) | :in_second(:undo | :reload) {
      // No check mark goes, whether it was saved or only showing, and each tab shows the saved
      // ones.
      expect was_saved.done.all(it => now_saved.done.has(it))
      for at, sight in now_showing {
        expect (were_showing[at].done.keys() + now_saved.done.keys()).all(it => sight.done.has(it))
      }

      if not is_full and step is :in_first(_) { expect now_showing[0] == now_saved }
      if not is_full and step is :in_second(_) { expect now_showing[1] == now_saved }
    }

    were_showing = now_showing
    was_saved = now_saved
  }
}
