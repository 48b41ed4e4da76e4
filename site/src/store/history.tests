import test_tabs { BrowserTab, css, open_tab, wait }
import ../fixtures { begin_editing, check_unheard, open_on_friday, streaks_shown, three_habits }
import ../rules/sketches { march }

with test_tabs

fn delete_swim(tab: BrowserTab) {
  begin_editing(tab, "Swim")
  tab.click("Delete")
  tab.click("Delete habit")
}

test "a deleted habit can be brought back, and deleted again" {
  tab = open_on_friday(three_habits())
  delete_swim(tab)
  expect streaks_shown(tab) == ["4/6", "1/1"]
  tab.click("Undo")
  expect streaks_shown(tab) == ["4/6", "4/4", "1/1"] and tab.is_disabled("Undo the last change")
  tab.click("Redo")
  tab.reload()
  expect streaks_shown(tab) == ["4/6", "1/1"]
}

test "declining to delete a habit goes back to its form" {
  tab = open_on_friday(three_habits())
  begin_editing(tab, "Swim")
  tab.click("Delete")
  tab.press("escape")
  expect tab.value("Name") == "Swim"
  tab.click("Cancel")
  expect streaks_shown(tab).size == 3
}

test "the offer to undo a deletion goes once something else has changed" {
  tab = open_on_friday(three_habits())
  delete_swim(tab)
  expect tab.is_visible("“Swim” is deleted.")
  tab.click("Stretch today")
  wait(1s)
  expect not tab.is_visible("“Swim” is deleted.")
}

test "Undo never erases another tab's work" {
  first = open_on_friday(three_habits())
  first.click("Stretch today")
  expect first.is_enabled("Undo the last change")
  open_tab("/").click("Swim today")
  expect first.is_disabled("Undo the last change")
}

test "Undo and Redo don't erase what another tab saved while this one was frozen" {
  tab = open_on_friday(three_habits())
  tab.click("Stretch today")
  tab.click("Call home today")
  tab.click("Undo the last change")
  check_unheard(tab, 2, march(5))
  tab.click(each("Undo the last change", "Redo"))
  tab.reload()
  expect streaks_shown(tab) == ["5/6", "5/5", "1/1"]
}

test "a tab that was frozen catches up with the others when it's shown" {
  tab = open_on_friday(three_habits())
  tab.hide()
  check_unheard(tab, 2, march(5))
  tab.show()
  expect tab.is_checked("Swim today")
}

test "yesterday's change of schedule can't be undone" {
  tab = open_on_friday(three_habits())
  begin_editing(tab, "Stretch")
  tab.click("Times a week")
  tab.click("Save")
  expect tab.is_enabled("Undo the last change")
  wait(16h)
  expect tab.is_disabled("Undo the last change")
}

test "a form closes if another tab deletes its habit, and stays closed if that's undone" {
  first = open_on_friday(three_habits())
  begin_editing(first, "Swim")
  second = open_tab("/")
  delete_swim(second)
  expect first.count(css("dialog")) == 0
  second.click("Undo")
  expect first.count(css("dialog")) == 0
}

test "Undo goes back 50 changes" {
  set_time_limit(120s)
  tab = open_on_friday(three_habits())
  tab.click("Swim today")
  for _ in 0..50 { tab.click("Stretch today") }
  for _ in 0..50 { tab.click("Undo the last change") }
  expect tab.is_disabled("Undo the last change")
  expect tab.is_checked("Swim today") and not tab.is_checked("Stretch today")
}

test "saving a form as it was leaves nothing to undo" {
  tab = open_on_friday(three_habits())
  begin_editing(tab, "Swim")
  tab.click("Save")
  expect tab.is_disabled("Undo the last change")
}

test "the offer to undo a deletion goes once it's undone, or another tab saves" {
  tab = open_on_friday(three_habits())
  delete_swim(tab)
  expect tab.is_visible("“Swim” is deleted.")
  if each(true, false) {
    tab.click("Undo the last change")
  } else {
    open_tab("/").click("Stretch today")
  }

  wait(1s)
  expect not tab.is_visible("“Swim” is deleted.")
}
