import test_tabs { css }
import ./fixtures { open_on_friday, streaks_shown, three_habits }

with test_tabs

test "the arrows move over the wall, and turn its pages" {
  tab = open_on_friday(three_habits())
  tab.resize(390, 800)
  tab_stop = css(`.tile[tabindex="0"]`)
  expect tab.name_of(tab_stop) == "Stretch, Mar 5: Due"
  tab.focus(tab_stop)
  for _ in 0..5 { tab.press("left") }
  tab.press("space")
  expect streaks_shown(tab)[0] == "11/11"
  for key in ["down", "down", "down", "up", "right"] { tab.press(key) }
  expect tab.is_focused("Swim, Mar 1: Rest day") and tab.is_focused(tab_stop)
}

test "shortcuts undo, redo and turn the wall's pages" {
  tab = open_on_friday(three_habits())
  tab.click("Stretch today")
  tab.press("ctrl+z")
  expect not tab.is_checked("Stretch today")
  tab.press("ctrl+shift+z")
  expect tab.is_checked("Stretch today")
  for (key, range) in [("[", "Jan 11 – Feb 7"), ("t", "Feb 8 – Mar 7"), ("]", "Mar 8 – Apr 4")] {
    tab.press(key)
    expect tab.texts(css(".range")) == [range]
  }
}

test "shortcuts open the dialogs, and don't work inside one" {
  tab = open_on_friday(three_habits())
  for (key, title) in [("n", "Add a habit"), ("p", "Plan a pause"), ("?", "How streaks work")] {
    tab.press(key)
    tab.press("n")
    expect tab.texts(css("dialog h2")) == [title]
    tab.press("escape")
  }
}
