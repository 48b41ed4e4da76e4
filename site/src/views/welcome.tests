import test_tabs { css, open_blank_tab, open_tab, wait }
import ../fixtures { streaks_shown }

with test_tabs

test "on any weekday, the example has one miss to fill in, and that mends a streak" {
  tab = open_blank_tab()
  wait(24h * each(0..7))
  tab.visit("/")
  expect tab.texts(css("#habit-1 .current")) == ["4"]
  tab.click(css("button.is-missed"))
  expect tab.texts(css("#habit-1 .current"))[0].to_int() is some(streak) and streak >= 30
}

test "the example stays gone once it's cleared" {
  tab = open_tab("/")
  expect streaks_shown(tab).size == 4
  tab.click("Clear the example")
  tab.reload()
  expect tab.is_visible("What would you like to keep up?")
  expect not tab.is_visible("Clear the example")
}

test "an empty page offers habits to start with" {
  tab = open_tab("/")
  tab.click("Clear the example")
  tab.click("Start with Swim")
  expect tab.texts(css(".advice")) == ["3 needed with 7 days left. Can wait until Friday"]
  expect tab.is_visible("No pauses are coming up.")
}
