// The example in README.md's "Getting started".
import test_tabs { BrowserTab, css, open_blank_tab, wait }
import ./fixtures { streaks_shown, wall_row }
import ./rules/days { date_of }
import ./rules/sketches { march }

with test_tabs

// The days are each weekday, and then New Year's Day and the day after a leap day.
test "the README's example runs as shown on any date, on a phone too" {
  set_time_limit(120s)
  today = march(each(1, 2, 3, 4, 5, 6, 7, 307, 367))
  tab = open_blank_tab()
  tab.resize(each(1280, 390), 800)
  wait(24h * (today - march(1)))
  tab.visit("/")

  for target in ["Clear the example", "Add your first habit"] { tab.click(target) }
  tab.type("Name", "Stretch")
  tab.type("First day", "{date_of(today - 2)}")
  tab.click("Add habit")
  expect tab.is_visible("1 thing must happen today.") and days_so_far(tab) == "!!?"

  tab.click(css("#day-{id}-{today - 2}"))
  expect days_so_far(tab) == "x!?" and streaks_shown(tab) == ["0/1"]

  tab.click("Plan a pause")
  for field in ["First day", "Last day"] { tab.type(field, "{date_of(today - 1)}") }
  tab.click("Save pause")
  expect days_so_far(tab) == "x~?" and streaks_shown(tab) == ["1/1"]

  tab.click(css(".must strong"))
  expect tab.is_visible("That’s today taken care of.") and streaks_shown(tab) == ["2/2"]
}

// The example had the first four ids.
const id = 5

fn days_so_far(tab: BrowserTab) -> Text {
  wall_row(tab, id).replace(" ", "").replace("_", "").replace(">", "")
}
