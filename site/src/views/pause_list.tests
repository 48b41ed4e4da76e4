import test_tabs { BrowserTab, css, role }
import ../fixtures { open_on_friday, streaks_shown, three_habits, wall_row }

with test_tabs

fn fill_in(tab: BrowserTab, first: Str, last: Str) {
  tab.click("Plan a pause")
  tab.type("First day", first)
  tab.type("Last day", last)
}

test "pausing a missed day mends the streak without adding to it, until the pause is removed" {
  tab = open_on_friday(three_habits())
  fill_in(tab, "2027-02-28", "2027-02-28")
  tab.click("Only some")
  tab.type("Habits to pause", "str")
  tab.click(role(:option, "Stretch"))
  tab.click("Save pause")
  expect streaks_shown(tab) == ["10/10", "4/4", "1/1"]
  expect tab.is_visible("No pauses are coming up.")

  tab.click("1 past pause")
  expect tab.texts(css(".pauses small")) == ["Feb 28 · 1 day · Stretch"]
  tab.click("Edit Vacation")
  tab.click("Remove")
  expect streaks_shown(tab) == ["4/6", "4/4", "1/1"]
}

test "the form warns of check marks that the pause would cover" {
  tab = open_on_friday(three_habits())
  fill_in(tab, "2027-03-02", "2027-03-03")
  expect tab.texts(css(".effect")) == [
    "2 days will neither extend nor break a streak. 3 check marks will be kept, but not counted.",
  ]
}

test "resuming early keeps the days that were paused" {
  tab = open_on_friday(three_habits())
  fill_in(tab, "2027-03-04", "2027-03-10")
  tab.click("Save pause")
  expect tab.texts(css(".pauses small")) == ["Mar 4 – Mar 10 · 7 days · Every habit"]
  expect tab.count(css(".off li")) == 3
  tab.click("Resume today")
  expect wall_row(tab, 1) == "_______ _______ xxxxxx! xxx~?>>"
}

test "resuming on a pause's first day removes it, and says so" {
  tab = open_on_friday(three_habits())
  fill_in(tab, "2027-03-05", "2027-03-10")
  tab.click("Save pause")
  tab.click("Resume today")
  expect tab.is_visible("“Vacation” is removed.") and tab.count(css(".pauses li")) == 0
}

test "editing a pause replaces it" {
  tab = open_on_friday(three_habits())
  fill_in(tab, "2027-03-06", "2027-03-07")
  tab.type("Reason", "Wedding")
  tab.click("Save pause")
  tab.click("Edit Wedding")
  tab.type("First day", "2027-03-07")
  tab.click("Save pause")
  expect wall_row(tab, 1) == "_______ _______ xxxxxx! xxxx?>~"
  expect tab.texts(css(".pauses strong")) == ["Wedding"] and not tab.is_visible("Resume today")
}

test "each mistake is explained" {
  tab = open_on_friday(three_habits())
  fill_in(tab, "2027-03-08", "")
  tab.click("Only some")
  tab.click("Save pause")
  expect tab.is_visible("Choose both dates, from 1970 to 2999.")
  tab.type("Last day", "2027-03-07")
  tab.click("Save pause")
  expect tab.is_visible("The last day can’t be before the first.")
  tab.type("Last day", "2027-03-09")
  tab.click("Save pause")
  expect tab.is_visible("Choose at least one habit to pause.")
}

test "overlapping pauses are both under way, and a habit is off until the later one ends" {
  tab = open_on_friday(three_habits())
  for last in ["2027-03-05", "2027-03-09"] {
    fill_in(tab, "2027-03-05", last)
    tab.click("Save pause")
  }

  expect tab.count("Resume today") == 2
  expect tab.texts(css(".off .advice"))[0] == "Vacation, through Tuesday"
}
