import test_tabs { BrowserTab, css, open_tab, role }
import ../fixtures { begin_editing, open_on_friday, streaks_shown, three_habits, wall_row }
import ../rules/pauses { Pause }
import ../rules/sketches { daily, march }

with test_tabs

fn fill_in(tab: BrowserTab, first: Str, last: Str) {
  tab.click("Plan a pause")
  tab.type("First day", first)
  tab.type("Last day", last)
}

test "pausing a missed day mends the streak without adding to it, until the pause is removed" {
  tab = open_on_friday(three_habits())
  fill_in(tab, "2027-02-28", "2027-02-28")
  tab.click("Only some")
  tab.type("Habits to pause", "str")
  tab.click(role(:option, "Stretch"))
  tab.click("Save pause")
  expect streaks_shown(tab) == ["10/10", "4/4", "1/1"]
  expect tab.is_visible("No pauses are coming up.")

  tab.click("1 past pause")
  expect tab.texts(css(".pauses small")) == ["Feb 28 · 1 day · Stretch"]
  tab.click("Edit Vacation")
  tab.click("Remove")
  expect streaks_shown(tab) == ["4/6", "4/4", "1/1"]
}

test "the form warns of check marks that the pause would cover" {
  tab = open_on_friday(three_habits())
  fill_in(tab, "2027-03-02", "2027-03-03")
  expect tab.texts(css(".effect")) == [
    "2 days will neither extend nor break a streak. 3 check marks will be kept, but not counted.",
  ]
}

test "resuming early keeps the days that were paused" {
  tab = open_on_friday(three_habits())
  fill_in(tab, "2027-03-04", "2027-03-10")
  tab.click("Save pause")
  expect tab.texts(css(".pauses small")) == ["Mar 4 – Mar 10 · 7 days · Every habit"]
  expect tab.count(css(".off li")) == 3
  tab.click("Resume today")
  expect wall_row(tab, 1) == "_______ _______ xxxxxx! xxx~?>>"
}

test "resuming on a pause's first day removes it, and says so" {
  tab = open_on_friday(three_habits())
  fill_in(tab, "2027-03-05", "2027-03-10")
  tab.click("Save pause")
  tab.click("Resume today")
  expect tab.is_visible("“Vacation” is removed.") and tab.count(css(".pauses li")) == 0
}

test "editing a pause replaces it" {
  tab = open_on_friday(three_habits())
  fill_in(tab, "2027-03-06", "2027-03-07")
  tab.type("Reason", "Wedding")
  tab.click("Save pause")
  tab.click("Edit Wedding")
  tab.type("First day", "2027-03-07")
  tab.click("Save pause")
  expect wall_row(tab, 1) == "_______ _______ xxxxxx! xxxx?>~"
  expect tab.texts(css(".pauses strong")) == ["Wedding"] and not tab.is_visible("Resume today")
}

test "each mistake is explained" {
  tab = open_on_friday(three_habits())
  fill_in(tab, "2027-03-08", "")
  tab.click("Only some")
  tab.click("Save pause")
  expect tab.is_visible("Choose both dates, from 1970 to 2999.")
  tab.type("Last day", "2027-03-07")
  tab.click("Save pause")
  expect tab.is_visible("The last day can’t be before the first.")
  tab.type("Last day", "2027-03-09")
  tab.click("Save pause")
  expect tab.is_visible("Choose at least one habit to pause.")
}

test "overlapping pauses are both under way, and a habit is off until the later one ends" {
  tab = open_on_friday(three_habits())
  for last in ["2027-03-05", "2027-03-09"] {
    fill_in(tab, "2027-03-05", last)
    tab.click("Save pause")
  }

  expect tab.count("Resume today") == 2
  expect tab.texts(css(".off .advice"))[0] == "Vacation, through Tuesday"
}

fn open_with_a_sprain() -> BrowserTab {
  var tracker = three_habits()
  tracker.add_pause(Pause { reason: "Sprain", first: march(3), last: march(9), scope: :only([2]) })
  open_on_friday(tracker)
}

test "a pause that's given a new reason keeps its days and its habits" {
  tab = open_with_a_sprain()
  tab.click("Edit Sprain")
  tab.type("Reason", "Ankle")
  tab.click("Save pause")
  expect tab.texts(css(".pauses strong")) == ["Ankle"]
  expect tab.texts(css(".pauses small")) == ["Mar 3 – Mar 9 · 7 days · Swim"]
}

test "a pause can't be saved for a habit that another tab has deleted" {
  first = open_with_a_sprain()
  first.click("Edit Sprain")
  second = open_tab("/")
  begin_editing(second, "Swim")
  second.click("Delete")
  second.click("Delete habit")
  first.click("Save pause")
  expect first.is_visible("Choose at least one habit to pause.")
}

test "coming pauses are listed soonest first, and past ones latest first" {
  var tracker = three_habits()
  for day in [12, 1, 8, 3, 20, 2] {
    tracker.add_pause(Pause { reason: "{day}", first: march(day), last: march(day) })
  }

  tab = open_on_friday(tracker)
  tab.click("3 past pauses")
  expect tab.texts(css(".pauses strong")) == ["8", "12", "20", "3", "2", "1"]
}

test "a pause that another tab has ended isn't brought back, or said to be removed" {
  first = open_with_a_sprain()
  first.click("Edit Sprain")
  first.type("Reason", "Ankle")
  open_tab("/").click("Resume today")
  first.click(each("Save pause", "Remove"))
  expect wall_row(first, 2) == "_______ _______ x.x..x. .x~~.>>"
  expect first.is_visible("That pause has since been changed or removed.")
  expect first.value("Reason") == "Ankle"
}

test "the form warns of amounts that the pause would cover too, even short ones" {
  var tracker = three_habits()
  tracker.set_schedule_from(2, daily(40, "laps"), march(4), march(4))
  for day in [4, 5] { tracker.add_amount(2, march(day), 25, "laps", march(5)) }
  tab = open_on_friday(tracker)
  tab.click("Plan a pause")
  for field in ["First day", "Last day"] { tab.type(field, "2027-03-04") }
  expect tab.has_text(
    css(".effect"),
    "streak. 1 check mark and 1 amount will be kept, but not counted.",
  )
}
