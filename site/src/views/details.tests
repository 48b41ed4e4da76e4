import test_tabs { BrowserTab, css, wait }
import ../fixtures {
  add_on_card, begin_editing, mark_at, open_on, open_on_friday, scores, set_on_wall, so_far,
  streaks_shown, three_habits, wall_row,
}
import ../rules/habits { Label }
import ../rules/schedules { Change, Schedule }
import ../rules/sketches { daily, march, one_habit }

with test_tabs

fn year_column(tab: BrowserTab, week: Int) -> Text {
  List
    .filled_by(7, day => mark_at(tab, ".year > :nth-child({week}) > :nth-child({day + 2})"))
    .join("")
}

test "a habit's record has its figures, its year and each of its schedules" {
  var tracker = three_habits()
  tracker.set_schedule_from(1, Schedule(:on_days([1, 2, 3, 4, 5])), march(1), march(1))
  tracker.set_schedule_from(1, Schedule(:weekly(2)), march(8), march(5))
  tab = open_on_friday(tracker)
  tab.click("Open Stretch")
  expect tab.texts(css("dialog hgroup p")) == ["Weekdays"]
  expect tab.texts(css("dialog dd")) == ["4", "6", "10", "90%"]
  expect [51, 52, 53].map(week => year_column(tab, week)) == ["_______", "xxxxxx!", "xxxx?>>"]
  expect tab.texts(css(".year > :nth-child(49) > small")) == ["Feb"]
  expect tab.count(css(".year .in-streak")) == 11

  cells = tab.texts(css("dialog td"))
  expect cells[..6] == ["Every day", "Feb 22, 2027", "Feb 28, 2027", "6", "1", "85%"]
  expect cells[6..12] == ["Weekdays", "Mar 1, 2027", "Mar 7, 2027", "4", "0", "100%"]
  expect cells[12..] == ["Twice a week", "Mar 8, 2027", "–", "0", "0", "–"]
}

test "a habit with no days yet has a record too" {
  var tracker = three_habits()
  tracker.add_habit(Label { name: "Read" }, Schedule(:daily), march(9))
  tab = open_on_friday(tracker)
  tab.click("Open Read")
  expect tab.texts(css("dialog dd")) == ["0", "0", "0", "–"]
}

test "a raised target judges today's amount, and each target has its own row and total" {
  set_time_limit(120s)
  tab = open_on(march(1), one_habit("Read", daily(10, "pages")))
  for amount in ["10", "12", "9"] {
    add_on_card(tab, "Read", amount)
    wait(24h)
  }

  add_on_card(tab, "Read", "15")
  begin_editing(tab, "Read")
  tab.type("Target", "20")
  tab.click("Save")
  expect wall_row(tab, 1).ends_with(" xx!?>>>") and so_far(tab) == "15 of 20 pages"
  expect tab.attribute("Read, Mar 3: Missed", "data-tip")
    == "Wed, Mar 3 · Missed · 9 of 10 pages · Every day"
  set_on_wall(tab, "Read, Mar 3: Missed", "10")
  expect wall_row(tab, 1).ends_with(" xxx?>>>") and streaks_shown(tab) == ["3/3"]
  tab.click("Open Read")
  expect tab.count(css(".year .short")) == 1 and mark_at(tab, ".year .short") == "?"
  cells = tab.texts(css("dialog td"))
  expect cells[..7]
    == ["10 pages · Every day", "Mar 1, 2027", "Mar 3, 2027", "3", "0", "100%", "32 pages"]
  expect cells[7..] == ["20 pages · Every day", "Mar 4, 2027", "–", "0", "0", "–", "15 pages"]
}

fn totals(tab: BrowserTab, name: Str) -> List<Text> {
  tab.click("Open {name}")
  found = tab.texts(css("dialog td:last-child"))
  tab.click("Close")
  found
}

test "a large amount is one check mark, and a total has short days but not paused ones" {
  set_time_limit(120s)
  var tracker = one_habit("Swim", Schedule { ..daily(40, "laps"), rhythm: :weekly(3) })
  tracker.add_amount(1, march(1), 120, "laps", march(1))
  tracker.add_amount(1, march(3), 25, "laps", march(3))
  tab = open_on(march(6), tracker)
  expect wall_row(tab, 1).ends_with(" x....?>") and scores(tab) == ["1 of 3"]
  expect tab.texts(css(".must .advice")) == ["2 needed with 2 days left"]
  expect totals(tab, "Swim") == ["145 laps"]

  tab.click("Plan a pause")
  for field in ["First day", "Last day"] { tab.type(field, "2027-03-03") }
  tab.click("Save pause")
  expect scores(tab) == ["1 of 2"] and totals(tab, "Swim") == ["120 laps"]
  expect tab.texts(css(".advice"))
    == ["1 needed with 2 days left, allowing for a pause. Can wait until tomorrow"]
  expect tab.attribute("Swim, Mar 3: Paused", "data-tip")
    == "Wed, Mar 3 · Paused · 25 of 40 laps · Vacation, so this amount isn’t counted"

  tab.click("1 past pause")
  tab.click("Edit Vacation")
  tab.click("Remove")
  expect totals(tab, "Swim") == ["145 laps"]
}

test "a schedule with no target has no total, and an amount after today isn't in one yet" {
  var tracker = three_habits()
  tracker.replace_plans(1, Change { from: march(5), schedule: daily(10, "minutes") }, march(5))
  for day in [5, 6] {
    tracker.add_amount(1, march(day), 2.5, "minutes", march(day))
  }

  expect totals(open_on_friday(tracker), "Stretch") == ["–", "2.5 minutes"]
}
