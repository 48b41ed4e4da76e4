import test_tabs { BrowserTab, css }
import ../fixtures { march, mark_at, open_on_friday, three_habits }
import ../rules/habits { Label }
import ../rules/schedules { Schedule }

with test_tabs

fn year_column(tab: BrowserTab, week: Int) -> Text {
  List
    .filled_by(7, day => mark_at(tab, ".year > :nth-child({week}) > :nth-child({day + 2})"))
    .join("")
}

test "a habit's record has its figures, its year and each of its schedules" {
  var tracker = three_habits()
  tracker.reschedule(1, Schedule(:on_days([1, 2, 3, 4, 5])), march(1), march(1))
  tracker.reschedule(1, Schedule(:weekly(2)), march(8), march(5))
  tab = open_on_friday(tracker)
  tab.click("Open Stretch")
  expect tab.texts(css("dialog hgroup p")) == ["Weekdays"]
  expect tab.texts(css("dialog dd")) == ["4", "6", "10", "90%"]
  expect [51, 52, 53].map(week => year_column(tab, week)) == ["_______", "xxxxxx!", "xxxx?>>"]
  expect tab.texts(css(".year > :nth-child(49) > small")) == ["Feb"]
  expect tab.count(css(".year .in-streak")) == 11

  cells = tab.texts(css("dialog td"))
  expect cells[..6] == ["Every day", "Feb 22, 2027", "Feb 28, 2027", "6", "1", "85%"]
  expect cells[6..12] == ["Weekdays", "Mar 1, 2027", "Mar 7, 2027", "4", "0", "100%"]
  expect cells[12..] == ["Twice a week", "Mar 8, 2027", "–", "0", "0", "–"]
}

test "a habit with no days yet has a record too" {
  var tracker = three_habits()
  tracker.add_habit(Label { name: "Read" }, Schedule(:daily), march(9))
  tab = open_on_friday(tracker)
  tab.click("Open Read")
  expect tab.texts(css("dialog dd")) == ["0", "0", "0", "–"]
}
