import test_tabs { css, open_blank_tab, open_tab, wait }
import ../fixtures { open_on_friday, three_habits }
import ../rules/habits { Label }
import ../rules/pauses { Pause }
import ../rules/schedules { Schedule }
import ../rules/sketches { march }

with test_tabs

test "the morning's list says what must happen, what can wait, and why" {
  tab = open_on_friday(three_habits())
  expect tab.is_visible("Friday, March 5, 2027")
  expect tab.texts(css("h1")) == ["1 thing must happen today."]
  expect tab.texts(css(".must strong")) == ["Stretch"]
  expect tab.texts(css(".can-wait strong")) == ["Swim", "Call home"]
  expect tab.texts(css(".item small")) == ["Every day", "3 times a week", "Sundays"]
  expect tab.texts(css(".item .streak b")) == ["4", "4", "1"]
  expect tab.texts(css(".advice"))
    == ["Due today", "2 needed with 3 days left. Can wait until tomorrow", "Next due Sunday"]
}

test "a check mark extends the streak, outlasts a reload and can be taken back" {
  tab = open_on_friday(three_habits())
  tab.click("Stretch today")
  tab.click("Swim today")
  tab.reload()
  expect tab.texts(css("h1")) == ["That’s today taken care of."]
  expect tab.texts(css(".item .streak b")) == ["5", "5", "1"]
  expect tab.texts(css(".advice"))[..2] == ["Done for today", "Done for today, 1 more this week"]
  tab.click("Stretch today")
  expect tab.texts(css(".item .streak b")) == ["4", "5", "1"]
}

test "a weekly habit turns urgent at the midnight when its days run out" {
  tab = open_on_friday(three_habits())
  wait(14h + 59m)
  expect tab.texts(css(".must strong")) == ["Stretch"]
  wait(61s)
  expect tab.texts(css(".must .advice")) == ["Due today", "2 needed with 2 days left"]
  wait(24h)
  expect tab.texts(css(".must .advice"))
    == ["Due today", "2 needed with 1 day left. Today still counts", "Due today"]
  expect tab.is_visible("Nothing is waiting.")
}

test "the day changes at midnight, even if the page was opened partway through a minute" {
  tab = open_on_friday(three_habits())
  wait(14h + 59m + 40s)
  tab.reload()
  wait(21s)
  expect tab.is_visible("Saturday, March 6, 2027")
}

test "today is the date where the person is, and not in UTC" {
  open_on_friday(three_habits()).close()
  tab = open_blank_tab()
  tab.set_time_zone("Pacific/Honolulu")
  tab.visit("/")
  expect tab.is_visible("Thursday, March 4, 2027") and tab.is_checked("Stretch today")
}

test "a habit that's paused or hasn't started asks for nothing" {
  var tracker = three_habits()
  tracker.add_habit(Label { name: "Read" }, Schedule(:daily), march(15))
  tracker.add_pause(Pause {
    reason: "Sore back",
    first: march(5),
    last: march(8),
    scope: :only([1]),
  })

  tracker.add_pause(Pause {
    reason: "Pool shut",
    first: march(6),
    last: march(6),
    scope: :only([2]),
  })

  tab = open_on_friday(tracker)
  expect tab.texts(css("h1")) == ["Nothing has to happen today."]
  expect tab.texts(css(".off .advice")) == ["Sore back, through Monday", "Starts Mar 15"]
  expect tab.count(css(".off input")) == 0
  expect tab.is_visible("1 needed with 2 days left, allowing for a pause. Can wait until Sunday")
}

test "a quota can be met by check marks, or with the help of a pause" {
  var tracker = three_habits()
  tracker.check(2, march(3), march(5))
  tracker.add_pause(Pause { reason: "Wedding", first: march(6), last: march(6) })
  tab = open_on_friday(tracker)
  expect tab.is_visible("A pause covers the rest of this week’s quota")
  tab.click("Swim today")
  expect tab.is_visible("Done for the week")
}

test "two tabs keep each other's check marks" {
  first = open_on_friday(three_habits())
  second = open_tab("/")
  first.click("Stretch today")
  second.click("Swim today")
  for tab in [first, second] { expect tab.texts(css(".item .streak b")) == ["5", "5", "1"] }
}

test "the morning after a miss offers to fill it in" {
  tab = open_on_friday(three_habits())
  expect tab.count(css(".forgotten")) == 0
  wait(24h)
  expect tab.texts(css(".forgotten button")) == ["Stretch"]
  tab.click("Check off Stretch for yesterday")
  expect tab.is_visible("“Stretch” is checked off for yesterday.")
  expect tab.texts(css(".item .streak b")) == ["5", "4", "1"]
  expect not tab.is_checked("Stretch today") and tab.count(css(".forgotten")) == 0
}

test "a card shows today's schedule and not tomorrow's, and no streak once it's broken" {
  var tracker = three_habits()
  tracker.set_schedule_from(1, Schedule(:weekly(2)), march(6), march(5))
  tracker.uncheck(1, march(4))
  tracker.uncheck(2, march(2))
  tab = open_on_friday(tracker)
  expect tab.texts(css("h1")) == ["2 things must happen today."]
  expect tab.texts(css(".must small")) == ["Every day", "3 times a week"]
  expect tab.texts(css(".must .streak b")) == ["3"]
}

test "a day that's a week away is given by its date, since its name is today's" {
  var tracker = three_habits()
  for day in [11, 12] {
    tracker.add_habit(Label { name: "Read" }, Schedule(:daily), march(day))
  }

  expect open_on_friday(tracker).texts(css(".off .advice")) == ["Starts Thursday", "Starts Mar 12"]
}

test "the page says that a streak counts check marks" {
  tab = open_on_friday(three_habits())
  expect tab.texts(css(".item .counted")) == ["check marks", "check marks", "check mark"]
  expect tab.is_visible("Streak, which counts check marks")
  tab.click("Open Swim")
  expect tab.is_visible("A streak counts check marks, and not days or weeks.")
}
