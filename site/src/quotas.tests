// The figures that a week is planned by, as a weekly habit's card and the wall show them.
import test_tabs { BrowserTab, css, role, wait }
import ./fixtures { begin_editing, card, fill_in_target, open_on, streaks_shown, wall_row }
import ./rules/days { Day }
import ./rules/pauses { Pause }
import ./rules/schedules { Schedule }
import ./rules/sketches { march, one_habit }
import ./rules/tracker { Tracker }

with test_tabs

fn met(tab: BrowserTab) -> List<Text> { tab.texts(css(".score.met")) }

fn unmet(tab: BrowserTab) -> List<Text> { tab.texts(css(".score:not(.met)")) }

test "a quota that begins on Sunday is met by one check mark, for good" {
  tab = open_on(march(7), Tracker())
  tab.click("New habit")
  tab.type("Name", "Swim")
  tab.click("Times a week")
  tab.click("Add habit")
  expect tab.texts(css(".must .advice")) == ["1 needed with 1 day left"]
  tab.click("Swim today")
  expect card(tab) == "Done for the week" and met(tab) == ["1 of 1"]
  wait(24h)
  expect met(tab) == ["1 of 1"] and unmet(tab) == ["0 of 3"]
}

test "a quota that begins on Saturday is met by two check marks" {
  tab = open_on(march(6), one_habit("Swim", Schedule(:weekly(3)), from: march(6)))
  expect card(tab) == "2 needed with 2 days left"
  tab.click("Swim today")
  expect card(tab) == "Done for today, 1 more this week"
  wait(24h)
  tab.click("Swim today")
  expect card(tab) == "Done for the week" and met(tab) == ["2 of 2"]
  expect streaks_shown(tab) == ["2/2"]
}

test "missing a day after a quota has begun doesn't lower the goal" {
  tab = open_on(march(7), one_habit("Swim", Schedule(:weekly(3)), from: march(6)))
  expect tab.attribute("Swim, Mar 6: Missed", "data-tip")
    == "Sat, Mar 6 · Missed · 3 times a week · 2 needed with 2 days left"
  expect card(tab) == "2 needed with 1 day left. Today still counts"
  tab.click("Swim today")
  expect card(tab) == "Done for today" and unmet(tab) == ["1 of 2"]
}

test "a quota that's raised late counts the earlier check marks, even one that's filled in" {
  tab = open_on(march(6), one_habit("Swim", Schedule(:weekly(1)), done: [1]))
  begin_editing(tab, "Swim")
  tab.click(role(:radio, "5 times a week"))
  tab.click("Save")
  expect card(tab) == "2 needed with 2 days left" and unmet(tab) == ["1 of 3"]
  tab.click("Swim, Mar 2: Rest day")
  expect card(tab) == "2 needed with 2 days left" and unmet(tab) == ["2 of 4"]
}

test "a quota that begins midweek is asked for in full if there's room" {
  tab = open_on(march(3), one_habit("Swim", Schedule(:weekly(3)), from: march(3)))
  expect card(tab) == "3 needed with 5 days left. Can wait until Friday"
  expect unmet(tab) == ["0 of 3"]
}

test "a paused day is no room for a quota that begins late" {
  var tracker = one_habit("Swim", Schedule(:weekly(3)), from: march(6))
  tracker.add_pause(Pause { reason: "Away", first: march(7), last: march(7) })
  tab = open_on(march(6), tracker)
  expect card(tab) == "1 needed with 1 day left, allowing for a pause"
  tab.click("Swim today")
  expect card(tab) == "A pause covers the rest of this week’s quota" and met(tab) == ["1 of 1"]
}

test "a quota that's planned for late in the week doesn't lower today's goal" {
  var tracker = one_habit("Swim", Schedule(:weekly(3)))
  tracker.set_schedule_from(1, Schedule(:weekly(5)), march(7), march(1))
  tab = open_on(march(2), tracker)
  expect card(tab) == "3 needed with 6 days left. Can wait until Friday"
  expect unmet(tab) == ["0 of 3"]
}

test "a card asks for no more check marks than there are days after today" {
  tab = open_on(march(6), one_habit("Swim", Schedule(:weekly(3))))
  tab.click("Swim today")
  expect card(tab) == "Done for today, 1 more this week" and unmet(tab) == ["1 of 3"]
  wait(24h)
  expect card(tab) == "2 needed with 1 day left. Today still counts"
  tab.click("Swim today")
  expect card(tab) == "Done for today" and unmet(tab) == ["2 of 3"]
  expect wall_row(tab, 1) == "_______ _______ _______ ....!xx"
}

test "a card asks for no more if the rest of the week is paused" {
  var tracker = one_habit("Swim", Schedule(:weekly(3)))
  tracker.add_pause(Pause { reason: "Away", first: march(7), last: march(7) })
  tab = open_on(march(6), tracker)
  tab.click("Swim today")
  expect card(tab) == "Done for today" and unmet(tab) == ["1 of 2"]
}

test "the week isn't done if a planned schedule will make one of its days urgent" {
  var tracker = one_habit("Swim", Schedule(:weekly(1)))
  tracker.set_schedule_from(1, Schedule(:daily), march(3), march(1))
  tab = open_on(march(1), tracker)
  tab.click("Swim today")
  expect card(tab) == "Next due Wednesday" and met(tab) == ["1 of 1"]
  wait(24h)
  expect card(tab) == "Next due tomorrow"
}

test "a schedule that's planned for next week leaves this one done" {
  var tracker = one_habit("Swim", Schedule(:weekly(1)))
  tracker.set_schedule_from(1, Schedule(:daily), march(8), march(1))
  tab = open_on(march(1), tracker)
  tab.click("Swim today")
  expect card(tab) == "Done for the week"
  wait(24h)
  expect card(tab) == "Done for the week"
}

test "a pause doesn't cover the rest if a higher quota is planned for this week" {
  var tracker = one_habit("Swim", Schedule(:weekly(2)))
  tracker.add_pause(Pause { reason: "Away", first: march(2), last: march(2) })
  tracker.set_schedule_from(1, Schedule(:weekly(3)), march(4), march(1))
  tab = open_on(march(1), tracker)
  tab.click("Swim today")
  expect card(tab) == "Next due Sunday"
}

fn add_swim_after_a_pause(last_paused: Day, today: Day) -> BrowserTab {
  var tracker = one_habit("Swim", Schedule(:weekly(3)), from: today)
  tracker.add_pause(Pause { reason: "Away", first: march(1), last: last_paused })
  open_on(today, tracker)
}

test "a card doesn't credit a pause that made no difference to the goal" {
  tab = add_swim_after_a_pause(march(1), march(7))
  expect card(tab) == "1 needed with 1 day left"
  expect tab.attribute("Swim, Mar 7: Due", "data-tip")
    == "Sun, Mar 7 · Due · 3 times a week · 1 needed with 1 day left"
  tab.click("Swim today")
  expect card(tab) == "Done for the week" and met(tab) == ["1 of 1"]
}

test "a pause covers the rest only until the goal with no pauses is met" {
  tab = add_swim_after_a_pause(march(2), march(6))
  expect card(tab) == "1 needed with 2 days left, allowing for a pause. Can wait until tomorrow"
  tab.click("Swim today")
  expect card(tab) == "A pause covers the rest of this week’s quota"
  wait(24h)
  tab.click("Swim today")
  expect card(tab) == "Done for the week"
}

test "a pause before a habit's first day can cover its whole quota" {
  var tracker = one_habit("Stretch", Schedule(:daily))
  tracker.add_pause(Pause { reason: "Away", first: march(1), last: march(3) })
  tab = open_on(march(5), tracker)
  tab.click("New habit")
  tab.type("Name", "Swim")
  tab.click("Times a week")
  tab.click("Add habit")
  expect tab.texts(css(".can-wait :is(strong, .advice)"))
    == ["Swim", "A pause covers the rest of this week’s quota"]
  expect met(tab) == ["none needed"] and wall_row(tab, 2) == "_______ _______ _______ ____.>>"
  tab.click("Swim today")
  expect met(tab) == ["1 done, none needed"] and streaks_shown(tab)[1] == "1/1"
}

test "a new target late in the week doesn't lower the goal" {
  tab = open_on(march(6), one_habit("Swim", Schedule(:weekly(3))))
  begin_editing(tab, "Swim")
  fill_in_target(tab, "40", "laps")
  tab.click("Save")
  expect card(tab) == "3 needed with 2 days left. Today still counts" and unmet(tab) == ["0 of 3"]
}
