// Choosing the day that weeks start on.
import json
import test_tabs { BrowserTab, css, open_blank_tab, open_tab, wait }
import ./fixtures {
  begin_editing, card, check_unheard, choose_file, choose_start, open_on, open_on_friday,
  saved_text, scores, streaks_shown, three_habits, wall_row,
}
import ./rules/schedules { Schedule }
import ./rules/sketches { march, one_habit }

with test_tabs

// Clears the example and chooses Sunday on March 1, and then waits for a day of March.
fn from_sunday_on(day: Int) -> BrowserTab {
  tab = open_tab("/")
  tab.click("Clear the example")
  choose_start(tab, "Sunday")
  wait(24h * (day - 1))
  tab
}

fn fill_in_quota(tab: BrowserTab, name: Str, quota: Int) {
  tab.click("New habit")
  tab.type("Name", name)
  tab.click("Times a week")
  tab.click("{quota} times a week")
}

fn add_quota(tab: BrowserTab, name: Str, quota: Int) {
  fill_in_quota(tab, name, quota)
  tab.click("Add habit")
}

fn chosen(tab: BrowserTab) -> Text { tab.value("Weeks start on") }

fn listed_days(tab: BrowserTab) -> Text {
  tab.texts(css("dialog label:has([type=checkbox])")).join(" ")
}

fn days_after_lines(tab: BrowserTab) -> List<Text> {
  List.filled_by(tab.count(css(".week-line")), at => {
    name = tab.name_of(css(".week:nth-child({at + 2}) .week-line + .tile"))
    name.replace("Stretch, ", "").replace(": Missed", "")
  })
}

test "weeks start on Monday until I choose, even in American English" {
  tab = open_blank_tab()
  tab.set_language("en-US")
  tab.visit("/")
  expect chosen(tab) == "monday"
  fill_in_quota(tab, "Swim", 3)
  expect tab.is_visible("On any days you like, from Monday to Sunday.")
  tab.click("On set days")
  expect listed_days(tab) == "Mon Tue Wed Thu Fri Sat Sun"
}

test "with Sunday chosen, the hint, the card and the help go by a week that ends on Saturday" {
  tab = from_sunday_on(1)
  fill_in_quota(tab, "Swim", 3)
  expect tab.is_visible("On any days you like, from Sunday to Saturday.")
  tab.click("Add habit")
  expect card(tab) == "3 needed with 6 days left. Can wait until Thursday"
  tab.click("Help")
  expect tab.has_text(css("dialog"), "Weeks run from Sunday to Saturday.")
}

fn swim_on_sunday_and_tuesday() -> BrowserTab {
  tab = from_sunday_on(7)
  add_quota(tab, "Swim", 3)
  tab.click("Swim today")
  wait(48h)
  tab.click("Swim today")
  tab
}

test "Sunday's swim counts toward the week that it begins, which runs out on Saturday" {
  set_time_limit(120s)
  tab = swim_on_sunday_and_tuesday()
  wait(72h)
  expect card(tab) == "1 needed with 2 days left. Can wait until tomorrow"
  wait(24h)
  expect tab.texts(css(".must strong")) == ["Swim"]
  wait(24h)
  expect tab.attribute("Swim, Mar 13: Missed", "data-tip")
    == "Sat, Mar 13 · Missed · 3 times a week · 1 needed with 1 day left"
  expect scores(tab) == ["2 of 3", "0 of 3"] and streaks_shown(tab) == ["0/2"]
  expect card(tab) == "3 needed with 7 days left. Can wait until Thursday"
}

test "a pause for Saturday and Sunday takes one off each of two weeks" {
  set_time_limit(120s)
  tab = swim_on_sunday_and_tuesday()
  wait(24h)
  tab.click("Plan a pause")
  tab.type("First day", "2027-03-13")
  tab.type("Last day", "2027-03-14")
  tab.click("Save pause")
  expect scores(tab) == ["2 of 2"] and card(tab) == "A pause covers the rest of this week’s quota"
  wait(24h * 5)
  expect streaks_shown(tab) == ["2/2"]
  expect card(tab) == "2 needed with 6 days left, allowing for a pause. Can wait until Friday"
}

test "a quota that begins on Friday has room for two" {
  set_time_limit(120s)
  tab = from_sunday_on(12)
  add_quota(tab, "Run", 5)
  expect tab.texts(css(".must .advice")) == ["2 needed with 2 days left"]
  expect scores(tab) == ["0 of 2"]
}

test "a habit on set days keeps them, and one Undo brings back Monday" {
  var tracker = one_habit("Call home", Schedule(:on_days([7])), done: [7])
  tab = open_on(march(10), tracker)
  choose_start(tab, "Sunday")
  expect card(tab) == "Next due Sunday" and streaks_shown(tab) == ["1/1"]
  begin_editing(tab, "Call home")
  expect listed_days(tab) == "Sun Mon Tue Wed Thu Fri Sat"
  expect tab.texts(css("dialog label:has([type=checkbox]:checked)")) == ["Sun"]
  tab.click("Cancel")
  tab.click(each("Undo", "Undo the last change"))
  expect chosen(tab) == "monday" and tab.is_disabled("Undo the last change")
  expect saved_text(tab) == json.encode(tracker)
}

test "the wall's weeks and the year's columns begin on Sunday, and a phone still ends today" {
  set_time_limit(120s)
  tab = from_sunday_on(1)
  tab.click("Start with Stretch")
  wait(24h * 30)
  tab.resize(1280, 800)
  expect tab.texts(css(".range")) == ["Mar 7 – Apr 3"]

  // The example had the first four ids.
  expect wall_row(tab, 5) == "!!!!!!! !!!!!!! !!!!!!! !!!?>>>"
  expect days_after_lines(tab) == ["Mar 14", "Mar 21", "Mar 28"]
  tab.click("Open Stretch")
  expect tab.attribute(css(".column:last-child > small + .tile"), "data-tip")
    == "Sun, Mar 28 · Missed · Every day"
  tab.click("Close")
  tab.resize(390, 800)
  expect tab.texts(css(".range")) == ["Mar 25 – Mar 31"] and wall_row(tab, 5) == "!!! !!!?"
  expect days_after_lines(tab) == ["Mar 28"]
}

test "the choice reaches a reload, other tabs and a backup, and an older backup has Monday" {
  early = open_tab("/")
  tab = from_sunday_on(1)
  add_quota(tab, "Swim", 3)
  tab.reload()
  tab.click("Download a backup")
  fresh = open_tab("/", browser: "fresh")
  choose_file(fresh, tab.downloads()[0].body)
  fresh.click("Restore")
  for other in [tab, early, open_tab("/"), fresh] {
    expect chosen(other) == "sunday"
    expect card(other) == "3 needed with 6 days left. Can wait until Thursday"
  }

  choose_file(
    fresh,
    `{"habits":[{"id":1,"label":{"name":"Swim"},"timeline":{"start":20878,"first":{"weekly":3}}}],`
      + `"pauses":[],"next_id":2}`,
  )

  fresh.click("Restore")
  expect chosen(fresh) == "monday"
  expect card(fresh) == "3 needed with 7 days left. Can wait until Friday"
}

test "the choice stays when the example is cleared, either way" {
  tab = open_tab("/")
  choose_start(tab, "Sunday")
  tab.click("Swim today")
  tab.click("Clear the example")
  tab.click(each("Keep mine", "Clear the whole example"))
  expect chosen(tab) == "sunday" and not tab.is_visible("Clear the example")
}

test "choosing keeps what another tab saved while this one was frozen" {
  tab = open_on_friday(three_habits())
  check_unheard(tab, 2, march(5))
  choose_start(tab, "Sunday")
  tab.reload()
  expect chosen(tab) == "sunday" and streaks_shown(tab) == ["4/6", "5/5", "1/1"]
}

test "choosing midweek recounts this week, and keeps earlier days, scores and streaks" {
  tab = open_on(march(10), one_habit("Swim", Schedule(:weekly(3)), done: [2, 4, 7, 9]))
  expect card(tab) == "2 needed with 5 days left. Can wait until Saturday"
  choose_start(tab, "Sunday")
  expect card(tab) == "1 needed with 4 days left. Can wait until Saturday"
  expect wall_row(tab, 1) == "_______ _______ _.x.x.. x.x.>>>" and streaks_shown(tab) == ["4/4"]
  expect scores(tab) == ["3 of 3 Monday to Sunday", "2 of 3"]
  choose_start(tab, "Monday")
  expect wall_row(tab, 1) == "_______ _______ .x.x..x .x.>>>>" and streaks_shown(tab) == ["4/4"]
  expect scores(tab) == ["3 of 3", "1 of 3"]
}

// Swim is 3 times a week from March 1, and Sunday is chosen on Wednesday the 17th.
fn choose_sunday_after_two_weeks() -> BrowserTab {
  tab = open_on(march(17), one_habit("Swim", Schedule(:weekly(3)), done: [2, 4, 7, 9, 11, 13]))
  choose_start(tab, "Sunday")
  tab
}

test "a finished week keeps its score and names its days, and clearing one of them updates it" {
  tab = choose_sunday_after_two_weeks()
  expect tab.texts(css(".range")) == ["Feb 21 – Mar 20"] and streaks_shown(tab) == ["6/6"]
  expect scores(tab) == ["3 of 3 Monday to Sunday", "3 of 3 Monday to Sunday", "0 of 3"]
  expect tab.count(css(".week:first-child .score")) == 0
  expect card(tab) == "3 needed with 4 days left. Can wait until tomorrow"
  tab.click("Swim, Mar 7: Done")
  expect scores(tab) == ["2 of 3 Monday to Sunday", "3 of 3 Monday to Sunday", "0 of 3"]
}

test "a finished week keeps its score when I change back too" {
  set_time_limit(120s)
  tab = choose_sunday_after_two_weeks()
  for _ in 18..=21 {
    wait(24h)
    tab.click("Swim today")
  }

  wait(72h)
  choose_start(tab, "Monday")
  expect scores(tab) == ["3 of 3", "3 of 3", "3 of 3 Sunday to Saturday", "0 of 3"]
  expect streaks_shown(tab) == ["10/10"]
}

test "a swim on the Sunday when I choose Sunday counts in both weeks, and so does clearing it" {
  tab = open_on(march(7), one_habit("Swim", Schedule(:weekly(3)), done: [2, 4, 7]))
  choose_start(tab, "Sunday")
  expect scores(tab) == ["3 of 3 Monday to Sunday", "1 of 3"]
  expect card(tab) == "Done for today, 2 more this week" and streaks_shown(tab) == ["3/3"]
  tab.click("Swim, Mar 7: Done")
  expect scores(tab) == ["2 of 3 Monday to Sunday", "0 of 3"] and streaks_shown(tab) == ["2/2"]
}

test "choosing Monday on a Sunday takes the place of the week that just ended, until it's undone" {
  var tracker = one_habit("Swim", Schedule(:weekly(2)), from: march(7), done: [7, 9])
  tracker.choose_week_start(:sunday, march(1))
  tab = open_on(march(14), tracker)
  expect scores(tab) == ["2 of 2", "0 of 2"]
  choose_start(tab, "Monday")
  expect scores(tab) == ["1 of 2"] and streaks_shown(tab) == ["2/2"]
  expect tab.texts(css(".must :is(strong, .advice)")) == ["Swim", "1 needed with 1 day left"]
  tab.click("Undo the last change")
  expect scores(tab) == ["2 of 2", "0 of 2"]
}

test "a quota's day that was judged in the old weeks says so" {
  var tracker = three_habits()
  tracker.uncheck(2, march(-4))
  tab = open_on_friday(tracker)
  choose_start(tab, "Sunday")
  expect tab.attribute("Swim, Feb 28: Missed", "data-tip")
    == "Sun, Feb 28 · Missed · 3 times a week, counted from Monday to Sunday · 1 needed with 1 day left"
  expect tab.attribute("Swim, Mar 5: Due", "data-tip")
    == "Fri, Mar 5 · Due · 3 times a week · 2 needed with 2 days left"
  expect tab.attribute("Stretch, Feb 28: Missed", "data-tip") == "Sun, Feb 28 · Missed · Every day"
}
