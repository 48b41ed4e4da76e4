// A form, a question or a button that's left open in one tab, while another deletes its habit or
// puts a different one in its place.
import test_tabs { BrowserTab, css, open_tab, role }
import ../fixtures {
  begin_editing, choose_file, cut_off, open_on, restore, save_from_elsewhere, saved_text,
  saved_tracker, store_from_elsewhere, streaks_shown,
}
import ../rules/example { example_tracker }
import ../rules/habits { Label }
import ../rules/pauses { Pause }
import ../rules/schedules { Schedule }
import ../rules/sketches { daily, march, one_habit }
import ../rules/tracker { Tracker }

with test_tabs

fn click_if_there(tab: BrowserTab, targets: [Text]) {
  for target in targets {
    if tab.is_visible(target) { tab.click(target) }
  }
}

// A tab in another browser stands in for one that this tab doesn't hear, since it's frozen. A
// test passes on what it has saved.
fn open_in_other_browser(tracker: Tracker) -> BrowserTab {
  other = open_tab("/", browser: "other")
  save_from_elsewhere(other, tracker)
  other
}

test "a form or a question about Swim leaves Piano alone, once a backup has put it in Swim's place" {
  piano = one_habit("Piano", Schedule(:daily), done: [1, 2])
  tab = open_on(march(3), one_habit("Swim", Schedule(:daily)))
  begin_editing(tab, "Swim")
  is_deleting = each(false, true)
  if is_deleting { tab.click("Delete") }
  restore(open_tab("/"), piano)
  click_if_there(
    tab,
    if is_deleting { ["Delete habit"] } else { ["On set days", "Saturday", "Save"] },
  )
  expect tab.texts(css(".must :is(strong, small, .advice)")) == ["Piano", "Every day", "Due today"]
  expect streaks_shown(tab) == ["2/2"]
}

test "a form for a habit whose adding was undone doesn't rename the next one" {
  tab = open_on(march(3), Tracker())
  other = open_in_other_browser(Tracker())
  other.click("Start with Swim")
  save_from_elsewhere(tab, saved_tracker(other))
  begin_editing(tab, "Swim")
  tab.type("Name", "Pool")
  other.click("Undo the last change")
  other.click("Start with Stretch")
  save_from_elsewhere(tab, saved_tracker(other), is_heard: false)
  tab.click("Save")
  expect tab.texts(css(".wall strong")) == ["Stretch"]
  expect tab.count(css("dialog")) == 0 and tab.has_text(css("body"), "nothing was changed")
}

// Stretch has id 1 and Swim has 2, which has a target and a pause. Today is March 5.
fn stretch_and(name: Str) -> Tracker {
  var tracker = one_habit("Stretch", Schedule(:daily), done: [2])
  tracker.add_habit(Label { name }, daily(20, "laps"), march(3))
  tracker.add_pause(Pause { reason: "Sprain", first: march(3), last: march(3), scope: :only([2]) })
  tracker
}

// Each is a way to act on a habit, with the clicks that lead up to it and the one that ends it.
table Way        | leading_up: List<Text>           | last: Str {
  form           | ["Open Swim", "Edit", "teal"]    | "Save"
  deleting       | ["Open Swim", "Edit", "Delete"]  | "Delete habit"
  amount         | ["Swim, Mar 4: Missed"]          | "Set to 20 laps"
  earlier_amount | ["Swim, Mar 1: Not started", "Set to 20 laps"] | "Start earlier"
  earlier_check  | ["Stretch, Feb 28: Not started"] | "Start earlier"
  pause_of_all   | ["Plan a pause"]                 | "Save pause"
  pause_form     | ["1 past pause", "Edit Sprain", "Every habit"] | "Save pause"
  pause_removal  | ["1 past pause", "Edit Sprain"]  | "Remove"
  card           | []                               | "Swim today"
  adding_on_card | []                               | "Add 1 to Swim"
  yesterday      | []                               | "Check off Swim for yesterday"
  checking       | []                               | "Stretch, Mar 3: Missed"
  clearing       | []                               | "Stretch, Mar 2: Done"
}

type Meanwhile = nothing_is_replaced | heard_restore | unheard_restore

test "each way of acting on a habit works if it's still there, and changes nothing if it's been replaced" {
  set_time_limit(120s)
  way = Way.all[each(0..Way.all.size)]
  meanwhile = Meanwhile.all[each(0..Meanwhile.all.size)]

  // Once the tab has heard, a button that's on the page is the new habit's own.
  if meanwhile == :heard_restore and way.leading_up.is_empty() { return }
  tab = open_on(march(5), stretch_and("Swim"))
  for target in way.leading_up { tab.click(target) }
  other = open_in_other_browser(stretch_and("Swim"))
  if meanwhile == :nothing_is_replaced {
    other.click("Stretch today")
  } else {
    restore(other, stretch_and("Piano"))
  }

  save_from_elsewhere(tab, saved_tracker(other), is_heard: meanwhile == :heard_restore)
  click_if_there(tab, [way.last])
  is_unchanged = saved_text(tab) == saved_text(other)
  expect is_unchanged == (meanwhile != :nothing_is_replaced)
}

fn pick_for_pause(tab: BrowserTab, name: Str) {
  tab.type("Habits to pause", name)
  tab.click(role(:option, name))
}

test "a new pause is refused if one of its habits has gone, and not if another has" {
  set_time_limit(120s)
  (is_for_swim, is_heard) = (each(true, false), each(true, false))
  tab = open_on(march(5), one_habit("Stretch", Schedule(:daily)))
  other = open_in_other_browser(one_habit("Stretch", Schedule(:daily)))
  for target in ["Plan a pause", "Only some"] { tab.click(target) }
  add_by_form(other, "Swim")
  save_from_elsewhere(tab, saved_tracker(other))
  pick_for_pause(tab, "Stretch")
  if is_for_swim { pick_for_pause(tab, "Swim") }
  other.click("Undo the last change")
  add_by_form(other, "Piano")
  save_from_elsewhere(tab, saved_tracker(other), is_heard: is_heard)
  tab.click("Save pause")
  expect tab.texts(css(".off strong")) == if is_for_swim { [] } else { ["Stretch"] }
  expect tab.has_text(css("body"), "nothing was changed") == is_for_swim
}

fn add_by_form(tab: BrowserTab, name: Str) {
  tab.click("New habit")
  tab.type("Name", name)
  tab.click("Add habit")
}

test "a pause of every habit is refused if one of them has gone, and covers one that's been added" {
  var tracker = one_habit("Stretch", Schedule(:daily))
  tracker.add_habit(Label { name: "Swim" }, Schedule(:weekly(3)), march(1))
  tab = open_on(march(5), tracker)
  tab.click("Plan a pause")
  other = open_tab("/")
  is_deleted = each(true, false)
  if is_deleted {
    begin_editing(other, "Swim")
    for target in ["Delete", "Delete habit"] { other.click(target) }
  } else {
    add_by_form(other, "Run")
  }

  tab.click("Save pause")
  expect tab.count(css("dialog")) == 0
  expect tab.has_text(css("body"), "nothing was changed") == is_deleted
  expect tab.count(css(".pauses li")) == Int(not is_deleted)
  expect tab.texts(css(".off strong")) == if is_deleted { [] } else { ["Stretch", "Swim", "Run"] }
}

test "a restore closes a form even if the backup has its habit, and undoing that doesn't reopen it" {
  tab = open_on(march(1), one_habit("Swim", Schedule(:weekly(3)), done: [1]))
  tab.click("Download a backup")
  begin_editing(tab, "Swim")
  tab.type("Name", "Pool")
  other = open_tab("/")
  choose_file(other, tab.downloads()[0].body)
  for target in ["Restore", "Undo"] {
    other.click(target)
    expect tab.count(css("dialog")) == 0
    expect tab.texts(css(".wall strong")) == ["Swim"] and streaks_shown(tab) == ["1/1"]
  }
}

test "the question about clearing the example leaves a restored one alone" {
  set_time_limit(120s)
  var example = example_tracker(march(5))
  example.check(1, march(5), march(5))
  tab = open_on(march(5), example)
  tab.click("Clear the example")
  other = open_in_other_browser(example)
  restore(other, example)
  save_from_elsewhere(tab, saved_tracker(other), is_heard: each(true, false))
  click_if_there(tab, [each("Keep mine", "Clear the whole example")])
  expect saved_text(tab) == saved_text(other)
  expect tab.count(css("dialog")) == 0
}

test "an amount that was typed on Swim's card isn't left on Piano's" {
  tab = open_on(march(5), stretch_and("Swim"))
  tab.type("Amount to add to Swim", "12")
  restore(open_tab("/"), stretch_and("Piano"))
  expect tab.value("Amount to add to Piano") == ""
}

test "a form closes if the example takes the place of habits that can't be read" {
  tab = open_on(march(5), one_habit("Swim", Schedule(:daily)))
  begin_editing(tab, "Swim")
  store_from_elsewhere(tab, cut_off)
  other = open_tab("/")
  for target in ["Discard them", "Discard"] { other.click(target) }
  expect tab.is_visible("Clear the example") and tab.count(css("dialog")) == 0
}
