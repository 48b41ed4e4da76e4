// What's open in one tab, while another puts a different habit in its habit's place.
import json
import test_tabs { BrowserTab, css, open_tab }
import ./fixtures { begin_editing, choose_file, march, open_on, streaks_shown }
import ./rules/habits { Label }
import ./rules/schedules { Schedule }
import ./rules/tracker { Tracker }

with test_tabs

fn only(name: Str) -> Tracker {
  var tracker = Tracker()
  tracker.add_habit(Label { name }, Schedule(:daily), march(1))
  tracker
}

fn restore(tab: BrowserTab, backup: Tracker) {
  choose_file(tab, json.encode(backup).bytes)
  tab.click("Restore")
}

fn click_if_there(tab: BrowserTab, targets: [Text]) {
  for target in targets {
    if tab.is_visible(target) { tab.click(target) }
  }
}

// A tab in another browser stands in for one that this tab doesn't hear, since it's frozen.
fn open_elsewhere(tracker: Tracker) -> BrowserTab {
  other = open_tab("/", browser: "other")
  other.store(:unsent, "habits", json.encode(tracker))
  other
}

fn pass_on(other: BrowserTab, tab: BrowserTab, is_heard: Bool = true) {
  tab.store(:unsent, "habits", other.stored(:unsent, "habits"), is_heard: is_heard)
}

test "a form or a question about Swim leaves Piano alone, once a backup has put it in Swim's place" {
  var piano = only("Piano")
  for day in [1, 2] { piano.check(1, march(day), march(3)) }
  tab = open_on(march(3), only("Swim"))
  begin_editing(tab, "Swim")
  is_deleting = each(false, true)
  if is_deleting { tab.click("Delete") }
  restore(open_tab("/"), piano)
  click_if_there(
    tab,
    if is_deleting { ["Delete habit"] } else { ["On set days", "Saturday", "Save"] },
  )
  expect tab.texts(css(".must :is(strong, small, .advice)")) == ["Piano", "Every day", "Due today"]
  expect streaks_shown(tab) == ["2/2"]
}

test "a form for a habit whose adding was undone doesn't rename the next one" {
  tab = open_on(march(3), Tracker())
  other = open_elsewhere(Tracker())
  other.click("Start with Swim")
  pass_on(other, tab)
  begin_editing(tab, "Swim")
  tab.type("Name", "Pool")
  other.click("Undo the last change")
  other.click("Start with Stretch")
  pass_on(other, tab, is_heard: false)
  tab.click("Save")
  expect tab.texts(css(".wall strong")) == ["Stretch"]
  expect tab.count(css("dialog")) == 0 and tab.has_text(css("body"), "nothing was changed")
}
