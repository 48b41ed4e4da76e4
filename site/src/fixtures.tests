// What the page tests share. A test's clock starts at 9:00 UTC on Monday, March 1, 2027.
import json
import test_tabs { BrowserTab, css, open_blank_tab, wait }
import ./rules/days { Day }
import ./rules/habits { Label }
import ./rules/judging { Verdict }
import ./rules/schedules { Schedule }
import ./rules/sketches { march, mark }
import ./rules/tracker { Tracker }

// Three habits that began on Monday, February 22, as they stand on the morning of Friday, March 5.
//
//                       MTWTFSS MTWT
//     Stretch, daily    xxxxxx. xxxx
//     Swim, 3 a week    x.x..x. .x..
//     Call home, Sun    ......x ....
pub fn three_habits() -> Tracker {
  var tracker = Tracker()
  stretch = tracker.add_habit(Label { name: "Stretch" }, Schedule(:daily), march(-6))
  swim = tracker.add_habit(Label { name: "Swim", color: :blue }, Schedule(:weekly(3)), march(-6))
  call =
    tracker.add_habit(Label { name: "Call home", color: :pink }, Schedule(:on_days([7])), march(-6))
  for day in [-6, -5, -4, -3, -2, -1, 1, 2, 3, 4] { tracker.check(stretch, march(day), march(5)) }
  for day in [-6, -4, -1, 2] { tracker.check(swim, march(day), march(5)) }
  tracker.check(call, march(0), march(5))
  tracker
}

// A save that can't be read.
pub const cut_off = `{"habits":[`

pub fn saved_text(tab: BrowserTab) -> Text? { tab.stored(:unsent, "habits") }

pub fn saved_tracker(tab: BrowserTab) -> Tracker {
  json.decode<Tracker>(saved_text(tab) else panic("nothing is saved"))
}

// Writes a text as another tab would. A tab that's frozen doesn't hear of it.
pub fn store_from_elsewhere(tab: BrowserTab, text: Str, is_heard: Bool = true) {
  tab.store(:unsent, "habits", text, is_heard: is_heard)
}

pub fn save_from_elsewhere(tab: BrowserTab, tracker: Tracker, is_heard: Bool = true) {
  store_from_elsewhere(tab, json.encode(tracker), is_heard: is_heard)
}

// Another tab checks off a day of the habit with this id, while this one is frozen.
pub fn check_unheard(tab: BrowserTab, id: Int, day: Day) {
  var tracker = saved_tracker(tab)
  tracker.check(id, day, day)
  save_from_elsewhere(tab, tracker, is_heard: false)
}

pub fn open_on_friday(tracker: Tracker) -> BrowserTab { open_on(march(5), tracker) }

// Opens the page on March 1 or a later day, with this tracker saved.
pub fn open_on(day: Day, tracker: Tracker) -> BrowserTab {
  tab = open_blank_tab()
  wait(24h * (day - march(1)))
  tab.visit("/")
  save_from_elsewhere(tab, tracker)
  tab.reload()
  tab
}

// Reads the tile that a selector finds, by the class that draws it.
pub fn mark_at(tab: BrowserTab, selector: Str) -> Text {
  classes = tab.attribute(css(selector), "class") else ""
  verdict = Verdict.all.first_where(it => classes.words().any(word => word == "is-{it.name}"))
  mark(verdict else panic("the tile has no verdict"))
}

// Reads a habit's row of the wall back as a line of text.
pub fn wall_row(tab: BrowserTab, id: Int) -> Text {
  weeks = List.filled_by(tab.count(css("#habit-{id} .week")), week => {
    selector = "#habit-{id} .week:nth-child({week + 1})"
    days = tab.count(css("{selector} .day"))
    List.filled_by(days, day => mark_at(tab, "{selector} .day:nth-child({day + 1}) .tile")).join("")
  })

  weeks.join(" ")
}

// Returns each habit's current streak and its best, as in "4/6".
pub fn streaks_shown(tab: BrowserTab) -> List<Text> {
  (current, best) = (tab.texts(css(".wall .current")), tab.texts(css(".wall .best")))
  List.filled_by(current.size, at => "{current[at]}/{best[at]}")
}

pub fn scores(tab: BrowserTab) -> List<Text> { tab.texts(css(".score")) }

// Reads the first card's advice.
pub fn card(tab: BrowserTab) -> Text { tab.texts(css(".advice"))[0] }

// Reads the first card that has a target.
pub fn so_far(tab: BrowserTab) -> Text { tab.texts(css(".so-far"))[0] }

pub fn choose_start(tab: BrowserTab, day: Str) { tab.type("Weeks start on", day) }

pub fn begin_editing(tab: BrowserTab, name: Str) {
  tab.click("Open {name}")
  tab.click("Edit")
}

pub fn fill_in_target(tab: BrowserTab, number: Str, unit: Str) {
  tab.type("Target", number)
  tab.type("Unit", unit)
}

pub fn add_on_card(tab: BrowserTab, name: Str, amount: Str) {
  tab.type("Amount to add to {name}", amount)
  tab.click("Add to {name}")
}

// `tile` is a day's label on the wall.
pub fn set_on_wall(tab: BrowserTab, tile: Str, amount: Str) {
  tab.click(tile)
  tab.type("Set the day’s amount", amount)
  tab.click("Save")
}

pub fn choose_file(tab: BrowserTab, contents: [u8]) {
  tab.add_file("backup.json", "application/json", contents)
  tab.type(css("input[type=file]"), "backup.json")
}

pub fn restore(tab: BrowserTab, backup: Tracker) {
  choose_file(tab, json.encode(backup).bytes)
  tab.click("Restore")
}

pub fn warns_of_unreadable(tab: BrowserTab) -> Bool {
  tab.has_text(css("main"), "couldn’t be read")
}
