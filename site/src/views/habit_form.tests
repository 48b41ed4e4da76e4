import test_tabs { BrowserTab, css, open_tab, role, wait }
import ../fixtures {
  begin_editing, fill_in_target, open_on, open_on_friday, save_from_elsewhere, saved_text,
  streaks_shown, three_habits, wall_row,
}
import ../rules/sketches { march, one_habit }
import ../rules/tracker { Tracker }

with test_tabs

test "a new weekly habit is judged from its first day" {
  tab = open_on_friday(Tracker())
  tab.click("Add your first habit")
  tab.type("Name", "  Run ")
  tab.click("Times a week")
  tab.click("4 times a week")
  tab.type("First day", "2027-03-02")
  tab.click("Add habit")
  expect tab.texts(css(".must strong")) == ["Run"]
  expect wall_row(tab, 1) == "_______ _______ _______ _..!?>>"
}

test "each mistake is explained, and what's been filled in is kept" {
  tab = open_on_friday(Tracker())
  tab.click("New habit")
  tab.type("Name", " ")
  tab.click("On set days")
  tab.type("First day", "0027-03-01")
  tab.click("Add habit")
  expect tab.is_visible("Give the habit a name.")
  tab.type("Name", "Piano")
  tab.click("Add habit")
  expect tab.is_visible("Choose at least one day of the week.")
  tab.click("Thursday")
  tab.click("Monday")
  tab.click("Add habit")
  expect tab.is_visible("Choose a date from 1970 to 2999.")
  tab.type("First day", "2027-03-01")
  tab.click("Add habit")
  expect tab.texts(css(".item small")) == ["Mon, Thu"]
  expect wall_row(tab, 1) == "_______ _______ _______ !..!.>>"
}

test "an easier schedule doesn't forgive an earlier miss, and the streak carries on" {
  tab = open_on_friday(three_habits())
  begin_editing(tab, "Stretch")
  tab.click("Times a week")
  tab.click("Save")
  expect wall_row(tab, 1) == "_______ _______ xxxxxx! xxxx.>>"
  expect streaks_shown(tab)[0] == "4/6"
  expect tab.texts(css(".is-today .new-schedule")) == ["3 times a week"]
}

test "a harder schedule doesn't turn earlier rest days into misses, and can't be backdated" {
  tab = open_on_friday(three_habits())
  begin_editing(tab, "Swim")
  tab.click(role(:radio, "Every day"))
  tab.type("Schedule applies from", "2027-03-04")
  tab.click("Save")
  expect tab.is_visible("A new schedule can’t begin before today.")
  tab.type("Schedule applies from", "2027-03-05")
  tab.click("Save")
  expect wall_row(tab, 2) == "_______ _______ x.x..x. .x..?>>"
}

test "a form that's left open past midnight can't change yesterday" {
  tab = open_on_friday(three_habits())
  begin_editing(tab, "Stretch")
  tab.click("Times a week")
  wait(16h)
  tab.click("Save")
  expect tab.is_visible("A new schedule can’t begin before today.")
  tab.click("Cancel")
  expect wall_row(tab, 1) == "_______ _______ xxxxxx! xxxx!?>"
}

test "a planned change outlasts a new name, and can be put off or taken back" {
  tab = open_on_friday(three_habits())
  begin_editing(tab, "Stretch")
  tab.click("Times a week")
  tab.type("Schedule applies from", "2027-03-06")
  tab.click("Save")
  begin_editing(tab, "Stretch")
  tab.type("Name", "Yoga")
  tab.click("Save")
  expect tab.texts(css(".must strong")) == ["Yoga"]
  expect tab.count(css(".day:nth-child(6) .new-schedule")) == 1

  begin_editing(tab, "Yoga")
  tab.type("Schedule applies from", "2027-03-07")
  tab.click("Save")
  expect tab.count(css(".day:nth-child(7) .new-schedule")) == 1

  begin_editing(tab, "Yoga")
  tab.click(role(:radio, "Every day"))
  tab.click("Save")
  expect tab.count(css(".new-schedule")) == 0
}

test "a habit that has yet to start can be put off, and misses nothing meanwhile" {
  tab = open_on(march(1), one_habit("Read", Schedule(:daily), from: march(2)))
  begin_editing(tab, "Read")
  tab.type("Schedule applies from", "2027-03-05")
  tab.click("Save")
  wait(48h)
  expect wall_row(tab, 1) == "_______ _______ _______ ____>>>"
  expect tab.texts(css(".advice")) == ["Starts Friday"]
}

test "a habit keeps the symbol and the color that were chosen" {
  tab = open_on_friday(three_habits())
  begin_editing(tab, "Swim")
  tab.click("water")
  tab.click("teal")
  tab.click("Save")
  expect tab.count(css("#habit-2.tint-teal")) == 1
  begin_editing(tab, "Swim")
  expect tab.is_checked("water")
}

test "a canceled form changes nothing, and starts afresh" {
  tab = open_on_friday(three_habits())
  begin_editing(tab, "Swim")
  tab.type("Name", "Dive")
  tab.press("escape")
  begin_editing(tab, "Swim")
  expect tab.value("Name") == "Swim" and tab.is_checked(role(:radio, "3 times a week"))
}

test "clearing the example keeps a habit that the visitor added or renamed" {
  tab = open_tab("/")
  tab.click("New habit")
  tab.type("Name", "Floss")
  tab.press("enter")
  begin_editing(tab, "Swim")
  tab.type("Name", "Row")
  tab.click("Save")
  tab.click("Clear the example")
  tab.click("Keep mine")
  expect tab.texts(css(".wall strong")) == ["Row", "Floss"]
  expect tab.texts(css(".pauses small")) == []
}

test "a form that's left open past midnight can still rename a habit" {
  tab = open_on_friday(three_habits())
  begin_editing(tab, "Stretch")
  tab.type("Name", "Yoga")
  wait(16h)
  tab.click("Save")
  expect tab.texts(css(".wall strong")) == ["Yoga", "Swim", "Call home"]
}

test "a set day can be swapped for another" {
  tab = open_on_friday(three_habits())
  begin_editing(tab, "Call home")
  tab.click("Sunday")
  tab.click("Friday")
  tab.click("Save")
  expect tab.texts(css(".must small")) == ["Every day", "Fridays"]
}

test "saving a schedule doesn't take back a name that another tab gave" {
  first = open_on_friday(three_habits())
  begin_editing(first, "Swim")
  second = open_tab("/")
  begin_editing(second, "Swim")
  second.type("Name", "Dive")
  second.click("Save")
  first.click(role(:radio, "Twice a week"))
  first.click("Save")
  expect first.texts(css("#habit-2 .name :is(strong, small)")) == ["Dive", "Twice a week"]
}

type Field = name | symbol | color | schedule

// There are two values to choose from for each field.
fn fill_in(tab: BrowserTab, field: Field, choice: Int) {
  match field {
    :name => tab.type("Name", ["Dive", "Row"][choice])
    :symbol => tab.click(["water", "walk"][choice])
    :color => tab.click(["teal", "gold"][choice])
    :schedule => tab.click(role(:radio, ["Once a week", "Twice a week"][choice]))
  }
}

test "two forms that are open at once save what they would have, one after the other" {
  set_time_limit(120s)
  (earlier, later) = (Field.all[each(0..4)], Field.all[each(0..4)])
  var tracker = one_habit("Swim", Schedule(:weekly(3)))
  tabs = [open_on(march(1), tracker), open_tab("/")]
  for at, field in [earlier, later] {
    begin_editing(tabs[at], "Swim")
    fill_in(tabs[at], field, at)
  }

  for tab in tabs { tab.click("Save") }
  at_once = saved_text(tabs[0])

  save_from_elsewhere(tabs[0], tracker)
  for at, field in [earlier, later] {
    tabs[0].click(css("#habit-1 .name"))
    tabs[0].click("Edit")
    fill_in(tabs[0], field, at)
    tabs[0].click("Save")
  }

  expect at_once == saved_text(tabs[0])
}

test "a habit that's saved just after midnight begins that day, unless another was chosen" {
  (typed, row) = each((none, "_______ _?>>>>>"), (some("2027-02-28"), "______! !?>>>>>"))
  tab = open_on(march(1), Tracker())
  wait(14h)
  tab.click("New habit")
  tab.type("Name", "Walk")
  if typed is some(date) { tab.type("First day", date) }
  wait(2h)
  tab.click("Add habit")
  expect wall_row(tab, 1) == "_______ _______ {row}"
}

test "a target is shown with its schedule, and can be changed or dropped" {
  tab = open_on_friday(Tracker())
  tab.click("New habit")
  tab.type("Name", "Walk")
  fill_in_target(tab, "10000.50", "  Big steps ")
  tab.click("Add habit")
  expect tab.texts(css(".name small")) == ["10,000.5 Big steps · Every day"]
  begin_editing(tab, "Walk")
  expect tab.value("Target") == "10,000.5" and tab.value("Unit") == "Big steps"
  fill_in_target(tab, "", " ")
  tab.type("Schedule applies from", "2027-03-06")
  tab.click("Save")
  expect tab.texts(css(".new-schedule")) == ["Every day"]
}

test "a target that breaks the rules is refused with a reason" {
  tab = open_on_friday(Tracker())
  tab.click("New habit")
  tab.type("Name", "Run")
  for number in ["0", "", "-1", "1.234", "1000000.01"] {
    fill_in_target(tab, number, "km")
    tab.click("Add habit")
    expect tab.has_text(role(:alert), "A target is a number above 0")
  }

  for unit in ["", "  ", "é".repeat(21)] {
    fill_in_target(tab, "0.8", unit)
    tab.click("Add habit")
    expect tab.has_text(role(:alert), "a unit of 1 to 20 characters")
  }

  fill_in_target(tab, "1000000", "é".repeat(20))
  tab.click("Add habit")
  expect tab.texts(css(".item small")) == ["1,000,000 {"é".repeat(20)} · Every day"]
}

test "a target that's refused leaves the form open, and saves nothing else from it" {
  tab = open_on_friday(three_habits())
  tab.click("Stretch today")
  saved = saved_text(tab)
  begin_editing(tab, "Stretch")
  tab.type("Name", "Yoga")
  fill_in_target(tab, "10", "minutes")
  tab.click("Save")
  expect tab.has_text(role(:alert), "The first day that would work is March 6, 2027.")
  expect tab.value("Name") == "Yoga" and saved_text(tab) == saved
  expect tab.texts(css("#habit-1 strong")) == ["Stretch"]
}

test "a target and a rhythm that are edited in two tabs are both kept" {
  tabs = [open_on_friday(three_habits()), open_tab("/")]
  for tab in tabs { begin_editing(tab, "Swim") }
  fill_in_target(tabs[0], "40", "laps")
  tabs[1].click(role(:radio, "Twice a week"))
  first = each(0, 1)
  for at in [first, 1 - first] { tabs[at].click("Save") }
  expect tabs[0].texts(css("#habit-2 .name small")) == ["40 laps · Twice a week"]
}

test "a mistake and the buttons are in sight, even in a short window" {
  set_time_limit(120s)
  tab = open_on_friday(Tracker())
  tab.resize(390, 600)
  tab.click("New habit")
  tab.press("enter")
  for target in [css("dialog [role=alert]"), css("dialog .primary")] {
    box = tab.bounding_box(target)
    expect box.y + box.height < 570.0
  }
}
