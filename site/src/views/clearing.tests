import test_tabs { BrowserTab, css, open_tab, wait }
import ../fixtures {
  add_on_card, begin_editing, check_unheard, fill_in_target, open_on, open_on_friday, saved_text,
  scores, so_far, streaks_shown, wall_row,
}
import ../rules/example { example_tracker }
import ../rules/sketches { march }

with test_tabs

// Fills in Stretch's February 24, and checks off Stretch on March 1, 2 and 3, and Swim on the 2nd.
fn use_for_three_days() -> BrowserTab {
  tab = open_tab("/")
  tab.click("Stretch, Feb 24: Missed")
  tab.click("Stretch today")
  wait(24h)
  tab.click("Stretch today")
  tab.click("Swim today")
  wait(24h)
  tab.click("Stretch today")
  tab
}

fn question(tab: BrowserTab) -> Text? { tab.texts(css("dialog p")).first() }

fn clear_keeping_mine(tab: BrowserTab) {
  tab.click("Clear the example")
  tab.click("Keep mine")
}

test "clearing the example asks first about my check marks" {
  tab = use_for_three_days()
  tab.click("Clear the example")
  expect question(tab) == "You’ve used Stretch and Swim, with 4 check marks of your own."
}

test "canceling changes nothing, and one Undo takes back either way of clearing" {
  set_time_limit(120s)
  tab = use_for_three_days()
  saved = saved_text(tab)
  tab.click("Clear the example")
  tab.click("Cancel")
  expect question(tab) is none and saved_text(tab) == saved
  tab.click("Clear the example")
  tab.click("Clear the whole example")
  expect question(tab) is none and tab.is_visible("What would you like to keep up?")
  tab.click("Undo")
  expect saved_text(tab) == saved
  clear_keeping_mine(tab)
  tab.click("Undo the last change")
  expect saved_text(tab) == saved
}

test "filling in the made-up history is only play, so clearing asks nothing" {
  tab = open_tab("/")
  tab.click("Stretch, Feb 24: Missed")
  tab.click("Clear the example")
  expect question(tab) is none and tab.is_visible("What would you like to keep up?")
}

test "clearing asks about a check mark that another tab made while this one was frozen" {
  tab = open_on_friday(example_tracker(march(5)))
  check_unheard(tab, 2, march(5))
  tab.click("Clear the example")
  expect question(tab) == "You’ve used Swim, with 1 check mark of your own."
}

test "clearing it all asks again if there's a check mark that the question left out" {
  tab = open_on_friday(example_tracker(march(5)))
  tab.click("Stretch today")
  tab.click("Clear the example")
  check_unheard(tab, 2, march(5))
  tab.click("Clear the whole example")
  expect tab.is_visible("The example has just changed in another tab, so nothing was cleared.")
  expect question(tab) == "You’ve used Stretch and Swim, with 2 check marks of your own."
  tab.click("Clear the whole example")
  expect tab.is_visible("What would you like to keep up?")
}

test "the question goes if another tab clears the example" {
  tabs = [open_tab("/"), open_tab("/")]
  tabs[0].click("Stretch today")
  for tab in tabs { tab.click("Clear the example") }
  tabs[1].click("Clear the whole example")
  expect question(tabs[0]) is none
}

test "a habit that I keep begins at my first check mark, with nothing that was made up" {
  set_time_limit(120s)
  tab = use_for_three_days()
  clear_keeping_mine(tab)
  for _ in 0..2 {
    expect tab.texts(css(".wall .name :is(strong, small)"))
      == ["Stretch", "Every day", "Swim", "3 times a week"]
    expect wall_row(tab, 1) == "_______ _______ _______ xxx>>>>"
    expect wall_row(tab, 2) == "_______ _______ _______ _x.>>>>"
    expect streaks_shown(tab) == ["3/3", "1/1"] and scores(tab) == ["1 of 3"]
    expect tab.is_visible("2 needed with 5 days left. Can wait until Saturday")
    expect tab.count(css(".pauses :is(li, summary)")) == 0
      and not tab.is_visible("Clear the example")
    tab.reload()
  }
}

test "keeping mine during a made-up pause leaves just its past days paused" {
  var tracker = example_tracker(march(1))
  for day in 1..=11 { tracker.check(1, march(day), march(day)) }
  tab = open_on(march(13), tracker)
  clear_keeping_mine(tab)
  expect wall_row(tab, 1) == "_______ _______ xxxxxxx xxxx~?>"
  expect streaks_shown(tab) == ["11/11"]
}

test "keeping mine keeps a check mark that the question left out" {
  tab = open_on_friday(example_tracker(march(5)))
  tab.click("Stretch today")
  tab.click("Clear the example")
  check_unheard(tab, 2, march(5))
  tab.click("Keep mine")
  expect tab.is_checked("Stretch today") and tab.is_checked("Swim today")
}

test "a renamed habit is asked about, and is kept without its made-up streak or trip" {
  tab = open_tab("/")
  begin_editing(tab, "Read")
  tab.type("Name", "Piano")
  tab.click("Save")
  tab.click("Clear the example")
  expect question(tab) == "You’ve used Piano, with 0 check marks of your own."
  tab.click("Keep mine")
  expect tab.texts(css(".wall strong")) == ["Piano"] and streaks_shown(tab) == ["0/0"]
  expect wall_row(tab, 4) == "_______ _______ _______ .>>>>>>"
  expect tab.count(css(".pauses :is(li, summary)")) == 0
  expect tab.texts(css(".advice")) == ["5 needed with 7 days left. Can wait until Wednesday"]
}

test "an example that's never been changed is made afresh, so its history still isn't mine" {
  tab = open_tab("/")
  wait(48h)
  if each(true, false) { tab.reload() }
  expect wall_row(tab, 1).ends_with(" xx?>>>>")
  tab.click("Stretch today")
  tab.click("Clear the example")
  expect question(tab) == "You’ve used Stretch, with 1 check mark of your own."
}

test "the question fits a phone, even with a long name, and opens on the safe answer" {
  tab = open_tab("/")
  tab.resize(320, 800)
  begin_editing(tab, "Read")
  tab.type("Name", "W".repeat(60))
  tab.click("Save")
  tab.click("Clear the example")
  expect not tab.overflows_horizontally(css("dialog")) and tab.is_focused("Keep mine")
}

test "a short amount is asked about as a check mark is, and is kept" {
  tab = open_tab("/")
  begin_editing(tab, "Stretch")
  fill_in_target(tab, "10", "minutes")
  tab.click("Save")
  add_on_card(tab, "Stretch", "4")
  tab.click("Clear the example")
  expect question(tab) == "You’ve used Stretch, with 1 check mark of your own."
  tab.click("Keep mine")
  expect tab.texts(css(".wall strong")) == ["Stretch"] and streaks_shown(tab) == ["0/0"]
  expect wall_row(tab, 1) == "_______ _______ _______ ?>>>>>>" and so_far(tab) == "4 of 10 minutes"
}
