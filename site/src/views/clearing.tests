import test_tabs { BrowserTab, css, open_tab, wait }
import ../fixtures { march, open_on_friday, swim_unheard }
import ../rules/example { example_tracker }

with test_tabs

// Fills in Stretch's February 24, and checks off Stretch on March 1, 2 and 3, and Swim on the 2nd.
fn use_for_three_days() -> BrowserTab {
  tab = open_tab("/")
  tab.click("Stretch, Feb 24: Missed")
  tab.click("Stretch today")
  wait(24h)
  tab.click("Stretch today")
  tab.click("Swim today")
  wait(24h)
  tab.click("Stretch today")
  tab
}

fn question(tab: BrowserTab) -> Text? { tab.texts(css("dialog p")).first() }

test "clearing the example asks first about my check marks" {
  tab = use_for_three_days()
  tab.click("Clear the example")
  expect question(tab) == "You’ve used Stretch and Swim, with 4 check marks of your own."
}

test "canceling changes nothing, and one Undo takes back clearing it all" {
  set_time_limit(120s)
  tab = use_for_three_days()
  saved = tab.stored(:unsent, "habits")
  tab.click("Clear the example")
  tab.click("Cancel")
  expect question(tab) is none and tab.stored(:unsent, "habits") == saved
  tab.click("Clear the example")
  tab.click("Clear the whole example")
  expect question(tab) is none and tab.is_visible("What would you like to keep up?")
  tab.click("Undo")
  expect tab.stored(:unsent, "habits") == saved
}

test "filling in the made-up history is only play, so clearing asks nothing" {
  tab = open_tab("/")
  tab.click("Stretch, Feb 24: Missed")
  tab.click("Clear the example")
  expect question(tab) is none and tab.is_visible("What would you like to keep up?")
}

test "clearing asks about a check mark that another tab made while this one was frozen" {
  tab = open_on_friday(example_tracker(march(5)))
  swim_unheard(tab)
  tab.click("Clear the example")
  expect question(tab) == "You’ve used Swim, with 1 check mark of your own."
}

test "clearing it all asks again if there's a check mark that the question left out" {
  tab = open_on_friday(example_tracker(march(5)))
  tab.click("Stretch today")
  tab.click("Clear the example")
  swim_unheard(tab)
  tab.click("Clear the whole example")
  expect tab.is_visible("The example has just changed in another tab, so nothing was cleared.")
  expect question(tab) == "You’ve used Stretch and Swim, with 2 check marks of your own."
  tab.click("Clear the whole example")
  expect tab.is_visible("What would you like to keep up?")
}

test "the question goes if another tab clears the example" {
  tabs = [open_tab("/"), open_tab("/")]
  tabs[0].click("Stretch today")
  for tab in tabs { tab.click("Clear the example") }
  tabs[1].click("Clear the whole example")
  expect question(tabs[0]) is none
}
