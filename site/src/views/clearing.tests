import test_tabs { BrowserTab, css, open_tab, wait }

with test_tabs

// Fills in Stretch's February 24, and checks off Stretch on March 1, 2 and 3, and Swim on the 2nd.
fn use_for_three_days() -> BrowserTab {
  tab = open_tab("/")
  tab.click("Stretch, Feb 24: Missed")
  tab.click("Stretch today")
  wait(24h)
  tab.click("Stretch today")
  tab.click("Swim today")
  wait(24h)
  tab.click("Stretch today")
  tab
}

fn question(tab: BrowserTab) -> Text? { tab.texts(css("dialog p")).first() }

test "clearing the example asks first about my check marks" {
  tab = use_for_three_days()
  tab.click("Clear the example")
  expect question(tab) == "You’ve used Stretch and Swim, with 4 check marks of your own."
}
