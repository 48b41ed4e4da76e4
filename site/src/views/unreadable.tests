import test_tabs { BrowserTab, css, open_tab }

with test_tabs

const cut_off = `{"habits":[`

fn is_warning(tab: BrowserTab) -> Bool { tab.has_text(css("main"), "couldn’t be read") }

// Returns the text of each file that the button downloads.
fn download(tab: BrowserTab) -> List<Text> {
  earlier = tab.downloads().size
  tab.click("Download them")
  tab.downloads()[earlier..].map(file => file.text())
}

fn discard(tab: BrowserTab) {
  tab.click("Discard them")
  tab.click("Discard")
}

test "habits that can't be read outlast a check mark and a reload, until they're discarded" {
  tab = open_tab("/")
  tab.store(:unsent, "habits", cut_off)
  tab.reload()
  tab.click("Stretch today")
  tab.reload()
  expect is_warning(tab)
  expect download(tab) == [cut_off]
  discard(tab)
  tab.reload()
  expect not is_warning(tab) and tab.is_checked("Stretch today")
}
