import json
import test_tabs { BrowserTab, css, open_tab }
import ../fixtures { choose_file, three_habits }

with test_tabs

const cut_off = `{"habits":[`

fn is_warning(tab: BrowserTab) -> Bool { tab.has_text(css("main"), "couldn’t be read") }

// Returns the text of each file that the button downloads.
fn download(tab: BrowserTab) -> List<Text> {
  earlier = tab.downloads().size
  tab.click("Download them")
  tab.downloads()[earlier..].map(file => file.text())
}

fn discard(tab: BrowserTab) {
  tab.click("Discard them")
  tab.click("Discard")
}

test "habits that can't be read outlast a check mark and a reload, until they're discarded" {
  tab = open_tab("/")
  tab.store(:unsent, "habits", cut_off)
  tab.reload()
  tab.click("Stretch today")
  tab.reload()
  expect is_warning(tab)
  expect download(tab) == [cut_off]
  discard(tab)
  tab.reload()
  expect not is_warning(tab) and tab.is_checked("Stretch today")
}

type Step = check | undo | restore | clear | check_with_no_room | check_elsewhere | decline

fn take_step(tab: BrowserTab, step: Step) {
  match step {
    :check => tab.click("Stretch today")
    :undo => for target in ["Stretch today", "Undo the last change"] { tab.click(target) }
    :restore => {
      choose_file(tab, json.encode(three_habits()).bytes)
      tab.click("Restore")
    }
    :clear => tab.click("Clear the example")
    :check_with_no_room => {
      tab.set_storage_full(true)
      tab.click("Stretch today")
    }
    :check_elsewhere => open_tab("/").click("Stretch today")
    :decline => for target in ["Discard them", "Cancel"] { tab.click(target) }
  }
}

test "whatever is done short of discarding, each unreadable text can be downloaded as it was" {
  set_time_limit(120s)
  texts: List<Text> = [cut_off, " Crème brûlée 🍮\r\n"]
  tab = open_tab("/")
  tab.store(:unsent, "habits", texts[0])
  tab.click("Stretch today")
  tab.store(:unsent, "habits", texts[1])
  take_step(tab, Step.all[each(0..Step.all.size)])
  expect is_warning(tab) and download(tab) == texts
  tab.reload()
  expect download(tab) == texts
  discard(tab)
  tab.reload()
  expect not is_warning(tab)
}
