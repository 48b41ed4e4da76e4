import json
import test_tabs { BrowserTab, css, open_tab, wait }
import ../fixtures {
  cut_off, restore, store_from_elsewhere, streaks_shown, three_habits, warns_of_unreadable,
}

with test_tabs

// Returns the text of each file that the button downloads.
fn download(tab: BrowserTab) -> List<Text> {
  earlier = tab.downloads().size
  tab.click("Download them")
  tab.downloads()[earlier..].map(file => file.text())
}

fn discard(tab: BrowserTab) {
  tab.click("Discard them")
  tab.click("Discard")
}

test "habits that can't be read outlast a check mark and a reload, until they're discarded" {
  tab = open_tab("/")
  store_from_elsewhere(tab, cut_off)
  tab.reload()
  tab.click("Stretch today")
  tab.reload()
  expect warns_of_unreadable(tab)
  expect download(tab) == [cut_off]
  discard(tab)
  tab.reload()
  expect not warns_of_unreadable(tab) and tab.is_checked("Stretch today")
}

type Step = check | undo | restore | clear | check_with_no_room | check_elsewhere | decline

fn take_step(tab: BrowserTab, step: Step) {
  match step {
    :check => tab.click("Stretch today")
    :undo => for target in ["Stretch today", "Undo the last change"] { tab.click(target) }
    :restore => restore(tab, three_habits())
    :clear => for target in ["Clear the example", "Clear the whole example"] { tab.click(target) }
    :check_with_no_room => {
      tab.set_storage_full(true)
      tab.click("Stretch today")
    }
    :check_elsewhere => open_tab("/").click("Stretch today")
    :decline => for target in ["Discard them", "Cancel"] { tab.click(target) }
  }
}

test "whatever is done short of discarding, each unreadable text can be downloaded as it was" {
  set_time_limit(120s)
  texts: List<Text> = [cut_off, " Crème brûlée 🍮\r\n"]
  tab = open_tab("/")
  store_from_elsewhere(tab, texts[0])
  tab.click("Stretch today")
  store_from_elsewhere(tab, texts[1])
  take_step(tab, Step.all[each(0..Step.all.size)])
  expect warns_of_unreadable(tab) and download(tab) == texts
  tab.reload()
  expect download(tab) == texts
  discard(tab)
  tab.reload()
  expect not warns_of_unreadable(tab)
}

test "they can be discarded before any change, and the next one doesn't bring them back" {
  tab = open_tab("/")
  store_from_elsewhere(tab, each(cut_off, ""))
  discard(tab)
  expect not warns_of_unreadable(tab)
  tab.click("Stretch today")
  tab.reload()
  expect not warns_of_unreadable(tab) and tab.is_checked("Stretch today")
}

test "each tab warns of them, even one that hadn't heard, until any tab discards them" {
  first = open_tab("/")
  store_from_elsewhere(first, cut_off, is_heard: false)
  first.click("Stretch today")
  expect warns_of_unreadable(first)
  discard(open_tab("/"))
  expect not warns_of_unreadable(first)
}

test "discarding spares what was saved while the question was open" {
  (is_mended, is_heard) = (each(true, false), each(true, false))
  tab = open_tab("/")
  store_from_elsewhere(tab, cut_off)
  if each(true, false) {
    take_step(tab, :check_with_no_room)
    tab.set_storage_full(false)
  }

  tab.click("Discard them")
  text = if is_mended { json.encode(three_habits()) } else { "other" }
  store_from_elsewhere(tab, text, is_heard: is_heard)
  tab.click("Discard")
  expect warns_of_unreadable(tab) == not is_mended
  tab.reload()
  if is_mended {
    expect not warns_of_unreadable(tab) and streaks_shown(tab).size == 3
  } else {
    expect download(tab) == ["other"]
  }
}

test "none is lost if it happens many times" {
  set_time_limit(120s)
  texts = List.filled_by(12, at => "text {at}")
  tab = open_tab("/")
  for text in texts {
    store_from_elsewhere(tab, text)
    tab.click("Stretch today")
  }

  tab.click("Download them")
  wait(5s)
  expect tab.downloads().map(file => file.text()).sorted() == texts.sorted()
}
