import json
import test_tabs { BrowserTab, css, open_tab, role }
import ../fixtures {
  check_unheard, choose_file, cut_off, open_on_friday, saved_text, store_from_elsewhere,
  streaks_shown, three_habits, wall_row,
}
import ../rules/sketches { march }

with test_tabs

test "a backup carries everything to another browser, once that's confirmed" {
  laptop = open_on_friday(three_habits())
  laptop.click("Download a backup")
  file = laptop.downloads()[0]
  expect file.name == "fair-streaks-2027-03-05.json"

  phone = open_tab("/", browser: "phone")
  choose_file(phone, file.body)
  phone.click("Cancel")
  expect phone.is_visible("Clear the example")
  choose_file(phone, file.body)
  phone.click("Restore")
  expect streaks_shown(phone) == ["4/6", "4/4", "1/1"]
  phone.click("Undo")
  expect phone.is_visible("Clear the example")
}

test "a file that isn't a backup changes nothing" {
  tab = open_on_friday(three_habits())
  choose_file(tab, each("", `{}`, `{"habits":[{"id":1`).bytes)
  expect tab.is_visible("That file isn’t a Fair Streaks backup.")
  expect streaks_shown(tab) == ["4/6", "4/4", "1/1"]
}

test "saved habits that can't be read are reported" {
  tab = open_on_friday(three_habits())
  store_from_elsewhere(tab, cut_off)
  tab.reload()
  expect tab.has_text(role(:alert), "couldn’t be read")
}

test "a backup has what another tab saved while this one was frozen" {
  tab = open_on_friday(three_habits())
  check_unheard(tab, 2, march(5))
  tab.click("Download a backup")
  expect tab.downloads()[0].text() == saved_text(tab)
}

test "a backup of habits that can't be read isn't the example" {
  tab = open_on_friday(three_habits())
  store_from_elsewhere(tab, cut_off)
  tab.reload()
  tab.click("Download a backup")
  expect tab.downloads()[0].text() == cut_off
}

test "a backup is just what's saved, whether or not the page can read it or has heard of it" {
  whole = json.encode(three_habits())
  text = [
    whole,
    whole.first_bytes(whole.size / 2),
    whole.replace(`"id":2`, `"id":1`),
    whole.replace(`"weekly"`, `"monthly"`),
  ][each(0..4)]

  tab = open_tab("/")
  store_from_elsewhere(tab, text, is_heard: each(true, false))
  tab.click("Download a backup")
  expect tab.downloads()[0].text() == text
}

test "a save or a backup from before there were amounts opens as it did" {
  older = `{"habits":[{"id":1,"label":{"name":"Swim","symbol":"swim","color":"blue"},`
    + `"timeline":{"start":20871,"first":"daily","changes":[{"from":20875,"schedule":{"weekly":3}}]},`
    + `"checks":[20871,20873,20874,20878],"is_example":false}],"pauses":[],"next_id":2}`
  tab = open_tab("/")
  if each(true, false) {
    store_from_elsewhere(tab, older)
    tab.reload()
  } else {
    choose_file(tab, older)
    tab.click("Restore")
  }

  expect wall_row(tab, 1) == "_______ _______ x!xx... x>>>>>>" and streaks_shown(tab) == ["3/3"]
}
