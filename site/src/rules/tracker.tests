import ./sketches { daily, monday, one_habit }

const reading = one_habit("Read", daily(20, "pages"), from: monday)

fn two_habits() -> Tracker {
  var tracker = Tracker()
  tracker.add_habit(Label { name: "Stretch" }, Schedule(:daily), monday)
  tracker.add_habit(Label { name: "Swim" }, Schedule(:weekly(3)), monday)
  tracker
}

test "a tracker reads back as it was saved" (tracker: Tracker) {
  expect json.try_decode<Tracker>(json.encode(tracker)) == tracker
}

test "saved text that breaks the rules isn't read" {
  saved = json.encode(two_habits())
  expect json.try_decode<Tracker>(saved) == two_habits()
  expect json.try_decode<Tracker>(saved.replace(`"id":2`, `"id":1`)) is none
  expect json.try_decode<Tracker>(saved.replace(`"weekly":3`, `"weekly":8`)) is none
}
