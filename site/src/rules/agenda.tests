import ./habits { Label }
import ./pauses { Pause }
import ./schedules { Schedule }
import ./sketches { monday, sketch }

test "each habit is in one group" {
  var tracker = Tracker()
  tracker.add_habit(Label { name: "Stretch" }, Schedule(:daily), monday)
  tracker.add_habit(Label { name: "Swim" }, Schedule(:weekly(3)), monday)
  tracker.add_habit(Label { name: "Run" }, Schedule(:daily), monday)
  tracker.add_habit(Label { name: "Read" }, Schedule(:daily), monday + 7)
  tracker.add_pause(Pause { reason: "Sprain", first: monday, last: monday + 9, scope: :only([3]) })

  thursday = agenda_for(standings(tracker, monday + 3), monday + 3)
  expect thursday.must.map(it => it.id) == [1]
  expect thursday.can_wait.map(it => it.id) == [2]
  expect thursday.off.map(it => it.id) == [3, 4]

  friday = agenda_for(standings(tracker, monday + 4), monday + 4)
  expect friday.must.map(it => it.id) == [1, 2]
}

test "the next urgent day allows for check marks, pauses and planned changes" {
  expect next_urgent_day(sketch(:weekly(3), "."), monday) == monday + 4
  expect next_urgent_day(sketch(:weekly(3), "x"), monday) == monday + 5
  expect next_urgent_day(sketch(:on_days([7]), "......~"), monday) == monday + 13

  var log = sketch(:weekly(1), "x")
  log.habit.timeline.change(monday + 7, Schedule(:daily))
  expect next_urgent_day(log, monday) == monday + 7

  log.pauses.push(Pause { reason: "Abroad", first: monday, last: monday + 500 })
  expect next_urgent_day(log, monday) is none
}
