// The tracker, as it's saved in the browser. Views read it here, and change it only by these
// functions.
import storage
import widgets/toasts
import ./now
import ./rules/agenda
import ./rules/days { Day }
import ./rules/example { example_tracker }
import ./rules/tracker { Refusal, Tracker }

// Unlike the usual area, `:unsent` keeps the last check mark if the browser is killed.
live slot = storage.slot("habits", example_tracker(now.today), area: :unsent)

pub live tracker = @slot.value
pub live standings = agenda.standings(@tracker, now.today)

fn change(make_change: pure fn(edit Tracker) fails Refusal) {
  @slot.change(make_change) catch refusal { toasts.show(refusal.message, kind: :error) }
}

pub fn check(id: Int, day: Day) {
  today = now.today
  change(it => it.check(id, day, today))
}

pub fn uncheck(id: Int, day: Day) { change(it => it.uncheck(id, day)) }

pub fn clear_example() { change(it => it.clear_example()) }
