// The tracker, as it's saved in the browser. Views read it here, and change it only by these
// functions.
import storage
import widgets/toasts
import ./now
import ./rules/agenda
import ./rules/days { Day }
import ./rules/example { example_tracker }
import ./rules/habits { Label }
import ./rules/pauses { Pause }
import ./rules/schedules { Change, Schedule }
import ./rules/tracker { Refusal, Tracker }

// Unlike the usual area, `:unsent` keeps the last check mark if the browser is killed.
live slot = storage.slot("habits", example_tracker(now.today), area: :unsent)

pub live tracker = @slot.value
pub live standings = agenda.standings(@tracker, now.today)

pub fn standing_of(id: Int) -> agenda.Standing? { @standings.first_where(it => it.id == id) }

fn change(make_change: pure fn(edit Tracker) fails Refusal) {
  @slot.change(make_change) catch refusal { toasts.show(refusal.message, kind: :error) }
}

pub fn check(id: Int, day: Day) {
  today = now.today
  change(it => it.check(id, day, today))
}

pub fn uncheck(id: Int, day: Day) { change(it => it.uncheck(id, day)) }

pub fn clear_example() { change(it => it.clear_example()) }

pub fn add_habit(label: Label, schedule: Schedule, start: Day) {
  change(it => { it.add_habit(label, schedule, start) })
}

// `plan` is none if the schedule is to stay as it is.
pub fn edit_habit(id: Int, label: Label, plan: Change?) {
  today = now.today
  change(it => {
    it.relabel(id, label)
    if plan is some(new_plan) { it.replan(id, new_plan, today) }
  })
}

pub fn save_pause(pause: Pause, replaced: Pause?) {
  change(it => {
    if replaced is some(earlier) { it.remove_pause(earlier) }
    it.add_pause(pause)
  })
}

pub fn remove_pause(pause: Pause) { change(it => it.remove_pause(pause)) }

pub fn end_pause(pause: Pause) {
  if pause.cut_short(now.today) is some(rest) {
    save_pause(rest, pause)
  } else {
    remove_pause(pause)
  }
}
