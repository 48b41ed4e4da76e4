// Which dialog is open. There's at most one, apart from a question that it asks.
import ./now
import ./rules/days { Day }
import ./rules/pauses { Pause }
import ./store

pub type Kind =
  | details(id: Int)
  | day(id: Int, day: Day, is_only_explained: Bool)
  | new_habit
  | edit_habit(id: Int)
  | new_pause
  | edit_pause(Pause)
  | clearing
  | help

pub var showing: Kind? = none

live habit_id: Int? = match @showing {
  some(:details(id)) | some(:day(id, _, _)) | some(:edit_habit(id)) => id
  else => none
}

pub fn open(kind: Kind) {
  // A form starts out with today's date.
  now.refresh()
  @showing = kind
}

pub fn close() { @showing = none }

// Another tab may delete the habit that a dialog is about.
task close_if_deleted {
  run while @habit_id is some(id) and not store.tracker.has_habit(id)

  close()
}
