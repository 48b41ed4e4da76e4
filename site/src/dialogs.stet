// Which dialog is open. There's at most one, apart from a question that it asks.
import ./now
import ./rules/days { Day }
import ./rules/habits { Identity }
import ./rules/pauses { Pause }
import ./store

pub type Kind =
  | details(Identity)
  | day(habit: Identity, day: Day, is_only_explained: Bool)
  | new_habit
  | edit_habit(Identity)
  | new_pause
  | edit_pause(Pause)
  | clearing
  | help

pub var showing: Kind? = none

live habit: Identity? = match @showing {
  some(:details(it)) | some(:day(it, _, _)) | some(:edit_habit(it)) => it
  else => none
}

pub fn open(kind: Kind) {
  // A form starts out with today's date.
  now.refresh()
  @showing = kind
}

pub fn close() { @showing = none }

// Another tab may delete or replace the habit that a dialog is about.
task close_if_gone {
  run while @habit is some(it) and not store.tracker.has_identity(it)

  close()
}
