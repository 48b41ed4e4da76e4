// Which dialog is open. There's at most one, apart from a question that it asks.
import ./rules/pauses { Pause }

pub type Kind = new_habit | edit_habit(id: Int) | new_pause | edit_pause(Pause)

pub var showing: Kind? = none

pub fn open(kind: Kind) { @showing = kind }

pub fn close() { @showing = none }
