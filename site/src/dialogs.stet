// Which dialog is open. There's at most one, apart from a question that it asks.

pub type Kind = new_habit | edit_habit(id: Int)

pub var showing: Kind? = none

pub fn open(kind: Kind) { @showing = kind }

pub fn close() { @showing = none }
