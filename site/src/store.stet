// The tracker, as it's saved in the browser. Views read it here, and change it only by these
// functions.
import storage
import extra/undo
import widgets/toasts
import ./now
import ./rules/agenda
import ./rules/days { Day }
import ./rules/example { example_tracker }
import ./rules/habits { Label }
import ./rules/pauses { Pause }
import ./rules/schedules { Change, Schedule }
import ./rules/tracker { Refusal, Tracker }

// Unlike the usual area, `:unsent` keeps the last check mark if the browser is killed.
live slot = storage.slot(
  "habits",
  example_tracker(now.today),
  area: :unsent,
  on.outside_change: forget_history(),
)

var history = undo.History<Tracker>.new(max_steps: 50)

pub live tracker = @slot.value
pub live standings = agenda.standings(@tracker, now.today)
pub live is_unreadable = @slot.is_unreadable
pub live can_undo = @history.can_undo()
pub live can_redo = @history.can_redo()

pub fn standing_of(id: Int) -> agenda.Standing? { @standings.first_where(it => it.id == id) }

// Saves a change as one step that can be undone. `news` is announced with an Undo button.
fn change(make_change: pure fn(edit Tracker) fails Refusal, news: Str? = none) {
  before = @slot.change(it => {
    unchanged = copy it
    make_change(edit it)
    unchanged
  }) catch refusal {
    return toasts.show(refusal.message, kind: :error)
  }

  if before == @tracker { return }
  @history.record(before)
  if news is some(text) { offer_undo(text) } else { offer_undo.stop() }
}

// Any other change stops this, so that its button never undoes something else.
action offer_undo(news: Text) {
  restart if running

  if await toasts.show_with_button(news, "Undo") { undo_change() }
}

pub fn undo_change() { step_through_history(is_back: true) }

pub fn redo_change() { step_through_history(is_back: false) }

fn step_through_history(is_back: Bool) {
  var restored = copy @tracker
  has_moved = if is_back { @history.undo(edit restored) } else { @history.redo(edit restored) }
  if has_moved { @slot.set(restored) }
  offer_undo.stop()
}

fn forget_history() {
  @history.clear()
  offer_undo.stop()
}

// Undoing yesterday's change of schedule would change how yesterday was judged.
task forget_history_at_midnight {
  restart on now.today

  forget_history()
}

pub fn check(id: Int, day: Day) {
  today = now.today
  change(it => it.check(id, day, today))
}

pub fn check_yesterday(id: Int, name: Str) {
  today = now.today
  change(it => it.check(id, today - 1, today), news: "“{name}” is checked off for yesterday.")
}

pub fn uncheck(id: Int, day: Day) { change(it => it.uncheck(id, day)) }

pub fn clear_example() {
  change(it => it.clear_example(), news: "The example is cleared.")
}

pub fn add_habit(label: Label, schedule: Schedule, start: Day) {
  change(it => { it.add_habit(label, schedule, start) })
}

// `plan` is none if the schedule is to stay as it is.
pub fn edit_habit(id: Int, label: Label, plan: Change?) {
  today = now.today
  change(it => {
    it.relabel(id, label)
    if plan is some(new_plan) { it.replan(id, new_plan, today) }
  })
}

pub fn move_habit(id: Int, before: Int?) { change(it => it.move_habit(id, before)) }

pub fn delete_habit(id: Int, name: Str) {
  change(it => it.remove_habit(id), news: "“{name}” is deleted.")
}

pub fn save_pause(pause: Pause, replaced: read Pause?) {
  change(it => {
    if replaced is some(earlier) { it.remove_pause(earlier) }
    it.add_pause(pause)
  })
}

pub fn remove_pause(pause: Pause) {
  change(it => it.remove_pause(pause), news: "“{pause.reason}” is removed.")
}

pub fn end_pause(pause: Pause) {
  if pause.cut_short(now.today) is some(rest) {
    save_pause(rest, pause)
  } else {
    remove_pause(pause)
  }
}

pub fn restore(backup: Tracker) {
  change(it => { it = copy backup }, news: "The backup is restored.")
}
