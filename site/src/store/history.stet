// Undo and Redo, which reach only the changes that this tab has made today.
import extra/undo
import widgets/toasts
import ../now
import ../rules/days { Day }
import ../rules/tracker { Tracker }
import ./saving

var steps = undo.History<Tracker>.new(max_steps: 50)
var day_of_steps = now.today

pub live can_undo = @steps.can_undo()
pub live can_redo = @steps.can_redo()

pub fn record(before: Tracker) { @steps.record(before) }

// Follows each change. Any `news` of it is shown with an Undo button.
pub fn announce(news: Str?) {
  if news is some(text) { offer_undo(text) } else { offer_undo.stop() }
}

// Any other change stops this, so that its button never undoes something else.
action offer_undo(news: Text) {
  restart if running

  if await toasts.show_with_button(news, "Undo") { undo_change() }
}

pub fn undo_change() { step(is_back: true) }

pub fn redo_change() { step(is_back: false) }

fn step(is_back: Bool) {
  saving.catch_up()
  forget_other_days(now.refresh())
  var restored = copy saving.state.showing
  has_moved = if is_back { @steps.undo(edit restored) } else { @steps.redo(edit restored) }
  if has_moved { saving.save(restored) }
  offer_undo.stop()
}

// Once another tab has saved, going back would erase its work.
pub fn forget() {
  @steps.clear()
  offer_undo.stop()
}

// Undoing yesterday's change of schedule would change how yesterday was judged.
pub fn forget_other_days(today: Day) {
  if @day_of_steps != today { forget() }
  @day_of_steps = today
}

task forget_at_midnight {
  restart on now.today

  forget_other_days(now.today)
}
