// Keeps the tracker in the browser's storage, and in step with other tabs, even while there's no
// room to save.
import json
import storage
import widgets/toasts
import ../now
import ../rules/example { example_tracker }
import ../rules/tracker { Tracker }
import ./history
import ./unreadable_texts

pub const storage_key = "habits"

// Unlike the usual area, `:unsent` keeps the last check mark if the browser is killed.
live slot = storage.slot(
  storage_key,
  example_tracker(now.today),
  area: :unsent,
  shows_notice: false,
  on.outside_change: history.forget(),
)

// What this tab has of the habits, and how that stands to what's in storage.
pub data State {
  base: Tracker,        // This was last read or saved.
  showing: Tracker,     // This is `base` with any changes that there was no room to save.
  is_saved: Bool,       // A reload would lose nothing.
  is_unreadable: Bool,  // Storage has a text that can't be read.
  is_default: Bool,     // The example is showing, since no habits have been read or changed.
}

// After a save has failed, the slot stops reading what other tabs save. So until one works, the
// state is worked out by hand and kept here.
var after_failure: State? = none

pub live state = @after_failure else State {
  base: @slot.value,
  showing: @slot.value,
  is_saved: true,
  is_unreadable: @slot.is_unreadable,
  is_default: @slot.found is none,
}

// Each saved text that couldn't be read, and hasn't been discarded.
pub var unreadable = unreadable_texts.find()

live other_tabs = storage.watch(storage_key, on.outside_change: catch_up())

// This writes over what's there, so its callers catch up first.
pub fn save(changed: Tracker) {
  base = @state.base
  @slot.set(changed)
  @after_failure = if @slot.has_failed { state_by_hand(base, changed, read_stored()) } else { none }
}

// A tab that's frozen doesn't hear what the others save.
pub fn catch_up() {
  @slot.read_again()
  if @after_failure is some(stale) { @after_failure = caught_up(stale) }
  @unreadable = unreadable_texts.find()
}

task catch_up_on_waking {
  loop {
    await now.wait_for_waking()
    catch_up()
  }
}

// What another tab has saved comes first, and this one's unsaved changes go on top if they can.
fn caught_up(stale: State) -> State {
  stored = read_stored()
  if stored is some(theirs) and theirs != stale.base {
    history.forget()
    var merged = copy theirs
    if not merged.carry_over(stale.base, stale.showing) { report_loss() }
    return state_by_hand(theirs, merged, stored)
  }

  state_by_hand(stale.base, stale.showing, stored)
}

fn read_stored() -> Tracker? {
  json.try_decode<Tracker>(try Storage.get(:unsent, storage_key))
}

fn state_by_hand(base: Tracker, showing: Tracker, stored: read Tracker?) -> State {
  State {
    base,
    showing,
    is_saved: stored == showing,
    is_unreadable: stored is none and Storage.get(:unsent, storage_key) is not none,
    is_default: false,
  }
}

// This stays until it's dismissed, since the tab may be in the background.
fn report_loss() {
  news =
    "Another tab has saved your habits, so some changes that this one had no room for are lost."
  toasts.show(news, kind: :error, duration: 0s)
}

// Habits that can't be read are handed over as they are, since someone may yet mend them.
pub fn backup_text() -> Text {
  catch_up()
  if @state.is_default and Storage.get(:unsent, storage_key) is some(text) { return text }
  json.encode(@state.showing)
}
