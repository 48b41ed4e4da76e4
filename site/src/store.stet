// The tracker, as it's saved in the browser. Views read it here, and change it only by these
// functions.
import json
import storage
import extra/undo
import widgets/toasts
import ./now
import ./rules/agenda
import ./rules/clearing { Used }
import ./rules/days { Day, WeekStart }
import ./rules/example { example_tracker }
import ./rules/habits { Identity, Label }
import ./rules/pauses { Pause }
import ./rules/schedules { Change, Schedule }
import ./rules/targets { Amount }
import ./rules/tracker { Opening, Refusal, Tracker }
import ./wording

const storage_key = "habits"

// The slot never saves over a text that it can't read until it has copied it to this key. Any more
// go to "habits.unread.2", and so on.
const unreadable_key = "habits.unread"

// Unlike the usual area, `:unsent` keeps the last check mark if the browser is killed.
live slot = storage.slot(
  storage_key,
  example_tracker(now.today),
  area: :unsent,
  shows_notice: false,
  on.outside_change: forget_history(),
)

// What this tab has of the habits, and how that stands to what's in storage.
data State {
  base: Tracker,        // This was last read or saved.
  showing: Tracker,     // This is `base` with any changes that there was no room to save.
  is_saved: Bool,       // A reload would lose nothing.
  is_unreadable: Bool,  // Storage has a text that can't be read.
  is_default: Bool,     // The example is showing, since no habits have been read or changed.
}

// After a save has failed, the slot stops reading what other tabs save. So until one works, the
// state is worked out by hand and kept here.
var after_failure: State? = none

live state = @after_failure else State {
  base: @slot.value,
  showing: @slot.value,
  is_saved: true,
  is_unreadable: @slot.is_unreadable,
  is_default: @slot.found is none,
}

// Each saved text that couldn't be read, and hasn't been discarded.
pub var unreadable = find_unreadable()
live other_tabs = storage.watch(storage_key, on.outside_change: catch_up())

var history = undo.History<Tracker>.new(max_steps: 50)
var history_day = now.today

pub live tracker = @state.showing
pub live is_saved = @state.is_saved
pub live week_start = @tracker.week_start
pub live standings = agenda.standings(@tracker, now.today)
pub live can_undo = @history.can_undo()
pub live can_redo = @history.can_redo()

pub fn standing_of(habit: Identity) -> agenda.Standing? {
  @standings.first_where(it => it.log.habit.identity() == habit)
}

// A tab that's frozen doesn't hear what the others save.
pub fn catch_up() {
  @slot.read_again()
  if @after_failure is some(stale) { @after_failure = caught_up(stale) }
  @unreadable = find_unreadable()
}

// What another tab has saved comes first, and this one's unsaved changes go on top if they can.
fn caught_up(stale: State) -> State {
  stored = read_stored()
  if stored is some(theirs) and theirs != stale.base {
    forget_history()
    var merged = copy theirs
    if not merged.carry_over(stale.base, stale.showing) { report_loss() }
    return state_by_hand(theirs, merged, stored)
  }

  state_by_hand(stale.base, stale.showing, stored)
}

fn read_stored() -> Tracker? {
  json.try_decode<Tracker>(try Storage.get(:unsent, storage_key))
}

fn state_by_hand(base: Tracker, showing: Tracker, stored: read Tracker?) -> State {
  State {
    base,
    showing,
    is_saved: stored == showing,
    is_unreadable: stored is none and Storage.get(:unsent, storage_key) is not none,
    is_default: false,
  }
}

// This stays until it's dismissed, since the tab may be in the background.
fn report_loss() {
  news =
    "Another tab has saved your habits, so some changes that this one had no room for are lost."
  toasts.show(news, kind: :error, duration: 0s)
}

// This writes over what's there, so its callers catch up first.
fn save(changed: Tracker) {
  base = @state.base
  @slot.set(changed)
  @after_failure = if @slot.has_failed { state_by_hand(base, changed, read_stored()) } else { none }
}

task catch_up_on_waking {
  loop {
    await now.wait_for_waking()
    catch_up()
  }
}

// Habits that can't be read are handed over as they are, since someone may yet mend them.
pub fn backup_text() -> Text {
  catch_up()
  if @state.is_default and Storage.get(:unsent, storage_key) is some(text) { return text }
  json.encode(@tracker)
}

fn keys_of_unreadable() -> List<Text> {
  copies = Storage.keys(:unsent).filter(key => key.starts_with(unreadable_key))
  if @state.is_unreadable { copies + [storage_key] } else { copies }
}

fn find_unreadable() -> List<Text> {
  Set.of(keys_of_unreadable().filter_map(key => Storage.get(:unsent, key))).into_list()
}

// It's given the texts that were asked about, since another may have turned up meanwhile.
pub fn discard_unreadable(texts: [Text]) {
  catch_up()
  for key in keys_of_unreadable() {
    if Storage.get(:unsent, key) is some(text) and texts.has(text) {
      _ = Storage.set(:unsent, key, none)
    }
  }

  catch_up()
}

// Saves a change as one step that can be undone. `news` is announced with an Undo button.
// `make_change` is given today's date, which the page may not be showing yet. It's refused if a
// habit that it's `about` has gone.
fn try_change(
  make_change: pure fn(edit Tracker, Day) fails Refusal,
  about: [Identity] = [],
  news: Str? = none,
) {
  catch_up()
  today = now.refresh()
  forget_other_days(today)
  if not @tracker.has_all(about) { fail Refusal.no_such_habit }
  var changed = copy @tracker
  make_change(edit changed, today)
  if changed == @tracker { return }
  @history.record(@tracker)
  save(changed)
  if news is some(text) { offer_undo(text) } else { offer_undo.stop() }
}

// If the change is refused, this says why in a toast, and returns false.
fn change(
  make_change: pure fn(edit Tracker, Day) fails Refusal,
  about: [Identity] = [],
  news: Str? = none,
) -> ignorable Bool {
  try_change(make_change, about: about, news: news) catch refusal {
    toasts.show(wording.refusal_text(refusal), kind: :error)
    return false
  }

  true
}

// Any other change stops this, so that its button never undoes something else.
action offer_undo(news: Text) {
  restart if running

  if await toasts.show_with_button(news, "Undo") { undo_change() }
}

pub fn undo_change() { step_through_history(is_back: true) }

pub fn redo_change() { step_through_history(is_back: false) }

fn step_through_history(is_back: Bool) {
  catch_up()
  forget_other_days(now.refresh())
  var restored = copy @tracker
  has_moved = if is_back { @history.undo(edit restored) } else { @history.redo(edit restored) }
  if has_moved { save(restored) }
  offer_undo.stop()
}

fn forget_history() {
  @history.clear()
  offer_undo.stop()
}

// Undoing yesterday's change of schedule would change how yesterday was judged.
fn forget_other_days(today: Day) {
  if @history_day != today { forget_history() }
  @history_day = today
}

task forget_history_at_midnight {
  restart on now.today

  forget_other_days(now.today)
}

pub fn check(habit: Identity, day: Day) {
  change((it, today) => it.check(it.id_of(habit), day, today))
}

pub fn start_earlier(habit: Identity, day: Day) {
  change((it, today) => it.start_earlier(it.id_of(habit), day, today))
}

pub fn uncheck(habit: Identity, day: Day) -> ignorable Bool {
  change((it, _) => it.uncheck(it.id_of(habit), day))
}

pub fn set_amount(habit: Identity, day: Day, amount: Amount, unit: Str) -> Bool {
  change((it, today) => it.set_amount(it.id_of(habit), day, amount, unit, today))
}

pub fn start_earlier_with(habit: Identity, day: Day, amount: Amount, unit: Str) -> Bool {
  change((it, today) => it.start_earlier_with(it.id_of(habit), day, amount, unit, today))
}

pub fn mark_today(habit: Identity, is_checked: Bool) {
  change((it, today) => {
    id = it.id_of(habit)
    if is_checked { it.check(id, today, today) } else { it.uncheck(id, today) }
  })
}

pub fn add_today(habit: Identity, more: Amount, unit: Str) -> ignorable Bool {
  change((it, today) => it.add_amount(it.id_of(habit), today, more, unit, today))
}

pub fn check_yesterday(habit: Identity, name: Str) {
  news = "“{name}” is checked off for yesterday."
  change((it, today) => it.check(it.id_of(habit), today - 1, today), news: news)
}

pub fn clear_example(given_up: [Used], asked_about: [Identity]) -> ignorable Bool {
  change((it, _) => it.clear_example(given_up), about: asked_about, news: "The example is cleared.")
}

pub fn keep_mine(asked_about: [Identity]) {
  change(
    (it, today) => it.keep_mine(today),
    about: asked_about,
    news: "The example is cleared, and what’s yours is kept.",
  )
}

// It's random, since a count would start over with Undo or a restore, and differ between tabs.
fn new_stamp() -> Int { 1 + Random.below(1 << 48) }

// With no `start`, it begins today.
pub fn add_habit(label: Label, schedule: Schedule, start: Day? = none) {
  stamp = new_stamp()
  change((it, today) => {
    it.add_habit(label, schedule, start else today, stamp: stamp)
  })
}

// Only what a form has edited is saved, since another tab may have changed the rest. So `plan` is
// none if the schedule is to stay as it is.
pub fn edit_habit(
  habit: Identity,
  label_at_opening: Label,
  label: Label,
  opening: Opening,
  plan: Change?,
) {
  try_change((it, today) => {
    id = it.id_of(habit)
    it.relabel(id, it.label_of(id).with_edits(label_at_opening, label))
    if plan is some(edited) { it.replan_from_form(id, opening, edited, today) }
  })
}

pub fn move_habit(habit: Identity, before: Identity?) {
  change((it, _) => it.move_habit(it.id_of(habit), before?.id))
}

pub fn delete_habit(habit: Identity, name: Str) {
  change((it, _) => it.remove_habit(it.id_of(habit)), news: "“{name}” is deleted.")
}

// A pause names its habits by their ids, so `habits` says which ones those were.
pub fn save_pause(pause: Pause, replaced: read Pause?, habits: [Identity]) -> Bool {
  change((it, _) => {
    if replaced is some(earlier) { it.remove_pause(earlier) }
    it.add_pause(pause)
  }, about: habits)
}

pub fn remove_pause(pause: Pause, habits: [Identity]) -> ignorable Bool {
  change((it, _) => it.remove_pause(pause), about: habits, news: "“{pause.reason}” is removed.")
}

pub fn end_pause(pause: Pause) {
  habits = @tracker.habits_under(pause)
  if pause.first >= now.refresh() {
    remove_pause(pause, habits)
  } else {
    change((it, today) => it.end_pause(pause, today), about: habits)
  }
}

pub fn choose_week_start(start: WeekStart) {
  news = "Weeks now run {wording.week_text(start)}. Earlier days stay as they were judged."
  change((it, today) => it.choose_week_start(start, today), news: news)
}

// A backup from elsewhere may know other habits by the same ids and stamps, as from the example.
pub fn restore(take backup: Tracker) {
  backup.restamp(new_stamp())
  change((it, _) => { it = copy backup }, news: "The backup is restored.")
}
