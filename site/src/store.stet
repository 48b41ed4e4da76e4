// The tracker that the page shows, and each change that the page can make to it. Every change goes
// through `try_change`. Storage, Undo and unreadable texts each have a file in store/.
import widgets/toasts
import ./now
import ./rules/agenda
import ./rules/clearing { Used }
import ./rules/days { Day, WeekStart }
import ./rules/habits { Identity, Label }
import ./rules/pauses { Pause }
import ./rules/schedules { Change, Schedule }
import ./rules/targets { Amount }
import ./rules/tracker { Opening, Refusal, Tracker }
import ./store/history
import ./store/saving
import ./wording

pub live tracker = saving.state.showing
pub live week_start = @tracker.week_start
pub live standings = agenda.standings(@tracker, now.today)

pub fn standing_of(habit: Identity) -> agenda.Standing? {
  @standings.first_where(it => it.log.habit.identity() == habit)
}

// Saves a change as one step that can be undone. `news` is announced with an Undo button.
// `make_change` is given today's date, which the page may not be showing yet. It's refused if a
// habit that it's `about` has gone.
fn try_change(
  make_change: pure fn(edit Tracker, Day) fails Refusal,
  about: [Identity] = [],
  news: Str? = none,
) {
  saving.catch_up()
  today = now.refresh()
  history.forget_other_days(today)
  if not @tracker.has_identities(about) { fail Refusal.no_such_habit }
  var changed = copy @tracker
  make_change(edit changed, today)
  if changed == @tracker { return }
  history.record(@tracker)
  saving.save(changed)
  history.announce(news)
}

// If the change is refused, this says why in a toast, and returns false.
fn change(
  make_change: pure fn(edit Tracker, Day) fails Refusal,
  about: [Identity] = [],
  news: Str? = none,
) -> ignorable Bool {
  try_change(make_change, about: about, news: news) catch refusal {
    toasts.show(wording.refusal_text(refusal), kind: :error)
    return false
  }

  true
}

pub fn check(habit: Identity, day: Day) {
  change((it, today) => it.check(it.id_of(habit), day, today))
}

pub fn start_earlier(habit: Identity, day: Day) {
  change((it, today) => it.start_earlier(it.id_of(habit), day, today))
}

pub fn uncheck(habit: Identity, day: Day) -> ignorable Bool {
  change((it, _) => it.uncheck(it.id_of(habit), day))
}

pub fn set_amount(habit: Identity, day: Day, amount: Amount, unit: Str) -> Bool {
  change((it, today) => it.set_amount(it.id_of(habit), day, amount, unit, today))
}

pub fn start_earlier_with(habit: Identity, day: Day, amount: Amount, unit: Str) -> Bool {
  change((it, today) => it.start_earlier_with(it.id_of(habit), day, amount, unit, today))
}

pub fn mark_today(habit: Identity, is_checked: Bool) {
  change((it, today) => {
    id = it.id_of(habit)
    if is_checked { it.check(id, today, today) } else { it.uncheck(id, today) }
  })
}

pub fn add_today(habit: Identity, more: Amount, unit: Str) -> ignorable Bool {
  change((it, today) => it.add_amount(it.id_of(habit), today, more, unit, today))
}

pub fn check_yesterday(habit: Identity, name: Str) {
  news = "“{name}” is checked off for yesterday."
  change((it, today) => it.check(it.id_of(habit), today - 1, today), news: news)
}

pub fn clear_example(given_up: [Used], asked_about: [Identity]) -> ignorable Bool {
  change((it, _) => it.clear_example(given_up), about: asked_about, news: "The example is cleared.")
}

pub fn keep_mine(asked_about: [Identity]) {
  change(
    (it, today) => it.keep_mine(today),
    about: asked_about,
    news: "The example is cleared, and what’s yours is kept.",
  )
}

// It's random, since a count would start over with Undo or a restore, and differ between tabs.
fn new_stamp() -> Int { 1 + Random.below(1 << 48) }

// With no `start`, it begins today.
pub fn add_habit(label: Label, schedule: Schedule, start: Day? = none) {
  stamp = new_stamp()
  change((it, today) => {
    it.add_habit(label, schedule, start else today, stamp: stamp)
  })
}

// Only what a form has edited is saved, since another tab may have changed the rest. So `edited` is
// none if the schedule is to stay as it is.
pub fn edit_habit(opening: Opening, label: Label, edited: Change?) {
  try_change((it, today) => {
    id = it.id_of(opening.habit.identity())
    it.relabel(id, it.label_of(id).with_edits(opening.habit.label, label))
    if edited is some(wanted) { it.save_schedule_edits(id, opening, wanted, today) }
  })
}

pub fn move_habit(habit: Identity, before: Identity?) {
  change((it, _) => it.move_habit(it.id_of(habit), before?.id))
}

pub fn delete_habit(habit: Identity, name: Str) {
  change((it, _) => it.remove_habit(it.id_of(habit)), news: "“{name}” is deleted.")
}

// A pause names its habits by their ids, so `habits` says which ones those were.
pub fn save_pause(pause: Pause, replaced: read Pause?, habits: [Identity]) -> Bool {
  change((it, _) => {
    if replaced is some(earlier) { it.remove_pause(earlier) }
    it.add_pause(pause)
  }, about: habits)
}

pub fn remove_pause(pause: Pause, habits: [Identity]) -> ignorable Bool {
  change((it, _) => it.remove_pause(pause), about: habits, news: "“{pause.reason}” is removed.")
}

pub fn end_pause(pause: Pause) {
  habits = @tracker.habits_under(pause)
  if pause.first >= now.refresh() {
    remove_pause(pause, habits)
  } else {
    change((it, today) => it.end_pause(pause, today), about: habits)
  }
}

pub fn choose_week_start(start: WeekStart) {
  news = "Weeks now run {wording.week_text(start)}. Earlier days stay as they were judged."
  change((it, today) => it.choose_week_start(start, today), news: news)
}

// A backup from elsewhere may know other habits by the same ids and stamps, as from the example.
pub fn restore(take backup: Tracker) {
  backup.restamp(new_stamp())
  change((it, _) => { it = copy backup }, news: "The backup is restored.")
}
