import extra/undo
import widgets/dialog
import widgets/toasts
import widgets/tooltips
import ./commands
import ./dialogs
import ./now { Calendar, DeviceCalendar }
import ./rules/example
import ./rules/habits { Habit }
import ./rules/schedules { Timeline }
import ./rules/tracker { Tracker }
import ./store
import ./store/history
import ./store/saving
import ./store/unreadable_texts
import ./views/backup { UnsavedWarning }
import ./views/clearing { ClearingQuestion }
import ./views/day { DayDialog }
import ./views/details { Details }
import ./views/footer { Footer }
import ./views/habit_form { EditHabitForm, NewHabitForm }
import ./views/help { Help }
import ./views/masthead { Masthead }
import ./views/pause_form { PauseForm }
import ./views/pause_list { PauseList }
import ./views/today { Today }
import ./views/unreadable { UnreadableWarning }
import ./views/wall { Wall }
import ./views/welcome { ExampleNotice, Welcome }

with Calendar = DeviceCalendar {}

// The rules take today's date on trust, so every handler has to give them one that it has read from
// the device. The claim can't see a wait in between, so read the date after any `await`.
claim before Tracker.replace_plans(_, _, _, today) {
  any DeviceCalendar.today returned day { day == today }
}

// Nothing else edits a schedule, apart from making up the example's past or cutting it off.
claim never uses Timeline.change except [Tracker.replace_plans, example.example_tracker]

claim never uses Timeline.new except [
  Tracker.add_habit,
  Tracker.replace_plans,
  example.example_tracker,
]

// A new schedule always answers to what its form was showing.
claim never uses Tracker.replace_plans except [Tracker.save_schedule_edits]

// Only keeping an example habit cuts off a habit's past, and it too goes by the device's date.
claim never uses Timeline.starting_on except [Tracker.keep_mine]

claim before Tracker.keep_mine(_, today) {
  any DeviceCalendar.today returned day { day == today }
}

// A choice of the week's first day spares the days before today, so it needs the real date too.
claim before Tracker.choose_week_start(_, _, today) {
  any DeviceCalendar.today returned day { day == today }
}

claim never uses Habit.settle_weeks except [Tracker.choose_week_start]

// Moving a start into the past can add misses, so it's done only once the person has agreed.
claim before Tracker.start_earlier { dialog.confirm returned true }
claim before Tracker.start_earlier_with { dialog.confirm returned true }

claim never uses Timeline.start_by except [
  Tracker.start_earlier,
  Tracker.start_earlier_with,
  Tracker.replace_plans,
]

// Undo and Redo could bring back a schedule too, so they first see whether the day has changed.
claim before undo.History.undo { has_seen_the_date() }
claim before undo.History.redo { has_seen_the_date() }

spec fn has_seen_the_date() -> Bool {
  any DeviceCalendar.today returned day { history.forget_other_days(day) called }
}

// A change, Undo and Redo write over everything, and a backup has to hold everything. So they first
// see what other tabs have saved.
claim before undo.History.undo { saving.catch_up called }
claim before undo.History.redo { saving.catch_up called }
claim before saving.save { saving.catch_up called }
claim before Files.download { saving.catch_up called }

// Habits that can't be read are discarded only once the person has agreed. Nothing else writes to
// storage, apart from a change, Undo and Redo.
claim before unreadable_texts.discard { dialog.confirm returned true }

claim never uses Storage.set except [unreadable_texts.discard, saving.save]
claim never uses saving.save except [store.try_change, history.step]

view Page() {
  <div class="page" on.keydown={commands.press(event)}>
    <Masthead/>
    <main>
      if not saving.unreadable.is_empty() { <UnreadableWarning/> }
      if store.tracker.habits.any(habit => habit.is_example) { <ExampleNotice/> }
      if store.tracker.habits.is_empty() {
        <Welcome/>
      } else {
        <Today/>
        <Wall/>
        <PauseList/>
      }
    </main>
    if not saving.state.is_saved { <UnsavedWarning/> }
    <Footer/>
    <OpenDialog/>
    <dialog.ConfirmDialog/>
    <toasts.ToastList/>
    <tooltips.Tooltips popup_class="tip"/>
  </div>
}

view OpenDialog() {
  kind = dialogs.showing else return

  match kind {
    :help => <Help/>
    :clearing => <ClearingQuestion/>
    :details(habit) => if store.standing_of(habit) is some(standing) {
      <Details standing={standing}/>
    }
    :day(habit, day, is_only_explained) => if store.standing_of(habit) is some(standing) {
      <DayDialog log={standing.log} day={day} is_only_explained={is_only_explained}/>
    }
    :new_pause => <PauseForm key="new" saved={none}/>
    :edit_pause(pause) => <PauseForm key={pause.first} saved={pause}/>
    :new_habit => <NewHabitForm/>
    :edit_habit(habit) => if store.standing_of(habit) is some(standing) {
      <EditHabitForm key={habit.id} habit={standing.log.habit}/>
    }
  }
}
