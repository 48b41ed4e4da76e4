import widgets/dialog
import widgets/toasts
import widgets/tooltips
import ./commands
import ./dialogs
import ./now { Calendar, DeviceCalendar }
import ./store
import ./views/backup { Backup }
import ./views/details { Details }
import ./views/habit_form { HabitForm }
import ./views/help { Help }
import ./views/masthead { Masthead }
import ./views/pause_form { PauseForm }
import ./views/pause_list { PauseList }
import ./views/today { Today }
import ./views/wall { Wall }
import ./views/welcome { ExampleNotice, Welcome }

with Calendar = DeviceCalendar {}

view Page() {
  <div class="page" on.keydown={commands.press(event)}>
    <Masthead/>
    <main>
      if store.is_unreadable {
        <p role="alert" class="alert danger">
          "Your saved habits couldn’t be read. If you have a backup, restore it at the foot of the page."
        </p>
      }
      if store.tracker.habits.any(habit => habit.is_example) { <ExampleNotice/> }
      if store.tracker.habits.is_empty() {
        <Welcome/>
      } else {
        <Today/>
        <Wall/>
        <PauseList/>
      }
    </main>
    <Backup/>
    <OpenDialog/>
    <dialog.ConfirmDialog/>
    <toasts.ToastList/>
    <tooltips.Tooltips popup_class="tip"/>
  </div>
}

view OpenDialog() {
  kind = dialogs.showing else return

  match kind {
    :help => <Help/>
    :details(id) => if store.standing_of(id) is some(standing) { <Details standing={standing}/> }
    :new_pause => <PauseForm key="new" saved={none}/>
    :edit_pause(pause) => <PauseForm key={pause.first} saved={pause}/>
    :new_habit => <HabitForm key="new" habit={none}/>
    :edit_habit(id) => if store.standing_of(id) is some(standing) {
      <HabitForm key={id} habit={standing.log.habit}/>
    }
  }
}
