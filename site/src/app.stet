import icons { Icon }
import widgets/dialog
import widgets/toasts
import widgets/tooltips
import ./store
import ./views/today { Today }
import ./views/wall { Wall }
import ./views/welcome { ExampleNotice, Welcome }

view Page() {
  <div class="page">
    <header class="masthead">
      <span class="logo"><Icon name={icons.flame}/>"Fair Streaks"</span>
    </header>
    <main>
      if store.tracker.habits.any(habit => habit.is_example) { <ExampleNotice/> }
      if store.tracker.habits.is_empty() {
        <Welcome/>
      } else {
        <Today/>
        <Wall/>
      }
    </main>
    <dialog.ConfirmDialog/>
    <toasts.ToastList/>
    <tooltips.Tooltips/>
  </div>
}
