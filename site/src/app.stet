import icons { Icon }
import widgets/dialog
import widgets/toasts
import widgets/tooltips
import ./views/today { Today }
import ./views/wall { Wall }

view Page() {
  <div class="page">
    <header class="masthead">
      <span class="logo"><Icon name={icons.flame}/>"Fair Streaks"</span>
    </header>
    <main>
      <Today/>
      <Wall/>
    </main>
    <dialog.ConfirmDialog/>
    <toasts.ToastList/>
    <tooltips.Tooltips/>
  </div>
}
