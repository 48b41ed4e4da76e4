import icons { Icon }
import widgets/toasts
import ./views/today { Today }

view Page() {
  <div class="page">
    <header class="masthead">
      <span class="logo"><Icon name={icons.flame}/>"Fair Streaks"</span>
    </header>
    <main>
      <Today/>
    </main>
    <toasts.ToastList/>
  </div>
}
