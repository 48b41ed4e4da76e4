// The foot of the page, with the choice of the week's first day and the buttons for backups.
import ../store
import ../store/saving
import ./backup { BackupButtons }

pub view Footer() {
  <footer>
    <label>
      "Weeks start on"
      <select value={store.week_start} on.change={store.choose_week_start(value)}>
        <option value="monday">"Monday"</option>
        <option value="sunday">"Sunday"</option>
      </select>
    </label>
    <p>
      if saving.state.is_saved { "Your habits are saved in this browser, and nowhere else." }
    </p>
    <BackupButtons/>
  </footer>
}
