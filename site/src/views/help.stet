import icons { Icon }
import widgets/dialog
import widgets/shortcuts
import ../commands
import ../dialogs
import ../store
import ../wording

pub view Help() {
  <dialog.Dialog aria-labelledby="help-title" class="help" on.close={dialogs.close()}>
    <header>
      <h2 id="help-title">"How streaks work"</h2>
      <button class="ghost icon" aria-label="Close" on.click={dialogs.close()}>
        <Icon name={icons.x}/>
      </button>
    </header>
    <div class="topics">
      <div>
        <h3>"A streak counts check marks"</h3>
        <p>
          "Each one adds to it, and only a missed day ends it. A day is missed if the habit had to happen that day, and didn’t."
        </p>
        <h3>"Reaching a target is one check mark"</h3>
        <p>
          "A day that falls short is judged as if it had none, and nothing carries over to another day."
        </p>
        <h3>"The past keeps its own schedule"</h3>
        <p>
          "A new schedule begins today or later. Earlier days stay as they were judged, and the streak carries on."
        </p>
        <h3>"A weekly habit waits while it can"</h3>
        <p>
          "It has to happen once the check marks that it still needs equal or exceed the days left. Weeks run {wording.week_text(store.week_start)}."
        </p>
        <h3>"A pause holds your place"</h3>
        <p>
          "A paused day neither extends nor breaks a streak. Each one takes one off that week’s quota."
        </p>
      </div>
      <div>
        <h3>"Keys"</h3>
        <p>
          "On the wall, the arrows move from day to day, and Space checks one off or asks for its amount."
        </p>
        <shortcuts.Sheet commands={commands.available}/>
      </div>
    </div>
  </dialog.Dialog>
}
