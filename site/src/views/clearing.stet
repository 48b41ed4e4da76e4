// The question that's asked before clearing an example that the person has used.
import locale
import widgets/dialog
import ../dialogs
import ../rules/clearing { Used, used_habits }
import ../rules/habits { Identity }
import ../store
import ../store/saving

pub fn clear_or_ask() {
  saving.catch_up()
  if used_habits(store.tracker).is_empty() {
    store.clear_example([], [])
  } else {
    dialogs.open(:clearing)
  }
}

pub view ClearingQuestion() {
  live used = used_habits(store.tracker)
  var asked_about = store.tracker.habits
    .filter(habit => @used.any(it => it.id == habit.id))
    .map(it => it.identity())

  // Another tab may leave nothing to ask about, or delete or replace what was asked about.
  task close_if_settled {
    run while @used.is_empty() or not store.tracker.has_identities(@asked_about)

    dialogs.close()
  }

  <dialog.AlertDialog
    aria-labelledby="clearing-title"
    aria-describedby="clearing-used"
    on.close={dialogs.close()}
  >
    <h2 id="clearing-title">"Keep what’s yours?"</h2>
    <p id="clearing-used">{used_text(@used)}</p>
    <p class="muted">
      "What you keep loses its made-up history, and the rest of the example goes."
    </p>
    <footer>
      <button
        class="ghost danger apart"
        on.click={if store.clear_example(@used, @asked_about) { dialogs.close() }}
      >
        "Clear the whole example"
      </button>
      <button on.click={dialogs.close()}>"Cancel"</button>
      <button autofocus class="primary" on.click={keep_mine(@asked_about)}>"Keep mine"</button>
    </footer>
  </dialog.AlertDialog>
}

fn keep_mine(asked_about: [Identity]) {
  store.keep_mine(asked_about)
  dialogs.close()
}

// It counts a day with any amount as a check mark.
fn used_text(used: [Used]) -> Text {
  marks = used.sum(habit => habit.logged_days.size).with_noun("check mark", "check marks")
  "You’ve used {locale.list(used.map(habit => habit.name))}, with {marks} of your own."
}
