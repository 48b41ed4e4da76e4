// The pauses that are under way, planned or over.
import icons { Icon }
import locale
import ../dialogs
import ../now
import ../rules/pauses { Pause }
import ../store
import ../wording

live by_date = store.tracker.pauses.sorted_by(pause => pause.first)
live coming = @by_date.filter(pause => pause.stage(now.today) != :over)
live past = @by_date.filter(pause => pause.stage(now.today) == :over).reversed()

pub view PauseList() {
  <section class="pauses panel" aria-labelledby="pauses-title" tabindex="-1">
    <header>
      <hgroup>
        <h2 id="pauses-title">"Pauses"</h2>
        <p>"Away or unwell? A paused day neither extends nor breaks a streak."</p>
      </hgroup>
      <button on.click={dialogs.open(:new_pause)}>
        <Icon name={icons.tree_palm}/>"Plan a pause"
      </button>
    </header>
    if @coming.is_empty() {
      <p class="muted">"No pauses are coming up."</p>
    } else {
      <Cards pauses={@coming}/>
    }
    if not @past.is_empty() {
      <details>
        <summary>{@past.size.with_noun("past pause", "past pauses")}</summary>
        <Cards pauses={@past}/>
      </details>
    }
  </section>
}

view Cards(pauses: [Pause]) {
  <ul>
    for at, pause in pauses key at { <Card pause={pause}/> }
  </ul>
}

view Card(pause: Pause) {
  live dates = wording.range_text(pause.first, pause.last, now.today)

  <li>
    <span class="tile is-paused"></span>
    <span class="words">
      <strong>{pause.reason}</strong>
      <small>"{@dates} · {pause.day_count().with_noun("day", "days")} · {scope_text(pause)}"</small>
    </span>
    <span class="buttons">
      if pause.stage(now.today) == :under_way {
        <button class="small" on.click={store.end_pause(pause)}>"Resume today"</button>
      }
      <button
        class="ghost icon"
        aria-label="Edit {pause.reason}"
        data-tip="Edit"
        on.click={dialogs.open(:edit_pause(pause))}
      >
        <Icon name={icons.pencil}/>
      </button>
    </span>
  </li>
}

fn scope_text(pause: Pause) -> Text {
  if pause.scope == :every_habit { return "Every habit" }
  locale.list(store.tracker.habits.filter(it => pause.applies_to(it.id)).map(it => it.label.name))
}
