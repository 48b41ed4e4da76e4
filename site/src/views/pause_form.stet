// The dialog that plans a pause or edits one.
import locale
import text_search
import time { Date }
import unicode
import widgets/combobox
import widgets/dialog
import ../dialogs
import ../now
import ../rules/days { Day, date_of, day_of }
import ../rules/habits { Habit, Identity }
import ../rules/pauses { Pause, Scope }
import ../store

table Mistake | message: Str {
  no_date     | "Choose both dates, from 1970 to 2999."
  backward    | "The last day can’t be before the first."
  no_habits   | "Choose at least one habit to pause."
}

// `saved` is none for a new pause.
pub view PauseForm(saved: Pause?) {
  // A pause names its habits by ids, which can pass to others while the form is open.
  var habits_at_opening = store.tracker.habits.map(it => it.identity())
  live saved_for = @habits_at_opening.filter(it => saved is some(pause) and pause.applies_to(it.id))

  var reason = saved?.reason else ""
  var first: Date? = date_of(saved?.first else now.today)
  var last: Date? = date_of(saved?.last else now.today)
  var is_for_all = saved?.scope is none | some(:every_habit)
  var picked: List<Identity> = if @is_for_all { [] } else { @saved_for }
  var mistake: Mistake? = none

  live preview: Pause? = chosen_pause() catch _ { none }

  fn chosen_pause() -> Pause {
    (from, to) = (entered_day(@first), entered_day(@last))
    if to < from { fail Mistake.backward }
    words = unicode.trim(@reason)
    Pause {
      reason: if words.is_empty() { "Vacation" } else { words },
      first: from,
      last: to,
      scope: chosen_scope(),
    }
  }

  // The picker shows only the habits that are still there. So if none is, it looks empty, and the
  // form asks for a habit. If just some have gone, it's `save` that's refused.
  fn chosen_scope() -> Scope {
    if @is_for_all { return :every_habit }
    is_picker_empty = not @picked.any(it => store.tracker.has_identity(it))
    if is_picker_empty { fail Mistake.no_habits }
    :only(@picked.map(it => it.id))
  }

  // It needs every habit that the pause had or is to have. If one has gone, it's refused, and the
  // form closes, since there's no use in trying it again.
  fn save() {
    needed = @saved_for + if @is_for_all { @habits_at_opening } else { @picked }
    is_accepted = store.save_pause(chosen_pause(), saved, needed)
    if is_accepted or not store.tracker.has_identities(needed) { dialogs.close() }
  }

  <dialog.AlertDialog aria-labelledby="form-title" class="tint-orange" on.close={dialogs.close()}>
    <form novalidate on.submit={save() catch found { @mistake = found }} on.input={@mistake = none}>
      <h2 id="form-title">
        if saved is none { "Plan a pause" } else { "Edit pause" }
      </h2>
      <label>
        "Reason"
        <input
          autofocus
          autocomplete="off"
          maxlength="60"
          placeholder="Vacation"
          value={edit @reason}
        />
      </label>
      <div class="dates">
        <label>"First day" <input type="date" value={edit @first}/></label>
        <label>"Last day" <input type="date" value={edit @last}/></label>
      </div>
      <fieldset>
        <legend>"What to pause"</legend>
        <div class="choices">
          <label>
            <input type="radio" name="scope" checked={@is_for_all} on.change={@is_for_all = true}/>
            "Every habit"
          </label>
          <label>
            <input
              type="radio"
              name="scope"
              checked={not @is_for_all}
              on.change={@is_for_all = false}
            />
            "Only some"
          </label>
        </div>
        if not @is_for_all { <HabitPicker picked={edit @picked}/> }
      </fieldset>
      if @preview is some(pause) {
        <p class="effect muted">{effect_text(pause)}</p>
      } else if @mistake is some(mistake) {
        <p role="alert" class="alert danger">{mistake.message}</p>
      }
      <footer>
        if saved is some(pause) {
          <button
            type="button"
            class="ghost danger apart"
            on.click={if store.remove_pause(pause, @saved_for) { dialogs.close() }}
          >
            "Remove"
          </button>
        }
        <button type="button" on.click={dialogs.close()}>"Cancel"</button>
        <button class="primary">"Save pause"</button>
      </footer>
    </form>
  </dialog.AlertDialog>
}

fn entered_day(date: Date?) -> Day {
  day_of(date else fail Mistake.no_date) else fail Mistake.no_date
}

fn effect_text(pause: Pause) -> Text {
  effect = "{pause.day_count().with_noun("day", "days")} will neither extend nor break a streak."
  (checks, amounts) = (store.tracker.checks_under(pause), store.tracker.amounts_under(pause))
  var covered = List<Text>()
  if checks > 0 { covered.push(checks.with_noun("check mark", "check marks")) }
  if amounts > 0 { covered.push(amounts.with_noun("amount", "amounts")) }
  if covered.is_empty() { return effect }
  "{effect} {locale.list(covered)} will be kept, but not counted."
}

view HabitPicker(edit picked: List<Identity>) {
  var search = ""

  <combobox.MultiSelect
    aria-label="Habits to pause"
    placeholder="Choose habits"
    chosen={store.tracker.habits.filter(it => @picked.has(it.identity())).map(as_option)}
    options={store.tracker.habits
      .filter(it => text_search.contains(it.label.name, @search))
      .map(as_option)}
    on.search={@search = value}
    on.change={@picked = value.filter_map(identity_of)}
  />
}

fn as_option(habit: Habit) -> combobox.Option {
  combobox.Option { value: "{habit.id}", label: habit.label.name }
}

fn identity_of(option: combobox.Option) -> Identity? {
  habit = try store.tracker.habits.first_where(it => it.id == option.value.to_int())
  habit.identity()
}
