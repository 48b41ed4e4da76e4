// The form that adds a habit, and the one that edits it.
import time { Date }
import unicode
import widgets/dialog
import widgets/toasts
import ../dialogs
import ../now
import ../rules/days { Day, date_of, day_of }
import ../rules/habits { Color, Habit, Identity, Label, Symbol }
import ../rules/schedules { Change, Schedule }
import ../rules/tracker { Opening, Refusal }
import ../store
import ../wording
import ./emblem { Emblem }
import ./schedule_fields { ScheduleDraft, ScheduleFields, ScheduleMistake }

table Mistake | message: Str {
  no_name     | "Give the habit a name."
  no_date     | "Choose a date from 1970 to 2999."
}

// What both forms have had filled in, and why it was last turned down.
data HabitDraft { label: Label, schedule_draft: ScheduleDraft, mistake: Text? = none }

// Trims the name, and returns the schedule from a date. If there's a mistake, it notes that
// instead.
fn HabitDraft.finish(edit self, date: Date?) -> Change? {
  @label.name = unicode.trim(@label.name)
  @change_from(date) catch found {
    @mistake = match found {
      Mistake(it) => it.message
      ScheduleMistake(it) => it.message
    }

    return none
  }
}

fn HabitDraft.change_from(self, date: Date?) -> Change {
  if @label.name.is_empty() { fail Mistake.no_name }
  schedule = @schedule_draft.schedule()
  Change { schedule, from: day_of(date else fail Mistake.no_date) else fail Mistake.no_date }
}

pub view NewHabitForm() {
  var draft = HabitDraft {
    label: Label { name: "", color: least_used_color() },
    schedule_draft: ScheduleDraft(Schedule(:daily)),
  }

  var first_day: Date? = date_of(now.today)
  var is_first_day_chosen = false

  // Unless its first day is chosen, a new habit begins on the day when it's saved.
  task show_today_as_first_day {
    run while not @is_first_day_chosen
    restart on now.today

    @first_day = date_of(now.today)
  }

  fn add() {
    first = @draft.finish(@first_day) else return
    start: Day? = if @is_first_day_chosen { first.from } else { none }
    store.add_habit(@draft.label, first.schedule, start: start)
    dialogs.close()
  }

  <HabitDialog title="Add a habit" draft={edit @draft} on.submit={add()}>
    view date_field() {
      <DateField
        label="First day"
        date={edit @first_day}
        hint="Choose an earlier day if you have check marks to fill in."
        on.input={@is_first_day_chosen = true}
      />
    }
    view buttons() {
      <button type="button" on.click={dialogs.close()}>"Cancel"</button>
      <button class="primary">"Add habit"</button>
    }
  </HabitDialog>
}

// `habit` follows what other tabs save, and `opening` doesn't. That's how it tells its own edits.
pub view EditHabitForm(habit: Habit) {
  var opening = Opening { habit, day: now.today }
  live offered = change_to_offer(@opening)
  var draft = HabitDraft { label: habit.label, schedule_draft: ScheduleDraft(@offered.schedule) }
  var applies_from: Date? = date_of(@offered.from)

  live drafted: Schedule? = @draft.schedule_draft.schedule() catch _ { none }
  live is_schedule_edited = @drafted != @offered.schedule or @applies_from != date_of(@offered.from)

  fn save() {
    change = @draft.finish(@applies_from) else return
    edited: Change? = if @is_schedule_edited { change } else { none }
    store.edit_habit(@opening, @draft.label, edited) catch refusal { return explain(refusal) }
    dialogs.close()
  }

  // If its habit has gone, the form is about to close, and so can't show why.
  fn explain(refusal: Refusal) {
    reason = wording.refusal_text(refusal)
    if refusal == :no_such_habit {
      toasts.show(reason, kind: :error)
    } else {
      @draft.mistake = reason
    }
  }

  <HabitDialog title="Edit habit" draft={edit @draft} on.submit={save()}>
    view date_field() {
      if @is_schedule_edited or @offered.from > now.today {
        <DateField
          label="Schedule applies from"
          date={edit @applies_from}
          hint="Earlier days stay as they were judged, and your streak carries on."
        />
      }
    }
    view buttons() {
      <button
        type="button"
        class="ghost danger apart"
        on.click={ask_to_delete(habit.identity(), habit.label.name)}
      >
        "Delete"
      </button>
      <button type="button" on.click={dialogs.close()}>"Cancel"</button>
      <button class="primary">"Save"</button>
    }
  </HabitDialog>
}

view HabitDialog(
  title: Str,
  edit draft: HabitDraft,
  date_field: view(),
  buttons: view(),
  on.submit,
) {
  // A stray click outside this kind of dialog doesn't throw away what's been filled in.
  <dialog.AlertDialog
    aria-labelledby="form-title"
    class="tint-{@draft.label.color.name}"
    on.close={dialogs.close()}
  >
    <form novalidate on.submit={on.submit()} on.input={@draft.mistake = none}>
      <h2 id="form-title">{title}</h2>
      <label>
        "Name"
        <input
          autofocus
          autocomplete="off"
          maxlength="60"
          placeholder="Water the plants"
          value={edit @draft.label.name}
        />
      </label>
      <ScheduleFields draft={edit @draft.schedule_draft}/>
      date_field()
      <LookFields label={edit @draft.label}/>
      <footer>
        if @draft.mistake is some(mistake) { <p role="alert" class="alert danger">{mistake}</p> }
        buttons()
      </footer>
    </form>
  </dialog.AlertDialog>
}

action ask_to_delete(habit: Identity, name: Text) {
  skip if running

  detail = "Its check marks and streaks go with it. To take a break, plan a pause instead."
  if await dialog.confirm(
    "Delete “{name}”?",
    detail: detail,
    accept: "Delete habit",
    is_destructive: true,
  ) {
    dialogs.close()
    store.delete_habit(habit, name)
  }
}

// If a change of schedule is planned, the form opens on that, so that it can be moved or taken
// back.
fn change_to_offer(opening: Opening) -> Change {
  latest = opening.habit.timeline.latest()
  Change { ..latest, from: max(latest.from, opening.day) }
}

fn least_used_color() -> Color {
  Color.all.min_by(color => store.tracker.habits.count(it => it.label.color == color)) else :green
}

view DateField(label: Str, edit date: Date?, hint: Str, ...input) {
  <label>
    {label}
    <input type="date" aria-label={label} value={edit @date} .../>
    <small>{hint}</small>
  </label>
}

view LookFields(edit label: Label) {
  <fieldset>
    <legend>"Symbol and color"</legend>
    <div class="choices looks">
      for symbol in Symbol.all {
        <label>
          <input
            type="radio"
            name="symbol"
            aria-label={symbol.name}
            checked={@label.symbol == symbol}
            on.change={@label.symbol = symbol}
          />
          <Emblem symbol={symbol}/>
        </label>
      }
      for color in Color.all {
        <label class="tint-{color.name}">
          <input
            type="radio"
            name="color"
            aria-label={color.name}
            checked={@label.color == color}
            on.change={@label.color = color}
          />
          <span class="swatch"></span>
        </label>
      }
    </div>
  </fieldset>
}
