// The dialog that adds a habit or edits one.
import time { Date }
import unicode
import widgets/dialog
import widgets/toasts
import ../dialogs
import ../now
import ../rules/days { Day, date_of, day_of }
import ../rules/habits { Color, Habit, Identity, Label, Symbol }
import ../rules/schedules { Change, Schedule }
import ../rules/tracker { Opening, Refusal }
import ../store
import ../wording
import ./emblem { Emblem }
import ./schedule_fields { ScheduleDraft, ScheduleFields, ScheduleMistake }

table Mistake | message: Str {
  no_name     | "Give the habit a name."
  no_date     | "Choose a date from 1970 to 2999."
}

// `habit` is none for a new one.
pub view HabitForm(habit: Habit?) {
  var label_at_opening = habit?.label else Label { name: "", color: least_used_color() }
  var label = @label_at_opening
  var opening = habit.map(it => Opening { timeline: it.timeline, day: now.today })
  var plan_at_opening = plan_of(habit)
  var draft = ScheduleDraft(@plan_at_opening.schedule)
  var from: Date? = date_of(@plan_at_opening.from)
  var is_first_day_chosen = false
  var mistake: Text? = none

  live drafted: Schedule? = @draft.schedule() catch _ { none }
  live is_replanned =
    @drafted != @plan_at_opening.schedule or @from != date_of(@plan_at_opening.from)

  // Unless its first day is chosen, a new habit begins on the day when it's saved.
  task show_today_as_first_day {
    run while habit is none and not @is_first_day_chosen
    restart on now.today

    @from = date_of(now.today)
  }

  fn chosen_plan() -> Change {
    schedule = @draft.schedule()
    date = @from else fail Mistake.no_date
    Change { schedule, from: day_of(date) else fail Mistake.no_date }
  }

  fn save() {
    @label.name = unicode.trim(@label.name)
    if @label.name.is_empty() { fail Mistake.no_name }
    plan = chosen_plan()
    if habit is some(saved) and @opening is some(opening) {
      store.edit_habit(
        saved.identity(),
        @label_at_opening,
        @label,
        opening,
        if @is_replanned { plan } else { none },
      )
    } else {
      start: Day? = if @is_first_day_chosen { plan.from } else { none }
      store.add_habit(@label, plan.schedule, start: start)
    }

    dialogs.close()
  }

  fn submit() {
    save() catch found {
      // The form is about to close, so it can't show this one.
      if found is Refusal(:no_such_habit) {
        return toasts.show(wording.refusal_text(:no_such_habit), kind: :error)
      }

      @mistake = match found {
        Mistake(it) => it.message
        ScheduleMistake(it) => it.message
        Refusal(it) => wording.refusal_text(it)
      }
    }
  }

  // A stray click outside this kind of dialog doesn't throw away what's been filled in.
  <dialog.AlertDialog
    aria-labelledby="form-title"
    class="tint-{@label.color.name}"
    on.close={dialogs.close()}
  >
    <form novalidate on.submit={submit()} on.input={@mistake = none}>
      <h2 id="form-title">
        if habit is none { "Add a habit" } else { "Edit habit" }
      </h2>
      <label>
        "Name"
        <input
          autofocus
          autocomplete="off"
          maxlength="60"
          placeholder="Water the plants"
          value={edit @label.name}
        />
      </label>
      <ScheduleFields draft={edit @draft}/>
      if habit is none {
        <DateField
          label="First day"
          date={edit @from}
          hint="Choose an earlier day if you have check marks to fill in."
          on.input={@is_first_day_chosen = true}
        />
      } else if @is_replanned or @plan_at_opening.from > now.today {
        <DateField
          label="Schedule applies from"
          date={edit @from}
          hint="Earlier days stay as they were judged, and your streak carries on."
        />
      }
      <LookFields label={edit @label}/>
      <footer>
        if @mistake is some(mistake) { <p role="alert" class="alert danger">{mistake}</p> }
        if habit is some(saved) {
          <button
            type="button"
            class="ghost danger apart"
            on.click={ask_to_delete(saved.identity(), saved.label.name)}
          >
            "Delete"
          </button>
        }
        <button type="button" on.click={dialogs.close()}>"Cancel"</button>
        <button class="primary">
          if habit is none { "Add habit" } else { "Save" }
        </button>
      </footer>
    </form>
  </dialog.AlertDialog>
}

action ask_to_delete(habit: Identity, name: Text) {
  skip if running

  detail = "Its check marks and streaks go with it. To take a break, plan a pause instead."
  if await dialog.confirm(
    "Delete “{name}”?",
    detail: detail,
    accept: "Delete habit",
    is_destructive: true,
  ) {
    dialogs.close()
    store.delete_habit(habit, name)
  }
}

// If a change of schedule is planned, the form opens on that, so that it can be moved or taken
// back.
fn plan_of(habit: Habit?) -> Change {
  latest = habit?.timeline.latest()
    else return Change { from: now.today, schedule: Schedule(:daily) }
  Change { ..latest, from: max(latest.from, now.today) }
}

fn least_used_color() -> Color {
  Color.all.min_by(color => store.tracker.habits.count(it => it.label.color == color)) else :green
}

view DateField(label: Str, edit date: Date?, hint: Str, ...input) {
  <label>
    {label}
    <input type="date" aria-label={label} value={edit @date} .../>
    <small>{hint}</small>
  </label>
}

view LookFields(edit label: Label) {
  <fieldset>
    <legend>"Symbol and color"</legend>
    <div class="choices looks">
      for symbol in Symbol.all {
        <label>
          <input
            type="radio"
            name="symbol"
            aria-label={symbol.name}
            checked={@label.symbol == symbol}
            on.change={@label.symbol = symbol}
          />
          <Emblem symbol={symbol}/>
        </label>
      }
      for color in Color.all {
        <label class="tint-{color.name}">
          <input
            type="radio"
            name="color"
            aria-label={color.name}
            checked={@label.color == color}
            on.change={@label.color = color}
          />
          <span class="swatch"></span>
        </label>
      }
    </div>
  </fieldset>
}
