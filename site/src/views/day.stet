// The dialog that explains one day of a habit, and takes its amount if it has a target.
import icons { Icon }
import widgets/dialog
import ../dialogs
import ../now
import ../rules/days { Day }
import ../rules/habits { Habit }
import ../rules/judging { Logbook }
import ../rules/targets { Amount, Target, read_amount, read_number }
import ../rules/tiles { tiles_between }
import ../store
import ../wording

pub view DayDialog(log: Logbook, day: Day, is_only_explained: Bool) {
  live habit = log.habit
  live tile = tiles_between(log, day, day, now.today)[0]

  <dialog.Dialog
    aria-labelledby="day-title"
    aria-describedby="day-explanation"
    class="tint-{@habit.label.color.name}"
    on.close={dialogs.close()}
  >
    <header>
      <h2 id="day-title">{@habit.label.name}</h2>
      <button class="ghost icon" aria-label="Close" on.click={dialogs.close()}>
        <Icon name={icons.x}/>
      </button>
    </header>
    <p id="day-explanation">{wording.explanation(log, @tile, now.today)}</p>
    if not is_only_explained and @habit.target_on(day) is some(target) {
      // An amount can be dated after today, as after a flight west, and that one can be cleared.
      if day <= now.today or @habit.is_logged(day) {
        <AmountForm habit={@habit} day={day} target={target}/>
      } else {
        <p class="muted">{wording.refusal_text(:amount_too_soon)}</p>
      }
    }
  </dialog.Dialog>
}

view AmountForm(habit: Habit, day: Day, target: Target) {
  var typed = ""
  var is_mistaken = false

  fn submit() {
    if read_amount(@typed) is some(amount) {
      save_amount(habit, day, amount, target.unit)
    } else if read_number(@typed) == 0 {
      if store.uncheck(habit.identity(), day) { dialogs.close() }
    } else {
      @is_mistaken = true
    }
  }

  <form novalidate on.submit={submit()} on.input={@is_mistaken = false}>
    <label>
      "Set the day’s amount"
      <span class="input">
        <input
          autofocus
          inputmode="decimal"
          autocomplete="off"
          aria-label="Set the day’s amount"
          value={edit @typed}
        />
        <span class="unit">{target.unit}</span>
      </span>
      <small>"0 clears it."</small>
    </label>
    if @is_mistaken {
      <p role="alert" class="alert danger">
        "An amount is a number from 0 to 1,000,000, with up to two decimal places."
      </p>
    }
    <footer>
      <button
        type="button"
        class="apart"
        on.click={save_amount(habit, day, target.amount, target.unit)}
      >
        "Set to {wording.amount_text(target.amount, target.unit)}"
      </button>
      <button class="primary">"Save"</button>
    </footer>
  </form>
}

action save_amount(habit: Habit, day: Day, amount: Amount, unit: Text) {
  skip if running

  is_accepted = if moves_the_start(habit, day) {
    await confirm_earlier_start(habit, day)
      and store.start_earlier_with(habit.identity(), day, amount, unit)
  } else {
    store.set_amount(habit.identity(), day, amount, unit)
  }

  if is_accepted { dialogs.close() }
}

pub fn moves_the_start(habit: Habit, day: Day) -> Bool {
  day < habit.timeline.start and day <= now.refresh()
}

pub fn confirm_earlier_start(habit: Habit, day: Day) -> Bool {
  schedule = wording.schedule_text(habit.timeline.first)
  await dialog.confirm(
    "Start “{habit.label.name}” on {wording.day_text(day, now.today)}?",
    detail: "The days that this adds will be judged by its first schedule, “{schedule}”. You can fill them in too.",
    accept: "Start earlier",
  )
}
