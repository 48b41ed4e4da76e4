// The foot of a card that has a target, with today's amount and the ways to add to it.
import widgets/toasts
import ../now
import ../rules/habits { Habit }
import ../rules/targets { Target, read_amount }
import ../store
import ../wording

pub view Amounts(habit: Habit, target: Target, is_open: Bool) {
  var typed = ""

  fn add_typed() {
    more = read_amount(@typed) else return refuse_number()
    if store.add_today(habit.identity(), more, target.unit) { @typed = "" }
  }

  <div class="amounts">
    <span class="so-far" aria-live="polite">
      {wording.progress_text(habit.amount_on(now.today), target)}
    </span>
    if is_open {
      <form novalidate on.submit={add_typed()}>
        <button
          type="button"
          aria-label="Add 1 to {habit.label.name}"
          on.click={store.add_today(habit.identity(), 1, target.unit)}
        >
          "+1"
        </button>
        <input
          inputmode="decimal"
          autocomplete="off"
          placeholder="Amount"
          aria-label="Amount to add to {habit.label.name}"
          value={edit @typed}
        />
        <button aria-label="Add to {habit.label.name}">"Add"</button>
      </form>
    }
  </div>
}

fn refuse_number() {
  toasts.show(
    "Add a number above 0 and at most 1,000,000, with up to two decimal places.",
    kind: :error,
  )
}
