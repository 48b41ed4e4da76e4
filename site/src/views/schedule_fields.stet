// The part of a form in which a schedule is chosen.
import locale
import unicode
import ../rules/days { Weekday }
import ../rules/schedules { Quota, Rhythm, Schedule, Weekdays }
import ../rules/targets { Target, Unit, read_amount }
import ../store
import ../wording

table Kind | label: Str {
  daily    | "Every day"
  on_days  | "On set days"
  weekly   | "Times a week"
}

pub table ScheduleMistake | message: Str {
  no_weekdays             | "Choose at least one day of the week."
  bad_number              | "A target is a number above 0 and at most 1,000,000, with up to two decimal places."
  bad_unit                | "Give the target a unit of 1 to 20 characters, such as “pages”."
}

// Each kind of rhythm keeps its own choices, so that looking at another doesn't lose them.
pub type ScheduleDraft {
  kind: Kind,
  weekdays: List<Weekday> = [],
  quota: Quota = 3,
  number: Text,
  unit: Text,
}

pub fn ScheduleDraft.new(schedule: Schedule) -> ScheduleDraft {
  claim result.rhythm() == schedule.rhythm

  number = schedule.target.map(target => wording.number_text(target.amount)) else ""
  unit = schedule.unit() else ""
  match schedule.rhythm {
    :daily => ScheduleDraft { kind: :daily, number, unit }
    :on_days(weekdays) => ScheduleDraft { kind: :on_days, weekdays, number, unit }
    :weekly(quota) => ScheduleDraft { kind: :weekly, quota, number, unit }
  }
}

// Returns none if it's on set days, and none are chosen.
fn ScheduleDraft.rhythm(self) -> Rhythm? {
  match @kind {
    :daily => :daily
    :on_days => :on_days(try Weekdays.of(@weekdays))
    :weekly => :weekly(@quota)
  }
}

pub fn ScheduleDraft.schedule(self) -> Schedule {
  rhythm = @rhythm() else fail ScheduleMistake.no_weekdays
  (number, unit) = (unicode.trim(@number), unicode.trim(@unit))
  if number.is_empty() and unit.is_empty() { return Schedule(rhythm) }
  target = Target {
    amount: read_amount(number) else fail ScheduleMistake.bad_number,
    unit: Unit.of(unit) else fail ScheduleMistake.bad_unit,
  }

  Schedule { rhythm, target }
}

fn ScheduleDraft.set_weekday(edit self, weekday: Weekday, is_chosen: Bool) {
  @weekdays.retain(other => other != weekday)
  if is_chosen { @weekdays.push(weekday) }
  @weekdays.sort()
}

pub view ScheduleFields(edit draft: ScheduleDraft) {
  <fieldset>
    <legend>"How often"</legend>
    <div class="choices">
      for kind in Kind.all {
        <label>
          <input
            type="radio"
            name="rhythm"
            checked={@draft.kind == kind}
            on.change={@draft.kind = kind}
          />
          {kind.label}
        </label>
      }
    </div>
    match @draft.kind {
      :daily => {}
      :on_days => <WeekdayChoices draft={edit @draft}/>
      :weekly => <QuotaChoices chosen={edit @draft.quota}/>
    }
  </fieldset>
  <div class="target">
    <label>
      "Target"
      <input
        inputmode="decimal"
        autocomplete="off"
        aria-describedby="target-hint"
        value={edit @draft.number}
      />
    </label>
    <label>
      "Unit"
      <input
        autocomplete="off"
        autocapitalize="none"
        aria-describedby="target-hint"
        value={edit @draft.unit}
      />
    </label>
    <small id="target-hint" class="muted">
      "Optional. How much to do in a day, such as 20 pages."
    </small>
  </div>
}

view WeekdayChoices(edit draft: ScheduleDraft) {
  <div class="choices">
    for weekday in store.week_start.weekdays() {
      <label>
        <input
          type="checkbox"
          aria-label={locale.weekday_name(weekday)}
          checked={@draft.weekdays.has(weekday)}
          on.change={@draft.set_weekday(weekday, checked)}
        />
        {locale.weekday_name(weekday, short: true)}
      </label>
    }
  </div>
}

view QuotaChoices(edit chosen: Quota) {
  <div class="choices">
    for quota in 1..=7 {
      <label>
        <input
          type="radio"
          name="quota"
          aria-label={wording.rhythm_text(:weekly(quota))}
          checked={@chosen == quota}
          on.change={@chosen = quota}
        />
        "{quota}"
      </label>
    }
  </div>
  <small class="muted">"On any days you like, {wording.week_text(store.week_start)}."</small>
}
