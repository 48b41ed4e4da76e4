// The part of a form in which a schedule is chosen.
import locale
import ../rules/days { Weekday }
import ../rules/schedules { Quota, Schedule, Weekdays }
import ../wording

table Rhythm | label: Str {
  daily      | "Every day"
  on_days    | "On set days"
  weekly     | "Times a week"
}

// Each rhythm keeps its own choices, so that looking at another doesn't lose them.
pub type ScheduleDraft { rhythm: Rhythm, weekdays: List<Weekday> = [], quota: Quota = 3 }

pub fn ScheduleDraft.new(schedule: Schedule) -> ScheduleDraft {
  claim result.schedule() == schedule

  match schedule {
    :daily => ScheduleDraft { rhythm: :daily }
    :on_days(weekdays) => ScheduleDraft { rhythm: :on_days, weekdays }
    :weekly(quota) => ScheduleDraft { rhythm: :weekly, quota }
  }
}

// Returns none if it's on set days, and none are chosen.
pub fn ScheduleDraft.schedule(self) -> Schedule? {
  match @rhythm {
    :daily => :daily
    :on_days => :on_days(try Weekdays.of(@weekdays))
    :weekly => :weekly(@quota)
  }
}

fn ScheduleDraft.set_weekday(edit self, weekday: Weekday, is_chosen: Bool) {
  @weekdays.retain(other => other != weekday)
  if is_chosen { @weekdays.push(weekday) }
  @weekdays.sort()
}

pub view ScheduleFields(edit draft: ScheduleDraft) {
  <fieldset>
    <legend>"How often"</legend>
    <div class="choices">
      for rhythm in Rhythm.all {
        <label>
          <input
            type="radio"
            name="rhythm"
            checked={@draft.rhythm == rhythm}
            on.change={@draft.rhythm = rhythm}
          />
          {rhythm.label}
        </label>
      }
    </div>
    match @draft.rhythm {
      :daily => {}
      :on_days => <WeekdayChoices draft={edit @draft}/>
      :weekly => <QuotaChoices chosen={edit @draft.quota}/>
    }
  </fieldset>
}

view WeekdayChoices(edit draft: ScheduleDraft) {
  <div class="choices">
    for weekday in 1..=7 {
      <label>
        <input
          type="checkbox"
          aria-label={locale.weekday_name(weekday)}
          checked={@draft.weekdays.has(weekday)}
          on.change={@draft.set_weekday(weekday, checked)}
        />
        {locale.weekday_name(weekday, short: true)}
      </label>
    }
  </div>
}

view QuotaChoices(edit chosen: Quota) {
  <div class="choices">
    for quota in 1..=7 {
      <label>
        <input
          type="radio"
          name="quota"
          aria-label={wording.schedule_text(:weekly(quota))}
          checked={@chosen == quota}
          on.change={@chosen = quota}
        />
        "{quota}"
      </label>
    }
  </div>
  <small class="muted">"On any days you like, from Monday to Sunday."</small>
}
