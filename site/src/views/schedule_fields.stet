// The part of a form in which a schedule is chosen.
import locale
import ../rules/days { Weekday }
import ../rules/schedules { Quota, Rhythm, Schedule, Weekdays }
import ../wording

table Kind | label: Str {
  daily    | "Every day"
  on_days  | "On set days"
  weekly   | "Times a week"
}

// Each kind of rhythm keeps its own choices, so that looking at another doesn't lose them.
pub type ScheduleDraft { kind: Kind, weekdays: List<Weekday> = [], quota: Quota = 3 }

pub fn ScheduleDraft.new(schedule: Schedule) -> ScheduleDraft {
  claim result.rhythm() == schedule.rhythm

  match schedule.rhythm {
    :daily => ScheduleDraft { kind: :daily }
    :on_days(weekdays) => ScheduleDraft { kind: :on_days, weekdays }
    :weekly(quota) => ScheduleDraft { kind: :weekly, quota }
  }
}

// Returns none if it's on set days, and none are chosen.
fn ScheduleDraft.rhythm(self) -> Rhythm? {
  match @kind {
    :daily => :daily
    :on_days => :on_days(try Weekdays.of(@weekdays))
    :weekly => :weekly(@quota)
  }
}

pub fn ScheduleDraft.schedule(self) -> Schedule? { Schedule(try @rhythm()) }

fn ScheduleDraft.set_weekday(edit self, weekday: Weekday, is_chosen: Bool) {
  @weekdays.retain(other => other != weekday)
  if is_chosen { @weekdays.push(weekday) }
  @weekdays.sort()
}

pub view ScheduleFields(edit draft: ScheduleDraft) {
  <fieldset>
    <legend>"How often"</legend>
    <div class="choices">
      for kind in Kind.all {
        <label>
          <input
            type="radio"
            name="rhythm"
            checked={@draft.kind == kind}
            on.change={@draft.kind = kind}
          />
          {kind.label}
        </label>
      }
    </div>
    match @draft.kind {
      :daily => {}
      :on_days => <WeekdayChoices draft={edit @draft}/>
      :weekly => <QuotaChoices chosen={edit @draft.quota}/>
    }
  </fieldset>
}

view WeekdayChoices(edit draft: ScheduleDraft) {
  <div class="choices">
    for weekday in 1..=7 {
      <label>
        <input
          type="checkbox"
          aria-label={locale.weekday_name(weekday)}
          checked={@draft.weekdays.has(weekday)}
          on.change={@draft.set_weekday(weekday, checked)}
        />
        {locale.weekday_name(weekday, short: true)}
      </label>
    }
  </div>
}

view QuotaChoices(edit chosen: Quota) {
  <div class="choices">
    for quota in 1..=7 {
      <label>
        <input
          type="radio"
          name="quota"
          aria-label={wording.rhythm_text(:weekly(quota))}
          checked={@chosen == quota}
          on.change={@chosen = quota}
        />
        "{quota}"
      </label>
    }
  </div>
  <small class="muted">"On any days you like, from Monday to Sunday."</small>
}
