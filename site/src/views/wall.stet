// The wall of days, with a row for each habit.
import icons { Icon }
import locale
import extra/sortable { Sortable }
import ../dialogs
import ../now
import ../rules/agenda { Standing }
import ../rules/days { date_of, weekday }
import ../rules/judging { Verdict }
import ../store
import ../wording
import ./emblem { Emblem }
import ./paging
import ./strip { Strip }

// A finger can't point at a day without picking it, so this makes picking harmless.
var is_only_explained = false

pub view Wall() {
  <section class="wall panel" aria-labelledby="wall-title">
    <header>
      <hgroup>
        <h2 id="wall-title">"Wall of days"</h2>
        <p>
          if @is_only_explained {
            "Pick a day to read about it"
          } else {
            "Pick a day to fill it in"
          }
          ", or a name to see its record and change its schedule."
        </p>
      </hgroup>
      <label class="explain">
        <input type="checkbox" role="switch" checked={edit @is_only_explained}/>
        "Just explain"
      </label>
      <Pager/>
    </header>
    <Dates/>
    <Sortable
      class="rows"
      label="Habits"
      items={store.standings}
      id={standing => standing.log.habit.identity()}
      name={standing => standing.log.habit.label.name}
      by_handle_only={true}
      on.move={store.move_habit(value.id, value.before)}
    >
      view row(standing) { <Row standing={standing}/> }
    </Sortable>
    <Legend/>
  </section>
}

view Pager() {
  <div class="pager">
    <button class="small" disabled={paging.is_at_this_week} on.click={paging.go_to_this_week()}>
      "This week"
    </button>
    <button class="ghost icon" aria-label="Earlier" on.click={paging.go_earlier()}>
      <Icon name={icons.chevron_left}/>
    </button>
    <span class="range" aria-live="polite">
      {wording.range_text(paging.first, paging.last, now.today)}
    </span>
    <button class="ghost icon" aria-label="Later" on.click={paging.go_later()}>
      <Icon name={icons.chevron_right}/>
    </button>
  </div>
}

view Dates() {
  <div class="wall-row heading" aria-hidden="true">
    <div class="days dates">
      for day in paging.first..=paging.last {
        <span class.is-today={day == now.today}>
          <small>
            if date_of(day).day == 1 {
              <b>{locale.date(date_of(day), :short_month)}</b>
            } else {
              {locale.weekday_name(weekday(day)).first_bytes(2)}
            }
          </small>
          <span class="date">"{date_of(day).day}"</span>
        </span>
      }
    </div>
    <div class="figures"><small>"Streak"</small><small>"Best"</small></div>
  </div>
}

view Row(standing: Standing) {
  live habit = standing.log.habit
  live schedule = @habit.timeline.on_or_first(now.today)

  <div id="habit-{@habit.id}" class="wall-row tint-{@habit.label.color.name}">
    <button
      class="plain name"
      aria-label="Open {@habit.label.name}"
      on.click={dialogs.open(:details(@habit.identity()))}
    >
      <Emblem symbol={@habit.label.symbol}/>
      <span>
        <strong>{@habit.label.name}</strong><small>{wording.schedule_text(@schedule)}</small>
      </span>
    </button>
    <div class="days"><Strip log={standing.log} is_only_explained={@is_only_explained}/></div>
    <div class="figures">
      <span class="sr-only">"Current streak"</span>
      <b class="current">"{standing.streaks.current}"</b>
      <span class="sr-only">"Best streak"</span>
      <b class="best">"{standing.streaks.best}"</b>
    </div>
  </div>
}

view Legend() {
  <ul class="legend" aria-label="Legend">
    for verdict in [Verdict.done, :due, :rest, :missed, :paused] {
      <li><span class="tile is-{verdict.name}"></span>{wording.verdict_text(verdict)}</li>
    }
    <li><span class="tile short" style.--filled="50%"></span>"Short of its target"</li>
    <li><span class="ribbon"></span>"Streak, which counts check marks"</li>
    <li><span class="divider"></span>"New schedule"</li>
  </ul>
}
