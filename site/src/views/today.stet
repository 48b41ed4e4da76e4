// The top of the page, with what must happen today and what can wait.
import icons { Icon }
import locale
import ../now
import ../rules/agenda { Standing, agenda_for, missed_yesterday }
import ../rules/days { date_of }
import ../store
import ../wording
import ./amounts { Amounts }
import ./emblem { Emblem }

live groups = agenda_for(store.standings, now.today)
live still_due = @groups.must.count(standing => not standing.log.is_done(now.today))

live headline = if @still_due > 0 {
  "{@still_due.with_noun("thing", "things")} must happen today."
} else if @groups.must.is_empty() {
  "Nothing has to happen today."
} else {
  "That’s today taken care of."
}

pub view Today() {
  <section class="today" aria-label="Today">
    <hgroup>
      <p>{locale.date(date_of(now.today), :full)}</p>
      <h1>{@headline}</h1>
    </hgroup>
    <div class="groups">
      <div class="stack">
        <Group
          class="must"
          title="Must happen today"
          standings={@groups.must}
          if_empty="No streak is at stake today."
        />
        <Forgotten/>
      </div>
      <div class="stack">
        <Group
          class="can-wait"
          title="Can safely wait"
          standings={@groups.can_wait}
          if_empty="Nothing is waiting."
        />
        if not @groups.off.is_empty() {
          <Group class="off" title="Off today" standings={@groups.off}/>
        }
      </div>
    </div>
  </section>
}

view Group(title: Str, standings: [Standing], if_empty: Str = "", ...div) {
  <div ...>
    <h2>{title}</h2>
    if standings.is_empty() {
      <p class="nothing">{if_empty}</p>
    } else {
      <ul>
        for standing in standings { <li><Item standing={standing}/></li> }
      </ul>
    }
  </div>
}

view Forgotten() {
  live missed = missed_yesterday(store.standings, now.today)

  if @missed.is_empty() { return }
  <div class="forgotten">
    <span>"Did you forget to check off yesterday?"</span>
    for standing in @missed {
      name = standing.log.habit.label.name
      <button
        class="small"
        aria-label="Check off {name} for yesterday"
        on.click={store.check_yesterday(standing.log.habit.identity(), name)}
      >
        <Icon name={icons.check}/>{name}
      </button>
    }
  </div>
}

view Item(standing: Standing) {
  live habit = standing.log.habit
  live is_open = standing.log.demand(now.today) is :urgent | :can_wait

  <div class="item tint-{@habit.label.color.name}">
    <label>
      <Emblem symbol={@habit.label.symbol}/>
      <span class="words">
        <span>
          <strong>{@habit.label.name}</strong>
          if @habit.timeline.on(now.today) is some(schedule) {
            " " <small>{wording.schedule_text(schedule)}</small>
          }
        </span>
        <span class="advice">{wording.advice(standing.log, now.today)}</span>
      </span>
      if standing.streaks.current > 0 {
        <span class="streak">
          <Icon name={icons.flame}/>
          <span class="sr-only">"Streak: "</span>
          <b>"{standing.streaks.current}"</b>
          <span class="counted">
            if standing.streaks.current == 1 { "check mark" } else { "check marks" }
          </span>
        </span>
      }
      if @is_open {
        <input
          type="checkbox"
          aria-label="{@habit.label.name} today"
          checked={@habit.is_checked(now.today)}
          on.change={store.mark_today(@habit.identity(), checked)}
        />
      }
    </label>
    if @habit.timeline.on(now.today)?.target is some(target) {
      <Amounts key={@habit.stamp} habit={@habit} target={target} is_open={@is_open}/>
    }
  </div>
}
