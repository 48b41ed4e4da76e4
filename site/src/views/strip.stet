// One habit's days on the wall.
import ../dialogs
import ../now
import ../rules/days { Day }
import ../rules/habits { Habit }
import ../rules/judging { Logbook }
import ../rules/tiles { Caption, Tile, captions_between, percent_filled, tiles_between, wall_score }
import ../store
import ../wording
import ./cursor
import ./day { confirm_earlier_start, moves_the_start }
import ./paging

pub view Strip(log: Logbook, is_only_explained: Bool) {
  live tiles = tiles_between(log, paging.first, paging.last, now.today)
  live captions = captions_between(log.habit.timeline, paging.first, paging.last)

  <div class="strip" role="group" aria-label="Days of {log.habit.label.name}">
    // On a phone, only part of a week may be showing.
    for began in log.week_start.first_day(paging.first)..=paging.last by 7 {
      days = @tiles.filter(tile => log.week_start.first_day(tile.day) == began)
      <div class="week" style.flex-grow="{days.size}">
        for tile in days {
          <DayButton
            log={log}
            tile={tile}
            captions={@captions}
            is_only_explained={is_only_explained}
          />
        }
        if wall_score(log, log.week_start.saturday_of(began), now.today) is some(shown) {
          <span class="score" class.met={shown.score.done >= shown.score.goal}>
            <span>
              {wording.score_text(shown.score)}
              if shown.start != log.week_start {
                " " <small>{wording.week_span_text(shown.start)}</small>
              }
            </span>
          </span>
        }
      </div>
    }
  </div>
}

view DayButton(log: Logbook, tile: Tile, captions: [Caption], is_only_explained: Bool) {
  live habit = log.habit
  live spot = cursor.Spot { habit_id: @habit.id, day: tile.day }
  live date = wording.day_text(tile.day, now.today)
  live opens_dialog = is_only_explained or @habit.target_on(tile.day) is not none
  live filled = percent_filled(@habit, tile.day)

  <div
    class="day"
    class.in-streak={tile.is_in_streak(now.today)}
    class.is-today={tile.day == now.today}
    class.streak-start={tile.verdict == :done and tile.streak == 1}
  >
    if tile.day > paging.first and tile.day == log.week_start.first_day(tile.day) {
      <span class="week-line"></span>
    }
    <button
      id={@spot.element_id()}
      tabindex={if @spot == cursor.tab_stop { 0 } else { -1 }}
      class="plain tile is-{tile.verdict.name}"
      class.short={@filled is not none}
      style.--filled="{@filled else 0}%"
      aria-label="{@habit.label.name}, {@date}: {wording.verdict_text(tile.verdict)}"
      aria-pressed={@habit.is_checked(tile.day)}
      aria-haspopup={if @opens_dialog { "dialog" } else { none }}
      data-tip={wording.explanation(log, tile, now.today)}
      on.focus={cursor.visit(@spot)}
      on.keydown={cursor.press(@spot, event)}
      on.click={
        if @opens_dialog {
          dialogs.open(:day(@habit.identity(), tile.day, is_only_explained))
        } else {
          toggle(@habit, tile.day)
        }
      }
    ></button>
    if captions.first_where(it => it.change.from == tile.day) is some(caption) {
      <NewSchedule caption={caption}/>
    }
  </div>
}

view NewSchedule(caption: Caption) {
  <span
    class="new-schedule"
    class.before={caption.from < caption.change.from}
    style.--days="{caption.until - caption.from}"
  >
    <span>{wording.schedule_text(caption.change.schedule)}</span>
  </span>
}

action toggle(habit: Habit, day: Day) {
  skip if running

  if habit.is_checked(day) {
    store.uncheck(habit.identity(), day)
    return
  }

  if not moves_the_start(habit, day) { return store.check(habit.identity(), day) }
  if await confirm_earlier_start(habit, day) { store.start_earlier(habit.identity(), day) }
}
