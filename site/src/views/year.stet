// A picture of a habit's last year, with a column for each week.
import locale
import ../now
import ../rules/days { Day, date_of }
import ../rules/judging { Logbook }
import ../rules/tiles { Tile, percent_filled, tiles_between }
import ../wording

const week_count = 53

pub view Year(log: Logbook) {
  live this_week = log.week_start.first_day(now.today)
  live first = log.week_start.fit_weeks(@this_week - 7 * (week_count - 1), week_count)
  live tiles = tiles_between(log, @first, @first + 7 * week_count - 1, now.today)
  var picked: Day? = none

  <div class="scroller">
    <div class="year" role="img" aria-label="The last year of {log.habit.label.name}, day by day">
      for week in 0..@tiles.size / 7 {
        <Column log={log} tiles={@tiles[7 * week..7 * week + 7]} picked={edit @picked}/>
      }
    </div>
  </div>
  <p class="explanation muted" aria-live="polite">
    if @tiles.first_where(tile => tile.day == @picked) is some(tile) {
      {wording.explanation(log, tile, now.today)}
    } else {
      "Pick a day to read about it."
    }
  </p>
}

view Column(log: Logbook, tiles: [Tile], edit picked: Day?) {
  <div class="column">
    began = date_of(tiles[0].day)
    <small>
      if began.day <= 7 { {locale.date(began, :short_month)} }
    </small>
    for tile in tiles {
      filled = percent_filled(log.habit, tile.day)

      // This is for a finger or a mouse. A keyboard reaches the same explanations on the wall.
      <span
        role="presentation"
        class="tile is-{tile.verdict.name}"
        class.in-streak={tile.is_in_streak(now.today)}
        class.short={filled is not none}
        style.--filled="{filled else 0}%"
        class.picked={tile.day == @picked}
        data-tip={wording.explanation(log, tile, now.today)}
        on.click={@picked = tile.day}
      ></span>
    }
  </div>
}
