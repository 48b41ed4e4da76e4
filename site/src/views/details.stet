// The dialog with one habit's record.
import fields
import icons { Icon }
import locale
import extra/data_table
import widgets/dialog
import ../dialogs
import ../now
import ../rules/agenda { Standing }
import ../rules/days { date_of }
import ../rules/judging { Logbook }
import ../rules/periods { Period, periods }
import ../rules/streaks { Tally, tally_between }
import ../wording
import ./emblem { Emblem }
import ./year { Year }

pub view Details(standing: Standing) {
  live habit = standing.log.habit

  <dialog.Dialog
    aria-labelledby="details-title"
    class="details tint-{@habit.label.color.name}"
    on.close={dialogs.close()}
  >
    <div class="record">
      <header>
        <Emblem symbol={@habit.label.symbol}/>
        <hgroup>
          <h2 id="details-title">{@habit.label.name}</h2>
          <p>{wording.schedule_text(@habit.timeline.on_or_first(now.today))}</p>
        </hgroup>
        <button on.click={dialogs.open(:edit_habit(@habit.identity()))}>
          <Icon name={icons.pencil}/>"Edit"
        </button>
        <button class="ghost icon" aria-label="Close" on.click={dialogs.close()}>
          <Icon name={icons.x}/>
        </button>
      </header>
      <Figures standing={standing}/>
      <Year log={standing.log}/>
      <Schedules log={standing.log}/>
    </div>
  </dialog.Dialog>
}

view Figures(standing: Standing) {
  live total = tally_between(standing.log, standing.log.habit.timeline.start, now.today, now.today)

  <dl>
    <div><dt>"Current streak"</dt><dd>"{standing.streaks.current}"</dd></div>
    <div><dt>"Best streak"</dt><dd>"{standing.streaks.best}"</dd></div>
    <div><dt>"Days done"</dt><dd>"{@total.done}"</dd></div>
    <div><dt>"Kept"</dt><dd>{kept_text(@total)}</dd></div>
  </dl>
  <p class="counted muted">"A streak counts check marks, and not days or weeks."</p>
}

fn kept_text(total: Tally) -> Text { total.percent_kept().map(percent => "{percent}%") else "–" }

pub data Row {
  schedule: Text,
  from: Text,
  until: Text,
  done: Int,
  missed: Int,
  kept: Text,
  total: Text,
}

pub Row is fields.Fields

fn row_of(period: Period) -> Row {
  Row {
    schedule: wording.schedule_text(period.schedule),
    from: locale.date(date_of(period.first)),
    until: period.last.map(day => locale.date(date_of(day))) else "–",
    done: period.tally.done,
    missed: period.tally.missed,
    kept: kept_text(period.tally),
    total: period.schedule.target.map(it => wording.amount_text(period.total, it.unit)) else "–",
  }
}

view Schedules(log: Logbook) {
  live history = periods(log, now.today)
  live has_totals = @history.any(period => period.schedule.target is not none)
  live columns = [
    data_table.column("schedule", "Schedule", sortable: false, cell_class: "wrap"),
    data_table.column("from", "From", sortable: false),
    data_table.column("until", "Through", sortable: false),
    data_table.column("done", "Done", sortable: false),
    data_table.column("missed", "Missed", sortable: false),
    data_table.column("kept", "Kept", sortable: false, numeric: true),
    data_table.column("total", "Total", sortable: false, hidden: not @has_totals, numeric: true),
  ]

  live rows = @history.map(row_of)
  live table = data_table.table(@rows, row => row.from, @columns)

  <data_table.Table table={@table} label="Schedules"/>
  if @table.page_count > 1 { <data_table.Footer table={@table}/> }
}
