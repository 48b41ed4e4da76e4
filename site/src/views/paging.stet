// Which days the wall is showing.
import ../now
import ../rules/days { Day }
import ../store

var window_width = Window.size().0
var days_ahead = 0

pub live week_count = weeks_that_fit(@window_width)

// Where the wall begins when it opens. A phone has room for only seven days, so they end today.
live home = if @week_count == 1 {
  now.today - 6
} else {
  store.week_start.first_day(now.today) - 7 * (@week_count - 1)
}

pub live first = store.week_start.fit_weeks(@home + @days_ahead, @week_count)
pub live last: Day = @first + 7 * @week_count - 1
pub live is_at_this_week = @days_ahead == 0

table weeks_that_fit(width: Int) -> Int {
  0..=719    => 1
  720..=939  => 2
  940..=1159 => 3
  else       => 4
}

pub fn go_earlier() { turn_to(@first - 7 * @week_count) }

pub fn go_later() { turn_to(@first + 7 * @week_count) }

fn turn_to(day: Int) {
  @days_ahead = store.week_start.fit_weeks(day, @week_count) - @home
}

pub fn go_to_this_week() { @days_ahead = 0 }

// The day is at most one page away.
pub fn bring_into_view(day: Day) {
  if day < @first { go_earlier() } else if day > @last { go_later() }
}

task follow_the_window {
  loop {
    await Window.wait_for(["resize"])
    @window_width = Window.size().0
  }
}
