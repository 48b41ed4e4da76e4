// What each day asks of a habit, and how it's judged.
//
// A day is judged by what it asked for that morning, which depends on nothing that comes after it.
// So a week is never failed as a whole. A weekly habit misses a day when it was urgent on that day
// and wasn't done, and that's why a schedule can change midweek without touching the past.
import ./days { Day, FirstDay, WeekStart, weekday }
import ./habits { Habit }
import ./pauses { Pause }
import ./schedules { Quota }

// All that it takes to judge a habit. The pauses may include some that are for other habits.
pub data Logbook { habit: Habit, pauses: List<Pause>, week_start: WeekStart }

// Where a weekly habit stands on the morning of a day.
pub data Week {
  quota: Quota,
  paused: Int,     // The paused days in the whole week.
  done: Int,       // The check marks that count, before this day.
  days_left: Int,  // The days from this one to the week's last that aren't paused.
  room: Int,       // The counted check marks before the quota began, plus its unpaused days.
}

// Each paused day takes one off the quota, since it might have been the day that the habit was
// done. With any less, falling ill on Friday could turn Wednesday's rest into a miss.
// Only a quota that begins midweek can be short of room.
pub fn Week.goal(self) -> Int { min(max(0, @quota - @paused), @room) }

pub fn Week.needed(self) -> Int { max(0, @goal() - @done) }

pub type Demand = not_started | paused | urgent | can_wait

// Only today can be `due`. A later day is `upcoming`, unless it's paused or before the start.
pub type Verdict = not_started | paused | done | rest | missed | due | upcoming

pub fn Logbook.is_paused(self, day: Int) -> Bool {
  claim result == any pause in @pauses { pause.covers(@habit.id, day) }

  @pauses.any(pause => pause.covers(@habit.id, day))
}

// If several pauses cover the day, this is the one that lasts longest.
pub fn Logbook.pause_on(self, day: Day) -> Pause? {
  claim (result is none) == not @is_paused(day)
  claim if result is some(named) {
    @pauses.has(named)
      and named.covers(@habit.id, day)
      and every pause in @pauses { pause.last <= named.last or not pause.covers(@habit.id, day) }
  }

  @pauses.filter(pause => pause.covers(@habit.id, day)).max_by(pause => pause.last)
}

// A check mark on a paused day is kept, but counts for nothing while the pause is there.
pub fn Logbook.is_done(self, day: Int) -> Bool {
  day >= @habit.timeline.start and @habit.is_checked(day) and not @is_paused(day)
}

pub fn Logbook.week_start_on(self, day: Int) -> WeekStart {
  @habit.past_start_on(day) else @week_start
}

// Returns the first day of the week that a day is judged in.
pub fn Logbook.week_began(self, day: Int) -> Int { @week_start_on(day).first_day(day) }

// Returns the day after that week's last.
pub fn Logbook.next_week(self, day: Int) -> Int { @week_began(day) + 7 }

// `quota` is the one that's in force on the day.
pub fn Logbook.week_at(self, day: Day, quota: Quota) -> Week {
  require day >= @habit.timeline.start

  @week_from(@week_began(day), day, quota)
}

// The same, for the week that begins on `began`.
pub fn Logbook.week_from(self, began: FirstDay, day: Day, quota: Quota) -> Week {
  require day >= @habit.timeline.start and day - 6 <= began <= day

  spec since = max(began, @habit.timeline.rhythm_since(day))
  claim result.quota == quota
  claim result.paused == range_list(began, began + 7).count(it => @is_paused(it))
  claim result.done == range_list(began, day).count(it => @is_done(it))
  claim result.days_left == range_list(day, began + 7).count(it => not @is_paused(it))
  claim result.room
    == range_list(began, since).count(it => @is_done(it))
      + range_list(since, began + 7).count(it => not @is_paused(it))

  // This is why a goal that's cut down to the room makes no day less urgent.
  claim result.room >= result.done + result.days_left

  first = @habit.timeline.rhythm_since(day)
  var week = Week { quota, paused: 0, done: 0, days_left: 0, room: 0 }
  for other in began..began + 7 {
    invariant week.paused == range_list(began, other).count(it => @is_paused(it))
    invariant week.done == range_list(began, min(other, day)).count(it => @is_done(it))
    invariant week.days_left == range_list(day, max(other, day)).count(it => not @is_paused(it))
    invariant week.room
      == range_list(began, min(other, since)).count(it => @is_done(it))
        + range_list(since, max(other, since)).count(it => not @is_paused(it))
    invariant week.room >= week.done + week.days_left

    if @is_paused(other) {
      week.paused += 1
      continue
    }

    if other >= first or @is_done(other) { week.room += 1 }
    if other >= day { week.days_left += 1 } else if @is_done(other) { week.done += 1 }
  }

  week
}

// Returns the goal that a day's week would have with no pauses at all. A check mark on a paused day
// would then count, and so could make room for a quota that begins late.
pub fn Logbook.unpaused_goal(self, day: Day, quota: Quota) -> Int {
  require day >= @habit.timeline.start

  Logbook { ..self, pauses: [] }.week_at(day, quota).goal()
}

// Returns what a day asks for in the morning. Its own check mark makes no difference.
pub fn Logbook.demand(self, day: Day) -> Demand {
  rhythm = @habit.timeline.rhythm_on(day) else return :not_started
  if @is_paused(day) { return :paused }

  is_urgent = match rhythm {
    :daily => true
    :on_days(weekdays) => weekdays.has(weekday(day))
    :weekly(quota) => {
      week = @week_at(day, quota)
      week.needed() >= week.days_left
    }
  }

  if is_urgent { :urgent } else { :can_wait }
}

pub fn Logbook.verdict(self, day: Day, today: Day) -> Verdict {
  claim (result == :paused) == (day >= @habit.timeline.start and @is_paused(day))
  claim (result == :done) == (day <= today and @is_done(day))

  // Nobody is blamed for a day that isn't over, or one on which they were told that it could wait.
  claim (result == :missed)
    == (day < today and @demand(day) == :urgent and not @habit.is_checked(day))

  // The wall shows as due just what must happen today and hasn't yet.
  claim (result == :due) == (day == today and @demand(day) == :urgent and not @is_done(day))
  claim (result == :not_started) == (day < @habit.timeline.start)
  claim (result == :upcoming)
    == (day > today and day >= @habit.timeline.start and not @is_paused(day))

  match @demand(day) {
    :not_started => :not_started
    :paused => :paused
    _ if day > today => :upcoming
    _ if @habit.is_checked(day) => :done
    :can_wait => :rest
    :urgent => if day == today { :due } else { :missed }
  }
}
