// What a habit asks for, and what it asked for in the past.
import json { Json }
import ./days { Day, Weekday }
import ./targets { Target }

pub type Quota = Int where 1 <= it <= 7
pub type Weekdays = List<Weekday> where it.size >= 1

pub type Rhythm = daily | on_days(Weekdays) | weekly(Quota)

// How often a habit is to be done, and how much of it counts as done.
pub data Schedule { rhythm: Rhythm, target: Target? = none }

pub fn Schedule.new(rhythm: Rhythm) -> Schedule { Schedule { rhythm } }

pub fn Schedule.unit(self) -> Text? { @target?.unit }

// Takes the parts that differ between `before` and `after`, and keeps the others.
pub fn Schedule.with_edits(self, before: Schedule, after: Schedule) -> Schedule {
  Schedule {
    rhythm: if after.rhythm == before.rhythm { @rhythm } else { after.rhythm },
    target: if after.target == before.target { @target } else { after.target },
  }
}

// With no target, a schedule is saved as just its rhythm, as it was before there were targets.
type SavedSchedule = daily | on_days(Weekdays) | weekly(Quota) | with_target(Rhythm, Target)

pub Schedule is StandIn {
  fn stand_in(self) -> SavedSchedule {
    claim Schedule.from_stand_in(result) == self

    if @target is some(target) { return :with_target(@rhythm, target) }
    match @rhythm {
      :daily => :daily
      :on_days(weekdays) => :on_days(weekdays)
      :weekly(quota) => :weekly(quota)
    }
  }

  fn from_stand_in(take value: SavedSchedule) -> Schedule? {
    match value {
      :daily => Schedule(:daily)
      :on_days(weekdays) => Schedule(:on_days(weekdays))
      :weekly(quota) => Schedule(:weekly(quota))
      :with_target(rhythm, target) => Schedule { rhythm, target }
    }
  }
}

// A schedule and its first day. A change or a start that's still to come is called a plan.
pub data Change { from: Day, schedule: Schedule }

// Every schedule that a habit has had. `first` applies from `start` until the first change.
pub type Timeline {
  pub readonly start: Day,
  pub readonly first: Schedule,
  pub readonly changes: List<Change> = [],
}
  claim every change in @changes { @start < change.from }
  // allow(slow-guard): a habit changes its schedule a few times a year.
  claim every later in 0..@changes.size {
    every earlier in 0..later { @changes[earlier].from < @changes[later].from }
  }

pub Timeline is Json

pub fn Timeline.new(start: Day, schedule: Schedule) -> Timeline {
  claim every day: Int {
    result.on(day) == if day < start { none } else { some(schedule) }
  }

  Timeline { start, first: schedule }
}

// Returns the schedule in force on a day, or none if the habit hadn't started.
pub fn Timeline.on(self, day: Int) -> Schedule? {
  if day < @start { return none }
  @changes.last_where(change => change.from <= day)?.schedule else @first
}

pub fn Timeline.rhythm_on(self, day: Int) -> Rhythm? { @on(day)?.rhythm }

// Returns the first day of the rhythm that's in force on a day, or the start if none is yet. A
// change of just the target doesn't begin it afresh.
pub fn Timeline.rhythm_since(self, day: Int) -> Day {
  @changes.last_where(it => it.from <= day and @rhythm_on(it.from - 1) != it.schedule.rhythm)?.from
    else @start
}

// Returns the schedule in force on a day, or the first one for a day before the start.
pub fn Timeline.on_or_first(self, day: Day) -> Schedule { @on(day) else @first }

// Puts a schedule in force from a day on, in place of any that were planned for then or later.
pub fn Timeline.change(edit self, from: Day, schedule: Schedule) {
  claim @start == old @start
  claim every day: Int {
    if day < from { @on(day) == (old self).on(day) }
  }

  claim every day in 0..from { @rhythm_since(day) == (old self).rhythm_since(day) }
  claim every day: Int {
    if day >= from and day >= @start { @on(day) == schedule }
  }

  if from <= @start {
    self = Timeline(@start, schedule)
    return
  }

  if @changes.find_where(change => change.from >= from) is some(at) { @changes.truncate(at) }
  if @latest().schedule != schedule { @changes.push(Change { from, schedule }) }
}

fn Timeline.start_as_change(self) -> Change { Change { from: @start, schedule: @first } }

// Returns every schedule with the day that it begins, oldest first.
pub fn Timeline.start_and_changes(self) -> List<Change> { [@start_as_change()] + @changes }

// Returns the last schedule and the day that it begins, which may still be to come.
pub fn Timeline.latest(self) -> Change { @changes.last() else @start_as_change() }

// Returns the start and the changes that are still to come on a day.
pub fn Timeline.plans_after(self, day: Day) -> List<Change> {
  claim result.last() == if @latest().from > day { some(@latest()) } else { none }

  @start_and_changes().filter(change => change.from > day)
}

// Returns the timeline of a habit that begins on this day instead.
pub fn Timeline.starting_on(self, start: Day) -> Timeline {
  claim result.start == start
  claim every day: Day {
    if day >= start { result.on(day) == @on_or_first(day) }
  }

  Timeline {
    start,
    first: @on_or_first(start),
    changes: @changes.filter(change => change.from > start),
  }
}

// Stretches the first schedule back to an earlier day.
pub fn Timeline.start_by(edit self, start: Day) {
  claim @start == min(start, old @start)
  claim every day: Int {
    if day >= old @start { @on(day) == (old self).on(day) }
  }

  claim every day in @start..old @start { @on(day) == old @first }

  @start = min(start, @start)
}
