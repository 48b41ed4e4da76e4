// Everything that's saved, and how a habit is looked up in it. Every way in which it can change is
// in tracker/, with a file for each subject.
import json { Json }
import ./clearing { Used, made_on, made_own, pauses_to_keep, stays_paused, used_habits }
import ./days { Day, WeekStart }
import ./fairness { always_judged_alike, differ_only_that_week, has_no_new_misses, judged_alike }
import ./goals { wall_scores_alike, week_scores_alike }
import ./habits { Habit, Identity, Label }
import ./judging { Logbook }
import ./pauses { Pause }
import ./schedules { Change, Schedule, Timeline }
import ./targets { Amount }

part tracker/habit_list, tracker/logging, tracker/scheduling, tracker/pausing, tracker/weeks
part tracker/example_clearing, tracker/merging

pub type Tracker {
  pub readonly habits: List<Habit>,
  pub readonly pauses: List<Pause>,
  next_id: Int,
  pub readonly example_made_on: Day? = none,  // Older saves have an example without this.
  pub readonly week_start: WeekStart = :monday,
}
  claim every habit in @habits { habit.id < @next_id }
  // allow(slow-guard): a person has a few dozen habits at most.
  claim every later in 0..@habits.size {
    every earlier in 0..later { @habits[earlier].id != @habits[later].id }
  }
  // Only choosing it changes the week's first day.
  claim every method except [choose_week_start] { @week_start == old @week_start }

pub Tracker is Json

pub type Refusal =
  | no_such_habit
  | no_such_pause
  | in_the_future
  | not_started
  | in_the_past
  | amount_too_soon
  | too_much
  | unit_changed
  | example_changed
  | already_logged(first_free: Int)
  | plan_in_use
  | plan_changed
  | plan_begun

pub fn Tracker.new() -> Tracker {
  claim result.week_start == :monday

  Tracker { habits: [], pauses: [], next_id: 1 }
}

pub fn Tracker.logbook(self, habit: Habit) -> Logbook {
  claim identical(result.habit, habit) and result.pauses == @pauses
  claim result.week_start == @week_start

  Logbook { habit, pauses: @pauses, week_start: @week_start }
}

pub fn Tracker.has_id(self, id: Int) -> Bool { @habits.any(habit => habit.id == id) }

pub fn Tracker.has_identity(self, wanted: Identity) -> Bool {
  @habits.any(it => it.identity() == wanted)
}

pub fn Tracker.has_identities(self, wanted: [Identity]) -> Bool {
  wanted.all(it => @has_identity(it))
}

pub fn Tracker.id_of(self, wanted: Identity) -> Int {
  claim succeeds == any habit in @habits { habit.id == wanted.id and habit.stamp == wanted.stamp }

  // The id never leads to a habit that has taken its place.
  claim if succeeds {
    result == wanted.id
      and every habit in @habits { habit.id != result or habit.stamp == wanted.stamp }
  }

  if not @has_identity(wanted) { fail Refusal.no_such_habit }
  wanted.id
}

fn Tracker.position_of(self, id: Int) -> Size {
  @habits.find_where(habit => habit.id == id) else fail Refusal.no_such_habit
}

pub fn Tracker.label_of(self, id: Int) -> Label { @habits[@position_of(id)].label }

// Says that the pauses, the weeks, the order of the habits and every other habit are as they were.
spec fn changes_only(id: Int, before: Tracker, after: Tracker) -> Bool {
  after.pauses == before.pauses
    and after.week_start == before.week_start
    and after.habits.size == before.habits.size
    and every at, habit in before.habits {
      if habit.id == id { after.habits[at].id == id } else { identical(after.habits[at], habit) }
    }
}
