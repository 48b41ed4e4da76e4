// Everything that's saved, and every way in which it can change.
import json { Json }
import ./clearing { Used, made_on, made_own, pauses_to_keep, stays_paused, used_habits }
import ./days { Day, WeekStart }
import ./fairness { always_judged_alike, differ_only_that_week, has_no_new_misses, judged_alike }
import ./goals { scored_alike, shown_alike }
import ./habits { Habit, Identity, Label }
import ./judging { Logbook }
import ./pauses { Pause }
import ./schedules { Change, Schedule, Timeline }
import ./targets { Amount }

pub type Tracker {
  pub readonly habits: List<Habit>,
  pub readonly pauses: List<Pause>,
  next_id: Int,
  pub readonly example_made_on: Day? = none,  // Older saves have an example without this.
  pub readonly week_start: WeekStart = :monday,
}
  claim every habit in @habits { habit.id < @next_id }
  // allow(slow-guard): a person has a few dozen habits at most.
  claim every later in 0..@habits.size {
    every earlier in 0..later { @habits[earlier].id != @habits[later].id }
  }

pub Tracker is Json

pub type Refusal =
  | no_such_habit
  | no_such_pause
  | in_the_future
  | not_started
  | in_the_past
  | amount_too_soon
  | too_much
  | unit_changed
  | example_changed
  | already_logged(first_free: Int)
  | plan_in_use
  | plan_changed
  | plan_begun

pub fn Tracker.new() -> Tracker {
  claim result.week_start == :monday

  Tracker { habits: [], pauses: [], next_id: 1 }
}

pub fn Tracker.logbook(self, habit: Habit) -> Logbook {
  claim identical(result.habit, habit) and result.pauses == @pauses
  claim result.week_start == @week_start

  Logbook { habit, pauses: @pauses, week_start: @week_start }
}

pub fn Tracker.has_habit(self, id: Int) -> Bool { @habits.any(habit => habit.id == id) }

pub fn Tracker.has(self, wanted: Identity) -> Bool { @habits.any(it => it.identity() == wanted) }

pub fn Tracker.has_all(self, wanted: [Identity]) -> Bool { wanted.all(it => @has(it)) }

pub fn Tracker.id_of(self, wanted: Identity) -> Int {
  claim succeeds == any habit in @habits { habit.id == wanted.id and habit.stamp == wanted.stamp }

  // The id never leads to a habit that has taken its place.
  claim if succeeds {
    result == wanted.id
      and every habit in @habits { habit.id != result or habit.stamp == wanted.stamp }
  }

  if not @has(wanted) { fail Refusal.no_such_habit }
  wanted.id
}

pub fn Tracker.habits_under(self, pause: Pause) -> List<Identity> {
  @habits.filter(it => pause.applies_to(it.id)).map(it => it.identity())
}

// Counts the check marks on the days that a pause covers.
pub fn Tracker.checks_under(self, pause: Pause) -> Int {
  @habits.sum(habit => habit.checks.count(day => pause.covers(habit.id, day)))
}

pub fn Tracker.amounts_under(self, pause: Pause) -> Int {
  @habits.sum(habit => habit.amounts.count((day, _) => pause.covers(habit.id, day)))
}

fn Tracker.position_of(self, id: Int) -> Size {
  @habits.find_where(habit => habit.id == id) else fail Refusal.no_such_habit
}

pub fn Tracker.label_of(self, id: Int) -> Label { @habits[@position_of(id)].label }

// Says that the pauses, the weeks, the order of the habits and every other habit are as they were.
spec fn changes_only(id: Int, before: Tracker, after: Tracker) -> Bool {
  after.pauses == before.pauses
    and after.week_start == before.week_start
    and after.habits.size == before.habits.size
    and every at, habit in before.habits {
      if habit.id == id { after.habits[at].id == id } else { identical(after.habits[at], habit) }
    }
}

// Returns the new habit's id.
pub fn Tracker.add_habit(
  edit self,
  label: Label,
  schedule: Schedule,
  start: Day,
  stamp: Int = 0,
) -> ignorable Int {
  claim not (old self).has_habit(result) and @pauses == old @pauses
  claim @week_start == old @week_start
  claim @habits.size == old @habits.size + 1
    and identical(@habits[..old @habits.size], old @habits[..])
  claim @habits.last() is some(added)
    and added.id == result
    and added.stamp == stamp
    and added.label == label
    and added.checks.is_empty()
    and added.amounts.is_empty()
    and not added.is_example
    and added.past_weeks.is_empty()
    and added.timeline == Timeline(start, schedule)

  @habits.push(Habit { id: @next_id, label, timeline: Timeline(start, schedule), stamp })
  @next_id += 1
  @next_id - 1
}

// A pause that was only for this habit goes with it.
pub fn Tracker.remove_habit(edit self, id: Int) {
  claim fails == not (old self).has_habit(id)
  claim identical(@habits, old @habits.filter(habit => habit.id != id))
  claim if succeeds {
    every pause in @pauses { pause.scope == :every_habit or not pause.applies_to(id) }
  }

  claim keeps_paused_days(old self, self)
  claim keeps_verdicts(old self, self)
  claim @week_start == old @week_start

  if not @has_habit(id) { fail Refusal.no_such_habit }
  @remove_habits([id])
  proof the_rest_are_judged_as_before(old self, self)
}

fn Tracker.remove_habits(edit self, ids: [Int]) {
  claim keeps_paused_days(old self, self)

  @habits.retain(habit => not ids.has(habit.id))
  @pauses = without_repeats(@pauses.filter_map(pause => pause.without(ids)))
}

fn without_repeats(pauses: [Pause]) -> List<Pause> {
  claim every pause: Pause { result.has(pause) == pauses.has(pause) }

  var kept = List<Pause>()
  for pause in pauses { kept.push_unique(pause) }

  kept
}

spec fn keeps_paused_days(before: Tracker, after: Tracker) -> Bool {
  every habit in after.habits {
    every day: Int {
      after.logbook(habit).is_paused(day) == before.logbook(habit).is_paused(day)
    }
  }
}

spec fn keeps_verdicts(before: Tracker, after: Tracker) -> Bool {
  every habit in after.habits {
    always_judged_alike(before.logbook(habit), after.logbook(habit))
  }
}

proof fn the_rest_are_judged_as_before(before: Tracker, after: Tracker) {
  require keeps_paused_days(before, after) and after.week_start == before.week_start
  claim keeps_verdicts(before, after)

  prove every habit in after.habits {
    always_judged_alike(before.logbook(habit), after.logbook(habit))
  } by {
    fairness.only_the_days_matter(before.logbook(habit), after.logbook(habit))
  }
}

// Puts a habit just before another, or last if there's no such other.
pub fn Tracker.move_habit(edit self, id: Int, before: Int?) {
  claim fails == not (old self).has_habit(id)
  claim is_permutation(@habits, old @habits) and @pauses == old @pauses
  claim @week_start == old @week_start

  habit = @habits.remove(@position_of(id))
  @habits.insert(@habits.find_where(other => other.id == before) else @habits.size, habit)
}

// Brings in the check marks and amounts that were logged or cleared between `before` and `after`.
// Returns false if it had to leave some out, or if anything else was changed too.
pub fn Tracker.carry_over(edit self, before: Tracker, after: Tracker) -> Bool {
  claim identical(self, Tracker { ..old self, habits: @habits })
  claim @habits.size == old @habits.size
  claim every at, habit in old @habits {
    identical(@habits[at], Habit {
      ..habit,
      checks: @habits[at].checks,
      amounts: @habits[at].amounts,
    })
  }

  var is_whole = after.unlogged() == before.unlogged()
  for mine in after.habits {
    was = before.habits.first_where(it => it.identity() == mine.identity()) else continue
    if @habits.find_where(it => it.identity() == mine.identity()) is some(at) {
      if not @habits[at].carry_over(was, mine) { is_whole = false }
    } else if mine != was {
      is_whole = false
    }
  }

  is_whole
}

fn Tracker.unlogged(self) -> (List<Habit>, List<Pause>, WeekStart) {
  (@habits.map(habit => Habit { ..habit, checks: Set(), amounts: Map() }), @pauses, @week_start)
}

// Given a new stamp, this makes each habit one that nothing refers to yet.
pub fn Tracker.restamp(edit self, stamp: Int) {
  claim identical(self, Tracker { ..old self, habits: @habits })
  claim @habits.size == old @habits.size
  claim every at, habit in old @habits { identical(@habits[at], Habit { ..habit, stamp }) }

  for edit habit in @habits { habit.stamp = stamp }
}

pub fn Tracker.mark_as_example(edit self, today: Day) {
  @example_made_on = today
  for edit habit in @habits { habit.is_example = true }
}

// Any habits that the person has added themselves are kept. `given_up` is what they were asked
// about, which another tab may since have added to.
pub fn Tracker.clear_example(edit self, given_up: [Used]) {
  claim fails == (used_habits(old self) != given_up)
  claim if fails { identical(self, old self) }
  claim if succeeds {
    identical(@habits, old @habits.filter(habit => not habit.is_example))
  }

  claim keeps_paused_days(old self, self)
  claim keeps_verdicts(old self, self)
  claim @week_start == old @week_start

  // No check mark or amount that's dated after the made-up history is lost, unless it was given up.
  claim every habit in old @habits {
    every day: Day {
      if succeeds and habit.is_example and habit.is_logged(day) and day >= made_on(old self) {
        any used in given_up { used.id == habit.id and used.checks.has(day) }
      }
    }
  }

  if used_habits(self) != given_up { fail Refusal.example_changed }
  @remove_example()
  proof the_rest_are_judged_as_before(old self, self)
}

// Makes the example habits that the person has used their own, and removes the example's others.
pub fn Tracker.keep_mine(edit self, today: Day) {
  claim identical(
    @habits,
    old @habits
      .map(habit => made_own(old self, habit, today))
      .filter(habit => not habit.is_example),
  )

  // No check mark or amount that's dated after the made-up history is lost, or left before its
  // habit's start.
  claim every habit in old @habits {
    every day: Day {
      if habit.is_example and habit.is_logged(day) and day >= made_on(old self) {
        any kept in @habits {
          kept.id == habit.id
            and kept.checks.has(day) == habit.checks.has(day)
            and kept.amounts.get(day) == habit.amounts.get(day)
            and kept.is_checked(day) == habit.is_checked(day)
            and kept.timeline.start <= day
        }
      }
    }
  }

  // A day stays paused, unless the pause was made up and the day wasn't lived through.
  claim every habit in @habits {
    every day: Int {
      @logbook(habit).is_paused(day) == stays_paused(old self, habit.id, day, today)
    }
  }

  claim @week_start == old @week_start

  // The habits that weren't in the example are untouched.
  claim every habit in old @habits {
    habit.is_example
      or (@habits.has(habit) and always_judged_alike((old self).logbook(habit), @logbook(habit)))
  }

  before = copy self
  @pauses = pauses_to_keep(before, today)
  @habits = before.habits.map(habit => made_own(before, habit, today))
  @remove_example()
  prove every habit in before.habits {
    habit.is_example or always_judged_alike(before.logbook(habit), @logbook(habit))
  } by {
    if not habit.is_example {
      fairness.only_the_days_matter(before.logbook(habit), @logbook(habit))
    }
  }
}

fn Tracker.remove_example(edit self) {
  claim identical(@habits, old @habits.filter(habit => not habit.is_example))
  claim keeps_paused_days(old self, self)

  ids = @habits.filter(habit => habit.is_example).map(habit => habit.id)
  proof filter_same(@habits, habit => not ids.has(habit.id), habit => not habit.is_example)
  @remove_habits(ids)
  @example_made_on = none
}

pub fn Tracker.relabel(edit self, id: Int, label: Label) {
  claim fails == not (old self).has_habit(id)
  claim changes_only(id, old self, self)
  claim every at, before in old @habits {
    before.id != id or @habits[at] == Habit { ..before, label }
  }

  edit habit = @habits[@position_of(id)]
  habit.label = label
}

pub fn Tracker.check(edit self, id: Int, day: Day, today: Day) {
  claim succeeds
    == any habit in old @habits { habit.id == id and habit.timeline.start <= day <= today }
  claim if fails { identical(self, old self) }
  claim changes_only(id, old self, self)
  claim if succeeds {
    any habit in @habits { habit.id == id and habit.is_checked(day) }
  }

  claim every at, before in old @habits {
    if succeeds and before.id == id {
      after = @habits[at]
      after == Habit { ..before, checks: after.checks, amounts: after.amounts }
        and keeps_other_marks(before, after, day)
        and raises_to_the_target(before, after, day)
    }
  }

  // No day turns into a miss.
  claim every at, before in old @habits {
    has_no_new_misses((old self).logbook(before), @logbook(@habits[at]))
  }

  if day > today { fail Refusal.in_the_future }
  edit habit = @habits[@position_of(id)]
  if day < habit.timeline.start { fail Refusal.not_started }
  habit.set_checked(day, true)
  prove every at, before in old @habits {
    has_no_new_misses((old self).logbook(before), @logbook(@habits[at]))
  } by {
    fairness.adding_never_hurts((old self).logbook(before), @logbook(@habits[at]))
  }
}

// Moves a habit's start back to a day, and checks that day off.
pub fn Tracker.start_earlier(edit self, id: Int, day: Day, today: Day) {
  claim fails == (day > today or not (old self).has_habit(id))
  claim if fails { identical(self, old self) }
  claim changes_only(id, old self, self)
  claim every at, before in old @habits {
    if succeeds and before.id == id {
      after = @habits[at]
      after == Habit {
        ..before,
        checks: after.checks,
        amounts: after.amounts,
        timeline: after.timeline,
      }
        and after.is_checked(day)
        and raises_to_the_target(before, after, day)
        and keeps_other_marks(before, after, day)
        and after.timeline.start == min(day, before.timeline.start)
        and after.timeline.first == before.timeline.first
        and after.timeline.changes == before.timeline.changes
    }
  }

  // None of the days that a habit already had turns into a miss.
  claim every at, before in old @habits {
    has_no_new_misses((old self).logbook(before), @logbook(@habits[at]))
  }

  if day > today { fail Refusal.in_the_future }
  edit habit = @habits[@position_of(id)]
  habit.timeline.start_by(day)
  habit.set_checked(day, true)
  prove every at, before in old @habits {
    has_no_new_misses((old self).logbook(before), @logbook(@habits[at]))
  } by {
    fairness.adding_never_hurts((old self).logbook(before), @logbook(@habits[at]))
  }
}

pub fn Tracker.uncheck(edit self, id: Int, day: Day) {
  claim fails == not (old self).has_habit(id)
  claim changes_only(id, old self, self)
  claim every at, before in old @habits {
    if before.id == id {
      after = @habits[at]
      after == Habit { ..before, checks: after.checks, amounts: after.amounts }
        and keeps_other_marks(before, after, day)
        and not after.is_checked(day)
        and not after.is_logged(day)
    }
  }

  // It can bring misses back, but only from that day to the end of its week.
  claim every at, before in old @habits {
    differ_only_that_week((old self).logbook(before), @logbook(@habits[at]), day)
  }

  @habits[@position_of(id)].set_checked(day, false)
  prove every at, before in old @habits {
    differ_only_that_week((old self).logbook(before), @logbook(@habits[at]), day)
  } by {
    fairness.a_day_bears_only_on_its_week((old self).logbook(before), @logbook(@habits[at]), day)
  }
}

spec fn keeps_other_marks(before: Habit, after: Habit, day: Day) -> Bool {
  every other: Day {
    other == day
      or (after.checks.has(other) == before.checks.has(other)
        and after.amounts.get(other) == before.amounts.get(other))
  }
}

spec fn raises_to_the_target(before: Habit, after: Habit, day: Day) -> Bool {
  if before.target_on(day) is some(target) {
    after.amount_on(day) == max(before.amount_on(day), target.amount)
      and after.checks == before.checks
  } else {
    after.amounts == before.amounts
  }
}

// `unit` is the one that the person was shown. Another tab may have changed it, or a new day come.
pub fn Tracker.set_amount(edit self, id: Int, day: Day, amount: Amount, unit: Str, today: Day) {
  claim succeeds
    == any habit in old @habits { habit.id == id and takes_amount(habit, day, unit, today) }
  claim if fails { identical(self, old self) }
  claim changes_only(id, old self, self)
  claim every at, before in old @habits {
    if succeeds and before.id == id {
      after = @habits[at]
      after == Habit { ..before, amounts: after.amounts }
        and keeps_other_marks(before, after, day)
        and after.amount_on(day) == amount
    }
  }

  // Logging more turns no day into a miss. Logging less can, but only in the rest of its week.
  claim every at, before in old @habits {
    if amount >= before.amount_on(day) {
      has_no_new_misses((old self).logbook(before), @logbook(@habits[at]))
    }
  }

  claim every at, before in old @habits {
    differ_only_that_week((old self).logbook(before), @logbook(@habits[at]), day)
  }

  if day > today { fail Refusal.amount_too_soon }
  edit habit = @habits[@position_of(id)]
  if day < habit.timeline.start { fail Refusal.not_started }
  if habit.unit_on(day) != unit { fail Refusal.unit_changed }
  habit.amounts[day] = amount
  prove every at, before in old @habits {
    amount < before.amount_on(day)
      or has_no_new_misses((old self).logbook(before), @logbook(@habits[at]))
  } by {
    if amount >= before.amount_on(day) {
      fairness.adding_never_hurts((old self).logbook(before), @logbook(@habits[at]))
    }
  }

  prove every at, before in old @habits {
    differ_only_that_week((old self).logbook(before), @logbook(@habits[at]), day)
  } by {
    fairness.a_day_bears_only_on_its_week((old self).logbook(before), @logbook(@habits[at]), day)
  }
}

spec fn takes_amount(habit: Habit, day: Day, unit: Str, today: Day) -> Bool {
  day <= today and habit.timeline.on(day)?.target is some(target) and target.unit == unit
}

pub fn Tracker.add_amount(edit self, id: Int, day: Day, more: Amount, unit: Str, today: Day) {
  claim succeeds == any habit in old @habits {
    habit.id == id
      and takes_amount(habit, day, unit, today)
      and habit.amount_on(day) + more <= 1_000_000
  }

  claim if fails { identical(self, old self) }
  claim changes_only(id, old self, self)
  claim every at, before in old @habits {
    if succeeds and before.id == id {
      after = @habits[at]
      after == Habit { ..before, amounts: after.amounts }
        and keeps_other_marks(before, after, day)
        and after.amount_on(day) == before.amount_on(day) + more
    }
  }

  claim every at, before in old @habits {
    has_no_new_misses((old self).logbook(before), @logbook(@habits[at]))
  }

  sum = Amount.of(@habits[@position_of(id)].amount_on(day) + more) else fail Refusal.too_much
  @set_amount(id, day, sum, unit, today)
}

// Moves a habit's start back to a day, and gives that day an amount, which may fall short.
pub fn Tracker.start_earlier_with(
  edit self,
  id: Int,
  day: Day,
  amount: Amount,
  unit: Str,
  today: Day,
) {
  claim succeeds == any habit in old @habits {
    habit.id == id and day <= today and habit.unit_on(day) == unit
  }

  claim if fails { identical(self, old self) }
  claim changes_only(id, old self, self)
  claim every at, before in old @habits {
    if succeeds and before.id == id {
      after = @habits[at]
      after == Habit { ..before, amounts: after.amounts, timeline: after.timeline }
        and after.amount_on(day) == amount
        and keeps_other_marks(before, after, day)
        and after.timeline.start == min(day, before.timeline.start)
        and after.timeline.first == before.timeline.first
        and after.timeline.changes == before.timeline.changes
    }
  }

  // Logging more turns none of the days that a habit already had into a miss.
  claim every at, before in old @habits {
    if amount >= before.amount_on(day) {
      has_no_new_misses((old self).logbook(before), @logbook(@habits[at]))
    }
  }

  if day > today { fail Refusal.amount_too_soon }
  edit habit = @habits[@position_of(id)]
  if habit.unit_on(day) != unit { fail Refusal.unit_changed }
  habit.timeline.start_by(day)
  habit.amounts[day] = amount
  prove every at, before in old @habits {
    amount < before.amount_on(day)
      or has_no_new_misses((old self).logbook(before), @logbook(@habits[at]))
  } by {
    if amount >= before.amount_on(day) {
      fairness.adding_never_hurts((old self).logbook(before), @logbook(@habits[at]))
    }
  }
}

pub fn Tracker.reschedule(edit self, id: Int, schedule: Schedule, from: Day, today: Day) {
  claim fails == (from < today or not (old self).has_habit(id))
  claim changes_only_the_timeline(id, old self, self)
  claim if fails { identical(self, old self) }
  claim if succeeds {
    every habit in @habits {
      every day: Day {
        if habit.id == id and day >= max(from, habit.timeline.start) {
          habit.timeline.on(day) == schedule
        }
      }
    }
  }

  // Changing a schedule never changes how an earlier day is judged, now or at any later time.
  claim @habits.size == old @habits.size
  claim every at, habit in old @habits {
    judged_alike((old self).logbook(habit), @logbook(@habits[at]), from)
  }

  claim every at, habit in old @habits {
    scored_alike((old self).logbook(habit), @logbook(@habits[at]), from)
  }

  if from < today { fail Refusal.in_the_past }
  @habits[@position_of(id)].timeline.change(from, schedule)

  // Each earlier day still has its own schedule, and no other schedule bears on its verdict.
  prove every at, habit in old @habits {
    judged_alike((old self).logbook(habit), @logbook(@habits[at]), from)
  } by {
    fairness.the_past_stands((old self).logbook(habit), @logbook(@habits[at]), from)
  }

  prove every at, habit in old @habits {
    scored_alike((old self).logbook(habit), @logbook(@habits[at]), from)
  } by {
    goals.past_scores_stand((old self).logbook(habit), @logbook(@habits[at]), from)
  }
}

spec fn changes_only_the_timeline(id: Int, before: Tracker, after: Tracker) -> Bool {
  changes_only(id, before, after) and every at, habit in before.habits {
    after.habits[at] == Habit { ..habit, timeline: after.habits[at].timeline }
  }
}

// Reschedules a habit, and drops any change that was planned for it and hasn't begun.
pub fn Tracker.replan(edit self, id: Int, plan: Change, today: Day) {
  claim succeeds == any habit in old @habits {
    habit.id == id and plan.from >= today and keeps_units(habit, plan, today)
  }

  claim if fails { identical(self, old self) }
  claim changes_only_the_timeline(id, old self, self)
  claim if succeeds {
    every habit in @habits {
      every day: Day {
        if habit.id == id and day >= plan.from { habit.timeline.on(day) == plan.schedule }
      }
    }
  }

  claim @habits.size == old @habits.size
  claim every at, habit in old @habits {
    judged_alike((old self).logbook(habit), @logbook(@habits[at]), today)
  }

  claim every at, habit in old @habits {
    scored_alike((old self).logbook(habit), @logbook(@habits[at]), today)
  }

  // Until the plan begins, today's schedule stays, whatever had been planned.
  claim every at, habit in old @habits {
    every day in max(today, @habits[at].timeline.start)..plan.from {
      if succeeds and habit.id == id {
        @habits[at].timeline.on(day) == (habit.timeline.on(today) else habit.timeline.first)
      }
    }
  }

  // A habit that's still only a plan begins on the new date, if that's all that has changed.
  // Otherwise the start moves only if the schedule is to apply sooner.
  claim every at, habit in old @habits {
    start = habit.timeline.start
    is_only_a_plan = today < start
      and habit.checks.is_empty()
      and habit.amounts.is_empty()
      and habit.timeline.changes.is_empty()
    is_moved = is_only_a_plan and plan.schedule == habit.timeline.first
    if succeeds and habit.id == id {
      @habits[at].timeline.start == if is_moved { plan.from } else { min(start, plan.from) }
    }
  }

  // No check mark stops counting, and nor does an amount, unless its own day's target is raised.
  claim every at, habit in old @habits {
    every day: Day {
      is_raised = habit.target_on(day) is some(was)
        and @habits[at].target_on(day) is some(now)
        and now.amount > was.amount
      if (old self).logbook(habit).is_done(day) {
        @logbook(@habits[at]).is_done(day) or (day >= today and is_raised)
      }
    }
  }

  // Pages never become minutes, and a check mark never becomes an amount, or the reverse.
  claim every at, habit in old @habits {
    every day: Day {
      if day >= habit.timeline.start and habit.is_logged(day) {
        @habits[at].unit_on(day) == habit.unit_on(day)
      }
    }
  }

  if plan.from < today { fail Refusal.in_the_past }
  position = @position_of(id)
  if clash_of_units(@habits[position], plan, today) is some(refusal) { fail refusal }
  current = @habits[position].timeline.current(today)
  if plan.schedule == current and @habits[position].is_only_planned(today) {
    @habits[position].timeline = Timeline(plan.from, plan.schedule)
    return
  }

  @reschedule(id, current, today, today)
  @reschedule(id, plan.schedule, plan.from, today)

  // A habit that has yet to start is brought forward, if its schedule is to apply sooner.
  edit timeline = @habits[position].timeline
  if plan.from < timeline.start { timeline.start_by(plan.from) }
}

// A habit's schedules as they were when its form was opened, on `day`.
pub data Opening { timeline: Timeline, day: Day }

// Saves what a form has edited of the latest schedule. Another tab may have changed the rest.
pub fn Tracker.replan_from_form(edit self, id: Int, opening: Opening, edited: Change, today: Day) {
  claim if fails { identical(self, old self) }
  claim changes_only_the_timeline(id, old self, self)

  // No planned schedule or start has been added, changed, removed or reached since the form opened.
  claim every habit in old @habits {
    every plan: Change {
      if succeeds and habit.id == id and plan.from > opening.day {
        has_plan(habit.timeline, plan) == has_plan(opening.timeline, plan)
          and (plan.from > today or not has_plan(habit.timeline, plan))
      }
    }
  }

  // From the form's date, the rhythm and the target are each what it showed, or what's in force
  // today anyway. So a plan that it didn't show is never moved to that date.
  claim every at, habit in old @habits {
    present = habit.timeline.current(today)
    if succeeds and habit.id == id {
      @habits[at].timeline.on(edited.from) is some(saved)
        and (saved.rhythm == edited.schedule.rhythm or saved.rhythm == present.rhythm)
        and (saved.target == edited.schedule.target or saved.target == present.target)
    }
  }

  // If nothing has happened meanwhile, it's accepted as any new schedule is.
  claim every habit in old @habits {
    if habit.id == id and opening == Opening { timeline: habit.timeline, day: today } {
      succeeds == (edited.from >= today and keeps_units(habit, edited, today))
    }
  }

  timeline = @habits[@position_of(id)].timeline

  // The date may have gone back, as after a flight west.
  since = min(opening.day, today)
  plans = timeline.plans_after(since)
  if plans != opening.timeline.plans_after(since) { fail Refusal.plan_changed }
  if plans.any(plan => plan.from <= today) { fail Refusal.plan_begun }
  schedule =
    timeline.latest().schedule.with_edits(opening.timeline.latest().schedule, edited.schedule)
  @replan(id, Change { ..edited, schedule }, today)
}

// Says that this is the habit's start or one of its changes.
spec fn has_plan(timeline: Timeline, plan: Change) -> Bool {
  plan == Change { from: timeline.start, schedule: timeline.first } or timeline.changes.has(plan)
}

// Says that a plan leaves each day that has a check mark or an amount with the unit that it has.
spec fn keeps_units(habit: Habit, plan: Change, today: Day) -> Bool {
  every day: Day {
    schedule = if day >= plan.from { plan.schedule } else { habit.timeline.current(today) }
    if day >= today and habit.is_logged(day) { habit.unit_on(day) == schedule.unit() }
  }
}

fn clash_of_units(habit: Habit, plan: Change, today: Day) -> Refusal? {
  claim (result is none) == keeps_units(habit, plan, today)

  // The day that's named is the first from which the same schedule would be accepted.
  claim if result is some(:already_logged(first_free)) {
    first_free > plan.from and every from: Day {
      keeps_units(habit, Change { ..plan, from }, today) == (from >= first_free)
    }
  }

  unit = habit.timeline.current(today).unit()
  logged = habit.logged_days().filter(day => day >= today)
  last = logged.max() else return none
  if logged.all(
    day => habit.unit_on(day) == if day < plan.from { unit } else { plan.schedule.unit() }
  ) {
    return none
  }

  // After a flight west, a change that's still planned may have been logged under already.
  if logged.any(day => habit.unit_on(day) != unit) { return :plan_in_use }
  :already_logged(last + 1)
}

// It applies from today, as a new schedule does.
pub fn Tracker.choose_week_start(edit self, start: WeekStart, today: Day) {
  claim @week_start == start
  claim if start == old @week_start { identical(self, old self) }

  // No check mark, amount, pause or schedule is added, removed or moved.
  claim identical(self, Tracker { ..old self, habits: @habits, week_start: start })
  claim @habits.size == old @habits.size
  claim every at, habit in old @habits {
    identical(@habits[at], Habit { ..habit, past_weeks: @habits[at].past_weeks })
  }

  claim every habit in @habits {
    every day: Day {
      if start != old @week_start and day >= today { @logbook(habit).week_start_on(day) == start }
    }
  }

  // Nobody gains or loses a miss by choosing.
  claim every at, habit in old @habits {
    judged_alike((old self).logbook(habit), @logbook(@habits[at]), today)
  }

  // Nor is a finished week ever counted again by other days.
  claim every at, habit in old @habits {
    shown_alike((old self).logbook(habit), @logbook(@habits[at]), today)
  }

  if start == @week_start { return }
  for edit habit in @habits { habit.settle_weeks(@week_start, today) }

  @week_start = start
  prove every at, habit in old @habits {
    shown_alike((old self).logbook(habit), @logbook(@habits[at]), today)
  } by {
    goals.finished_weeks_stand((old self).logbook(habit), @logbook(@habits[at]), today)
  }
}

// A pause is known by its value, so one that's there already isn't added again.
pub fn Tracker.add_pause(edit self, pause: Pause) {
  claim identical(@habits, old @habits) and @pauses.has(pause)
  claim every other: Pause {
    other == pause or @pauses.has(other) == old @pauses.has(other)
  }

  // It pauses the days that it covers, and no others.
  claim every habit in @habits {
    every day: Int {
      @logbook(habit).is_paused(day)
        == (pause.covers(habit.id, day) or (old self).logbook(habit).is_paused(day))
    }
  }

  // A new pause never breaks a streak, even on the days around it.
  claim every habit in @habits {
    has_no_new_misses((old self).logbook(habit), @logbook(habit))
  }

  claim is_confined_to(pause, old self, self)
  claim @week_start == old @week_start

  if not @pauses.has(pause) { @pauses.push(pause) }
  proof a_pause_is_confined(pause, old self, self)
  prove every habit in @habits {
    has_no_new_misses((old self).logbook(habit), @logbook(habit))
  } by {
    fairness.adding_never_hurts((old self).logbook(habit), @logbook(habit))
  }
}

pub fn Tracker.remove_pause(edit self, pause: Pause) {
  claim fails == not old @pauses.has(pause)
  claim identical(@habits, old @habits)
  claim every other: Pause {
    @pauses.has(other) == (other != pause and old @pauses.has(other))
  }

  claim is_confined_to(pause, old self, self)
  claim @week_start == old @week_start

  if not @pauses.has(pause) { fail Refusal.no_such_pause }
  @pauses.retain(other => other != pause)
  proof a_pause_is_confined(pause, old self, self)
}

// Makes yesterday a pause's last day, or removes it if it hadn't begun by then.
pub fn Tracker.end_pause(edit self, pause: Pause, today: Day) {
  claim identical(@habits, old @habits)
  claim @week_start == old @week_start

  // From today on, only the other pauses count.
  claim every habit in @habits {
    every day: Int {
      if day >= today {
        @logbook(habit).is_paused(day)
          == any other in old @pauses { other != pause and other.covers(habit.id, day) }
      }
    }
  }

  // Coming back early never changes how an earlier day was judged.
  claim every habit in @habits {
    judged_alike((old self).logbook(habit), @logbook(habit), today)
  }

  // Another tab may have changed it.
  if not @pauses.has(pause) { return }
  @remove_pause(pause)
  if pause.cut_short(today) is some(rest) { @add_pause(rest) }
  prove every habit in @habits {
    judged_alike((old self).logbook(habit), @logbook(habit), today)
  } by {
    fairness.the_past_stands((old self).logbook(habit), @logbook(habit), today)
  }
}

// Says that no verdict differs before the pause, or for a habit that it isn't for.
spec fn is_confined_to(pause: Pause, before: Tracker, after: Tracker) -> Bool {
  every habit in before.habits {
    if pause.applies_to(habit.id) {
      judged_alike(before.logbook(habit), after.logbook(habit), pause.first)
    } else {
      always_judged_alike(before.logbook(habit), after.logbook(habit))
    }
  }
}

proof fn a_pause_is_confined(pause: Pause, before: Tracker, after: Tracker) {
  require after.week_start == before.week_start
  require every other in before.pauses { other == pause or after.pauses.has(other) }
  require every other in after.pauses { other == pause or before.pauses.has(other) }
  claim is_confined_to(pause, before, after)

  prove every habit in before.habits {
    judged_alike(before.logbook(habit), after.logbook(habit), pause.first)
      and (pause.applies_to(habit.id)
        or always_judged_alike(before.logbook(habit), after.logbook(habit)))
  } by {
    fairness.the_past_stands(before.logbook(habit), after.logbook(habit), pause.first)
    if not pause.applies_to(habit.id) {
      fairness.only_the_days_matter(before.logbook(habit), after.logbook(habit))
    }
  }
}
