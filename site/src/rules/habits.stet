import ./days { Day, WeekStart }
import ./schedules { Timeline }
import ./targets { Amount, Quantity, Target }

pub type Color = green | teal | blue | violet | pink | red | orange | gold

pub type Symbol =
  | star
  | stretch
  | swim
  | phone
  | book
  | walk
  | weights
  | bicycle
  | water
  | food
  | sleep
  | music
  | pen
  | language
  | plant
  | medicine

// What a habit is called and how it's drawn. None of this affects how its days are judged.
pub data Label { name: Text, symbol: Symbol = :star, color: Color = :green }

// Takes the fields that differ between `before` and `after`, and keeps the others.
pub fn Label.with_edits(self, before: Label, after: Label) -> Label {
  Label {
    name: if after.name == before.name { @name } else { after.name },
    symbol: if after.symbol == before.symbol { @symbol } else { after.symbol },
    color: if after.color == before.color { @color } else { after.color },
  }
}

// The days before `until` were judged in weeks with this start, and still are.
pub data PastWeeks { until: Day, start: WeekStart }

pub data Habit {
  key id: Int,
  label: Label,
  timeline: Timeline,
  checks: Set<Day> = Set(),           // These are for days with no target.
  amounts: Map<Day, Amount> = Map(),  // Each is in the unit of its day's target.
  is_example: Bool = false,
  past_weeks: List<PastWeeks> = [],  // These are oldest first.
  stamp: Int = 0,  // This is drawn when the habit is added or restored. Older saves have none.
}

// An id tells habits apart only within one tracker, and comes round again after Undo or a restore.
// So whatever refers to a habit while the tracker may be replaced holds one of these.
pub data Identity { id: Int, stamp: Int }

pub fn Habit.identity(self) -> Identity { Identity { id: @id, stamp: @stamp } }

// A day before the start has the first target, as it would if the habit started earlier.
pub fn Habit.target_on(self, day: Day) -> Target? { @timeline.on_or_first(day).target }

pub fn Habit.unit_on(self, day: Day) -> Text? { @timeline.on_or_first(day).unit() }

pub fn Habit.amount_on(self, day: Day) -> Quantity { @amounts.get(day) else 0 }

// An amount that reaches its day's target counts as a check mark, and a short one as none.
pub fn Habit.is_checked(self, day: Int) -> Bool {
  it = Day.of(day) else return false
  if @target_on(it) is some(target) { @amount_on(it) >= target.amount } else { @checks.has(it) }
}

// Says whether a day has a check mark or any amount at all.
pub fn Habit.is_logged(self, day: Day) -> Bool { @checks.has(day) or @amounts.has(day) }

pub fn Habit.logged_days(self) -> List<Day> {
  claim every day: Day { result.has(day) == @is_logged(day) }

  @checks.keys() + @amounts.keys()
}

fn Habit.is_logged_alike(self, other: Habit, day: Day) -> Bool {
  @checks.has(day) == other.checks.has(day) and @amounts.get(day) == other.amounts.get(day)
}

// Logs what was logged or cleared between `before` and `after`, on each day that hasn't changed
// here meanwhile. Returns false if it had to leave some out.
pub fn Habit.carry_over(edit self, before: Habit, after: Habit) -> Bool {
  claim identical(self, Habit { ..old self, checks: @checks, amounts: @amounts })
  claim every day: Day {
    @is_logged_alike(
      if (old self).can_carry_over(before, after, day) { after } else { old self },
      day,
    )
  }

  claim if result {
    every day: Day {
      after.is_logged_alike(before, day) or @is_logged_alike(after, day)
    }
  }

  changed = (before.logged_days() + after.logged_days()).filter(
    day => not after.is_logged_alike(before, day)
  )

  // Two check marks on a day are the same one, but two equal amounts may have been meant to add up.
  is_whole = changed.all(
    day => @can_carry_over(before, after, day)
      or (@is_logged_alike(after, day) and not after.amounts.has(day))
  )

  taken = changed.filter(day => @can_carry_over(before, after, day))
  for at, day in taken {
    invariant every other: Day {
      @is_logged_alike(if taken[..at].has(other) { after } else { old self }, other)
    }

    @set_checked(day, false)
    if after.checks.has(day) { @checks.add(day) }
    if after.amounts.get(day) is some(amount) { @amounts[day] = amount }
  }

  is_whole
}

// Says that what `after` has on a day can go here. The day has to be as it was in `before`, or that
// would overwrite another tab's entry. It also has to be one of this habit's days, in the same
// unit.
fn Habit.can_carry_over(self, before: Habit, after: Habit, day: Day) -> Bool {
  @is_logged_alike(before, day) and day >= @timeline.start and @unit_on(day) == after.unit_on(day)
}

// Such a habit has nothing to lose if its first day moves.
pub fn Habit.is_only_planned(self, today: Day) -> Bool {
  today < @timeline.start
    and @checks.is_empty()
    and @amounts.is_empty()
    and @timeline.changes.is_empty()
}

// It's none for a day that goes by the present choice.
pub fn Habit.past_start_on(self, day: Int) -> WeekStart? {
  @past_weeks.first_where(it => day < it.until)?.start
}

// Ties the days before today to the weeks that they've been judged in, and frees the rest.
pub fn Habit.settle_weeks(edit self, present: WeekStart, today: Day) {
  claim identical(self, Habit { ..old self, past_weeks: @past_weeks })
  claim every day: Int {
    if max(day, @timeline.start) < today {
      @past_start_on(day) == ((old self).past_start_on(day) else present)
    }
  }

  claim every day: Int { day < today or @past_start_on(day) is none }

  if today <= @timeline.start {
    @past_weeks = []
    return
  }

  // There may be some that reach today or later, after another choice today or a flight west.
  yesterdays = @past_start_on(today - 1) else present
  if @past_weeks.find_where(it => it.until >= today) is some(at) { @past_weeks.truncate(at) }
  @past_weeks.push(PastWeeks { until: today, start: yesterdays })
}

// Under a target, checking a day raises its amount to the target, and unchecking clears it.
pub fn Habit.set_checked(edit self, day: Day, is_checked: Bool) {
  claim identical(self, Habit { ..old self, checks: @checks, amounts: @amounts })
  claim @is_checked(day) == is_checked
  claim every other: Int {
    other == day or @is_checked(other) == (old self).is_checked(other)
  }

  if not is_checked {
    @checks.swap_remove(day)
    _ = @amounts.swap_remove(day)
  } else if @target_on(day) is some(target) {
    if @amount_on(day) < target.amount { @amounts[day] = target.amount }
  } else {
    @checks.add(day)
  }
}
