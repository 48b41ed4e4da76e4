import ./days { Day }

// A pause of `every_habit` also covers the habits that are added after it's planned.
pub type Scope = every_habit | only(habit_ids: List<Int>)

// A vacation or an illness. It includes both its first day and its last, and may overlap others.
pub data Pause { reason: Text, first: Day, last: Day, scope: Scope = :every_habit }
  where first <= last

pub fn Pause.applies_to(self, habit_id: Int) -> Bool {
  match @scope {
    :every_habit => true
    :only(habit_ids) => habit_ids.has(habit_id)
  }
}

pub fn Pause.covers(self, habit_id: Int, day: Int) -> Bool {
  spec is_listed = @scope is :only(ids) and any id in ids { id == habit_id }
  claim result == (day >= @first and day <= @last and (@scope == :every_habit or is_listed))

  @first <= day <= @last and @applies_to(habit_id)
}

// Returns the pause for its other habits, or none if it has no others.
pub fn Pause.without(self, removed: [Int]) -> Pause? {
  claim every id: Int {
    every day: Int {
      removed.has(id) or (result is some(rest) and rest.covers(id, day)) == @covers(id, day)
    }
  }

  :only(habit_ids) = @scope else return self
  others = habit_ids.filter(id => not removed.has(id))
  if others.is_empty() { none } else { Pause { ..self, scope: :only(others) } }
}

pub fn Pause.day_count(self) -> Int { @last - @first + 1 }

pub type Stage = under_way | planned | over

pub fn Pause.stage(self, today: Day) -> Stage {
  claim every id: Int {
    if @applies_to(id) { (result == :under_way) == @covers(id, today) }
  }

  claim (result == :over) == (@last < today)

  if today < @first { :planned } else if today <= @last { :under_way } else { :over }
}

// Returns the part of the pause that's before a day, or none if there's no such part.
pub fn Pause.cut_short(self, day: Day) -> Pause? {
  claim every id: Int {
    every other: Int {
      (result is some(rest) and rest.covers(id, other)) == (other < day and @covers(id, other))
    }
  }

  if day <= @first { none } else { Pause { ..self, last: min(@last, day - 1) } }
}

// Returns the part of the pause that's for some habits, from one day until just before another.
pub fn Pause.part(self, habit_ids: [Int], from: Int, until: Day) -> Pause? {
  claim every id: Int {
    every day: Int {
      (result is some(part) and part.covers(id, day))
        == (habit_ids.has(id) and from <= day < until and @covers(id, day))
    }
  }

  (first, last) = (max(@first, from), min(@last, until - 1))
  ids = habit_ids.filter(id => @applies_to(id))
  if first > last or ids.is_empty() {
    none
  } else {
    Pause { ..self, first, last, scope: :only(ids) }
  }
}
