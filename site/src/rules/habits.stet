import ./days { Day }
import ./schedules { Timeline }

pub type Color = green | teal | blue | violet | pink | red | orange | gold

pub type Symbol =
  | star
  | stretch
  | swim
  | phone
  | book
  | walk
  | weights
  | bicycle
  | water
  | food
  | sleep
  | music
  | pen
  | language
  | plant
  | medicine

// What a habit is called and how it's drawn. None of this affects how its days are judged.
pub data Label { name: Text, symbol: Symbol = :star, color: Color = :green }

// Takes the fields that differ between `before` and `after`, and keeps the others.
pub fn Label.with_edits(self, before: Label, after: Label) -> Label {
  Label {
    name: if after.name == before.name { @name } else { after.name },
    symbol: if after.symbol == before.symbol { @symbol } else { after.symbol },
    color: if after.color == before.color { @color } else { after.color },
  }
}

pub data Habit {
  key id: Int,
  label: Label,
  timeline: Timeline,
  checks: Set<Day> = Set(),
  is_example: Bool = false,
}

pub fn Habit.is_checked(self, day: Int) -> Bool { Day.of(day) is some(it) and @checks.has(it) }

// Such a habit has nothing to lose if its first day moves.
pub fn Habit.is_only_planned(self, today: Day) -> Bool {
  today < @timeline.start and @checks.is_empty() and @timeline.changes.is_empty()
}

pub fn Habit.set_checked(edit self, day: Day, is_checked: Bool) {
  claim identical(self, Habit { ..old self, checks: @checks })
  claim @is_checked(day) == is_checked
  claim every other: Int {
    other == day or @is_checked(other) == (old self).is_checked(other)
  }

  if is_checked { @checks.add(day) } else { @checks.swap_remove(day) }
}
