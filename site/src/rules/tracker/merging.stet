// Putting one tab's unsaved changes on top of what another has saved.
part of tracker

// Brings in the check marks and amounts that were logged or cleared between `before` and `after`.
// Returns false if it had to leave some out, or if anything else was changed too.
pub fn Tracker.carry_over(edit self, before: Tracker, after: Tracker) -> Bool {
  claim identical(self, Tracker { ..old self, habits: @habits })
  claim @habits.size == old @habits.size
  claim every at, habit in old @habits {
    identical(@habits[at], Habit {
      ..habit,
      checks: @habits[at].checks,
      amounts: @habits[at].amounts,
    })
  }

  var is_whole = after.unlogged() == before.unlogged()
  for mine in after.habits {
    was = before.habits.first_where(it => it.identity() == mine.identity()) else continue
    if @habits.find_where(it => it.identity() == mine.identity()) is some(at) {
      if not @habits[at].carry_over(was, mine) { is_whole = false }
    } else if mine != was {
      is_whole = false
    }
  }

  is_whole
}

fn Tracker.unlogged(self) -> (List<Habit>, List<Pause>, WeekStart) {
  (@habits.map(habit => Habit { ..habit, checks: Set(), amounts: Map() }), @pauses, @week_start)
}
