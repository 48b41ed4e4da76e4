// Moves the keyboard's focus among the wall's days, so that the wall is one stop for the Tab key.
import widgets/list_keys
import ../now
import ../rules/days { Day }
import ../store
import ./paging

pub data Spot { habit_id: Int, day: Day }

pub fn Spot.element_id(self) -> HtmlName { "day-{@habit_id}-{@day}" }

var visited: Spot? = none

// The day that Tab lands on. It's always one that's showing.
pub live tab_stop = Spot {
  habit_id: if @visited is some(spot) and store.tracker.has_id(spot.habit_id) {
    spot.habit_id
  } else {
    store.tracker.habits.first()?.id else 0
  },
  day: (@visited?.day else now.today).clamp(paging.first, paging.last),
}

pub fn visit(spot: Spot) { @visited = spot }

pub fn press(from: Spot, event: KeyEvent) {
  if event.alt or event.ctrl or event.meta { return }
  to = neighbor(from, event.key) else return
  event.prevent_default()
  paging.bring_into_view(to.day)
  Window.focus(to.element_id())
}

fn neighbor(from: Spot, key: Str) -> Spot? {
  if key == "ArrowLeft" { return Spot { ..from, day: try Day.of(from.day - 1) } }
  if key == "ArrowRight" { return Spot { ..from, day: try Day.of(from.day + 1) } }

  habits = store.tracker.habits
  move = try list_keys.move_for(key, :column)
  row = habits.find_where(habit => habit.id == from.habit_id)
  Spot {
    ..from,
    habit_id: habits[try list_keys.item_after(move, row, habits.size, :stop, _ => true)].id,
  }
}
