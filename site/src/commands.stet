// The keyboard shortcuts.
import widgets/shortcuts { Command }
import ./dialogs
import ./store
import ./store/history
import ./views/paging

pub type Action = new_habit | new_pause | earlier | later | this_week | undo | redo | help

pub live available: List<Command<Action>> = [
  Command { id: Action.new_habit, label: "Add a habit", keys: "n" },
  Command { id: Action.new_pause, label: "Plan a pause", keys: "p" },
  Command { id: Action.earlier, label: "Show earlier weeks", keys: "[" },
  Command { id: Action.later, label: "Show later weeks", keys: "]" },
  Command { id: Action.this_week, label: "Show this week", keys: "t" },
  Command { id: Action.undo, label: "Undo", keys: "mod+z" },
  Command { id: Action.redo, label: "Redo", keys: "mod+shift+z" },
  Command { id: Action.help, label: "Show this help", keys: "?" },
]

var listener = shortcuts.Listener()

pub fn press(event: KeyEvent) {
  chosen = @listener.press(event, @available) else return
  match chosen {
    :new_habit => dialogs.open(:new_habit)
    :new_pause => if not store.tracker.habits.is_empty() { dialogs.open(:new_pause) }
    :earlier => paging.go_earlier()
    :later => paging.go_later()
    :this_week => paging.go_to_this_week()
    :undo => history.undo_change()
    :redo => history.redo_change()
    :help => dialogs.open(:help)
  }
}
