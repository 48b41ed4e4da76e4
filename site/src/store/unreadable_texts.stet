// Finds the saved texts that couldn't be read, and discards them when that's asked for.
import ./saving

// The slot never saves over a text that it can't read until it has copied it to this key. Any more
// go to "habits.unread.2", and so on.
const copy_key = "habits.unread"

pub fn find() -> List<Text> {
  Set.of(find_keys().filter_map(key => Storage.get(:unsent, key))).into_list()
}

fn find_keys() -> List<Text> {
  copies = Storage.keys(:unsent).filter(key => key.starts_with(copy_key))
  if saving.state.is_unreadable { copies + [saving.storage_key] } else { copies }
}

// It's given the texts that were asked about, since another may have turned up meanwhile.
pub fn discard(asked_about: [Text]) {
  saving.catch_up()
  for key in find_keys() {
    if Storage.get(:unsent, key) is some(text) and asked_about.has(text) {
      _ = Storage.set(:unsent, key, none)
    }
  }

  saving.catch_up()
}
