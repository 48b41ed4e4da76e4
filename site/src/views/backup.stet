// Saving everything to a file and reading it back, and the warning that offers a file while there's
// no room to save.
import browser
import icons { Icon }
import json
import uploads
import widgets/dialog
import widgets/toasts
import ../now
import ../rules/days { date_of }
import ../rules/tracker { Tracker }
import ../store
import ../store/saving

pub view BackupButtons() {
  <button class="ghost small" on.click={download()}>
    <Icon name={icons.download}/>"Download a backup"
  </button>
  <uploads.FileButton
    class="ghost small"
    accept=".json,application/json"
    multiple={false}
    on.files={for file in value { restore(file) }}
  >
    <Icon name={icons.upload}/>"Restore a backup"
  </uploads.FileButton>
}

pub view UnsavedWarning() {
  <div role="alert" class="alert danger unsaved">
    <span>
      "Your latest changes couldn't be saved, and will be lost if you close or reload this page. Free some room on this device, and your next change will save them."
    </span>
    <button on.click={download()}><Icon name={icons.download}/>"Get a backup"</button>
  </div>
}

fn download() {
  Files.download(File([saving.backup_text()], "fair-streaks-{date_of(now.today)}.json"))
}

action restore(file: File) {
  skip if running

  text = await Files.read_text(file) else return refuse_file()
  backup = json.try_decode<Tracker>(text) else return refuse_file()
  detail = "It has {backup.habits.size.with_noun("habit", "habits")}, and takes the place of everything here."
  if await dialog.confirm(
    "Restore this backup?",
    detail: detail,
    accept: "Restore",
    is_destructive: true,
  ) {
    store.restore(backup)
  }
}

fn refuse_file() {
  toasts.show("That file isn’t a Fair Streaks backup.", kind: :error)
}
