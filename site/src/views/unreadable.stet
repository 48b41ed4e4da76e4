// The warning about saved habits that couldn't be read.
import browser
import widgets/dialog
import ../store/saving
import ../store/unreadable_texts

pub view UnreadableWarning() {
  <div role="alert" class="alert danger">
    <p>
      "Your saved habits couldn’t be read, and are kept until you discard them. If you have a backup, restore it at the foot of the page."
    </p>
    <button on.click={download_all()}>"Download them"</button>
    <button on.click={ask_to_discard(saving.unreadable)}>"Discard them"</button>
  </div>
}

fn download_all() {
  saving.catch_up()
  for at, text in saving.unreadable {
    Files.download(File([text], "fair-streaks-unreadable-{at + 1}.json"))
  }
}

action ask_to_discard(texts: List<Text>) {
  skip if running

  if await dialog.confirm(
    "Discard the unreadable habits?",
    detail: "This can’t be undone, so download them first if you may want them. Your other habits stay.",
    accept: "Discard",
    is_destructive: true,
  ) {
    unreadable_texts.discard(texts)
  }
}
