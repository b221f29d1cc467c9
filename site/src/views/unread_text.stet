// All that the page says about saved text that couldn't be read.
import browser
import widgets/dialog
import ../store
import ../unread

pub view UnreadableAlert() {
  text = unread.in_place else return

  <p class="alert warning" role="alert">
    <span>
      "What was saved in this browser couldn't be read"
      if store.is_unsaved { ". " } else { ", so these are the examples. " }
      <button class="link screen-only" on.click={download(text)}>"Download what was saved"</button>
    </span>
  </p>
}

// This goes in the backup's card.
pub view SetAside() {
  if not unread.set_aside.is_empty() {
    <p class="note">"Something that was saved here couldn't be read, and was set aside."</p>
  }
  for at, text in unread.set_aside key at {
    <button on.click={download(text)}>
      "Download what was set aside" if at > 0 { " ({at + 1})" }
    </button>
  }
}

// This goes in the warning of unsaved work.
pub view NoRoom() {
  text = unread.largest else return

  <p class="no-room">
    "There's no room to save them and also set aside some text that couldn't be read."
  </p>
  <div class="row">
    <button class="small" on.click={download(text)}>"Download the unreadable text"</button>
    <button class="small" on.click={ask_to_discard(text)}>"Discard it and save"</button>
  </div>
}

fn download(text: Str) {
  Files.download(File([text], "air-conditioner-unreadable.txt"))
}

action ask_to_discard(text: Text) {
  skip if running

  is_agreed = await dialog.confirm(
    "Discard the unreadable text?",
    detail: "Undo can't bring it back, so download it first if you may want it.",
    accept: "Discard",
    is_destructive: true,
  )
  if is_agreed { unread.discard(text) }
}

// Another tab has saved, or has discarded the text.
task drop_stale_question {
  restart on unread.largest

  ask_to_discard.stop()
}
