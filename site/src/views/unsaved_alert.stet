// Warns for as long as any work is unsaved. It can't be dismissed, since each later change would
// need it again.
import router
import widgets/dialog
import ../desk
import ../store
import ../unread
import ./backup_card { download_backup, download_unread }

pub view UnsavedAlert() {
  task ask_while_unsaved {
    run while store.is_unsaved

    await router.ask_before_leaving("Leave without saving?")
  }

  if not store.is_unsaved { return }

  <div class="alert danger screen-only" id="unsaved" role="alert">
    <p>
      <b>"Your changes couldn't be saved on this device."</b> " "
      <button class="link" on.click={download_backup()}>"Download them as a backup"</button>
    </p>
    if unread.largest is some(text) { <NoRoom text={text}/> }
  </div>
}

view NoRoom(text: Str) {
  <p>"There's no room to save them and also set aside some text that couldn't be read."</p>
  <div class="row">
    <button class="small" on.click={download_unread(text)}>"Download the unreadable text"</button>
    <button class="small" on.click={ask_to_discard(text)}>"Discard it and save"</button>
  </div>
}

action ask_to_discard(text: Text) {
  skip if running

  is_agreed = await dialog.confirm(
    "Discard the unreadable text?",
    detail: "Undo can't bring it back, so download it first if you may want it.",
    accept: "Discard",
    is_destructive: true,
  )
  if not is_agreed { return }
  unread.discard(text)
  store.save_again()
}

// Another tab has saved, or has discarded the text.
task drop_stale_question {
  restart on unread.largest

  ask_to_discard.stop()
}
