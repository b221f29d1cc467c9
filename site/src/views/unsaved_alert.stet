// Warns for as long as any work is unsaved. It can't be dismissed, since each later change would
// need it again.
import router
import ../store
import ./backup_card { download_backup }
import ./unread_text { NoRoom }

pub view UnsavedAlert() {
  task ask_while_unsaved {
    run while store.is_unsaved

    await router.ask_before_leaving("Leave without saving?")
  }

  if not store.is_unsaved { return }

  <div class="alert danger screen-only" id="unsaved" role="alert">
    <p>
      <b>"Your changes couldn't be saved on this device."</b> " "
      <button class="link" on.click={download_backup()}>"Download them as a backup"</button>
    </p>
    <NoRoom/>
  </div>
}
