// Warns for as long as any work is unsaved. It can't be dismissed, since each later change would
// need it again.
import ../store
import ./backup_card { download_backup }
import ./leave_guard { AskBeforeLeaving }
import ./unread_text { NoRoom }

pub view UnsavedAlert() {
  if not store.is_unsaved { return }

  <AskBeforeLeaving/>
  <div class="alert danger screen-only" id="unsaved" role="alert">
    <p>
      <b>"Your changes couldn't be saved on this device."</b> " "
      <button class="link" on.click={download_backup()}>"Download them as a backup"</button>
    </p>
    <NoRoom/>
  </div>
}
