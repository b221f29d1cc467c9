// Asks before something is replaced. It looks like `dialog.confirm`, but is drawn and not awaited,
// so its question can follow another tab's changes, and it goes when its owner does.
import widgets/dialog { AlertDialog }

pub view ReplaceDialog(question: Str, detail: Str, on.replace, on.close) {
  <AlertDialog class="confirm" aria-label={question} on.close={on.close()}>
    <h2>{question}</h2>
    <p>"{detail} Undo can take this back."</p>
    <div class="confirm-buttons">
      <button on.click={on.close()}>"Cancel"</button>
      <button class="danger" on.click={on.replace()}>"Replace"</button>
    </div>
  </AlertDialog>
}
