// Copies the whole workbook to a file and back, and hands over one that couldn't be read.
import browser
import icons { Icon }
import uploads
import widgets/dialog { AlertDialog }
import ../desk
import ../edits
import ../store
import ../unread
import ../rules/backup
import ../rules/workbook { Workbook }

type Chosen = nothing | readable(Workbook) | refused(name: Text)

pub view BackupCard() {
  var chosen = Chosen.nothing

  action open_file(file: File) {
    restart if running

    @chosen = :nothing
    text = await Files.read_text(file)
    @chosen = if text is some(found) and backup.book_in(found) is some(book) {
      :readable(book)
    } else {
      :refused(Files.name(file))
    }
  }

  <section class="card screen-only" id="backup" aria-labelledby="backup-title">
    <hgroup>
      <h2 id="backup-title">"Backup"</h2>
      <p>"The tariff and every household are kept only in this browser."</p>
    </hgroup>
    <button on.click={download_backup()}><Icon name={icons.download}/> "Download a backup"</button>
    <uploads.FileButton
      accept=".json,application/json"
      multiple={false}
      on.files={for file in value { open_file(file) }}
    >
      <Icon name={icons.folder_open}/> "Open a backup"
    </uploads.FileButton>
    match @chosen {
      :nothing => {}
      :readable(book) => <Question book={book} on.close={@chosen = :nothing}/>
      :refused(name) => <p class="alert danger" role="alert">
        "“{name}” isn't a backup from this page, or it's damaged. Nothing was changed."
      </p>
    }
    if not unread.set_aside.is_empty() {
      <p class="note">"Something that was saved here couldn't be read, and was set aside."</p>
    }
    for at, text in unread.set_aside key at {
      <button on.click={download_unread(text)}>
        "Download what was set aside" if at > 0 { " ({at + 1})" }
      </button>
    }
  </section>
}

pub view UnreadableAlert() {
  text = unread.in_place else return

  <p class="alert warning" role="alert">
    <span>
      "What was saved in this browser couldn't be read"
      if store.is_unsaved { ". " } else { ", so these are the examples. " }
      <button class="link screen-only" on.click={download_unread(text)}>
        "Download what was saved"
      </button>
    </span>
  </p>
}

pub fn download_unread(text: Str) {
  Files.download(File([text], "air-conditioner-unreadable.txt"))
}

pub fn download_backup() {
  Files.download(
    File([backup.text_of(store.newest_book().as_backup())], "air-conditioner-backup.json")
  )
}

view Question(book: Workbook, on.close) {
  // If another tab has only just changed the count, the question stays open with the new one.
  fn accept() {
    shown = desk.households.size
    if store.newest_book().households.size != shown { return }
    edits.open_backup(book)
    on.close()
  }

  <AlertDialog class="confirm" aria-labelledby="backup-question" on.close={on.close()}>
    <h2 id="backup-question">
      "Replace {households(desk.households.size)} with {households(book.households.size)} from the backup?"
    </h2>
    <p>"The tariff will be replaced too. Undo can take this back."</p>
    <div class="confirm-buttons">
      <button on.click={on.close()}>"Cancel"</button>
      <button class="danger" on.click={accept()}>"Replace"</button>
    </div>
  </AlertDialog>
}

fn households(count: Int) -> Text { count.with_noun("household", "households") }
