// Copies the whole workbook to a file and back.
import browser
import icons { Icon }
import uploads
import ../desk
import ../edits
import ../store
import ../rules/backup
import ../rules/workbook { Workbook }
import ./replace_dialog { ReplaceDialog }
import ./unread_text { SetAside }

type Chosen = nothing | readable(Workbook) | refused(name: Text)

pub view BackupCard() {
  var chosen = Chosen.nothing

  action open_file(file: File) {
    restart if running

    @chosen = :nothing
    text = await Files.read_text(file)
    @chosen = if text is some(found) and backup.book_in(found) is some(book) {
      :readable(book)
    } else {
      :refused(Files.name(file))
    }
  }

  <section class="card screen-only" id="backup" aria-labelledby="backup-title">
    <hgroup>
      <h2 id="backup-title">"Backup"</h2>
      <p>"The tariff and every household are kept only in this browser."</p>
    </hgroup>
    <button on.click={download_backup()}><Icon name={icons.download}/> "Download a backup"</button>
    <uploads.FileButton
      accept=".json,application/json"
      multiple={false}
      on.files={for file in value { open_file(file) }}
    >
      <Icon name={icons.folder_open}/> "Open a backup"
    </uploads.FileButton>
    match @chosen {
      :nothing => {}
      :readable(book) => <Question book={book} on.close={@chosen = :nothing}/>
      :refused(name) => <p class="alert danger" role="alert">
        "“{name}” isn't a backup from this page, or it's damaged. Nothing was changed."
      </p>
    }
    <SetAside/>
  </section>
}

pub fn download_backup() {
  Files.download(
    File([backup.text_of(store.newest_book().as_backup())], "air-conditioner-backup.json")
  )
}

view Question(book: Workbook, on.close) {
  // If another tab has only just changed the count, the question stays open with the new one.
  fn accept() {
    shown = desk.households.size
    if store.newest_book().households.size != shown { return }
    edits.open_backup(book)
    on.close()
  }

  <ReplaceDialog
    question="Replace {households(desk.households.size)} with {households(book.households.size)} from the backup?"
    detail="The tariff will be replaced too."
    on.replace={accept()}
    on.close={on.close()}
  />
}

fn households(count: Int) -> Text { count.with_noun("household", "households") }
