// The texts of workbooks that the browser holds, and that couldn't be read.
import storage
import ./desk
import ./store
import ./rules/backup

live saved = storage.slot<Text>("workbook", "", from_text: as_it_is)

fn as_it_is(text: Str) -> Text? { text }

// The one that's still in the workbook's place. A desk that has unsaved work doesn't notice when
// another tab puts a good workbook there.
pub live in_place: Text? = if store.is_unreadable
    and @saved.found is some(text)
    and backup.book_in(text) is none {
  text
} else {
  none
}

// A save first copies such a text to "workbook.unread", or if that's taken, "workbook.unread.2" and
// so on.
pub var set_aside = List<Text>()

// The one that would free the most room.
pub live largest: Text? =
  (if @in_place is some(text) { [text] + @set_aside } else { @set_aside }).max_by(text => text.size)

fn keys_aside() -> List<Text> {
  Storage.keys(:local).filter(key => key.starts_with("workbook.unread"))
}

// Each try at a save may have made a copy of the same text.
fn find_set_aside() {
  @set_aside = Set.of(keys_aside().filter_map(key => Storage.get(:local, key))).keys()
}

task follow_saves {
  restart on @saved.found

  find_set_aside()
}

// A text of over half the storage has no room for its copy, though it may fit beside the work. So
// it's moved instead.
task move_aside {
  run while store.is_unsaved
  restart on desk.households, desk.tariff, @largest

  text = @in_place else return
  if Storage.get(:local, "workbook") != text { return }
  var key: Text = "workbook.unread", number = 1
  while Storage.get(:local, key) is not none {
    number += 1
    key = "workbook.unread.{number}"
  }

  // The work takes the text's new place for a moment, which shows that there's room for both.
  if not Storage.set(:local, key, backup.text_of(store.newest_book())) { return }
  _ = Storage.set(:local, "workbook", none)
  if Storage.set(:local, key, text) {
    store.save_again()
  } else {
    _ = Storage.set(:local, key, none)
    _ = Storage.set(:local, "workbook", text)
  }
}

// A save that failed may have copied the text first, so it can be in two places.
pub fn discard(text: Str) {
  for key in keys_aside() + ["workbook"] {
    if Storage.get(:local, key) == text { _ = Storage.set(:local, key, none) }
  }

  @saved.read_again()
  find_set_aside()
}
