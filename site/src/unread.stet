// The texts of workbooks that the browser holds, and that couldn't be read. Nothing here saves.
import storage
import ./desk

live saved = storage.slot<Text>("workbook", "", from_text: as_it_is)

fn as_it_is(text: Str) -> Text? { text }

// The one that's still in the workbook's place.
pub live in_place = if desk.is_unreadable { @saved.found } else { none }

// A save first copies such a text to "workbook.unread", or if that's taken, "workbook.unread.2" and
// so on.
pub var set_aside = List<Text>()

task find_set_aside {
  restart on @saved.found

  keys = Storage.keys(:local).filter(key => key.starts_with("workbook.unread"))
  @set_aside = keys.filter_map(key => Storage.get(:local, key))
}
