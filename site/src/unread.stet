// The texts of workbooks that the browser holds, and that couldn't be read. views/unread_text.stet
// offers them to the volunteer.
import json
import storage
import ./store
import ./rules/workbook { Workbook }

// A save first copies such a text to this key, or if that's taken, adds ".2" to it, and so on.
const aside_key = "{store.key}.unread"

live saved = storage.slot<Text>(store.key, "", from_text: as_it_is)

fn as_it_is(text: Str) -> Text? { text }

// The one that's still in the workbook's place. A store that has unsaved work doesn't notice when
// another tab puts a good workbook there.
pub live in_place: Text? = if store.is_unreadable
    and @saved.found is some(text)
    and json.try_decode<Workbook>(text) is none {
  text
} else {
  none
}

pub var set_aside = List<Text>()

// The one that would free the most room.
pub live largest: Text? =
  (if @in_place is some(text) { [text] + @set_aside } else { @set_aside }).max_by(text => text.size)

fn keys_aside() -> List<Text> {
  Storage.keys(:local).filter(key => key.starts_with(aside_key))
}

// Each try at a save may have made a copy of the same text.
fn find_set_aside() {
  @set_aside = Set.of(keys_aside().filter_map(key => Storage.get(:local, key))).keys()
}

task follow_saves {
  restart on @saved.found

  find_set_aside()
}

// A text of over half the storage has no room for its copy, though it may fit beside the work. So
// it's moved instead.
task move_aside {
  run while store.is_unsaved
  restart on store.book, @largest

  text = @in_place else return
  if Storage.get(:local, store.key) != text { return }
  key = unused_key()
  if has_room_for_work(key) and move_to(key, text) { store.save_again() }
}

fn unused_key() -> Text {
  var key: Text = aside_key, number = 1
  while Storage.get(:local, key) is not none {
    number += 1
    key = "{aside_key}.{number}"
  }

  key
}

// A browser doesn't say how much room it has, so the work is put under a spare key for a moment.
fn has_room_for_work(spare_key: Str) -> Bool {
  has_room = Storage.set(:local, spare_key, json.encode(store.newest_book()))
  _ = Storage.set(:local, spare_key, none)
  has_room
}

// Empties the workbook's place first, to make room. If the move fails, the text goes back there.
fn move_to(key: Str, text: Str) -> Bool {
  _ = Storage.set(:local, store.key, none)
  is_moved = Storage.set(:local, key, text)
  if not is_moved { _ = Storage.set(:local, store.key, text) }
  is_moved
}

// Gives the text's room to the unsaved work. A save that failed may have copied the text first, so
// it can be in two places.
pub fn discard(text: Str) {
  for key in keys_aside() + [store.key] {
    if Storage.get(:local, key) == text { _ = Storage.set(:local, key, none) }
  }

  @saved.read_again()
  find_set_aside()
  store.save_again()
}
