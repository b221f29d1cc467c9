// Undo and Redo.
import extra/undo
import ./desk
import ./gesture { Control }
import ./store
import ./rules/workbook { Workbook }

// Undo and Redo open the household that they change. If there's none, as with the tariff, they open
// the one that was showing when the snapshot was taken.
data Snapshot { book: Workbook, open_id: Int }

var steps = undo.History<Snapshot>.new(100)

pub live can_undo = @steps.can_undo()
pub live can_redo = @steps.can_redo()

fn snapshot() -> Snapshot { Snapshot { book: store.book, open_id: desk.home.id } }

// This comes just before an edit is saved.
pub fn begin_step() {
  @steps.record(snapshot())
  gesture.end_run()
}

// The same, for an edit that joins its control's run. A run whose step was forgotten needs another.
pub fn continue_run(control: Control) {
  if gesture.is_in_run(control) and @can_undo { return }
  begin_step()
  gesture.begin_run(control)
}

pub fn forget() { @steps.clear() }

pub fn undo_step() {
  var state = snapshot()
  if @steps.undo(edit state) { restore(state) }
}

pub fn redo_step() {
  var state = snapshot()
  if @steps.redo(edit state) { restore(state) }
}

// This does nothing if another tab has saved, even one that hasn't been heard yet.
fn restore(state: Snapshot) {
  seen = store.book
  is_restored = store.change(book => {
    if book != seen { return false }
    book = state.book
    true
  })

  if is_restored {
    desk.open_household(state.book.id_to_show(seen, state.open_id))
  }

  gesture.end_run()
}
