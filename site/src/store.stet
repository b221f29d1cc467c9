// The workbook, which is saved in the browser. Another tab may have saved since this one last
// heard, so an edit is worked out inside `change` or `change_household`, from the newest workbook.
import storage
import ./history
import ./rules/household { Household, Identity }
import ./rules/tariff { Tariff }
import ./rules/workbook { Workbook }

pub const key = "workbook"

// Undo would erase what another tab has saved, so that ends the history. The page has its own
// warning of a failed save, since the slot's notice doesn't come back once it's dismissed.
live slot =
  storage.slot(key, workbook.example(), shows_notice: false, on.outside_change: history.forget())

pub live book = @slot.value
pub live is_unreadable = @slot.is_unreadable
pub live is_unsaved = @slot.has_failed

// Hears of any save that another tab has just made, before a decision that depends on what's saved.
pub fn catch_up() { @slot.read_again() }

pub fn newest_book() -> Workbook {
  catch_up()
  @book
}

pub fn change<R: Owned, E>(make_change: pure fn(edit Workbook) -> R fails E) -> R fails E {
  @slot.change(make_change)
}

// Returns the changed household, which still has any reading that it has just reached. It does
// nothing, and returns none, if another tab has removed or replaced the household.
pub fn change_household<E>(
  who: Identity,
  make_change: pure fn(Household, Tariff) -> Household fails E,
) -> ignorable Household? fails E {
  change(newest => {
    changed = make_change(try newest.find_same(who), newest.tariff)
    newest.put_household(changed)
    some(changed)
  })
}

// Saves this workbook over whatever is there, even if it's the one that's showing. This is the only
// way to force a save.
pub fn overwrite(replacement: Workbook) {
  // The slot would skip this save, and leave the unreadable text in place. Only a save of its own
  // can set the text aside, or fail and be warned of, so it's first given a larger workbook.
  is_skipped = @is_unreadable and not @is_unsaved and replacement == @book
  if is_skipped {
    change(it => _ = it.add_household(replacement.households[0]))
  }

  @slot.set(replacement)
}

// Tries again to save the unsaved work, but never over another tab's. An ordinary change would take
// an emptied place for that too.
pub fn save_again() {
  if Storage.get(:local, key) is none {
    overwrite(@book)
  } else {
    change(_ => {})
  }
}
