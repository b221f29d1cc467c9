// No work is lost to a failed save without a warning.
import test_tabs { BrowserTab, css, open_tab, role, wait }
import ./deeds { Deed }
import ./steps { download, enter_hours }
import ./rules/backup

with test_tabs

fn is_warning(tab: BrowserTab) -> Bool {
  tab.texts(role(:alert)).any(text => text.contains("couldn't be saved"))
}

fn fail_to_save_twice() -> BrowserTab {
  tab = open_tab("/")
  tab.set_storage_full(true)
  enter_hours(tab, "Air conditioner", "5")
  enter_hours(tab, "Fridge", "20")
  tab
}

test "a second change that can't be saved is warned of too, and a reload asks first" {
  tab = fail_to_save_twice()
  expect is_warning(tab)
  tab.reload()
  expect tab.browser_messages() == ["Leave site?"]
}

test "the warning can't be dismissed" {
  tab = fail_to_save_twice()
  expect tab.texts(css("#unsaved button")) == ["Download them as a backup"]
  expect tab.count("Dismiss") == 0
  tab.click("Download them as a backup")
  tab.press("escape")
  wait(10m)
  expect is_warning(tab)
}

test "a backup has the unsaved changes, and the warning ends once a save succeeds" {
  tab = fail_to_save_twice()
  book = backup.book_in(download(tab)) else panic("that isn't a backup")
  expect book.households[0].appliances[..3].map(it => "{it.hours}") == ["5.00", "10.00", "20.00"]
  expect is_warning(tab)

  tab.set_storage_full(false)
  for hours in ["4", "5"] { enter_hours(tab, "Air conditioner", hours) }
  expect not is_warning(tab)
  tab.reload()
  expect tab.browser_messages() == [] and steps.bill(tab) == "₹995.80 for 348 units"
}

// Work is unsaved if the page's backup isn't the one that the saved workbook would give.
fn has_unsaved_work(tab: BrowserTab) -> Bool {
  download(tab) != backup.text_of(steps.saved_book(tab).as_backup())
}

test "a backup that has been opened is saved, though not as the same text" {
  tab = open_tab("/")
  steps.open_backup(tab, steps.with_flat_8())
  expect steps.saved_text(tab) != download(tab)
  expect not has_unsaved_work(tab) and not is_warning(tab)
}

test "after any edit, the page warns and a reload asks just when something is unsaved" {
  set_time_limit(120s)
  (deed, is_freed) = (each(Deed.all), each(false, true))
  tab = open_tab("/")
  tab.click("Fridge is on")
  tab.set_storage_full(true)
  for appliance in ["Lights", "Television"] { tab.click("{appliance} is on") }
  tab.set_storage_full(not is_freed)
  deeds.begin(tab, deed)
  deeds.finish(tab, deed)

  is_unsaved = has_unsaved_work(tab)
  expect is_warning(tab) == is_unsaved and not (is_freed and is_unsaved)
  tab.reload()
  expect tab.browser_messages() == if is_unsaved { ["Leave site?"] } else { [] }
}

test "when the browser has no room, the page says so and Undo still works" {
  tab = open_tab("/")
  tab.click("Lights is on")
  tab.set_storage_full(true)
  tab.click("Iron is on")
  tab.click("Fridge is on")
  expect tab.has_text(css("body"), "couldn't be saved")
  tab.click("Undo")
  expect tab.is_checked("Fridge is on") and not tab.is_checked("Iron is on")
}

test "another tab's save neither drops the unsaved work nor ends the warning" {
  (tab, other) = (fail_to_save_twice(), open_tab("/"))
  for each_tab in [tab, other] { each_tab.set_storage_full(false) }
  other.click("Iron is on")
  expect steps.bill(tab) == "₹995.80 for 348 units" and is_warning(tab) and not is_warning(other)
  tab.click("Lights is on")
  expect has_unsaved_work(tab) and is_warning(tab) and not other.is_checked("Iron is on")
}

test "looking at another household is no work to lose" {
  tab = open_tab("/")
  tab.set_storage_full(true)
  tab.type("Household", "Example: two ACs")
  expect steps.bill(tab) == "₹3,654.80 for 584 units" and not is_warning(tab)
  tab.reload()
  expect tab.browser_messages() == []
}

test "the warning is in sight wherever the page is scrolled to, and offers a backup" {
  tab = fail_to_save_twice()
  tab.resize(each(320, 1280), 700)
  for control in ["Undo", "Hours of cooling", "Shuffle"] {
    tab.hover(control)
    box = tab.bounding_box(role(:alert))
    expect 0.0 < box.y and box.y + box.height <= 700.0
  }

  tab.click("Download them as a backup")
  tab.click("Download a backup")
  expect tab.downloads().size == 2 and tab.downloads()[0] == tab.downloads()[1]
}
