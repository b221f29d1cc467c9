// No work is lost to a failed save without a warning.
import test_tabs { BrowserTab, open_tab, role }
import ./steps
import ./rules/backup

with test_tabs

fn enter_hours(tab: BrowserTab, appliance: Str, hours: Str) {
  tab.type("Hours a day of {appliance}", hours)
  tab.press("enter")
}

fn is_warning(tab: BrowserTab) -> Bool {
  tab.texts(role(:alert)).any(text => text.contains("couldn't be saved"))
}

fn dismiss_any_warning(tab: BrowserTab) {
  if tab.count("Dismiss") > 0 { tab.click("Dismiss") }
}

fn fail_to_save_twice() -> BrowserTab {
  tab = open_tab("/")
  tab.set_storage_full(true)
  enter_hours(tab, "Air conditioner", "5")
  dismiss_any_warning(tab)
  enter_hours(tab, "Fridge", "20")
  tab
}

test "a second change that can't be saved is warned of too, and a reload asks first" {
  tab = fail_to_save_twice()
  expect is_warning(tab)
  tab.reload()
  expect tab.browser_messages() == ["Leave site?"]
}

test "a backup has the unsaved changes, and the warning ends once a save succeeds" {
  tab = fail_to_save_twice()
  tab.click("Download a backup")
  book = backup.book_in(tab.downloads()[0].text()) else panic("that isn't a backup")
  expect book.households[0].appliances[..3].map(it => "{it.hours}") == ["5.00", "10.00", "20.00"]
  expect is_warning(tab)

  tab.set_storage_full(false)
  for hours in ["4", "5"] { enter_hours(tab, "Air conditioner", hours) }
  expect not is_warning(tab)
  tab.reload()
  expect tab.browser_messages() == [] and steps.bill(tab) == "₹995.80 for 348 units"
}
