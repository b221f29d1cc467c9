// These fill the browser's real storage, which holds about 5 million characters.
import json
import test_tabs { BrowserTab, css, open_tab }
import ./steps { download }
import ./rules/household { Household }
import ./rules/kinds { Kind }
import ./rules/tariff { delhi }
import ./rules/workbook { Workbook }

with test_tabs

const offer = "Download the unreadable text"
const ask = "Discard it and save"

fn full_households(count: Int) -> Text {
  var home =
    Household(1, "Flat").with_appliances(List.filled_by(12, at => Kind.all[at].typical(at)))
  for month in 1..=12 { home = home.with_kept("Month {month}", delhi(), false) }
  var book = Workbook(delhi(), home)
  for _ in 1..count { _ = book.add_household(home) }
  json.encode(book)
}

fn households_in(tab: BrowserTab) -> Int { tab.count(css("#toolbar option")) }

test "a backup replaces a large damaged workbook, once its text may be discarded" {
  set_time_limit(5m)
  good = full_households(130)
  damaged = good.first_bytes(good.size - 20)
  tab = open_tab("/")
  tab.store(:local, "workbook", damaged)
  tab.reload()
  steps.open_backup(tab, good)
  expect tab.has_text(css("#unsaved"), "no room") and download(tab, offer) == damaged
  expect not tab.has_text(css("main"), "these are the examples")

  tab.click(ask)
  tab.click("Cancel")
  tab.reload()
  expect households_in(tab) == 3 and download(tab, "Download what was saved") == damaged
  expect tab.has_text(css("main"), "these are the examples")

  steps.open_backup(tab, good)
  tab.click(ask)
  tab.click("Discard")
  expect tab.count(css(".alert")) == 0 and tab.is_enabled("Undo")
  tab.reload()
  expect households_in(tab) == 130 and tab.count(css(".alert")) == 0
  expect tab.browser_messages() == ["Leave site?"]
}
