// These fill the browser's real storage, which holds about 5 million characters.
import json
import test_tabs { BrowserTab, css, open_tab }
import ./steps { download, names, open_backup }
import ./rules/household { Appliance, Household }
import ./rules/kinds { Kind }
import ./rules/tariff { delhi }
import ./rules/workbook { Workbook }

with test_tabs

const offer = "Download the unreadable text"
const ask = "Discard it and save"

fn full_households(count: Int) -> Text {
  var home =
    Household(1, "Flat").with_appliances(List.filled_by(12, at => Kind.all[at].typical(at)))
  for month in 1..=12 { home = home.with_kept("Month {month}", delhi(), false) }
  var book = Workbook(delhi(), home)
  for _ in 1..count { _ = book.add_household(home) }
  json.encode(book)
}

test "a backup replaces a large damaged workbook, once its text may be discarded" {
  set_time_limit(5m)
  good = full_households(130)
  damaged = good.first_bytes(good.size - 20)
  tab = open_tab("/")
  tab.store(:local, "workbook", damaged)
  tab.reload()
  open_backup(tab, good)
  expect tab.has_text(css("#unsaved"), "no room") and download(tab, button: offer) == damaged
  expect not tab.has_text(css("main"), "these are the examples")

  tab.click(ask)
  tab.click("Cancel")
  tab.reload()
  expect names(tab).size == 3 and download(tab, button: "Download what was saved") == damaged
  expect tab.has_text(css("main"), "these are the examples")

  open_backup(tab, good)
  tab.click(ask)
  tab.click("Discard")
  expect tab.count(css(".alert")) == 0 and tab.is_enabled("Undo")
  tab.reload()
  expect names(tab).size == 130 and tab.count(css(".alert")) == 0
  expect tab.browser_messages() == ["Leave site?"]
}

fn stored_texts(tab: BrowserTab) -> List<Text> {
  tab.stored_keys(:local).filter_map(key => tab.stored(:local, key))
}

// The sizes are in thousands of characters: of the text in the workbook's place, of one that was
// set aside earlier, and of the new work.
test "whatever the sizes, new work gets saved, and only text that was agreed to is discarded" {
  set_time_limit(5m)
  (damaged, earlier, work, questions) = each(
    (1, 0, 2700, 0),
    (2000, 0, 1, 0),
    (2700, 0, 1, 0),
    (2700, 1, 2400, 0),
    (2100, 2000, 1500, 1),
    (2000, 0, 3500, 1),
    (0, 2700, 2700, 1),
    (2700, 1, 2700, 1),
    (1, 2700, 2700, 1),
    (2100, 2000, 4000, 2),
  )
  tab = open_tab("/")
  var kept = List<Text>()
  for (key, size) in [("workbook", damaged), ("workbook.unread", earlier)] {
    if size == 0 { continue }
    text = key.pad_end(size * 1000, '?')
    tab.store(:local, key, text)
    kept.push(text)
  }

  tab.reload()
  var book = workbook.example()
  _ = book.add_household(Household(0, "Flat 8"))
  book.put_household(book.households[3].with_appliances([
    Appliance { ..Kind.fan.typical(1), name: "f".repeat(work * 1000) },
  ]))
  open_backup(tab, json.encode(book))
  for _ in 0..questions {
    offered = download(tab, button: offer)
    tab.click(ask)
    tab.press("escape")
    expect kept.has(offered) and kept.all(text => stored_texts(tab).has(text))
    tab.click(ask)
    tab.click("Discard")
    kept.retain(text => text != offered)
  }

  expect tab.count(css(".alert")) == 0
  expect tab.count(css("#backup button", showing: "set aside")) == kept.size
  expect kept.all(text => stored_texts(tab).has(text))
  tab.reload()
  expect names(tab).size == 4 and tab.browser_messages() == []
}

test "what another tab has saved in the unreadable text's place is never discarded" {
  tab = open_tab("/")
  tab.store(:local, "workbook", `{broken`)
  tab.set_storage_full(true)
  tab.click("Iron is on")
  tab.click(ask)
  tab.set_storage_full(false)
  (theirs, is_heard) = (full_households(1), each(true, false))
  tab.store(:local, "workbook", theirs, is_heard)
  if not is_heard { tab.click("Discard") }
  expect tab.stored(:local, "workbook") == theirs and tab.count(css("dialog")) == 0
  expect tab.has_text(css("#unsaved"), "couldn't be saved")

  // Trying to save again sets aside the text that this tab had seen.
  expect if is_heard { tab.count(offer) == 0 } else { download(tab, button: offer) == `{broken` }
}

test "undoing a backup that had no room lets the work be saved beside the text" {
  set_time_limit(120s)
  (tab, damaged) = (open_tab("/"), "?".repeat(2_700_000))
  tab.store(:local, "workbook", damaged)
  open_backup(tab, full_households(130))
  expect tab.count(ask) == 1
  tab.click("Undo")
  tab.click("Iron is on")
  tab.reload()
  expect not tab.is_checked("Iron is on") and tab.browser_messages() == []
  expect download(tab, button: "Download what was set aside") == damaged
}
