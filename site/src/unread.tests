// A workbook that can't be read is never lost unasked, and never keeps new work from being saved.
import json
import test_tabs { BrowserTab, css, open_tab }
import ./steps { download, glance, names, open_backup, saved_text, with_flat_8 }
import ./rules/household { Appliance, Household }
import ./rules/kinds { Kind }
import ./rules/tariff { delhi }
import ./rules/workbook { Workbook }

with test_tabs

const as_saved = "Download what was saved"
const as_set_aside = "Download what was set aside"
const offer = "Download the unreadable text"
const ask = "Discard it and save"

test "a saved tariff that breaks the rules is set aside, and the page says so" {
  tab = open_tab("/")
  tab.click("Iron is on")
  good = saved_text(tab)
  tab.store(:local, "workbook", good.replace(`"cutoff":400`, `"cutoff":100`))
  tab.reload()
  expect tab.has_text(css(".alert"), "couldn't be read")
  expect glance(tab) == "₹2,345.05 429 units"
}

// Each pair of texts is in the saved examples, and gives a second appliance or home the first's id.
test "a saved workbook that uses an id twice is set aside, and the page says so" {
  (right, wrong) = each(
    (`"id":2,"kind":"fan"`, `"id":1,"kind":"fan"`),
    (`"id":2,"name":"Example`, `"id":1,"name":"Example`),
  )
  tab = open_tab("/")
  tab.click("Iron is on")
  good = saved_text(tab)
  expect good.contains(right) and tab.count(css(".alert")) == 0
  damaged = good.replace(right, wrong)
  tab.store(:local, "workbook", damaged)
  tab.reload()
  expect tab.has_text(css(".alert"), "couldn't be read")
  expect glance(tab) == "₹2,345.05 429 units"

  // What was set aside outlasts the next save.
  tab.click("Lights is on")
  expect tab.stored(:local, "workbook.unread") == damaged
}

test "a workbook that can't be read is offered as it is, before the next save and after" {
  text = each(`{broken`, "", " \"फ़्लैट\"\r\n")
  (tab, other) = (open_tab("/"), open_tab("/"))
  tab.click("Lights is on")
  expect tab.count(as_saved) == 0 and tab.count(as_set_aside) == 0
  tab.store(:local, "workbook", text)
  tab.reload()
  expect download(tab, button: as_saved) == text

  tab.click("Iron is on")
  expect tab.count(as_saved) == 0 and download(tab, button: as_set_aside) == text
  expect download(other, button: as_set_aside) == text
  tab.click("Lights is on")
  tab.reload()
  expect download(tab, button: as_set_aside) == text
}

test "a backup takes the place of a workbook that can't be read, and sets that aside" {
  tab = open_tab("/")
  file = each(with_flat_8(), json.encode(workbook.example()))
  tab.store(:local, "workbook", `{broken`)
  open_backup(tab, file)
  expect download(open_tab("/")) == file and tab.count(css(".alert")) == 0
  expect download(tab, button: as_set_aside) == `{broken`
}

test "a backup of what's showing takes the text's place too, or is warned of as unsaved" {
  tab = open_tab("/")
  tab.click("Iron is on")
  (file, is_full) = (download(tab), each(false, true))
  tab.store(:local, "workbook", `{broken`)
  tab.set_storage_full(is_full)
  open_backup(tab, file)
  expect tab.count(ask) == Int(is_full)
  if is_full {
    expect saved_text(tab) == `{broken`
    tab.set_storage_full(false)
    tab.click(ask)
    tab.click("Discard")
  }

  expect saved_text(tab) == file and tab.count(css(".alert")) == 0
  expect tab.count(as_set_aside) == Int(not is_full)
  tab.click("Undo")
  expect tab.is_checked("Iron is on") and tab.is_disabled("Undo")
}

test "one that can't be read and one that was set aside before it are both offered" {
  tab = open_tab("/")
  tab.store(:local, "workbook", "first")
  tab.click("Iron is on")
  tab.store(:local, "workbook", "second")
  expect download(tab, button: as_saved) == "second"
  expect download(tab, button: as_set_aside) == "first"
  tab.click("Iron is on")
  expect download(tab, button: as_set_aside) == "first"
  expect download(tab, button: "{as_set_aside} (2)") == "second"
}

test "it's still offered if the browser has no room for the next save" {
  tab = open_tab("/")
  tab.store(:local, "workbook", `{broken`)
  tab.set_storage_full(true)
  tab.click("Iron is on")
  expect tab.stored(:local, "workbook") == `{broken`
  expect download(tab, button: as_saved) == `{broken`
}

// The tests from here on fill the browser's real storage, which holds about 5 million characters.
fn full_households(count: Int) -> Text {
  var home =
    Household(1, "Flat").with_appliances(List.filled_by(12, at => Kind.all[at].typical(at)))
  for month in 1..=12 { home = home.with_kept("Month {month}", delhi(), false) }
  var book = Workbook(delhi(), home)
  for _ in 1..count { _ = book.add_household(home) }
  json.encode(book)
}

test "a backup replaces a large damaged workbook, once its text may be discarded" {
  set_time_limit(5m)
  good = full_households(130)
  damaged = good.first_bytes(good.size - 20)
  tab = open_tab("/")
  tab.store(:local, "workbook", damaged)
  tab.reload()
  open_backup(tab, good)
  expect tab.has_text(css("#unsaved"), "no room") and download(tab, button: offer) == damaged
  expect not tab.has_text(css("main"), "these are the examples")

  tab.click(ask)
  tab.click("Cancel")
  tab.reload()
  expect names(tab).size == 3 and download(tab, button: as_saved) == damaged
  expect tab.has_text(css("main"), "these are the examples")

  open_backup(tab, good)
  tab.click(ask)
  tab.click("Discard")
  expect tab.count(css(".alert")) == 0 and tab.is_enabled("Undo")
  tab.reload()
  expect names(tab).size == 130 and tab.count(css(".alert")) == 0
  expect tab.browser_messages() == ["Leave site?"]
}

fn stored_texts(tab: BrowserTab) -> List<Text> {
  tab.stored_keys(:local).filter_map(key => tab.stored(:local, key))
}

// The sizes are in thousands of characters: of the text in the workbook's place, of one that was
// set aside earlier, and of the new work.
test "whatever the sizes, new work gets saved, and only text that was agreed to is discarded" {
  set_time_limit(5m)
  (damaged, earlier, work, questions) = each(
    (1, 0, 2700, 0),
    (2000, 0, 1, 0),
    (2700, 0, 1, 0),
    (2700, 1, 2400, 0),
    (2100, 2000, 1500, 1),
    (2000, 0, 3500, 1),
    (0, 2700, 2700, 1),
    (2700, 1, 2700, 1),
    (1, 2700, 2700, 1),
    (2100, 2000, 4000, 2),
  )
  tab = open_tab("/")
  var kept = List<Text>()
  for (key, size) in [("workbook", damaged), ("workbook.unread", earlier)] {
    if size == 0 { continue }
    text = key.pad_end(size * 1000, '?')
    tab.store(:local, key, text)
    kept.push(text)
  }

  tab.reload()
  var book = workbook.example()
  _ = book.add_household(Household(0, "Flat 8"))
  book.put_household(book.households[3].with_appliances([
    Appliance { ..Kind.fan.typical(1), name: "f".repeat(work * 1000) },
  ]))
  open_backup(tab, json.encode(book))
  for _ in 0..questions {
    offered = download(tab, button: offer)
    tab.click(ask)
    tab.press("escape")
    expect kept.has(offered) and kept.all(text => stored_texts(tab).has(text))
    tab.click(ask)
    tab.click("Discard")
    kept.retain(text => text != offered)
  }

  expect tab.count(css(".alert")) == 0
  expect tab.count(css("#backup button", showing: "set aside")) == kept.size
  expect kept.all(text => stored_texts(tab).has(text))
  tab.reload()
  expect names(tab).size == 4 and tab.browser_messages() == []
}

test "what another tab has saved in the unreadable text's place is never discarded" {
  tab = open_tab("/")
  tab.store(:local, "workbook", `{broken`)
  tab.set_storage_full(true)
  tab.click("Iron is on")
  tab.click(ask)
  tab.set_storage_full(false)
  (theirs, is_heard) = (full_households(1), each(true, false))
  tab.store(:local, "workbook", theirs, is_heard)
  if not is_heard { tab.click("Discard") }
  expect tab.stored(:local, "workbook") == theirs and tab.count(css("dialog")) == 0
  expect tab.has_text(css("#unsaved"), "couldn't be saved")

  // Trying to save again sets aside the text that this tab had seen.
  expect if is_heard { tab.count(offer) == 0 } else { download(tab, button: offer) == `{broken` }
}

test "undoing a backup that had no room lets the work be saved beside the text" {
  set_time_limit(120s)
  (tab, damaged) = (open_tab("/"), "?".repeat(2_700_000))
  tab.store(:local, "workbook", damaged)
  open_backup(tab, full_households(130))
  expect tab.count(ask) == 1
  tab.click("Undo")
  tab.click("Iron is on")
  tab.reload()
  expect not tab.is_checked("Iron is on") and tab.browser_messages() == []
  expect download(tab, button: as_set_aside) == damaged
}
