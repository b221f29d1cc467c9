import json
import test_tabs { BrowserTab, css, open_tab }
import ../steps { choose_backup, download, names, open_backup, pick, set_charges, with_flat_8 }
import ../rules/workbook

with test_tabs

test "a backup brings back every household, its reading and the tariff, as one step" {
  tab = open_tab("/")
  tab.type("Units on the printed bill", "474")
  (file, saved) = (download(tab), tab.stored(:local, "workbook"))
  tab.type("Household", "Example: two ACs")
  pick(tab, "Remove this household")
  tab.click("Remove")
  set_charges(tab, "30", "200")

  choose_backup(tab, file.bytes)
  expect tab.has_text(css("dialog"), "Replace 2 households with 3 households from the backup?")
  tab.click("Replace")
  expect names(tab).size == 3 and tab.has_text(css("#tariff"), "₹150 a month")
  expect tab.value("Units on the printed bill") == "474" and tab.count(css(".choice")) == 0
  expect download(open_tab("/")) == saved
  tab.click("Undo")
  expect names(tab).size == 2 and tab.has_text(css("#tariff"), "₹200 a month")
}

test "a backup opens in another browser as what was downloaded, however large its ids are" {
  tab = open_tab("/")
  saved = json.encode(workbook.example())
    .replace(`"id":8,`, `"id":-9223372036854775808,`)
    .replace(`"id":3,"name":"Example: two ACs"`, `"id":9223372036854775805,"name":"फ़्लैट \"9\" 🏠"`)
  tab.store(:local, "workbook", saved)
  other = open_tab("/", browser: "other")
  open_backup(other, download(tab))
  other.reload()
  expect download(other) == saved and names(other).last() == "फ़्लैट \"9\" 🏠"
}

test "a backup from before months were kept opens with none" {
  file = """
    \{"tariff":\{"steps":[],"top_rate":4.50,"surcharge":0,"fixed":0,"bands":[]},
    "households":[\{"id":1,"name":"Flat 7","days":31,"appliances":[],"reading":null}]}
    """
  tab = open_tab("/")
  expect tab.count(css(".kept")) == 1
  open_backup(tab, file)
  expect names(tab) == ["Flat 7"] and tab.count(css(".kept")) == 0
}

test "a backup brings each household's timer step to another browser" {
  tab = open_tab("/")
  tab.type("Household", "Example: desert cooler")
  tab.type("Timer steps", "1 hour")
  other = open_tab("/", browser: "other")
  open_backup(other, download(tab))
  other.type("Household", "Example: desert cooler")
  expect steps.timer(other) == "1 hour" and other.texts(css(".choice strong"))[0] == "12 h"
  other.type("Household", "Example: one AC")
  expect steps.timer(other) == "15 minutes"
}

test "a workbook or a backup from before timer steps opens with 15 minutes" {
  file = """
    \{"tariff":\{"steps":[\{"up_to":100,"rate":3}],"top_rate":4.50,"surcharge":0,"fixed":0,"bands":[]},
    "households":[\{"id":1,"name":"Flat 7","days":30,"reading":null,"months":\{"kept":[]},
    "appliances":[\{"id":1,"name":"AC","watts":1000,"hours":1,"is_cooling":true}]}]}
    """
  tab = open_tab("/")
  tab.type("Timer steps", "1 hour")
  if each(true, false) {
    open_backup(tab, file)
  } else {
    tab.store(:local, "workbook", file)
    tab.reload()
  }

  expect names(tab) == ["Flat 7"] and steps.timer(tab) == "15 minutes"
  expect tab.texts(css(".choice strong")) == ["3 h 15 min"]
}

test "a backup that's cancelled changes nothing, and can be chosen again" {
  tab = open_tab("/")
  file = download(tab)
  tab.click("Iron is on")
  saved = tab.stored(:local, "workbook")
  choose_backup(tab, file.bytes)
  if each(true, false) { tab.click("Cancel") } else { tab.press("escape") }
  expect tab.stored(:local, "workbook") == saved and tab.count(css("dialog")) == 0
  tab.click("Undo")
  expect tab.is_disabled("Undo")
  choose_backup(tab, file.bytes)
  expect tab.count(css("dialog")) == 1
}

test "a file that isn't a workbook, or breaks a rule of one, is refused and changes nothing" {
  tab = open_tab("/")
  tab.type("Units on the printed bill", "474")
  (good, saved) = (download(tab), tab.stored(:local, "workbook"))
  var files: List<List<u8>> = [
    [],
    [0x89, 'P', 'N', 'G', 13, 10, 26, 10],
    good.bytes[..good.size / 2],
  ]
  for text in ["null", "[]", `{}`] { files.push(text.bytes) }
  for (right, wrong) in [
    (`"id":2,"name":"Example`, `"id":1,"name":"Example`),
    (`"id":2,"kind":"fan"`, `"id":1,"kind":"fan"`),
    (`"cutoff":400`, `"cutoff":100`),
    (`"days":30`, `"days":32`),
    (`"timer_step":"quarter_hour"`, `"timer_step":"minute"`),
    (`"reading":474`, `"reading":6001`),
    (`"reading":474`, `"reading":429`),
    (`"Last month","days":30`, `"Last month","days":27`),
    (`"name":"Last month"`, `"name":" "`),
  ] {
    expect good.contains(right)
    files.push(good.replace(right, wrong).bytes)
  }

  for file in files {
    choose_backup(tab, file)
    expect tab.has_text(css("#backup [role=alert]"), "“backup.json” isn't a backup")
    expect tab.count(css("dialog")) == 0 and tab.stored(:local, "workbook") == saved

    // A good file clears the message, so the next one has to bring it back.
    choose_backup(tab, good.bytes)
    tab.click("Cancel")
    expect tab.count(css("#backup [role=alert]")) == 0
  }

  tab.click("Undo")
  expect tab.is_disabled("Undo")
}

test "a download has what another tab has only just saved" {
  tab = open_tab("/")
  tab.store(:local, "workbook", with_flat_8(), is_heard: false)
  expect download(tab) == with_flat_8()
}

test "a household that another tab adds meanwhile is counted, and Undo brings it back" {
  tab = open_tab("/")
  choose_backup(tab, download(tab).bytes)
  is_heard = each(true, false)
  tab.store(:local, "workbook", with_flat_8(), is_heard)
  if not is_heard { tab.click("Replace") }
  expect tab.has_text(css("dialog"), "Replace 4 households with 3 households")
  tab.click("Replace")
  expect names(tab).size == 3
  tab.click("Undo")
  expect names(tab).last() == "Flat 8"
}
