// Nothing that's begun for one household passes to another that a backup puts in its place.
import json
import test_tabs { BrowserTab, css, open_tab }
import ./deeds { Deed }
import ./steps { download, names, open_backup, pick }
import ./rules/household { Appliance, Household }
import ./rules/workbook

with test_tabs

fn backup_with(home: Household) -> Text {
  var book = workbook.example()
  book.put_household(home)
  json.encode(book)
}

fn one_ac() -> Household { workbook.example().households[0] }

test "the question about removing a household goes when a backup puts another in its place" {
  (tab, other) = (open_tab("/"), open_tab("/"))
  pick(tab, "Remove this household")
  expect tab.has_text(css("dialog"), "Remove “Example: one AC”?")
  open_backup(other, backup_with(one_ac().with_name("Flat 7")))
  expect tab.count(css("dialog")) == 0
  tab.reload()
  expect names(tab) == ["Flat 7", "Example: desert cooler", "Example: two ACs"]
}

test "a closed reading doesn't stay in the field for the backup's household" {
  tab = open_tab("/")
  tab.type("Units on the printed bill", "400")
  open_backup(tab, backup_with(one_ac().with_name("Flat 7")))
  expect tab.value("Units on the printed bill") == "" and tab.count(css(".verdict")) == 0
}

test "a backup of the workbook as it stands changes nothing, and leaves a closed reading" {
  tab = open_tab("/")
  tab.type("Units on the printed bill", "400")
  open_backup(tab, download(tab))
  expect tab.value("Units on the printed bill") == "400" and tab.is_disabled("Undo")
  expect steps.bill(tab) == "₹2,345.05 for 429 units"
}

// It has the example's id and name, but nothing says that it's the same home.
fn namesake() -> Household { one_ac().with_days(29) }

// What a browser saves on opening this backup over the workbook that the tab has saved.
fn saved_on_opening(file: Text, tab: BrowserTab) -> Text? {
  other = open_tab("/", browser: "other")
  other.store(:local, "workbook", tab.stored(:local, "workbook"))
  open_backup(other, file)
  other.stored(:local, "workbook")
}

test "no edit that's under way reaches the backup's household, heard of yet or not" {
  set_time_limit(120s)
  deed = each(Deed.all.filter(it => it is not :add_household | :copy_household | :edit_tariff))
  tab = open_tab("/")
  tab.click("Lights is on")
  deeds.begin(tab, deed)
  theirs = saved_on_opening(backup_with(namesake()), tab)

  // Once it's been heard, only what's in a dialog could be carried on with.
  is_heard = tab.count(css("dialog")) > 0 and each(true, false)
  tab.store(:local, "workbook", theirs, is_heard)
  if not is_heard { deeds.finish(tab, deed) }
  expect tab.stored(:local, "workbook") == theirs and tab.count(css("dialog")) == 0
}

// Makes each choice that the page holds for a household and doesn't save.
fn make_choices(tab: BrowserTab) {
  tab.type("Units on the printed bill", "400")
  tab.click("Only Hall AC")
  tab.type("From", "Now")
  tab.click("Cooling last")
  tab.type("Hours a day of Fridge", "3")
}

fn as_shown(tab: BrowserTab) -> Text {
  tab.screen().replace(", disabled]", "]")  // Undo and Redo are the tab's own.
}

test "the household that takes another's place looks as it would after a reload" {
  set_time_limit(120s)
  home = workbook.example().households[2].with_kept("May", workbook.example().tariff, false)
  (tab, other) = (open_tab("/"), open_tab("/"))
  tab.store(:local, "workbook", backup_with(home))
  tab.reload()
  other.reload()
  tab.type("Household", home.name)
  is_undone = each(false, true)
  file = backup_with(home.with_changed(Appliance { ..home.appliances[0], watts: 1100 }))
  if is_undone { open_backup(other, file) }
  make_choices(tab)
  if is_undone { other.click("Undo") } else { open_backup(other, file) }
  shown = as_shown(tab)
  tab.reload()
  expect shown == as_shown(tab)
}

test "a reading that a drag has passed isn't given to the backup's household" {
  (tab, other) = (open_tab("/"), open_tab("/"))
  tab.type("Units on the printed bill", "474")
  tab.hover("Hours of cooling")
  tab.pointer_down()
  expect tab.value("Hours of cooling") == "12" and tab.count(css(".left-out")) == 1
  open_backup(other, backup_with(namesake()))
  expect tab.count(css(".left-out")) == 0
  tab.point_at("Hours of cooling", 20.0, 5.0)
  tab.pointer_up()
  expect tab.value("Hours of cooling") == "7" and tab.value("Units on the printed bill") == ""
}

test "Remove does nothing once the household has another name than the question's" {
  tab = open_tab("/")
  pick(tab, "Remove this household")
  (theirs, is_heard) = (backup_with(one_ac().with_name("Flat 7")), each(true, false))
  tab.store(:local, "workbook", theirs, is_heard)
  if not is_heard { tab.click("Remove") }
  expect tab.count(css("dialog")) == 0 and tab.stored(:local, "workbook") == theirs
  expect tab.is_disabled("Undo")
}

test "a form stays if another tab renames its household, or opens a backup that has it unchanged" {
  (tab, other) = (open_tab("/"), open_tab("/"))
  deeds.begin(tab, :edit_appliance)
  if each(true, false) {
    deeds.begin(other, :rename_household)
    deeds.finish(other, :rename_household)
  } else {
    open_backup(other, backup_with(Household(2, "Flat 7")))
  }

  deeds.finish(tab, :edit_appliance)
  expect steps.bill(other) == "₹2,404.20 for 436 units"
}

test "a card's press doesn't pass to the backup's household, which typed hours bring to light" {
  tab = open_tab("/")
  tab.type("Hours a day of Fridge", "3")
  theirs = saved_on_opening(backup_with(namesake()), tab)
  tab.store(:local, "workbook", theirs, is_heard: false)
  tab.click("Use the hours for 400 units")
  expect tab.stored(:local, "workbook") == theirs and tab.value("Days in the month") == "29"
}
