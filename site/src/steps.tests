// What several of the page's tests do to it, or read from it.
import json
import test_tabs { BrowserTab, css, open_blank_tab }
import ./rules/household { Household }
import ./rules/tariff { Tariff }
import ./rules/workbook { Workbook }

// The examples and one more household, as the text of a backup or of what's saved.
pub fn with_flat_8() -> Text {
  var book = workbook.example()
  _ = book.add_household(Household(0, "Flat 8"))
  json.encode(book)
}

pub fn open_with(given: Tariff, home: Household) -> BrowserTab {
  tab = open_blank_tab()
  tab.store(:local, "workbook", json.encode(Workbook(given, home)))
  tab.visit("/")
  tab
}

pub fn open_phone() -> BrowserTab {
  tab = open_blank_tab()
  tab.add_touch_screen()
  tab.resize(390, 800)
  tab.visit("/")
  tab
}

// Picks an item from the household's menu.
pub fn pick(tab: BrowserTab, item: Str) {
  tab.click("More for this household")
  tab.click(item)
}

// Opens the form for a new appliance of this kind, which is left unsaved.
pub fn start_adding(tab: BrowserTab, kind: Str) {
  tab.click("Add an appliance")
  tab.click(css(".kinds button", text: kind))
}

pub fn add_appliance(tab: BrowserTab, kind: Str) {
  start_adding(tab, kind)
  tab.click("Save")
}

pub fn keep(tab: BrowserTab, name: Str) {
  tab.click("Keep this month")
  tab.type("Name", name)
  tab.click("Save")
}

pub fn set_hours(tab: BrowserTab, appliance: Str, hours: Str) {
  tab.type("Slide the hours of {appliance}", hours)
}

pub fn enter_hours(tab: BrowserTab, appliance: Str, hours: Str) {
  tab.type("Hours a day of {appliance}", hours)
  tab.press("enter")
}

pub fn set_charges(tab: BrowserTab, surcharge: Str, fixed: Str) {
  tab.click("Edit the tariff")
  tab.type("Surcharges and tax, %", surcharge)
  tab.type("Fixed charges a month, ₹", fixed)
  tab.click("Save")
}

// Chooses a file under "Open a backup", and leaves any question unanswered.
pub fn choose_backup(tab: BrowserTab, contents: [u8]) {
  tab.add_file("backup.json", "application/json", contents)
  tab.type(css("#backup input"), "backup.json")
}

pub fn open_backup(tab: BrowserTab, text: Str) {
  choose_backup(tab, text.bytes)
  tab.click("Replace")
}

pub fn download(tab: BrowserTab, button: Str = "Download a backup") -> Text {
  tab.click(button)
  (tab.downloads().last() else panic("nothing was downloaded")).text()
}

pub fn saved_text(tab: BrowserTab) -> Text {
  tab.stored(:local, "workbook") else panic("nothing is saved")
}

pub fn saved_book(tab: BrowserTab) -> Workbook { json.decode<Workbook>(saved_text(tab)) }

// The households that the toolbar lists.
pub fn names(tab: BrowserTab) -> List<Text> { tab.texts(css("#toolbar option")) }

// The bill and its units, as the toolbar gives them.
pub fn glance(tab: BrowserTab) -> Text { tab.texts(css(".glance"))[0] }

pub fn kept(tab: BrowserTab) -> List<Text> { tab.texts(css(".kept > div")) }

pub fn bill(tab: BrowserTab) -> Text { tab.texts(css(".total"))[0] }

pub fn timer(tab: BrowserTab) -> Text { tab.texts(css(".timer option:checked"))[0] }

// Each change's part, in paise.
pub fn parts(tab: BrowserTab) -> List<Int> {
  tab.texts(css(".part .sum")).map(text => {
    digits = text.replace("−", "-").replace("₹", "").replace(",", "").replace(".", "")
    digits.to_int() else panic("{text} isn't an amount")
  })
}
