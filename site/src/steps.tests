// Steps that several of the page's tests take.
import test_tabs { BrowserTab, css, open_blank_tab }

pub fn open_phone() -> BrowserTab {
  tab = open_blank_tab()
  tab.add_touch_screen()
  tab.resize(390, 800)
  tab.visit("/")
  tab
}

pub fn keep(tab: BrowserTab, name: Str) {
  tab.click("Keep this month")
  tab.type("Name", name)
  tab.click("Save")
}

pub fn set_hours(tab: BrowserTab, appliance: Str, hours: Str) {
  tab.type("Slide the hours of {appliance}", hours)
}

pub fn set_charges(tab: BrowserTab, surcharge: Str, fixed: Str) {
  tab.click("Edit the tariff")
  tab.type("Surcharges and tax, %", surcharge)
  tab.type("Fixed charges a month, ₹", fixed)
  tab.click("Save")
}

pub fn open_backup(tab: BrowserTab, text: Str) {
  tab.add_file("backup.json", "application/json", text.bytes)
  tab.type(css("#backup input"), "backup.json")
  tab.click("Replace")
}

pub fn download(tab: BrowserTab, button: Str) -> Text {
  tab.click(button)
  (tab.downloads().last() else panic("nothing was downloaded")).text()
}

pub fn kept(tab: BrowserTab) -> List<Text> { tab.texts(css(".kept > div")) }

pub fn bill(tab: BrowserTab) -> Text { tab.texts(css(".total"))[0] }

pub fn timer(tab: BrowserTab) -> Text { tab.texts(css(".timer option:checked"))[0] }

// Each change's part, in paise.
pub fn parts(tab: BrowserTab) -> List<Int> {
  tab.texts(css(".part .sum")).map(text => {
    digits = text.replace("−", "-").replace("₹", "").replace(",", "").replace(".", "")
    digits.to_int() else panic("{text} isn't an amount")
  })
}
