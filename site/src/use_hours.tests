// "Use these hours" is for the limit on the card that was pressed, whatever has just been typed.
import test_tabs { BrowserTab, css, open_tab }
import ./steps

with test_tabs

type Device = mouse | phone

const cooler = "Air conditioner"

fn open_on(device: Device) -> BrowserTab {
  if device == :phone { return steps.open_phone() }
  tab = open_tab("/")
  tab.resize(1366, 768)
  tab
}

// The hours are still waiting for Enter when the button is pressed.
fn type_and_press(tab: BrowserTab, device: Device, appliance: Str, hours: Str, limit: Int) {
  button = "Use the hours for {limit} units"
  _ = tab.bounding_box(button)  // The cards only move in a browser that lays them out.
  tab.type("Hours a day of {appliance}", hours)
  if device == :phone { tab.tap(button) } else { tab.click(button) }
}

fn hours_of(tab: BrowserTab, appliance: Str) -> Text { tab.value("Hours a day of {appliance}") }

test "the pressed card's limit counts, though the typed hours put another card in its place" {
  device = each(Device.all)
  tab = open_on(device)
  type_and_press(tab, device, cooler, "18", 800)
  expect hours_of(tab, cooler) == "17.25" and steps.bill(tab) == "₹5,463.10 for 798 units"
}

test "the press isn't lost when the typed hours move its card" {
  device = each(Device.all)
  tab = open_on(device)
  tab.click("Bring back Last month")
  type_and_press(tab, device, cooler, "7", 400)
  expect hours_of(tab, cooler) == "6.00" and steps.bill(tab) == "₹1,259.05 for 393 units"
}

test "typed hours count first, and are their own step to undo" {
  device = each(Device.all)
  tab = open_on(device)
  type_and_press(tab, device, "Television", "20", 400)
  expect hours_of(tab, "Television") == "20" and hours_of(tab, cooler) == "5.00"
  expect steps.bill(tab) == "₹1,300 for 400 units"
  tab.click("Undo")
  expect hours_of(tab, "Television") == "20" and hours_of(tab, cooler) == "7.00"
}

test "typed hours that put the limit out of reach stay, and nothing else changes" {
  device = each(Device.all)
  tab = open_on(device)
  type_and_press(tab, device, "Water pump", "12", 400)
  expect hours_of(tab, "Water pump") == "12" and hours_of(tab, cooler) == "7.00"
  expect steps.bill(tab) == "₹4,432.20 for 676 units"
  tab.click("Undo")
  expect tab.is_disabled("Undo")
}
