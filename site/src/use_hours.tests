// "Use these hours" is for the limit on the card that was pressed, whatever has just been typed.
import json
import test_tabs { BrowserTab, css, open_tab }
import ./plain
import ./steps { saved_book }
import ./rules/household { Appliance, Household, Time }
import ./rules/workbook { Workbook }

with test_tabs

type Device = mouse | phone

const cooler = "Air conditioner"

fn open_on(device: Device) -> BrowserTab {
  if device == :phone { return steps.open_phone() }
  tab = open_tab("/")
  tab.resize(1366, 768)
  tab
}

// The hours are still waiting for Enter when the button is pressed.
fn type_and_press(tab: BrowserTab, device: Device, appliance: Str, hours: Str, limit: Int) {
  button = "Use the hours for {limit} units"
  _ = tab.bounding_box(button)  // The cards only move in a browser that lays them out.
  tab.type("Hours a day of {appliance}", hours)
  if device == :phone { tab.tap(button) } else { tab.click(button) }
}

fn hours_of(tab: BrowserTab, appliance: Str) -> Text { tab.value("Hours a day of {appliance}") }

test "the pressed card's limit counts, though the typed hours put another card in its place" {
  device = each(Device.all)
  tab = open_on(device)
  type_and_press(tab, device, cooler, "18", 800)
  expect hours_of(tab, cooler) == "17.25" and steps.bill(tab) == "₹5,463.10 for 798 units"
}

test "the press isn't lost when the typed hours move its card" {
  device = each(Device.all)
  tab = open_on(device)
  tab.click("Bring back Last month")
  type_and_press(tab, device, cooler, "7", 400)
  expect hours_of(tab, cooler) == "6.00" and steps.bill(tab) == "₹1,259.05 for 393 units"
}

test "typed hours count first, and are their own step to undo" {
  device = each(Device.all)
  tab = open_on(device)
  type_and_press(tab, device, "Television", "20", 400)
  expect hours_of(tab, "Television") == "20" and hours_of(tab, cooler) == "5.00"
  expect steps.bill(tab) == "₹1,300 for 400 units"
  tab.click("Undo")
  expect hours_of(tab, "Television") == "20" and hours_of(tab, cooler) == "7.00"
}

test "hours that are typed for one machine count in the plan for another" {
  device = each(Device.all)
  tab = open_on(device)
  tab.type("Household", "Example: two ACs")
  tab.click("Only Hall AC")
  expect tab.texts(css(".choice:has(button) strong")).last() == "7 h 45 min"
  type_and_press(tab, device, "Bedroom AC", "12", 800)
  expect hours_of(tab, "Bedroom AC") == "12" and hours_of(tab, "Hall AC") == "4.50"
  expect steps.bill(tab) == "₹5,437.75 for 795 units"
  tab.click("Undo")
  expect hours_of(tab, "Bedroom AC") == "12" and hours_of(tab, "Hall AC") == "3.00"
  expect steps.bill(tab) == "₹4,871.60 for 728 units"
}

test "typed hours that put the limit out of reach stay, and nothing else changes" {
  device = each(Device.all)
  tab = open_on(device)
  type_and_press(tab, device, "Water pump", "12", 400)
  expect hours_of(tab, "Water pump") == "12" and hours_of(tab, cooler) == "7.00"
  expect steps.bill(tab) == "₹4,432.20 for 676 units"
  tab.click("Undo")
  expect tab.is_disabled("Undo")
}

fn book_with(home: Household) -> Text { json.encode(Workbook(workbook.example().tariff, home)) }

fn limits_on_offer(tab: BrowserTab) -> List<Int> {
  tab.texts(css(".choice:has(button) h3"))
    .filter_map(title => title.words().list()[1].replace(",", "").to_int())
}

// `home` is as it stood when the press took effect.
fn expect_planned(tab: BrowserTab, home: Household, limit: Int) {
  ids = home.appliances.filter(it => it.is_cooling).map(it => it.id)
  saved = saved_book(tab).households[0]
  if home.reading is none and plain.most_minutes(home, home.days, ids, limit) is some(minutes) {
    expect saved.appliances == plain.run_for(home.appliances, ids, minutes)
    expect plain.units_of(saved.appliances, saved.days) <= limit
  } else {
    expect saved == home
  }

  for it in saved.appliances { expect Time.read(hours_of(tab, it.name)) == it.hours }
}

test "whatever is typed and whichever card is pressed, the cooling gets that limit's hours" {
  set_time_limit(5m)
  device = each(Device.all)
  example = workbook.example().households[each(0, 2)]

  // The first machine starts at hours that are "In use" for 400 units in the first example.
  home = example.with_changed(Appliance { ..example.appliances[0], hours: 6 })
  tab = open_on(device)
  for (position, hours) in [(0, 0), (0, 24), (1, 0), (3, 11)] {
    typed = Appliance { ..home.appliances[position], hours: Time.units(hours * 100) }
    tab.store(:local, "workbook", book_with(home))
    limits = limits_on_offer(tab)
    expect limits.size >= 2
    for limit in limits {
      tab.store(:local, "workbook", book_with(home))
      type_and_press(tab, device, typed.name, "{hours}", limit)
      expect_planned(tab, home.with_changed(typed), limit)
    }
  }
}

test "the hours keep to the limit though another tab has only just changed the home" {
  home = workbook.example().households[0]
  fridge = home.appliances[2]
  theirs = each(
    home.with_changed(Appliance { ..fridge, watts: 200 }),
    home.with_changed(Appliance { ..fridge, watts: 900 }),
    home.with_days(31),
    home.with_timer_step(:hour),
    home.with_reading(500),
  )
  limit = each(200, 400, 800)
  tab = open_tab("/")
  tab.store(:local, "workbook", book_with(theirs), is_heard: false)
  tab.click("Use the hours for {limit} units")
  expect_planned(tab, theirs, limit)
}
