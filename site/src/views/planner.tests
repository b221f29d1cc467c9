import json
import test_tabs { BrowserTab, css, open_tab }
import ../steps { enter_hours, pick }
import ../rules/household { Appliance, Household }
import ../rules/tariff { delhi }
import ../rules/workbook { Workbook }

with test_tabs

// Apart from its air conditioner the example uses 176.1 units, and each daily hour of that adds 36.
test "there's a suggestion for each cutoff, and for the price step ahead" {
  tab = open_tab("/")
  expect tab.texts(css(".choice h3"))
    == ["Within 200 units Passed", "Within 400 units Passed", "Within 800 units Next price step"]
  expect tab.texts(css(".choice .hours")) == ["30 min a day", "6 h a day", "17 h 15 min a day"]
  expect tab.texts(css(".outcome")) == [
    "₹0 for 195 units, ₹2,345.05 less than now",
    "₹1,259.05 for 393 units, ₹1,086 less than now",
    "₹5,463.10 for 798 units, ₹3,118.05 more than now",
  ]
}

test "taking a suggestion gives the bill that it promised, and a quarter hour more doesn't" {
  tab = open_tab("/")
  tab.click("Use the hours for 400 units")
  expect tab.texts(css(".total")) == ["₹1,259.05 for 393 units"]
  expect tab.value("Hours a day of Air conditioner") == "6.00"
  expect tab.texts(css(".choice h3")) == ["Within 200 units Passed", "Within 400 units Next jump"]
  expect tab.texts(css(".choice button")) == ["Use these hours", "In use"]

  tab.type("Hours of cooling", "6.25")
  expect tab.texts(css(".total")) == ["₹2,116.90 for 402 units"]
  expect tab.texts(css(".now")) == ["Now 6 h 15 min a day"]
}

test "a cutoff that the rest of the home has passed gets no hours" {
  tab = open_tab("/")
  tab.type("Slide the hours of Water pump", "3")
  expect tab.texts(css(".choice .hours")) == ["Out of reach", "4 h 45 min a day", "16 h a day"]
  expect tab.texts(css(".outcome"))[0] == "The rest of the home uses 222 units."
  expect tab.count("Use the hours for 200 units") == 0
}

test "the bars change color where the suggestions end" {
  tab = open_tab("/")
  expect tab.count(css(".bars [data-tone=most]")) == 3
  expect tab.count(css(".bars [data-tone=some_left]")) == 22
  expect tab.count(css(".bars [data-tone=lost]")) == 72
  expect tab.count(css(".bars i:not(.beyond)")) == 29

  // No cooling is free, 6 hours cost ₹1,259.05, and all day costs ₹7,673.10.
  for (bar, height) in [(1, "height: 0"), (25, "height: 16.408"), (97, "height: 100")] {
    expect (tab.attribute(css(".bars i:nth-child({bar})"), "style") else "").contains(height)
  }
}

// The rest of this home uses 160.2 units. Each daily hour adds 36 in the bedroom and 45 in the
// hall.
test "two machines can be planned together, or one at a time" {
  tab = open_tab("/")
  tab.type("Household", "Example: two ACs")
  expect tab.texts(css(".now")) == ["Now 5 h 13 min a day on average"]
  expect tab.texts(css(".choice .hours"))
    == ["15 min a day", "2 h 45 min a day", "7 h 45 min a day"]

  tab.click("Only Bedroom AC")
  expect tab.texts(css(".choice .hours")) == ["Out of reach", "2 h 45 min a day", "14 h a day"]
  tab.click("Use the hours for 400 units")
  expect tab.value("Hours a day of Hall AC") == "3.00"
  expect tab.texts(css(".total")) == ["₹1,270.75 for 395 units"]

  // Once the chosen machine has gone, the one that's left is planned.
  tab.click("Edit Bedroom AC")
  tab.click("Remove")
  expect tab.texts(css(".choice .hours")) == ["45 min a day", "5 h 15 min a day"]
}

test "the slider moves only the machines that are being planned" {
  tab = open_tab("/")
  tab.type("Household", "Example: two ACs")
  tab.click("Only Hall AC")
  expect tab.has_text(css(".subject"), "“Hall AC” can run")
  tab.type("Hours of cooling", "1")
  expect tab.texts(css(".total")) == ["₹2,894.30 for 494 units"]
  tab.click("All together")
  tab.type("Hours of cooling", "2")
  expect tab.texts(css(".total")) == ["₹899.77 for 323 units"]
}

test "a row of several machines counts each of them" {
  tab = open_tab("/")
  tab.click("Edit Air conditioner")
  tab.type("How many", "2")
  tab.click("Save")
  expect tab.has_text(css(".subject"), "each of these 2 machines")
  expect tab.texts(css(".choice .hours"))[1] == "3 h a day"
}

// Both bands take off up to ₹800, so the bill runs smoothly through unit 201.
test "a cutoff that makes no jump isn't given as the next one" {
  tab = open_tab("/")
  tab.click("Edit the tariff")
  tab.type("Band 1: at most, ₹", "800")
  tab.click("Band 1: waives the fixed charges too")
  tab.type("Band 2: % off", "100")
  tab.click("Save")
  tab.type("Hours of cooling", "0.25")
  expect tab.texts(css(".choice h3")) == ["Within 400 units Next jump"]
  expect tab.texts(css(".answer div")).last()
    == "To be within 400 units 6 h a day in a 30-day month 5 h 45 min in a 31-day month"
  expect tab.texts(css(".standing"))
    == ["The home has 214 units to spare, and then unit 401 alone costs ₹808.45."]
}

// Each daily hour adds 36 units. The first half hour is billed at ₹3 a unit, and the rest at ₹8.
test "a home that's past the last step isn't told that every hour costs the same" {
  tab = open_tab("/")
  tab.click("Edit the tariff")
  for row in reverse 2..=4 { tab.click("Remove step {row}") }
  for row in reverse 1..=2 { tab.click("Remove band {row}") }
  tab.click("Save")
  expect tab.texts(css("#cooling > .note")) == ["There's no jump or price step ahead."]
}

// Each card's hours, with its months.
fn months(tab: BrowserTab) -> List<Text> {
  List.filled_by(tab.count(css(".choice")), at => {
    tab.texts(css(".choice:nth-child({at + 1}) :is(strong, .month, .long-month)")).join(" | ")
  })
}

test "each card gives the hours for 31 days too, on paper as well, and its button keeps to 30" {
  tab = open_tab("/")
  for is_printing in [true, false] {
    tab.set_printing(is_printing)
    expect months(tab) == [
      "30 min | in a 30-day month | 15 min in a 31-day month",
      "6 h | in a 30-day month | 5 h 45 min in a 31-day month",
      "17 h 15 min | in a 30-day month | 16 h 30 min in a 31-day month",
    ]
    expect tab.has_text(css(".answer"), "5 h 45 min in a 31-day month")
  }

  tab.click("Use the hours for 400 units")
  expect tab.value("Hours a day of Air conditioner") == "6.00"
  tab.type("Days in the month", "31")
  expect tab.texts(css(".total")) == ["₹2,150.70 for 406 units"]
  expect months(tab) == [
    "15 min | in a 31-day month",
    "5 h 45 min | in a 31-day month",
    "16 h 30 min | in a 31-day month",
  ]
}

test "the hours for 31 days are for the machines that are picked, and only where they're fewer" {
  tab = open_tab("/")
  tab.type("Household", "Example: two ACs")
  expect months(tab) == [
    "15 min | in a 30-day month",
    "2 h 45 min | in a 30-day month",
    "7 h 45 min | in a 30-day month | 7 h 30 min in a 31-day month",
  ]
  tab.click("Only Bedroom AC")
  expect months(tab)[..2] == [
    "Out of reach | in a 30-day month",
    "2 h 45 min | in a 30-day month | 2 h 30 min in a 31-day month",
  ]
}

// The other things use 194.4 units in 30 days, and 200.88 in 31.
test "a limit may be out of reach in 31 days alone" {
  home = Household(1, "Flat 1").with_appliances([
    Appliance { id: 1, name: "Cooler", watts: 200, hours: 2, is_cooling: true },
    Appliance { id: 2, name: "Other things", watts: 270, hours: 24 },
  ])
  tab = open_tab("/")
  tab.store(:local, "workbook", json.encode(Workbook(delhi(), home)))
  expect months(tab) == [
    "45 min | in a 30-day month | 200 units is out of reach in a 31-day month",
    "24 h | in a 30-day month",
  ]
  tab.click("Use the hours for 200 units")
  expect tab.texts(css(".answer p")) == ["in a 30-day month", "Out of reach in a 31-day month"]
}

fn open_home(name: Str) -> BrowserTab {
  tab = open_tab("/")
  tab.type("Household", name)
  tab
}

fn top_figure(tab: BrowserTab) -> Text { tab.texts(css(".answer div:last-child"))[0] }

test "a longer step changes the hours on the cards and at the top, but not the bill" {
  tab = open_home("Example: desert cooler")
  expect tab.texts(css(".choice strong")) == ["12 h 15 min", "24 h"]
  tab.type("Timer steps", "1 hour")
  expect steps.bill(tab) == "₹569.25 for 210 units"
  expect tab.value("Hours a day of Desert cooler") == "14.00"
  expect months(tab)
    == ["12 h | in a 30-day month | 11 h in a 31-day month", "24 h | in a 30-day month"]
  expect tab.texts(css(".outcome"))[0] == "₹0 for 198 units, ₹569.25 less than now"

  tab.click("Use the hours for 200 units")
  expect tab.value("Hours a day of Desert cooler") == "12.00"
  expect top_figure(tab)
    == "To be within 200 units 12 h a day in a 30-day month 11 h in a 31-day month"
}

test "a half-hour step may land exactly on the limit" {
  tab = open_home("Example: desert cooler")
  steps.set_hours(tab, "Ceiling fans", "13")
  tab.type("Timer steps", "30 minutes")
  expect months(tab)[0] == "11 h 30 min | in a 30-day month | 10 h 30 min in a 31-day month"
  expect tab.texts(css(".outcome"))[0] == "₹0 for 200 units, ₹583.87 less than now"
}

test "the handout has the same hours as the screen" {
  tab = open_home("Example: one AC")
  tab.type("Days in the month", "31")
  steps.set_hours(tab, "Ceiling fans", "7")
  expect top_figure(tab) == "To be within 400 units 6 h 15 min a day in a 31-day month"
  tab.type("Timer steps", "1 hour")
  for is_printing in [false, true] {
    tab.set_printing(is_printing)
    expect steps.bill(tab) == "₹2,294.35 for 423 units"
    expect top_figure(tab) == "To be within 400 units 6 h a day in a 31-day month"
    expect tab.texts(css(".choice strong")) == ["1 h", "6 h", "17 h"]
    expect tab.texts(css(".outcome"))[1] == "₹1,218.10 for 386 units, ₹1,076.25 less than now"
    expect tab.is_visible("The timer moves in steps of 1 hour.") == is_printing
  }
}

test "the handout names only a longer step, and has no control for it" {
  tab = open_tab("/")
  expect tab.texts(css(".timer option")) == ["15 minutes", "30 minutes", "1 hour"]
  tab.set_printing(true)
  expect not tab.screen().lower_ascii().contains("timer")
  tab.set_printing(false)
  tab.type("Timer steps", "30 minutes")
  tab.set_printing(true)
  expect tab.is_visible("The timer moves in steps of 30 minutes.")
  expect not tab.is_visible("Timer steps")
}

test "with a longer step, the hours for 31 days are added only where they still differ" {
  tab = open_home("Example: two ACs")
  steps.set_hours(tab, "Ceiling fans", "16")
  expect months(tab)[2] == "7 h 15 min | in a 30-day month | 7 h in a 31-day month"
  tab.type("Timer steps", "1 hour")
  expect months(tab) == [
    "0 h | in a 30-day month | 200 units is out of reach in a 31-day month",
    "2 h | in a 30-day month",
    "7 h | in a 30-day month",
  ]
  expect tab.has_text(css(".subject"), "each of these 2 machines")
  expect tab.texts(css(".outcome"))[1].starts_with("₹1,066 for 360 units,")
  expect tab.texts(css(".outcome"))[2].starts_with("₹5,184.25 for 765 units,")
}

test "the step covers one machine too, and a limit that's out of reach stays so" {
  tab = open_home("Example: two ACs")
  tab.type("Days in the month", "31")
  steps.set_hours(tab, "Ceiling fans", "16")
  tab.type("Timer steps", "1 hour")
  tab.click("Only Hall AC")
  expect tab.texts(css(".choice strong")) == ["Out of reach", "Out of reach", "6 h"]
  expect tab.texts(css(".outcome"))[2].starts_with("₹5,327.90 for 782 units,")
  tab.click("Use the hours for 800 units")
  expect tab.value("Hours a day of Hall AC") == "6.00"
  expect tab.value("Hours a day of Bedroom AC") == "8.00"
}

// The home reaches 200 units at 40 minutes, and 800 at 17 h 20 min. With the fans on for 6 hours,
// it reaches 400 at 6 h 55 min, and 800 just after 18 h.
test "the nearest time isn't given if it would take the home over its limit" {
  tab = open_tab("/")
  tab.type("Timer steps", "30 minutes")
  expect tab.texts(css(".choice strong")) == ["30 min", "6 h", "17 h"]
  tab.type("Timer steps", "1 hour")
  expect tab.texts(css(".choice strong")) == ["0 h", "6 h", "17 h"]
  tab.type("Hours of cooling", "1")
  expect steps.bill(tab) == "₹578.02 for 213 units"

  steps.set_hours(tab, "Ceiling fans", "6")
  tab.type("Hours of cooling", "7")
  expect steps.bill(tab) == "₹2,125.35 for 403 units"
  expect top_figure(tab) == "To be within 400 units 6 h a day in a 30-day month"
  expect tab.texts(css(".choice strong")) == ["1 h", "6 h", "18 h"]
}

fn step_and_hours(tab: BrowserTab) -> Text {
  "{steps.timer(tab)}: {tab.texts(css(".choice strong"))[0]}"
}

test "a timer step is one step to undo, and stays with its household and any copy" {
  tab = open_home("Example: desert cooler")
  tab.type("Timer steps", "1 hour")
  tab.click("Undo")
  expect step_and_hours(tab) == "15 minutes: 12 h 15 min" and tab.is_disabled("Undo")
  tab.click("Redo")
  expect step_and_hours(tab) == "1 hour: 12 h"
  tab.reload()
  expect step_and_hours(tab) == "1 hour: 12 h"
  pick(tab, "Make a copy")
  tab.click("Save")
  expect tab.value("Household") == "4" and step_and_hours(tab) == "1 hour: 12 h"

  tab.click("New household")
  tab.click("Save")
  expect steps.timer(tab) == "15 minutes"
  tab.type("Household", "Example: one AC")
  expect steps.timer(tab) == "15 minutes"
}

test "a timer step is no part of a month, and doesn't round the hours that are entered" {
  tab = open_home("Example: desert cooler")
  steps.keep(tab, "May")
  tab.type("Timer steps", "1 hour")
  expect tab.has_text(css("#why-changed"), "There are no changes") and steps.parts(tab) == []
  enter_hours(tab, "Desert cooler", "13.25")
  expect tab.value("Hours a day of Desert cooler") == "13.25"
  expect steps.bill(tab) == "₹557.55 for 206 units"
  for slider in ["Hours of cooling", "Slide the hours of Desert cooler"] {
    expect tab.attribute(slider, "step") == "0.25"
    tab.type(slider, "9.75")
    expect tab.value("Hours a day of Desert cooler") == "9.75"
    tab.click("Undo")
  }

  tab.click("Bring back May")
  expect tab.value("Hours a day of Desert cooler") == "14.00" and steps.timer(tab) == "1 hour"

  // An open reading holds back the hours, and choosing a step doesn't close it.
  tab.type("Units on the printed bill", "260")
  for step in ["1 hour", "30 minutes"] {
    tab.type("Timer steps", step)
    expect tab.count(css(".choice")) == 0 and top_figure(tab).starts_with("No hours yet")
  }
}
