import test_tabs { BrowserTab, css, open_tab }
import ./steps { enter_hours, open_with }
import ./rules/household { Appliance, Household }
import ./rules/tariff { Tariff }

with test_tabs

test "the first visit shows an example home that's just past the cutoff" {
  tab = open_tab("/")
  expect tab.texts(css(".total")) == ["₹2,345.05 for 429 units"]
  expect tab.texts(css(".receipt dd")) == ["₹1,688.50", "₹506.55", "₹0.00", "₹150.00"]
  expect tab.texts(css(".standing"))
    == ["At the 400-unit cutoff it would be ₹1,300. The 29 units past it added ₹1,045.05."]
}

test "the README's example works as shown" {
  tab = open_tab("/")
  expect steps.bill(tab) == "₹2,345.05 for 429 units"
  expect tab.value("Hours a day of Air conditioner") == "7.00"
  expect tab.texts(css(".answer dd"))[..2] == ["₹1,097.52", "₹2,345.05"]
  expect tab.texts(css(".choice h3"))[1] == "Within 400 units Passed"
  expect tab.texts(css(".choice .hours"))[1] == "6 h a day"
  tab.click(css(".choice:nth-child(2) button", text: "Use these hours"))
  expect tab.value("Hours a day of Air conditioner") == "6.00"
  expect steps.bill(tab) == "₹1,259.05 for 393 units"
  tab.click("Undo")
  expect steps.bill(tab) == "₹2,345.05 for 429 units"
}

test "an hour less of the air conditioner brings the subsidy back, and is remembered" {
  tab = open_tab("/")
  tab.type("Slide the hours of Air conditioner", "6")
  tab.reload()
  expect tab.texts(css(".total")) == ["₹1,259.05 for 393 units"]
  expect tab.texts(css(".receipt dd")) == ["₹1,468.50", "₹440.55", "−₹800.00", "₹150.00"]
  expect tab.has_text(
    css(".standing"),
    "has 7 units to spare, and then unit 401 alone costs ₹808.45.",
  )
}

test "switching the air conditioner off makes the bill free, and keeps its hours" {
  tab = open_tab("/")
  tab.click("Air conditioner is on")
  expect tab.texts(css(".total")) == ["₹0 for 177 units"]
  expect tab.texts(css(".receipt dt")).last() == "Fixed, waived"
  tab.click("Air conditioner is on")
  expect tab.texts(css(".total")) == ["₹2,345.05 for 429 units"]
}

test "hours that a day doesn't have are refused" {
  tab = open_tab("/")
  for typed in ["25", "-1", "lots", ""] {
    enter_hours(tab, "Iron", typed)
    expect tab.texts(css(".total")) == ["₹2,345.05 for 429 units"]
  }

  enter_hours(tab, "Iron", "0.1")
  expect tab.texts(css(".total")) == ["₹2,302.80 for 424 units"]
}

test "the page and its widest form fit any window, down to a small phone" {
  tab = open_tab("/")
  for width in [1280, 1160, 1024, 740, 660, 360] {
    tab.resize(width, 700)
    expect not tab.overflows_horizontally(css("html"))
    expect not tab.overflows_horizontally(css("#shares :has(> table)"))
  }

  tab.click("Edit the tariff")
  expect not tab.overflows_horizontally(css("dialog"))
}

test "a handout names the household and its hours, and has no controls" {
  tab = open_tab("/")
  tab.click("Iron is on")
  tab.set_printing(true)
  expect tab.is_visible("Example: one AC · a month of 30 days")
  expect tab.texts(css(".daily")) == ["7 h", "10 h", "24 h", "1 h", "6 h", "4 h", "30 min", "Off"]
  expect not tab.is_visible("Hours of cooling") and not tab.is_visible("Undo")
  tab.set_printing(false)
  expect tab.is_visible("Hours of cooling") and tab.is_visible("Undo")
}

test "the largest home on the dearest tariff is shared exactly in the browser too" {
  kilns = List.filled_by(household.max_appliances, id => Appliance {
    id,
    name: "Kiln {id}",
    watts: 10_000,
    count: 20,
    hours: 24,
  })

  home = Household(1, "Mill", days: 31).with_appliances(kilns)
  tab = open_with(Tariff([], 50, 100, 100_000, []), home)
  expect tab.texts(css(".share .figure")) == List.filled(12, "₹1,48,80,000.00")
  expect tab.texts(css(".reckoning dd")).last() == "₹17,86,60,000.00"
}

test "the page survives someone who presses things at random" {
  set_time_limit(120s)
  open_tab("/").run_random_steps(150)
}

test "the browser asks before a reload loses what's been typed into a form, and only then" {
  (button, field) = each(
    ("Edit the tariff", "Surcharges and tax, %"),
    ("Edit Fridge", "Watts each"),
    ("New household", "Name"),
  )
  tab = open_tab("/")
  tab.click(button)
  tab.reload()
  for ending in ["Save", "Cancel"] {
    tab.click(button)
    tab.type(field, if ending == "Save" { "12" } else { "13" })
    tab.click(ending)
    tab.reload()
  }

  expect tab.browser_messages() == []
  tab.click(button)
  tab.type(field, "14")
  tab.reload()
  expect tab.browser_messages() == ["Leave site?"]
}
