import test_tabs { BrowserTab, css, open_tab }
import ../steps { add_appliance, start_adding }

with test_tabs

test "a new appliance starts from typical figures, and joins the bill" {
  tab = open_tab("/")
  start_adding(tab, "Geyser")
  expect tab.is_visible("That's 30.0 units a month.")
  tab.type("Hours a day", "1")
  expect tab.is_visible("That's 60.0 units a month.")
  tab.click("Save")
  expect tab.texts(css(".total")) == ["₹2,852.05 for 489 units"]
  expect tab.count(css("dialog")) == 0
}

test "a second of a kind gets its own name and its own hours" {
  tab = open_tab("/")
  add_appliance(tab, "Fridge")
  tab.type("Slide the hours of Fridge 2", "12")
  expect tab.value("Hours a day of Fridge") == "24.00"
  expect tab.texts(css(".total")) == ["₹2,556.30 for 454 units"]
}

test "a mistake is explained, and saves nothing" {
  for (field, typed, message) in [
    ("Name", " ", "Enter a name."),
    ("Watts each", "0", "Enter whole watts, from 1 to 10,000."),
    ("How many", "21", "Enter a whole number from 1 to 20."),
    ("Hours a day", "24.5", "Enter from 0 to 24 hours."),
  ] {
    tab = open_tab("/")
    tab.click("Edit Fridge")
    tab.type(field, typed)
    tab.click("Save")
    expect tab.texts(css(".field-error")) == [message]
    expect tab.texts(css(".total")) == ["₹2,345.05 for 429 units"]
    tab.close()
  }
}

test "a form that's abandoned changes nothing, and opens afresh" {
  tab = open_tab("/")
  tab.click("Edit Fridge")
  tab.type("Watts each", "500")
  tab.press("escape")
  tab.click("Edit Fridge")
  expect tab.value("Watts each") == "70"
  tab.type("How many", "2")
  tab.click("Save")
  expect tab.texts(css(".total")) == ["₹2,767.55 for 479 units"]
}

test "with its cooling removed, a home has no hours to plan" {
  tab = open_tab("/")
  tab.click("Edit Air conditioner")
  tab.click("Remove")
  expect tab.texts(css(".total")) == ["₹0 for 177 units"]
  expect tab.has_text(css("#cooling"), "Add an air conditioner or a cooler")
}

test "the list stops at twelve, even if another tab fills it while the form is open" {
  tab = open_tab("/")
  start_adding(tab, "Computer")
  other = open_tab("/")
  for _ in 0..4 { add_appliance(other, "Geyser") }

  expect other.is_disabled("Add an appliance")
  tab.click("Save")
  expect tab.is_visible("This home's list is full.")
  expect tab.count(css(".appliance")) == 12
}

test "the list shows each appliance's watts, and how many there are" {
  tab = open_tab("/")
  expect tab.texts(css(".appliance .name small"))[..3] == ["1,200 W", "3 × 70 W", "70 W"]
}

test "a form for an appliance that was removed doesn't reopen for the next one that's added" {
  (tab, other) = (open_tab("/"), open_tab("/"))
  for each_tab in [tab, other] { each_tab.click("Edit Iron") }
  other.click("Remove")
  add_appliance(other, "Geyser")
  expect tab.count(css("dialog")) == 0
}
