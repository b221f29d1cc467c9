import test_tabs { BrowserTab, css, open_tab }
import ../steps { pick }

with test_tabs

fn open_form() -> BrowserTab {
  tab = open_tab("/")
  tab.click("Edit the tariff")
  tab
}

test "every field of the form reaches the bill, and a late row is put in its place" {
  tab = open_form()
  tab.click("Add a step")
  tab.type("Step 5: up to, in units", "100")
  tab.type("Step 5: ₹ a unit", "2")
  tab.type("Surcharges and tax, %", "10")
  tab.type("Fixed charges a month, ₹", "99.50")
  tab.type("Price after the last step, ₹", "9")
  tab.type("Band 2: cutoff, units", "450")
  tab.type("Band 2: % off", "25")
  tab.type("Band 2: at most, ₹", "500")
  tab.click("Save")
  tab.reload()
  expect tab.texts(css("#tariff dl div")) == [
    "0–100 units ₹2.00 each",
    "101–200 units ₹3.00 each",
    "201–400 units ₹4.50 each",
    "401–800 units ₹6.50 each",
    "801–1,200 units ₹7.00 each",
    "Over 1,200 units ₹9.00 each",
    "Surcharges and tax 10%",
    "Fixed charges ₹99.50 a month",
    "Subsidy to 200 units Free",
    "Subsidy to 450 units 25% off, at most ₹500",
  ]

  // 200 + 300 + 900 + 188.50, with a tenth on top, and then a quarter off.
  expect tab.texts(css(".receipt dd")) == ["₹1,588.50", "₹158.85", "−₹436.84", "₹99.50"]
  expect tab.texts(css(".choice .hours")) == ["30 min a day", "7 h 30 min a day"]
}

test "without the waiver, a home in the first band pays its fixed charges" {
  tab = open_form()
  tab.click("Band 1: waives the fixed charges too")
  tab.click("Save")
  tab.click("Air conditioner is on")
  expect tab.texts(css(".reckoning dd")) == ["₹0.00", "₹150.00", "₹150.00"]
}

test "rows that can't make a tariff are explained, and nothing is saved" {
  tab = open_form()
  tab.type("Step 2: up to, in units", "200")
  tab.click("Save")
  expect tab.texts(css(".alert")) == ["Two price steps end at 200 units."]

  tab.type("Step 2: up to, in units", "300")
  expect tab.count(css(".alert")) == 0
  tab.type("Band 1: % off", "40")
  tab.click("Save")
  expect tab.has_text(css(".alert"), "The band up to 400 units is more generous")

  tab.click("Cancel")
  expect tab.texts(css(".total")) == ["₹2,345.05 for 429 units"]
}

test "a row that's left blank stops the form" {
  tab = open_form()
  tab.click("Add a band")
  tab.click("Save")
  expect tab.count(css(".field-error")) == 2
  tab.click("Remove band 3")
  tab.click("Save")
  expect tab.count(css("dialog")) == 0
}

test "a flat tariff with no subsidy has no jump, and the example can be brought back" {
  tab = open_form()
  for row in reverse 1..=4 { tab.click("Remove step {row}") }
  for row in reverse 1..=2 { tab.click("Remove band {row}") }
  tab.click("Save")
  expect tab.texts(css(".total")) == ["₹4,611.60 for 429 units"]
  expect tab.has_text(css("#cooling"), "There's no jump or price step ahead")

  tab.click("Edit the tariff")
  tab.click("Fill in the Delhi example")
  tab.click("Save")
  expect tab.texts(css(".total")) == ["₹2,345.05 for 429 units"]
}

test "a change from another tab is pointed out, and kept beside this form's" {
  (tab, other) = (open_form(), open_form())
  tab.type("Surcharges and tax, %", "0")
  other.type("Fixed charges a month, ₹", "100")
  other.click("Save")
  tab.click("Save")
  expect tab.count(css("dialog")) == 1
  tab.click("Save")
  expect tab.texts(css(".receipt dd")) == ["₹1,688.50", "₹0.00", "₹0.00", "₹100.00"]
}

test "a price stays with its step when another tab removes an earlier one" {
  (tab, other) = (open_form(), open_form())
  tab.type("Step 2: ₹ a unit", "5")
  other.click("Remove step 1")
  other.click("Save")
  tab.click("Save")
  if tab.count("Keep mine") > 0 { tab.click("Keep mine") }
  tab.click("Save")
  expect tab.texts(css("#tariff dl div"))[..2]
    == ["0–400 units ₹5.00 each", "401–800 units ₹6.50 each"]
}

test "if another tab moves a step's end, the form asks, and can keep a price for its own units" {
  (tab, other) = (open_form(), open_form())
  tab.type("Step 2: ₹ a unit", "5")
  other.type("Step 2: up to, in units", "450")
  other.click("Save")
  tab.click("Save")
  tab.click("Keep mine")
  tab.click("Save")
  expect tab.texts(css("#tariff dl div"))[1..3]
    == ["201–400 units ₹5.00 each", "401–450 units ₹4.50 each"]
}

test "a half-typed tariff stays when another tab removes the open household" {
  (tab, other) = (open_form(), open_tab("/"))
  tab.type("Step 2: ₹ a unit", "5")
  pick(other, "Remove this household")
  expect tab.count(css("dialog")) == 1 and tab.value("Step 2: ₹ a unit") == "5"
}
