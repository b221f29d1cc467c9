import json
import test_tabs { BrowserTab, css, open_tab }
import ../rules/household { Household }
import ../rules/kinds { Kind }
import ../rules/tariff { delhi }
import ../rules/workbook { Workbook }
import ../steps { names, pick }

with test_tabs

test "each household has its own appliances, and the open one is remembered" {
  tab = open_tab("/")
  tab.type("Household", "Example: desert cooler")
  tab.reload()
  expect tab.texts(css(".glance")) == ["₹569.25 210 units"]  // 84 + 50.4 + 50.4 + 14.4 + 10.8.
  tab.type("Household", "Example: one AC")
  expect tab.texts(css(".glance")) == ["₹2,345.05 429 units"]
}

test "a new household starts empty, and says what to do" {
  tab = open_tab("/")
  tab.click("New household")
  tab.type("Name", " ")
  tab.click("Save")
  expect tab.is_visible("Enter a name.")
  tab.type("Name", " Flat 9 ")
  tab.click("Save")
  expect names(tab).last() == "Flat 9"
  expect tab.texts(css(".glance")) == ["₹0 0 units"]
  expect tab.has_text(css("#appliances"), "Nothing here yet.")
  expect tab.has_text(css("#shares"), "Add an appliance to see its share.")
}

test "a copy can be changed without changing the original" {
  tab = open_tab("/")
  pick(tab, "Make a copy")
  tab.click("Save")
  tab.type("Days in the month", "31")
  expect tab.texts(css(".glance")) == ["₹2,463.35 443 units"]
  pick(tab, "Rename")
  expect tab.value("Name") == "Example: one AC 2"
  tab.type("Name", "July")
  tab.click("Save")
  expect names(tab).last() == "July"
  tab.type("Household", "Example: one AC")
  expect tab.texts(css(".glance")) == ["₹2,345.05 429 units"]
}

test "removing every household leaves an empty one" {
  tab = open_tab("/")
  for _ in 0..3 {
    pick(tab, "Remove this household")
    tab.click("Remove")
  }

  expect names(tab) == ["My home"]
}

test "two tabs can work on different households, and neither loses the other's change" {
  (first, second) = (open_tab("/"), open_tab("/"))
  second.type("Household", "Example: desert cooler")
  first.type("Hours of cooling", "6")
  second.type("Hours of cooling", "11")
  first.reload()
  expect first.texts(css(".glance")) == ["₹1,259.05 393 units"]
  expect second.texts(css(".glance")) == ["₹0 192 units"]
}

test "the tariff can be edited from the top of the page" {
  tab = open_tab("/")
  tab.click(css("#toolbar button", text: "Tariff"))
  tab.type("Fixed charges a month, ₹", "50")
  tab.click("Save")
  expect tab.texts(css(".glance")) == ["₹2,245.05 429 units"]
}

test "a tab whose household was removed doesn't jump to the next one that's added" {
  (tab, other) = (open_tab("/"), open_tab("/"))
  for each_tab in [tab, other] { each_tab.type("Household", "Example: two ACs") }
  pick(other, "Remove this household")
  other.click("Remove")
  expect tab.texts(css("#toolbar option:checked")) == ["Example: one AC"]
  pick(other, "Start a new one")
  other.click("Save")
  expect tab.texts(css("#toolbar option:checked")) == ["Example: one AC"]
}

test "removing a household asks by name, and Cancel or Escape keeps it" {
  tab = open_tab("/")
  pick(tab, "Remove this household")
  expect tab.has_text(css("dialog"), "Remove “Example: one AC”?")
  if each(true, false) { tab.click("Cancel") } else { tab.press("escape") }
  expect tab.count(css("dialog")) == 0 and tab.count(css("#toolbar option")) == 3
  expect tab.is_disabled("Undo")
}

test "a household with no appliances goes without asking" {
  tab = open_tab("/")
  tab.click("New household")
  tab.click("Save")
  pick(tab, "Remove this household")
  expect tab.count(css("dialog")) == 0 and tab.count(css("#toolbar option")) == 3
}

test "a household with no appliances asks if it has a kept month" {
  tab = open_tab("/")
  tab.click("New household")
  tab.click("Save")
  steps.keep(tab, "Empty")
  pick(tab, "Remove this household")
  expect tab.has_text(css("dialog"), "Its 1 kept month will go with it")
  tab.click("Cancel")
  expect steps.kept(tab) == ["Empty ₹0 for 0 units"]
}

test "it asks if another tab has only just given the household an appliance" {
  tab = open_tab("/")
  empty = Household(1, "Flat 1")
  tab.store(:local, "workbook", json.encode(Workbook(delhi(), empty)))
  theirs = Workbook(delhi(), empty.with_appliances([Kind.fridge.typical(1)]))
  tab.store(:local, "workbook", json.encode(theirs), is_heard: false)
  pick(tab, "Remove this household")
  expect tab.has_text(css("dialog"), "Remove “Flat 1”?")
}

test "the question goes if another tab removes the household first" {
  (tab, other) = (open_tab("/"), open_tab("/"))
  for each_tab in [tab, other] { pick(each_tab, "Remove this household") }
  other.click("Remove")
  expect tab.count(css("dialog")) == 0 and tab.count(css("#toolbar option")) == 2
}

test "the form for a copy goes if another tab removes the household, and makes none" {
  (tab, other) = (open_tab("/"), open_tab("/"))
  pick(tab, "Make a copy")
  pick(other, "Remove this household")
  other.click("Remove")
  expect tab.count(css("dialog")) == 0
  expect names(tab) == ["Example: desert cooler", "Example: two ACs"]
  expect tab.texts(css("#toolbar option:checked")) == ["Example: desert cooler"]
  expect steps.bill(tab) == "₹569.25 for 210 units"
}
