import json
import test_tabs { BrowserTab, css, open_tab }
import ../rules/tariff { delhi }
import ../rules/workbook
import ../steps { download, keep, kept, open_backup, pick, saved_text, set_charges, set_hours }

with test_tabs

const last_month = "Last month ₹1,048.45 for 357 units"
const reading = "Units on the printed bill"

test "months are listed in the order kept, and keeping one is a step to undo" {
  tab = open_tab("/")
  expect kept(tab) == [last_month]
  keep(tab, " June ")
  set_hours(tab, "Air conditioner", "6")
  keep(tab, "August")
  expect kept(tab) == [last_month, "June ₹2,345.05 for 429 units", "August ₹1,259.05 for 393 units"]
  tab.click("Undo")
  expect kept(tab).size == 2 and steps.bill(tab) == "₹1,259.05 for 393 units"
  tab.type("Household", "Example: two ACs")
  expect kept(tab).is_empty()
}

test "a blank name is refused" {
  tab = open_tab("/")
  keep(tab, each("", "  ", "\u{a0}"))
  expect tab.texts(css(".field-error")) == ["Enter a name."]
  tab.click("Cancel")
  expect kept(tab) == [last_month] and tab.is_disabled("Undo")
}

test "using a name again asks first, and replaces that month in its place" {
  tab = open_tab("/")
  set_hours(tab, "Air conditioner", "0.5")
  keep(tab, "March")
  set_hours(tab, "Air conditioner", "7")
  keep(tab, " march ")
  expect tab.has_text(css("dialog.confirm"), "Replace “March”?")
  if each(true, false) {
    tab.click(css("dialog.confirm button", text: "Cancel"))
  } else {
    tab.press("escape")
  }

  expect kept(tab) == [last_month, "March ₹0 for 195 units"]
  tab.click("Save")
  tab.click("Replace")
  expect kept(tab) == [last_month, "march ₹2,345.05 for 429 units"]
  expect tab.count(css("dialog")) == 0
  tab.click("Undo")
  expect kept(tab) == [last_month, "March ₹0 for 195 units"]
}

test "with twelve kept, a new name is refused and an old one can still be replaced" {
  set_time_limit(120s)
  tab = open_tab("/")
  for number in 2..=12 { keep(tab, "Month {number}") }
  keep(tab, "Month 13")
  expect tab.has_text(css("dialog [role=alert]"), "A household can keep 12 months.")
  tab.type("Name", "LAST MONTH")
  tab.click("Save")
  tab.click("Replace")
  expect kept(tab).size == 12 and kept(tab)[0] == "LAST MONTH ₹2,345.05 for 429 units"
}

test "a month can't be kept while a reading is open, even one that another tab has just entered" {
  why = "can't be kept while the list leaves out units"
  tab = open_tab("/")
  tab.type(reading, "474")
  expect tab.is_disabled("Keep this month") and tab.has_text(css("#months"), why)
  theirs = saved_text(tab)
  tab.type(reading, "")
  expect not tab.has_text(css("#months"), why)

  tab.click("Keep this month")
  tab.type("Name", "June")
  tab.store(:local, "workbook", theirs, is_heard: each(true, false))
  tab.click("Save")
  expect tab.has_text(css("dialog [role=alert]"), why) and kept(tab) == [last_month]
}

test "a name that another tab has only just used is asked about too" {
  tab = open_tab("/")
  tab.click("Keep this month")
  tab.type("Name", "June")
  var theirs = workbook.example()
  theirs.put_household(theirs.households[0].with_days(28).with_kept("JUNE", delhi(), false))
  tab.store(:local, "workbook", json.encode(theirs), is_heard: false)
  tab.click("Save")
  expect tab.has_text(css("dialog.confirm"), "Replace “JUNE”?")
  expect tab.stored(:local, "workbook") == json.encode(theirs)
}

test "the question about replacing goes if another tab removes the household" {
  (tab, other) = (open_tab("/"), open_tab("/"))
  keep(tab, "Last month")
  pick(other, "Remove this household")
  other.click("Remove")
  expect tab.count(css("dialog")) == 0 and kept(tab).is_empty()
}

test "a kept month outlasts a new tariff, a reload, a copy and a backup" {
  tab = open_tab("/")
  tab.type("Days in the month", "31")
  set_charges(tab, "40", "200")
  expect steps.bill(tab) == "₹2,691.30 for 443 units" and kept(tab) == [last_month]
  tab.reload()
  expect kept(tab) == [last_month]
  pick(tab, "Make a copy")
  tab.click("Save")
  expect tab.value("Household") == "4" and kept(tab) == [last_month]

  other = open_tab("/", browser: "other")
  open_backup(other, download(tab))
  other.type("Household", "Example: one AC 2")
  expect steps.bill(other) == "₹2,691.30 for 443 units" and kept(other) == [last_month]
}

test "removing a month leaves the others and the home, and is a step to undo" {
  tab = open_tab("/")
  keep(tab, "June")
  tab.click("Remove Last month")
  expect kept(tab) == ["June ₹2,345.05 for 429 units"]
  expect steps.bill(tab) == "₹2,345.05 for 429 units"
  tab.click("Undo")
  expect kept(tab) == [last_month, "June ₹2,345.05 for 429 units"]
}

fn hours_and_days(tab: BrowserTab) -> (Text, Text) {
  (tab.value("Hours a day of Air conditioner"), tab.value("Days in the month"))
}

test "bringing a month back gives its appliances and days but not its tariff, as one step" {
  tab = open_tab("/")
  keep(tab, "June")
  tab.click("Use the hours for 400 units")
  tab.type("Days in the month", "31")
  set_charges(tab, "30", "200")
  tab.click("Bring back June")
  expect hours_and_days(tab) == ("7.00", "30") and steps.bill(tab) == "₹2,395.05 for 429 units"
  expect kept(tab) == [last_month, "June ₹2,345.05 for 429 units"]
  tab.click("Undo")
  expect hours_and_days(tab) == ("6.00", "31") and tab.has_text(css("#tariff"), "₹200 a month")
}

test "bringing a month back closes an open reading, and Undo opens it again" {
  tab = open_tab("/")
  set_hours(tab, "Air conditioner", "6")
  tab.type(reading, "474")
  expect tab.count(css(".choice")) == 0
  tab.click("Bring back Last month")
  expect tab.value(reading) == "" and steps.bill(tab) == "₹1,048.45 for 357 units"
  expect tab.count(css(".choice")) > 0
  tab.click("Undo")
  expect hours_and_days(tab) == ("6.00", "30") and tab.value(reading) == "474"
  expect tab.count(css(".choice")) == 0
}

test "it empties the field of a reading that the month reaches, or that was closed already" {
  tab = open_tab("/")
  set_hours(tab, "Air conditioner", each("2", "5", "7"))
  tab.type(reading, "300")
  tab.click("Bring back Last month")
  expect tab.value(reading) == "" and tab.count(css(".verdict")) == 0
}

test "it empties the field even if the home is as the month was, which is no step to undo" {
  tab = open_tab("/")
  tab.click("Bring back Last month")
  tab.reload()
  tab.type(reading, "300")
  tab.click("Bring back Last month")
  expect tab.value(reading) == "" and tab.is_disabled("Undo")
  expect steps.bill(tab) == "₹1,048.45 for 357 units"
}

test "the field that it empties isn't left marked as a mistake" {
  tab = open_tab("/")
  _ = tab.bounding_box(reading)  // Only a real browser marks a field.
  tab.type(reading, each("300", "474", "many"))
  tab.click("Bring back Last month")
  expect tab.value(reading) == ""
  expect tab.count(css("#meter :is(:user-invalid, [aria-invalid=true], [role=alert])")) == 0
}
