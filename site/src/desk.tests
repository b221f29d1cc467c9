import test_tabs { BrowserTab, css, open_tab }

with test_tabs

fn glance(tab: BrowserTab) -> Text { tab.texts(css(".glance"))[0] }

test "changes are undone and redone one at a time" {
  tab = open_tab("/")
  expect tab.is_disabled("Undo")
  tab.click("Use the hours for 400 units")
  tab.click("Ceiling fans is on")
  tab.click("Undo")
  expect glance(tab) == "₹1,259.05 393 units"
  tab.click("Undo")
  expect glance(tab) == "₹2,345.05 429 units" and tab.is_disabled("Undo")
  tab.click("Redo")
  expect glance(tab) == "₹1,259.05 393 units"
}

test "taking a suggestion twice, or saving an unchanged tariff, leaves nothing more to undo" {
  tab = open_tab("/")
  tab.double_click("Use the hours for 400 units")
  tab.click("Edit the tariff")
  tab.click("Save")
  tab.click("Undo")
  expect glance(tab) == "₹2,345.05 429 units" and tab.is_disabled("Undo")
}

test "each whole drag of a slider is one step" {
  tab = open_tab("/")
  slider = "Slide the hours of Air conditioner"
  width = tab.bounding_box(slider).width
  for places in [[0.3, 0.5, 0.999], [0.9, 0.4, 0.001]] {
    tab.point_at(slider, width * places[0], 10.0)
    tab.pointer_down()
    for place in places[1..] { tab.point_at(slider, width * place, 10.0) }
    tab.pointer_up()
  }

  expect glance(tab) == "₹0 177 units"
  tab.click("Undo")
  expect glance(tab) == "₹7,673.10 1,041 units"
  tab.click("Undo")
  expect glance(tab) == "₹2,345.05 429 units" and tab.is_disabled("Undo")
}

test "undoing a removal brings the household back, and opens it" {
  tab = open_tab("/")
  tab.type("Household", "Example: desert cooler")
  tab.click("More for this household")
  tab.click("Remove this household")
  expect glance(tab) == "₹2,345.05 429 units"
  tab.click("Undo")
  expect glance(tab) == "₹569.25 210 units"
}

test "undo can't erase another tab's work" {
  (first, second) = (open_tab("/"), open_tab("/"))
  first.click("Iron is on")
  expect not first.is_disabled("Undo")
  second.click("Lights is on")
  expect first.is_disabled("Undo") and glance(first) == "₹2,159.15 407 units"
}

test "a saved tariff that breaks the rules is set aside, and the page says so" {
  tab = open_tab("/")
  tab.click("Iron is on")
  saved = tab.stored(:local, "workbook") else panic("nothing was saved")
  tab.store(:local, "workbook", saved.replace(`"cutoff":400`, `"cutoff":100`))
  tab.reload()
  expect tab.has_text(css(".alert"), "couldn't be read")
  expect glance(tab) == "₹2,345.05 429 units"
}
