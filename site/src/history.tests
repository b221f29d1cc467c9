import test_tabs { BrowserTab, css, open_tab }
import ./steps { glance, names, pick, saved_book, saved_text }
import ./rules/household { Household }
import ./rules/workbook

with test_tabs

test "changes are undone and redone one at a time" {
  tab = open_tab("/")
  expect tab.is_disabled("Undo")
  tab.click("Use the hours for 400 units")
  tab.click("Ceiling fans is on")
  tab.click("Undo")
  expect glance(tab) == "₹1,259.05 393 units"
  tab.click("Undo")
  expect glance(tab) == "₹2,345.05 429 units" and tab.is_disabled("Undo")
  tab.click("Redo")
  expect glance(tab) == "₹1,259.05 393 units"
}

test "taking a suggestion twice, or saving an unchanged tariff, leaves nothing more to undo" {
  tab = open_tab("/")
  tab.double_click("Use the hours for 400 units")
  tab.click("Edit the tariff")
  tab.click("Save")
  tab.click("Undo")
  expect glance(tab) == "₹2,345.05 429 units" and tab.is_disabled("Undo")
}

test "each whole drag of a slider is one step" {
  tab = open_tab("/")
  slider = "Slide the hours of Air conditioner"
  width = tab.bounding_box(slider).width
  for places in [[0.3, 0.5, 0.999], [0.9, 0.4, 0.001]] {
    tab.point_at(slider, width * places[0], 10.0)
    tab.pointer_down()
    for place in places[1..] { tab.point_at(slider, width * place, 10.0) }
    tab.pointer_up()
  }

  expect glance(tab) == "₹0 177 units"
  tab.click("Undo")
  expect glance(tab) == "₹7,673.10 1,041 units"
  tab.click("Undo")
  expect glance(tab) == "₹2,345.05 429 units" and tab.is_disabled("Undo")
}

test "undoing a removal brings the household back, and opens it" {
  tab = open_tab("/")
  tab.type("Household", "Example: desert cooler")
  pick(tab, "Remove this household")
  tab.click("Remove")
  expect glance(tab) == "₹2,345.05 429 units"
  tab.click("Undo")
  expect glance(tab) == "₹569.25 210 units"
}

test "trying hours with the arrow keys can be undone, however many presses it took" {
  set_time_limit(120s)
  tab = open_tab("/")
  tab.type("Household", "Example: two ACs")
  for key in ["right", "left"] {
    for _ in 0..55 { tab.press_in("Hours of cooling", key) }
  }

  while tab.is_enabled("Undo") { tab.click("Undo") }
  expect tab.value("Hours a day of Bedroom AC") == "8.00"
  expect tab.value("Hours a day of Hall AC") == "3.00"
}

test "each visit to a control for hours is one step, whichever keys are pressed" {
  control = each("Hours of cooling", "Slide the hours of Lights", "Hours a day of Lights")
  keys = each("up up", "down up down down")
  tab = open_tab("/")
  tab.click("Iron is on")
  var earlier = List<Text?>()
  for _ in 0..2 {
    was = tab.stored(:local, "workbook")
    for key in keys.split(' ') { tab.press_in(control, key) }
    tab.focus("Iron is on")
    expect tab.stored(:local, "workbook") != was
    earlier.push(was)
  }

  for was in earlier.reversed() {
    tab.click("Undo")
    expect tab.stored(:local, "workbook") == was
  }
}

test "redo shows the household that it changes" {
  tab = open_tab("/")
  tab.type("Slide the hours of Air conditioner", "5")
  tab.type("Household", "Example: two ACs")
  tab.click("Undo")
  tab.click("Redo")
  expect tab.texts(css("#toolbar option:checked")) == ["Example: one AC"]
  expect glance(tab) == "₹1,048.45 357 units"
}

type Move = visit(Size) | switch_fridge | copy_household | remove_household | undo | redo

fn saved_homes(tab: BrowserTab) -> List<Household> {
  if tab.stored(:local, "workbook") is none { return workbook.example().households }
  saved_book(tab).households
}

test "Undo and Redo never change a household out of sight" {
  set_time_limit(120s)
  changes = [Move.switch_fridge, :copy_household, :remove_household]
  moves = [each(changes), each(changes), :undo, :undo, :redo, :redo, :undo, :undo]
  tab = open_tab("/")
  stride = each(1, 2)
  for at, move in moves {
    make(tab, :visit(at * stride))
    make(tab, move)
  }
}

fn make(tab: BrowserTab, move: Move) {
  before = saved_homes(tab)
  match move {
    :visit(at) => tab.type("Household", before[at % before.size].name)
    :switch_fridge => tab.click("Fridge is on")
    :copy_household => {
      pick(tab, "Make a copy")
      tab.click("Save")
    }
    :remove_household => {
      pick(tab, "Remove this household")
      tab.click("Remove")
    }
    :undo => tab.click("Undo")
    :redo => tab.click("Redo")
  }

  for home in saved_homes(tab) {
    if not before.has(home) { expect tab.value("Household") == "{home.id}" }
  }
}

test "Undo takes back the last 100 changes, and no more" {
  set_time_limit(5m)
  tab = open_tab("/")
  for _ in 0..101 { tab.click("Iron is on") }
  for _ in 0..100 {
    expect tab.is_enabled("Undo")
    tab.click("Undo")
  }

  expect tab.is_disabled("Undo") and not tab.is_checked("Iron is on")
  expect glance(tab) == "₹2,277.45 421 units"
}
