import test_tabs { BrowserTab, css, open_tab }

with test_tabs

test "units that the list leaves out can be added, and then leave less room for cooling" {
  tab = open_tab("/")
  tab.type("Units on the printed bill", "470")
  expect tab.texts(css(".verdict"))
    == ["This tariff charges ₹2,691.50 for that. The appliances leave out 41 units."]
  tab.click("Add them as “Everything else”")
  expect tab.texts(css(".total")) == ["₹2,691.50 for 470 units"]
  expect tab.has_text(css(".verdict"), "The appliances match it.")
  expect tab.count(css("#meter button")) == 0
  expect tab.texts(css(".choice .hours"))[1] == "5 h a day"
}

test "a list that's over the reading is pointed out, and the reading stays with its household" {
  tab = open_tab("/")
  tab.type("Units on the printed bill", "400")
  expect tab.has_text(css(".verdict"), "₹1,300 for that. The appliances come to 29 units more.")
  tab.type("Household", "Example: two ACs")
  expect tab.value("Units on the printed bill") == "" and tab.count(css(".verdict")) == 0
}

test "a reading that can't be used is explained" {
  tab = open_tab("/")
  for typed in ["6001", "-5", "4.5", "many"] {
    tab.type("Units on the printed bill", typed)
    expect tab.is_visible("Enter whole units, up to 6,000.")
  }

  tab.type("Units on the printed bill", " 1,200 ")
  expect tab.has_text(css(".verdict"), "leave out 771 units")
}

test "a reading is read as the page's other numbers are" {
  tab = open_tab("/")
  for typed in ["429,5", "4,5"] {
    tab.type("Units on the printed bill", typed)
    expect tab.is_visible("Enter whole units, up to 6,000.") and tab.count(css(".verdict")) == 0
  }

  tab.type("Units on the printed bill", "४२९")
  expect tab.has_text(css(".verdict"), "The appliances match it.")
}

test "units that were cut to follow the hours aren't offered as missing" {
  tab = open_tab("/")
  tab.type("Units on the printed bill", "474")
  tab.click("Add them as “Everything else”")
  tab.click("Use the hours for 400 units")
  expect tab.texts(css(".total")) == ["₹1,259.05 for 393 units"]
  expect not tab.has_text(css("#meter"), "leave out") and tab.count(css("#meter button")) == 0
}

// Each of these takes the example's 429 units to 440 or more.
type Raise =
  | add_missing
  | slide
  | slide_cooling
  | type_hours
  | longer_month
  | edit_watts
  | add_geyser

fn raise(tab: BrowserTab, way: Raise) {
  match way {
    :add_missing => tab.click("Add them as “Everything else”")
    :slide => tab.type("Slide the hours of Iron", "1")
    :slide_cooling => tab.type("Hours of cooling", "8")
    :type_hours => {
      tab.type("Hours a day of Iron", "1")
      tab.press("enter")
    }
    :longer_month => tab.type("Days in the month", "31")
    :edit_watts => {
      tab.click("Edit Fridge")
      tab.type("Watts each", "100")
      tab.click("Save")
    }
    :add_geyser => {
      tab.click("Add an appliance")
      tab.click(css(".kinds button", text: "Geyser"))
      tab.click("Save")
    }
  }
}

// And each of these then takes it below 440 again.
type Cut = take_hours | slide_cooling | switch_off | remove

fn cut(tab: BrowserTab, way: Cut) {
  match way {
    :take_hours => tab.click("Use the hours for 400 units")
    :slide_cooling => tab.type("Hours of cooling", "2")
    :switch_off => tab.click("Air conditioner is on")
    :remove => {
      tab.click("Edit Ceiling fans")
      tab.click("Remove")
    }
  }
}

fn is_offering(tab: BrowserTab) -> Bool {
  tab.has_text(css("#meter"), "leave out") or tab.count(css("#meter button")) > 0
}

test "once the list has reached a reading, however it did, no cut leaves units missing" {
  set_time_limit(120s)
  tab = open_tab("/")
  if each(true, false) {
    tab.type("Units on the printed bill", "440")
    expect is_offering(tab)
    raise(tab, each(Raise.all))
  } else {
    tab.type("Units on the printed bill", each("429", "400"))
  }

  expect not is_offering(tab)
  cut(tab, each(Cut.all))
  expect not is_offering(tab)
  tab.reload()
  expect not is_offering(tab) and tab.value("Units on the printed bill") == ""
}
