import test_tabs { BrowserTab, css, open_blank_tab, open_tab }
import ../steps { add_appliance, enter_hours, pick, saved_text }

with test_tabs

const field = "Units on the printed bill"

test "units that the list leaves out can be added, and then leave less room for cooling" {
  tab = open_tab("/")
  tab.type(field, "470")
  expect tab.texts(css(".verdict"))
    == ["This tariff charges ₹2,691.50 for that. The appliances leave out 41 units."]
  tab.click("Add them as “Everything else”")
  expect tab.texts(css(".total")) == ["₹2,691.50 for 470 units"]
  expect tab.has_text(css(".verdict"), "The appliances match it.")
  expect tab.count(css("#meter button")) == 0
  expect tab.texts(css(".choice .hours"))[1] == "5 h a day"
}

test "a list that's over the reading is pointed out, and the reading stays with its household" {
  tab = open_tab("/")
  tab.type(field, "400")
  expect tab.has_text(css(".verdict"), "₹1,300 for that. The appliances come to 29 units more.")
  tab.type("Household", "Example: two ACs")
  expect tab.value(field) == "" and tab.count(css(".verdict")) == 0
}

test "a reading that can't be used is explained" {
  tab = open_tab("/")
  for typed in ["6001", "-5", "4.5", "many"] {
    tab.type(field, typed)
    expect tab.is_visible("Enter whole units, up to 6,000.")
  }

  tab.type(field, " 1,200 ")
  expect tab.has_text(css(".verdict"), "leave out 771 units")
}

test "a reading is read as the page's other numbers are" {
  tab = open_tab("/")
  for typed in ["429,5", "4,5"] {
    tab.type(field, typed)
    expect tab.is_visible("Enter whole units, up to 6,000.") and tab.count(css(".verdict")) == 0
  }

  tab.type(field, "४२९")
  expect tab.has_text(css(".verdict"), "The appliances match it.")
}

test "units that were cut to follow the hours aren't offered as missing" {
  tab = open_tab("/")
  tab.type(field, "474")
  tab.click("Add them as “Everything else”")
  tab.click("Use the hours for 400 units")
  expect tab.texts(css(".total")) == ["₹1,259.05 for 393 units"]
  expect not tab.has_text(css("#meter"), "leave out") and tab.count(css("#meter button")) == 0
}

// Each of these takes the example's 429 units to 440 or more.
type Raise =
  | add_missing
  | slide
  | slide_cooling
  | type_hours
  | longer_month
  | edit_watts
  | add_geyser

fn raise(tab: BrowserTab, way: Raise) {
  match way {
    :add_missing => tab.click("Add them as “Everything else”")
    :slide => tab.type("Slide the hours of Iron", "1")
    :slide_cooling => tab.type("Hours of cooling", "8")
    :type_hours => enter_hours(tab, "Iron", "1")
    :longer_month => tab.type("Days in the month", "31")
    :edit_watts => {
      tab.click("Edit Fridge")
      tab.type("Watts each", "100")
      tab.click("Save")
    }
    :add_geyser => add_appliance(tab, "Geyser")
  }
}

// And each of these then takes it below 440 again.
type Cut = take_hours | slide_cooling | switch_off | remove

fn cut(tab: BrowserTab, way: Cut) {
  match way {
    :take_hours => tab.click("Use the hours for 400 units")
    :slide_cooling => tab.type("Hours of cooling", "2")
    :switch_off => tab.click("Air conditioner is on")
    :remove => {
      tab.click("Edit Ceiling fans")
      tab.click("Remove")
    }
  }
}

fn is_offering(tab: BrowserTab) -> Bool {
  tab.has_text(css("#meter"), "leave out") or tab.count(css("#meter button")) > 0
}

test "once the list has reached a reading, however it did, no cut leaves units missing" {
  set_time_limit(120s)
  tab = open_tab("/")
  if each(true, false) {
    tab.type(field, "440")
    expect is_offering(tab)
    raise(tab, each(Raise.all))
  } else {
    tab.type(field, each("429", "400"))
  }

  expect not is_offering(tab)
  cut(tab, each(Cut.all))
  expect not is_offering(tab)
  tab.reload()
  expect not is_offering(tab) and tab.value(field) == ""
}

fn enter(tab: BrowserTab, text: Str) {
  tab.type(field, text)
  tab.press("enter")
}

// What a fresh tab finds in the field, which is what has been saved.
fn saved_reading() -> Text { open_tab("/").value(field) }

test "an open reading stays through a reload, a visit to another household and a copy" {
  tab = open_tab("/")
  tab.type(field, "474")
  tab.reload()
  tab.type("Household", "Example: two ACs")
  expect tab.value(field) == ""
  tab.type("Household", "Example: one AC")
  expect tab.value(field) == "474"
  pick(tab, "Make a copy")
  tab.click("Save")
  expect tab.value(field) == "474" and tab.has_text(css(".verdict"), "leave out 45 units")
}

test "entering a reading is one step to undo, and the field follows Undo and Redo" {
  tab = open_tab("/")
  for typed in ["4", "47", "474", "4740", "474"] { tab.type(field, typed) }
  tab.press("enter")
  enter(tab, "500")
  tab.click("Add them as “Everything else”")
  for expected in ["500", "474", ""] {
    tab.click("Undo")
    expect tab.value(field) == expected and is_offering(tab) == (expected != "")
  }

  expect tab.is_disabled("Undo")
  tab.click("Redo")
  expect tab.value(field) == "474" and is_offering(tab)
}

test "emptying the field closes a reading, and so does a new one that isn't above the list" {
  tab = open_tab("/")
  enter(tab, "474")
  enter(tab, each("", " ", "429", "0"))
  expect not is_offering(tab) and saved_reading() == ""
  tab.click("Undo")
  expect tab.value(field) == "474" and saved_reading() == "474"
}

test "a reading that was never above the list saves nothing, and can be compared with a cut" {
  tab = open_tab("/")
  enter(tab, "400")
  expect tab.stored(:local, "workbook") is none and tab.is_disabled("Undo")
  tab.click("Use the hours for 400 units")
  expect tab.has_text(
    css(".verdict"),
    "have changed since it was checked, and come to 7 units less.",
  )
}

test "text that isn't a reading leaves the one that was there, whatever it began with" {
  tab = open_tab("/")
  earlier = each("", "474")
  enter(tab, earlier)
  for typed in ["6", "60", "600", "6001"] { tab.type(field, typed) }
  expect tab.value(field) == "6001" and saved_reading() == earlier
}

test "the field follows another tab" {
  (tab, other) = (open_tab("/"), open_tab("/"))
  for typed in ["474", "500", ""] {
    enter(other, typed)
    expect tab.value(field) == typed
  }
}

// The thumb is a rem wide, and its middle stops half of that short of each end.
fn move_thumb(tab: BrowserTab, slider: Str, hours: F64) {
  track = tab.bounding_box(slider)
  tab.point_at(slider, 8.0 + (track.width - 16.0) * hours / 24.0, track.height / 2.0)
}

test "a drag closes a reading only if it ends at or above it" {
  slider = each("Slide the hours of Air conditioner", "Hours of cooling")
  tab = open_tab("/")
  enter(tab, "474")
  tab.type(slider, "8")
  expect tab.has_text(css(".verdict"), "leave out 9 units")

  move_thumb(tab, slider, 8.0)
  tab.pointer_down()
  move_thumb(tab, slider, 12.0)
  expect tab.value(slider) == "12"
  expect_no_hours(tab, "0 units")
  move_thumb(tab, slider, 8.0)
  tab.pointer_up()
  expect tab.has_text(css(".verdict"), "leave out 9 units") and saved_reading() == "474"
  expect_no_hours(tab, "9 units")

  move_thumb(tab, slider, 8.0)
  tab.pointer_down()
  move_thumb(tab, slider, 12.0)
  tab.pointer_up()
  tab.press_in(slider, "home")
  expect not is_offering(tab) and saved_reading() == ""
}

test "hours that are entered close a reading, though the focus stays in their control" {
  control = each("Slide the hours of Air conditioner", "Hours a day of Air conditioner")
  tab = open_tab("/")
  enter(tab, "474")
  for hours in ["8", "8.25", "7"] {
    tab.type(control, hours)
    tab.press("enter")
    expect is_offering(tab) == (hours == "8")
    if hours == "8" { expect_no_hours(tab, "9 units") } else { expect card_hours(tab)[1] == "6 h" }
  }

  tab.click("Undo")
  expect tab.has_text(css(".verdict"), "leave out 45 units")
}

test "another tab's save in the middle of a drag doesn't close the reading" {
  tab = open_tab("/")
  enter(tab, "474")
  move_thumb(tab, "Hours of cooling", 7.0)
  tab.pointer_down()
  move_thumb(tab, "Hours of cooling", 12.0)
  saved = saved_text(tab)
  tab.store(:local, "workbook", saved.replace("Example: two ACs", "Flat 8"))
  move_thumb(tab, "Hours of cooling", 8.0)
  tab.pointer_up()
  expect saved_text(tab).contains("Flat 8")
  expect tab.has_text(css(".verdict"), "leave out 9 units") and saved_reading() == "474"
}

fn expect_no_hours(tab: BrowserTab, left_out: Str) {
  expect tab.texts(css(".answer dt")).last() == "No hours yet"
  expect tab.has_text(css(".answer"), "{left_out} left out of the list")
  expect tab.texts(css("#cooling .left-out b")) == ["The list leaves out {left_out}"]
  expect not tab.has_text(css(".answer"), "a day") and tab.count(css(".choice, .bars")) == 0
}

fn card_hours(tab: BrowserTab) -> List<Text> { tab.texts(css(".choice .hours strong")) }

test "no hours are suggested until the units that are left out have been added" {
  tab = open_tab("/")
  figures = css(".total, .share .figure, .saving .figure, .reckoning dd")
  before = tab.texts(figures)
  enter(tab, "474")
  expect_no_hours(tab, "45 units")
  expect tab.texts(figures) == before and before[0] == "₹2,345.05 for 429 units"
  expect tab.texts(css(".answer dd"))[..2] == ["₹1,097.52", "₹2,345.05"]
  tab.reload()
  expect_no_hours(tab, "45 units")
  tab.type("Household", "Example: two ACs")
  expect card_hours(tab) == ["15 min", "2 h 45 min", "7 h 45 min"]
  tab.type("Household", "Example: one AC")
  pick(tab, "Make a copy")
  tab.click("Save")
  expect_no_hours(tab, "45 units")

  tab.click("Add them as “Everything else”")
  expect card_hours(tab)[..2] == ["Out of reach", "4 h 45 min"]
  tab.click("Use the hours for 400 units")
  expect tab.texts(css(".total")) == ["₹1,259.05 for 393 units"]
  expect card_hours(tab) == ["Out of reach", "4 h 45 min"] and not is_offering(tab)
  for _ in 0..2 { tab.click("Undo") }
  expect_no_hours(tab, "45 units")
}

test "a full list can't take the missing units, but longer hours can reach the reading" {
  tab = open_tab("/")
  for _ in 0..4 { add_appliance(tab, "Computer") }

  expect tab.texts(css(".total")) == ["₹2,708.40 for 472 units"]
  tab.type(field, "500")
  expect tab.has_text(css("#meter"), "leave out 28 units")
  expect tab.has_text(css("#meter"), "The list is full") and tab.count(css("#meter button")) == 0
  expect_no_hours(tab, "28 units")
  enter_hours(tab, "Water pump", "2.25")
  expect tab.has_text(css(".verdict"), "The appliances match it.")
  expect tab.texts(css(".total")) == ["₹2,945 for 500 units"]
  expect tab.texts(css(".answer dd"))[2] == "4 h a day"
}

test "a second reading's missing units are added beside the first's" {
  tab = open_tab("/")
  tab.type(field, "474")
  tab.click("Add them as “Everything else”")
  tab.type(field, "500")
  expect tab.has_text(css(".verdict"), "leave out 26 units")
  tab.click("Add them as “Everything else 2”")
  expect tab.texts(css(".appliance .name small"))[8..] == ["63 W", "36 W"]
  expect tab.texts(css(".total")) == ["₹2,945 for 500 units"]
}

test "a drag that a reload cuts short is finished, and closes a reading that it has passed" {
  tab = open_tab("/")
  tab.type(field, "474")
  tab.hover("Hours of cooling")
  tab.pointer_down()
  expect tab.value("Hours of cooling") == "12"
  expect_no_hours(tab, "0 units")
  tab.reload()
  expect tab.value("Hours a day of Air conditioner") == "12.00" and tab.value(field) == ""
  expect tab.texts(css(".total")) == ["₹3,866.05 for 609 units"]
  expect tab.texts(css(".answer dd"))[2] == "6 h a day"
}

test "the handout says what's left out, and only the screen leads to the meter check" {
  tab = open_tab("/")
  tab.resize(390, 700)
  enter(tab, "474")
  for place in [".answer button", "#cooling .left-out button"] {
    tab.click(css(place))
    expect tab.is_focused(field) and 0.0 < tab.bounding_box(field).y < 680.0
  }

  tab.set_printing(true)
  expect_no_hours(tab, "45 units")
  expect not tab.has_text(css("main"), "Go to the meter check")
}

test "what's left out is said for a home with no cooling too" {
  tab = open_tab("/")
  tab.click("New household")
  tab.click("Save")
  enter(tab, "1")
  expect_no_hours(tab, "1 unit")
}

test "a drag that begins past the reading is one edit, whichever control had the focus" {
  set_time_limit(120s)
  tab = open_tab("/")
  tab.resize(1280, 1400)
  tab.type(field, "474")
  tab.focus(each(field, "Hours a day of Air conditioner", "Slide the hours of Iron"))
  slider = each("Slide the hours of Air conditioner", "Hours of cooling")
  move_thumb(tab, slider, 12.0)
  tab.pointer_down()
  expect tab.value(slider) == "12"
  move_thumb(tab, slider, 8.0)
  tab.pointer_up()
  expect_no_hours(tab, "9 units")
  tab.click("Undo")
  expect_no_hours(tab, "45 units")
  expect tab.value(slider) == "7"
}

test "a drag that enters typed hours as it begins can still pass the reading and come back" {
  tab = open_tab("/")
  tab.resize(1280, 1400)
  enter(tab, "474")
  move_thumb(tab, "Hours of cooling", 6.0)
  tab.type("Hours a day of Iron", "0")
  tab.pointer_down()
  for hours in [12.0, 8.0] { move_thumb(tab, "Hours of cooling", hours) }
  tab.pointer_up()
  expect_no_hours(tab, "17 units")
}

test "a finger's drag closes a reading only if it ends at or above it" {
  tab = open_blank_tab()
  tab.add_touch_screen()
  tab.visit("/")
  tab.type(field, "474")
  slider = "Slide the hours of Air conditioner"
  track = tab.bounding_box(slider)
  last = each(0.3, 0.5)
  tab.finger_down(slider, track.width * 0.3, track.height / 2.0)
  for place in [0.5, 0.8, last] {
    tab.finger_move(slider, track.width * place, track.height / 2.0)
  }

  expect is_offering(tab) == (last == 0.3) and tab.count(css(".choice")) == 0
  tab.finger_up()
  expect (tab.count(css(".choice")) == 0) == (last == 0.3)
  expect tab.value(slider) == if last == 0.3 { "6.75" } else { "12" }
}
