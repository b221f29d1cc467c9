// Scrolling changes nothing but which part of the page shows.
import test_tabs { BrowserTab, css }
import ./steps { open_phone }

with test_tabs

const reading = "Units on the printed bill"
const fridge = "Slide the hours of Fridge"

// Turns the wheel until the target is halfway down the window, and returns its box.
fn bring_to_middle(tab: BrowserTab, target: Str) -> test_tabs.BoundingBox {
  box = tab.bounding_box(target)
  tab.scroll_by(css(".glance"), 0.0, box.y + box.height / 2.0 - 400.0)
  tab.bounding_box(target)
}

// Puts a finger this far along the target, and moves it to each of these offsets from there.
fn stroke(tab: BrowserTab, target: Str, along: F64, offsets: [(F64, F64)]) {
  box = bring_to_middle(tab, target)
  (x, y) = (box.width * along, box.height / 2.0)
  tab.finger_down(target, x, y)
  for (right, down) in offsets { tab.finger_move(target, x + right, y + down) }
}

fn swipe_up(tab: BrowserTab, target: Str, along: F64) {
  top = bring_to_middle(tab, target).y
  stroke(tab, target, along, [(0.0, -150.0)])
  tab.finger_up()
  expect tab.bounding_box(target).y < top - 100.0
}

test "a swipe up from a slider scrolls the page, and a sideways drag sets the hours" {
  tab = open_phone()
  swipe_up(tab, fridge, 0.33)
  expect tab.value(fridge) == "24" and tab.is_disabled("Undo")
  expect tab.texts(css(".answer dd"))[2] == "6 h a day"
  expect steps.bill(tab) == "₹2,345.05 for 429 units"
  tab.reload()
  expect steps.bill(tab) == "₹2,345.05 for 429 units"

  stroke(tab, fridge, 0.25, [(tab.bounding_box(fridge).width / 4.0, 0.0)])
  expect tab.value("Hours a day of Fridge") == "12.00"
  tab.finger_up()
  expect steps.bill(tab) == "₹2,125.35 for 403 units"  // 428.1, less 70 W for 12 h on 30 days.
  tab.click("Undo")
  expect tab.value(fridge) == "24" and tab.is_disabled("Undo")
}

test "a scroll from a slider leaves a reading open, and each machine's hours as they were" {
  tab = open_phone()
  tab.type(reading, "500")
  swipe_up(tab, "Slide the hours of Air conditioner", 0.9)
  expect tab.value("Hours a day of Air conditioner") == "7.00"
  expect tab.has_text(css(".verdict"), "leave out 71 units")

  tab.type("Household", "Example: two ACs")
  swipe_up(tab, "Hours of cooling", 0.5)
  expect tab.value("Hours a day of Bedroom AC") == "8.00"
  expect tab.value("Hours a day of Hall AC") == "3.00"
  expect steps.bill(tab) == "₹3,654.80 for 584 units"
}

test "a scroll from the chart leaves the home's label on it" {
  tab = open_phone()
  swipe_up(tab, css(".plot"), 0.5)
  expect tab.texts(css(".marker")) == ["This home, 429 units ₹2,345.05"]
}

// The page has an open reading, and a step each to undo and redo.
fn open_at_work() -> BrowserTab {
  tab = open_phone()
  tab.type(reading, "440")
  tab.click("Iron is on")
  tab.click("Undo")
  tab
}

fn state_of(tab: BrowserTab) -> (Text, Text?) { (tab.screen(), tab.stored(:local, "workbook")) }

// A thumb seldom goes straight, and often starts off to one side.
const swipes: List<List<(F64, F64)>> = [
  [(0.0, -60.0)],
  [(0.0, 60.0)],
  [(9.0, 0.0), (9.0, -60.0)],
  [(-25.0, -40.0), (-90.0, -60.0)],
]

test "a swipe from anything that takes a touch changes nothing but the page's position" {
  set_time_limit(5m)
  tab = open_at_work()
  before = state_of(tab)

  // A grip in the list of turns is there to be dragged up and down, so it never scrolls.
  touchable = css(
    "main :is(input, select, button, [tabindex], [data-tip], .turn):not(#toolbar *, .turns button)"
  )
  for at in 0..tab.bounding_boxes(touchable).size {
    box = tab.bounding_boxes(touchable)[at]
    tab.scroll_by(css(".glance"), 0.0, box.y + box.height / 2.0 - 400.0)
    (page, from) = (tab.bounding_box(css("main")), tab.bounding_boxes(touchable)[at])
    (x, y) = (from.x + from.width * 0.6, from.y + from.height / 2.0 - page.y)
    tab.finger_down(css("main"), x, y)
    for (right, down) in swipes[at % swipes.size] {
      tab.finger_move(css("main"), max(x + right, 1.0), y + down)
    }

    expect state_of(tab) == before
    tab.finger_up()
    expect state_of(tab) == before
  }
}

test "no swipe from a slider changes anything, even while the finger is down" {
  set_time_limit(120s)
  tab = open_at_work()
  before = state_of(tab)
  for slider in [fridge, "Hours of cooling"] {
    for offsets in swipes {
      stroke(tab, slider, 0.7, [])
      expect state_of(tab) == before
      tab.cancel_touch()
      stroke(tab, slider, 0.7, offsets)
      tab.finger_up()
      expect state_of(tab) == before
    }
  }

  tab.click("Redo")
  expect not tab.is_checked("Iron is on")
}

test "the wheel changes nothing, even over the control that has the focus" {
  control = each(fridge, "Hours of cooling", "Hours a day of Fridge", "Days in the month", reading)
  tab = open_at_work()
  tab.focus(control)
  before = state_of(tab)
  for down in [-40.0, 40.0] {
    tab.scroll_by(control, 0.0, down)
    expect state_of(tab) == before
  }
}

test "a tap still sets a slider, as one step, and the keys work after a scroll" {
  tab = open_phone()
  tab.tap(fridge)
  expect tab.value("Hours a day of Fridge") == "12.00"
  swipe_up(tab, fridge, 0.9)
  tab.press_in(fridge, "right")
  expect tab.value("Hours a day of Fridge") == "12.25"
  tab.tap("Hours of cooling")
  tab.click("Undo")
  expect tab.value("Hours a day of Air conditioner") == "7.00" and tab.value(fridge) == "12.25"
}

test "a tap or a sideways drag still reads the chart" {
  tab = open_phone()
  tab.tap(css(".plot"))
  expect tab.texts(css(".probe")) == ["300 units ₹832.50"]
  stroke(tab, css(".plot"), 0.25, [(tab.bounding_box(css(".plot")).width / 2.0, 0.0)])
  expect tab.texts(css(".probe")) == ["450 units ₹2,522.50"]
}
