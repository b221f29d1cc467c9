import test_tabs { BrowserTab, css, open_tab }

with test_tabs

const figures = css(".answer dd:not(.notes)")

test "the answer is for the cutoff just passed, until there's one ahead" {
  tab = open_tab("/")
  expect tab.texts(figures) == ["₹1,097.52", "₹2,345.05", "6 h a day"]
  expect tab.texts(css(".answer dt")).last() == "To be within 400 units"
  tab.type("Hours of cooling", "0.25")
  expect tab.texts(figures) == ["₹0", "₹0", "30 min a day"]
  expect tab.texts(css(".answer dt")).last() == "To be within 200 units"
}

test "two machines' shares are added, but their joint saving is a fresh bill" {
  tab = open_tab("/")
  tab.type("Household", "Example: two ACs")
  expect tab.texts(css(".share .figure"))[..2] == ["₹1,808.09", "₹837.50"]
  expect tab.texts(css(".saving .figure"))[..2] == ["₹2,834.00", "₹1,140.75"]
  expect tab.texts(figures) == ["₹2,645.59", "₹3,654.80", "2 h 45 min a day each"]
}

test "no hours are offered if the rest of the home is over the cutoff" {
  tab = open_tab("/")
  tab.type("Slide the hours of Water pump", "12")
  expect tab.texts(figures).last() == "Cut more than cooling"
}

test "the hours name their month, and those for 31 days are added if they're fewer" {
  tab = open_tab("/")
  expect tab.texts(css(".answer p")) == ["in a 30-day month", "5 h 45 min in a 31-day month"]
  tab.type("Days in the month", "31")
  expect tab.texts(figures).last() == "5 h 45 min a day"
  expect tab.texts(css(".answer p")) == ["in a 31-day month"]
  tab.type("Household", "Example: two ACs")
  expect tab.texts(css(".answer p")) == ["in a 30-day month"]
}

// Where no phrase wraps, no word can be left alone on a line.
fn expect_whole_lines(tab: BrowserTab) {
  for width in [1280, 1160, 1024, 740, 600, 412, 390, 360, 320] {
    tab.resize(width, 700)
    expect tab.bounding_boxes(css(".answer :is(dt, p, button)")).all(box => box.height < 28.0)
    expect tab.bounding_boxes(figures).all(box => box.height < 40.0)
    expect not tab.overflows_horizontally(css(".answer"))
  }
}

test "no word of the top figure is left alone on a line, whatever it says" {
  set_time_limit(120s)
  (home, control, typed) = each(
    ("Example: two ACs", "Days in the month", "30"),
    ("Example: two ACs", "Days in the month", "28"),
    ("Example: two ACs", "Hours of cooling", "24"),
    ("Example: one AC", "Slide the hours of Water pump", "10.5"),
    ("Example: one AC", "Slide the hours of Water pump", "12"),
    ("Example: one AC", "Units on the printed bill", "6000"),
  )
  tab = open_tab("/")
  tab.type("Household", home)
  tab.type(control, typed)
  expect_whole_lines(tab)
}
