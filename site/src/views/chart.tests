import test_tabs { BrowserTab, css, open_tab }
import ../steps

with test_tabs

// The first and last points of a line, each as units and rupees.
fn ends(tab: BrowserTab, tone: Str, line: Str) -> Text {
  listed = tab.attribute(css("[data-tone={tone}] polyline.{line}"), "points") else ""
  points = listed.split(' ').list()
  "{points[0]} to {points[points.size - 1]}"
}

test "the curve has a piece for each band, and a jump between them" {
  tab = open_tab("/")
  expect ends(tab, "most", "bill") == "0,0 to 200,0"
  expect ends(tab, "most", "full") == "0,150 to 200,930"
  expect ends(tab, "some_left", "jump") == "200,0 to 201,542.92"
  expect ends(tab, "some_left", "bill") == "201,542.92 to 400,1300"
  expect ends(tab, "lost", "jump") == "400,1300 to 401,2108.45"
  expect ends(tab, "lost", "bill") == "401,2108.45 to 600,3790"
  expect tab.attribute(css(".plot svg"), "viewBox") == "0 -4000 600 4000"
  expect tab.texts(css(".level")) == ["₹0", "₹1,000", "₹2,000", "₹3,000", "₹4,000"]
  expect tab.texts(css(".zone b")) == ["Up to 200", "Up to 400", "Over 400"]
  expect tab.texts(css(".zone span")) == ["Free", "50% off, at most ₹800", "No subsidy"]
}

test "the home's marker is on the curve, and the axes grow to keep it in view" {
  tab = open_tab("/")
  expect tab.texts(css(".marker")) == ["This home, 429 units ₹2,345.05"]
  style = tab.attribute(css(".marker"), "style") else ""
  expect style.contains("left: 71.5%") and style.contains("bottom: 58.626")

  tab.type("Slide the hours of Air conditioner", "24")
  expect tab.texts(css(".marker")) == ["This home, 1,041 units ₹7,673.10"]
  expect tab.texts(css(".tick")).last() == "1,200"
}

test "the arrow keys read along the curve, until the focus leaves" {
  tab = open_tab("/")
  for _ in 0..3 { tab.press_in(css(".plot"), "down") }
  tab.press("right")
  expect tab.texts(css(".probe")) == ["400 units ₹1,300"]
  tab.press("right")
  expect tab.texts(css(".probe")) == ["401 units ₹2,108.45"]
  tab.focus("Iron is on")
  expect tab.count(css(".probe")) == 0
}

test "the pointer reads the bill that's under it" {
  tab = open_tab("/")
  plot = tab.bounding_box(css(".plot"))
  tab.point_at(css(".plot"), plot.width / 2.0, 50.0)
  expect tab.texts(css(".probe")) == ["300 units ₹832.50"]
}

// Where the middle of an element is on the plot, in whole percent from its bottom left corner.
fn middle_of(tab: BrowserTab, selector: Str) -> Text {
  (plot, box) = (tab.bounding_box(css(".plot")), tab.bounding_box(css(selector)))
  right = (box.x + box.width / 2.0 - plot.x) / plot.width
  up = (plot.y + plot.height - box.y - box.height / 2.0) / plot.height
  "{(100.0 * right).to_fixed(0)},{(100.0 * up).to_fixed(0)}"
}

test "the zones and the axes' labels are where their numbers say" {
  tab = open_tab("/")
  expect middle_of(tab, ".zone[data-tone=most]") == "17,50"
  expect middle_of(tab, ".zone[data-tone=some_left]") == "50,50"
  expect middle_of(tab, ".zone[data-tone=lost]") == "83,50"
  expect middle_of(tab, ".level:nth-of-type(4)") == "50,75"
  expect middle_of(tab, ".tick:nth-of-type(5)").starts_with("67,")
}

test "the subsidy's shading goes out along the bill, and back along the full price" {
  outline = open_tab("/").attribute(css("[data-tone=some_left] .subsidy"), "points") else ""
  expect outline.starts_with("201,542.92 ") and outline.ends_with(" 201,935.85")
  expect outline.contains(" 400,1300 400,2100 ")
}

test "the compared months are marked, while their tariff is the present one" {
  tab = open_tab("/")
  expect tab.texts(css(".month-key")) == ["Last month, ₹1,048.45 for 357 units"]
  expect middle_of(tab, ".month-mark").ends_with(",26") and tab.count(css(".marker.home")) == 1
  expect (tab.attribute(css(".month-mark"), "style") else "").contains("left: 59.5%")

  steps.set_charges(tab, "40", "200")
  expect tab.count(css(".month-mark")) == 0 and tab.count(css(".month-key")) == 0
  steps.keep(tab, "June")
  tab.type("To", "Last month")
  expect tab.texts(css(".month-key")) == ["June, ₹2,563.90 for 429 units"]
}

test "the axes grow to keep a compared month in view, and no other" {
  tab = open_tab("/")
  steps.set_hours(tab, "Air conditioner", "24")
  steps.keep(tab, "June")
  steps.set_hours(tab, "Air conditioner", "7")
  tab.type("To", "Last month")
  expect tab.texts(css(".tick")).last() == "1,200" and tab.count(css(".month-mark")) == 2
  expect middle_of(tab, ".month-mark:not(.second)") == "87,77"
  expect middle_of(tab, ".month-mark.second") == "30,10"
  tab.type("From", "Now")
  expect tab.texts(css(".tick")).last() == "600" and tab.count(css(".month-mark")) == 1
}
