import test_tabs { css, open_tab }

with test_tabs

test "the air conditioner gets a quarter of the blame if it's first, and all of it if it's last" {
  tab = open_tab("/")
  expect tab.has_text(css("#why-fair"), "all 40,320 orders")
  expect tab.texts(css(".who"))[..4]
    == ["Air conditioner passes 200", "Ceiling fans", "Fridge", "Water pump"]

  // The running totals are 252, 315, 366, 388, 403, 414, 421 and 429 units.
  expect tab.texts(css(".added"))
    == ["+₹542.10", "+₹184.27", "+₹224.73", "+₹128.70", "+₹895.55", "+₹92.95", "+₹59.15", "+₹67.60"]
  expect tab.texts(css(".who"))[4] == "Lights passes 400"

  tab.click("Cooling last")
  expect tab.texts(css(".who")).last() == "Air conditioner passes 200 and 400"
  expect tab.texts(css(".added")).last() == "+₹2,195.05"
  tab.click("Cooling first")
  expect tab.texts(css(".added"))[0] == "+₹542.10"
}

test "each bar starts where the one above it ends" {
  tab = open_tab("/")
  style = tab.attribute(css(".turns li:nth-child(2) .lane i"), "style") else ""
  expect style.contains("left: 24.69") and style.contains("width: 8.39")
}

test "a row can be dragged, and no order changes the shares" {
  tab = open_tab("/")
  shares = tab.texts(css(".share .figure"))
  tab.drag(css(".who b", text: "Fridge"), css(".who b", text: "Air conditioner"))
  expect tab.texts(css(".who b"))[..2] == ["Fridge", "Air conditioner"]
  before = tab.texts(css(".who b"))
  tab.click("Shuffle")
  expect tab.texts(css(".who b")) != before and tab.texts(css(".who b")).sorted() == before.sorted()
  expect tab.texts(css(".share .figure")) == shares
}

test "a free bill has no blame to explain" {
  tab = open_tab("/")
  tab.click("Air conditioner is on")
  expect tab.count(css("#why-fair")) == 0
}
