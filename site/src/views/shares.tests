import test_tabs { css, open_tab }

with test_tabs

// These figures come from a separate program that tried all 40,320 orders with exact fractions.
test "the table has each appliance's units, share and saving" {
  tab = open_tab("/")
  expect tab.texts(css("#shares .name")) == [
    "Air conditioner", "Ceiling fans", "Fridge", "Water pump", "Lights", "Television",
    "Washing machine", "Iron",
  ]
  expect tab.texts(css(".energy"))
    == ["252.0", "63.0", "50.4", "22.5", "14.4", "10.8", "7.5", "7.5"]
  expect tab.texts(css(".share .figure"))
    == ["₹1,097.52", "₹372.54", "₹341.60", "₹156.71", "₹75.62", "₹57.06", "₹47.00", "₹47.00"]
  expect tab.texts(css(".saving .figure"))
    == ["₹2,345.05", "₹1,243.95", "₹1,173.75", "₹194.35", "₹126.75", "₹92.95", "₹67.60", "₹67.60"]
  expect tab.texts(css(".reckoning dd")) == ["₹2,195.05", "₹150.00", "₹2,345.05"]
}

test "the bars are drawn from the same figures" {
  tab = open_tab("/")
  expect tab.texts(css(".ribbon b"))[0] == "47%"
  expect (tab.attribute(css(".ribbon .cooling"), "style") else "").contains("109752")
  expect (tab.attribute(css(".ribbon .fixed"), "style") else "").contains("15000")
  expect (tab.attribute(css("tr:has(.cooling) .share i"), "style") else "").contains("46.80")
  expect (tab.attribute(css("tr:has(.cooling) .saving i"), "style") else "").contains("100%")
}

test "switching an appliance off lowers the bill by just the saving that was shown" {
  tab = open_tab("/")
  tab.click("Ceiling fans is on")
  expect tab.texts(css(".total")) == ["₹1,101.10 for 366 units"]  // ₹2,345.05 − ₹1,243.95.
  expect tab.texts(css("#shares .name")).last() == "Ceiling fans"
  expect tab.texts(css(".share .figure")).last() == "₹0.00"
  expect tab.texts(css(".saving .figure")).last() == "₹0.00"
}

test "a free bill has no shares and no fixed charges" {
  tab = open_tab("/")
  tab.click("Air conditioner is on")
  expect tab.texts(css(".reckoning dd")) == ["₹0.00", "₹0.00", "₹0.00"]
  expect tab.count(css(".ribbon")) == 0
}
