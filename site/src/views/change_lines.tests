import test_tabs { BrowserTab, css, open_tab }
import ../steps { add_appliance, keep, set_charges, set_hours }

with test_tabs

// Every line, down to the fixed charges and the difference.
fn lines(tab: BrowserTab) -> List<Text> {
  (whats, sums) = (tab.texts(css("#why-changed .what")), tab.texts(css("#why-changed .sum")))
  List.filled_by(whats.size, at => "{whats[at]}: {sums[at]}") + tab.texts(css(".altogether b"))
}

const same_fixed = "Fixed charges The same: ₹0.00"

fn edit_field(tab: BrowserTab, appliance: Str, field: Str, text: Str) {
  tab.click("Edit {appliance}")
  tab.type(field, text)
  tab.click("Save")
}

test "the only change has the whole difference, either way round" {
  tab = open_tab("/")
  expect lines(tab) == ["Air conditioner 5 h to 7 h: +₹1,296.60", same_fixed, "+₹1,296.60"]
  tab.type("From", "Now")
  expect lines(tab) == ["Air conditioner 7 h to 5 h: −₹1,296.60", same_fixed, "−₹1,296.60"]
}

test "two changes share a jump that neither would cause alone, whatever they're called" {
  tab = open_tab("/")
  set_hours(tab, "Air conditioner", "6")
  set_hours(tab, "Ceiling fans", "14")
  expect steps.bill(tab) == "₹2,252.10 for 418 units"
  cooling = "Air conditioner 5 h to 6 h: +₹634.00"
  expect lines(tab) == [cooling, "Ceiling fans 10 h to 14 h: +₹569.65", same_fixed, "+₹1,203.65"]
  edit_field(tab, "Fridge", "Name", "Old fridge")
  edit_field(tab, "Ceiling fans", "Name", "Fridge")
  expect lines(tab) == [cooling, "Fridge 10 h to 14 h: +₹569.65", same_fixed, "+₹1,203.65"]
}

test "no change, then fewer hours, and then a longer month" {
  tab = open_tab("/")
  keep(tab, "June")
  expect lines(tab).is_empty() and tab.has_text(css("#why-changed"), "There are no changes")
  tab.click("Use the hours for 400 units")
  expect lines(tab) == ["Air conditioner 7 h to 6 h: −₹1,086.00", same_fixed, "−₹1,086.00"]
  expect steps.kept(tab)[1] == "June ₹2,345.05 for 429 units"
  keep(tab, "Plan")
  tab.type("Days in the month", "31")
  expect lines(tab) == ["The month's length 30 days to 31 days: +₹891.65", same_fixed, "+₹891.65"]
  tab.click("Bring back June")
  expect lines(tab) == ["Air conditioner 6 h to 7 h: +₹1,086.00", same_fixed, "+₹1,086.00"]
}

test "the tariff and the month's length have parts, and the fixed charges have their own line" {
  tab = open_tab("/")
  tab.type("Days in the month", "31")
  set_charges(tab, "40", "200")
  expect lines(tab) == [
    "Air conditioner 5 h to 7 h: +₹1,344.06",
    "The tariff Surcharges 30% to 40% · Fixed charges, counted below: +₹153.61",
    "The month's length 30 days to 31 days: +₹95.18",
    "Fixed charges ₹150 to ₹200: +₹50.00",
    "+₹1,642.85",
  ]
}

test "fixed charges that are no longer waived aren't put down to the appliance" {
  tab = open_tab("/")
  set_hours(tab, "Air conditioner", "0.5")
  keep(tab, "March")
  set_hours(tab, "Air conditioner", "7")
  expect lines(tab) == [
    "Air conditioner 30 min to 7 h: +₹2,195.05",
    "Fixed charges ₹0 to ₹150: +₹150.00",
    "+₹2,345.05",
  ]
}

test "an appliance that's added isn't taken for the one that was removed" {
  tab = open_tab("/")
  keep(tab, "June")
  tab.click("Edit Iron")
  tab.click("Remove")
  if each(true, false) { tab.reload() }
  add_appliance(tab, "Geyser")
  expect steps.bill(tab) == "₹2,530.95 for 451 units"
  expect lines(tab) == [
    "Geyser Added, 2,000 W for 30 min: +₹253.50",
    "Iron Removed, was 1,000 W for 15 min: −₹67.60",
    same_fixed,
    "+₹185.90",
  ]

  // The bars start from one zero, and go opposite ways.
  (rise, fall) = (tab.bounding_box(css(".part i:not(.fall)")), tab.bounding_box(css(".part .fall")))
  expect (fall.x + fall.width - rise.x).abs() < 1.0
  expect (rise.width / fall.width).to_fixed(2) == "3.75"
}

test "of nine appliances that changed, the two that changed least are one change" {
  tab = open_tab("/")
  hours: List<(Text, Text, Text)> = [
    ("Air conditioner", "5", "7"),
    ("Ceiling fans", "9", "10"),
    ("Fridge", "23", "24"),
    ("Water pump", "0.5", "1"),
    ("Lights", "5", "6"),
    ("Television", "3", "4"),
    ("Washing machine", "0.25", "0.5"),
    ("Iron", "0", "0.25"),
  ]
  for (name, was, _) in hours { set_hours(tab, name, was) }
  keep(tab, "April")
  for (name, _, now) in hours { set_hours(tab, name, now) }
  add_appliance(tab, "Geyser")
  expect steps.kept(tab)[1] == "April ₹893.92 for 321 units"
  expect steps.bill(tab) == "₹2,598.55 for 459 units"

  // Each of these is to the nearest paisa, and together they fall one short of the difference.
  due: List<(Text, Int)> = [
    ("Air conditioner 5 h to 7 h", 1096_15),
    ("Geyser Added, 2,000 W for 30 min", 243_95),
    ("Water pump 30 min to 1 h", 115_17),
    ("Iron 0 h to 15 min", 72_09),
    ("Ceiling fans 9 h to 10 h", 64_56),
    ("Other appliances Lights, Fridge", 45_62),
    ("Washing machine 15 min to 30 min", 40_49),
    ("Television 3 h to 4 h", 26_59),
  ]
  parts = steps.parts(tab)
  expect tab.texts(css(".part .what")) == due.map(it => it.0)
  for at, part in parts { expect (part - due[at].1).abs() <= 1 }
  expect parts.sum() == 1704_63 and lines(tab)[8..] == [same_fixed, "+₹1,704.63"]
}

test "each kind of edit is put in words" {
  tab = open_tab("/")
  tab.click("Iron is on")
  edit_field(tab, "Lights", "Hours a day", "0.02")
  keep(tab, "June")
  tab.click("Iron is on")
  tab.click("Water pump is on")
  edit_field(tab, "Lights", "Hours a day", "0.03")
  edit_field(tab, "Ceiling fans", "How many", "4")
  edit_field(tab, "Air conditioner", "Watts each", "1500")
  set_hours(tab, "Air conditioner", "8")
  tab.click("Edit the tariff")
  tab.type("Price after the last step, ₹", "9")
  tab.click("Save")
  expect tab.texts(css(".part .what")).sorted() == [
    "Air conditioner 7 h to 8 h, 1,200 W to 1,500 W",
    "Ceiling fans 3 × 70 W to 4 × 70 W",
    "Iron Switched on, 1,000 W for 15 min",
    "Lights 0.02 h to 0.03 h",
    "The tariff Different prices",
    "Water pump Switched off, was 750 W for 1 h",
  ]
}
