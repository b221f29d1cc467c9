import test_tabs { BrowserTab, css, open_tab }
import ../steps { keep, set_hours }

with test_tabs

fn gist(tab: BrowserTab) -> Text { tab.texts(css(".gist"))[0] }

fn sides(tab: BrowserTab) -> List<Text> { tab.texts(css(".sides option:checked")) }

fn bills(tab: BrowserTab) -> List<Text> {
  tab.texts(css(".two-bills :is(th, td)")).chunks(4).map(cells => cells.join(" | "))
}

test "the first visit compares last month with now" {
  tab = open_tab("/")
  expect gist(tab) == "From Last month to Now, the units rose 20% and the bill rose 124%."
  expect bills(tab) == [
    "Item | Last month | Now | Difference",
    "Units | 357 | 429 | rose 72",
    "Energy | ₹1,306.50 | ₹1,688.50 | rose ₹382.00",
    "Surcharges | ₹391.95 | ₹506.55 | rose ₹114.60",
    "Less subsidy | ₹800.00 | ₹0.00 | fell ₹800.00",
    "Fixed charges | ₹150.00 | ₹150.00 | same",
    "The bill | ₹1,048.45 | ₹2,345.05 | rose ₹1,296.60",
  ]
}

test "picking the month that's on the other side swaps the two" {
  tab = open_tab("/")
  if each(true, false) { tab.type("From", "Now") } else { tab.type("To", "Last month") }
  expect gist(tab) == "From Now to Last month, the units fell 17% and the bill fell 55%."
  expect bills(tab)[0] == "Item | Now | Last month | Difference"
  expect bills(tab)[6] == "The bill | ₹2,345.05 | ₹1,048.45 | fell ₹1,296.60"
  expect tab.is_disabled("Undo")
}

test "with no month kept, it says how to start" {
  tab = open_tab("/")
  if each(true, false) {
    tab.type("Household", "Example: two ACs")
  } else {
    tab.click("Remove Last month")
  }

  expect tab.has_text(css("#why-changed"), "press “Keep this month”") and sides(tab).is_empty()
}

test "a picked pair stays through edits, until a month is kept or one of the two is removed" {
  tab = open_tab("/")
  keep(tab, "June")
  expect gist(tab) == "From June to Now, the units didn't change and the bill didn't change."
  tab.type("To", "Last month")
  set_hours(tab, "Air conditioner", "6")
  tab.click("Undo")
  expect sides(tab) == ["June", "Last month"]
  keep(tab, "July")
  expect sides(tab) == ["July", "Now"]
  tab.type("To", "June")
  tab.click("Remove June")
  expect sides(tab) == ["July", "Now"]
}

test "a replaced month is the one last kept, after a reload too" {
  tab = open_tab("/")
  keep(tab, "June")
  keep(tab, "Last month")
  tab.click("Replace")
  expect sides(tab) == ["Last month", "Now"]
  tab.reload()
  expect sides(tab) == ["Last month", "Now"]
}

test "a bill that rose from nothing is given no percentage" {
  tab = open_tab("/")
  set_hours(tab, "Air conditioner", "0.5")
  keep(tab, "March")
  set_hours(tab, "Air conditioner", "7")
  expect gist(tab) == "From March to Now, the units rose 120% and the bill rose from ₹0."
}

test "a month that's kept as “Now” is told apart from the present" {
  tab = open_tab("/")
  keep(tab, "now")
  set_hours(tab, "Air conditioner", "5")
  expect gist(tab) == "From now (kept) to Now, the units fell 17% and the bill fell 55%."
}

test "while a reading is open, a comparison with Now gives no figures, and nothing is to spare" {
  tab = open_tab("/")
  keep(tab, "June")
  set_hours(tab, "Air conditioner", "6")
  expect tab.has_text(css("main"), "7 units to spare")
  tab.type("Units on the printed bill", "474")
  expect not tab.has_text(css("main"), "to spare")
  for (from, to) in [("Last month", "Now"), ("Now", "June")] {
    tab.type("From", from)
    tab.type("To", to)
    expect tab.has_text(css("#why-changed"), "The list leaves out 81 units")
    expect not tab.has_text(css("#why-changed"), "₹")
  }

  tab.type("From", "Last month")
  expect gist(tab) == "From Last month to June, the units rose 20% and the bill rose 124%."
  expect not tab.has_text(css("#why-changed"), "leaves out")
}

test "the handout has the comparison that's showing, if any, and none of its controls" {
  tab = open_tab("/")
  tab.type("From", "Now")
  tab.set_printing(true)
  expect tab.is_visible("Why did the bill change?") and tab.is_visible(css(".two-bills"))
  expect gist(tab).starts_with("From Now to Last month") and tab.is_visible(css(".part .lane"))
  expect not tab.is_visible(css(".sides")) and not tab.is_visible("Keep this month")
  tab.set_printing(false)
  tab.type("Household", "Example: two ACs")
  expect tab.is_visible("Why did the bill change?")
  tab.set_printing(true)
  expect not tab.is_visible("Why did the bill change?")
}

test "long names and large bills fit any window, down to a small phone" {
  tab = open_tab("/")
  set_hours(tab, "Iron", "24")
  set_hours(tab, "Water pump", "24")
  keep(tab, "M".repeat(40))
  tab.click("Bring back Last month")
  for width in [1280, 1024, 660, 490, 390, 320] {
    tab.resize(width, 700)
    for part in ["html", "#months", "#why-changed", ".two-bills :has(> table)"] {
      expect not tab.overflows_horizontally(css(part))
    }
  }
}
