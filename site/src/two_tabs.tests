// What one tab does must never cost another tab its work.
import json
import test_tabs { BrowserTab, css, open_tab }
import ./steps { glance, names, saved_book, with_flat_8 }
import ./deeds { Deed, begin, finish }
import ./rules/household { Appliance, Household }
import ./rules/kinds { Kind }
import ./rules/tariff { Tariff }
import ./rules/workbook { Workbook }

with test_tabs

test "undo can't erase another tab's work" {
  (first, second) = (open_tab("/"), open_tab("/"))
  first.click("Iron is on")
  expect not first.is_disabled("Undo")
  second.click("Lights is on")
  expect first.is_disabled("Undo") and glance(first) == "₹2,159.15 407 units"
}

test "a run of keys that goes on after another tab's save is a new step, which keeps that save" {
  (tab, other) = (open_tab("/"), open_tab("/"))
  tab.press_in("Slide the hours of Lights", "up")
  other.click("Iron is on")
  for _ in 0..2 { tab.press_in("Slide the hours of Lights", "up") }
  tab.click("Undo")
  expect tab.value("Hours a day of Lights") == "6.25" and not tab.is_checked("Iron is on")
  expect tab.is_disabled("Undo")
}

test "two tabs that add a household at the same moment each keep theirs" {
  tab = open_tab("/")
  tab.click("New household")
  tab.type("Name", "Flat 9")

  // The other tab has saved, and this one hasn't heard of it yet.
  tab.store(:local, "workbook", with_flat_8(), is_heard: false)
  tab.click("Save")
  expect names(tab)[3..] == ["Flat 8", "Flat 9"]
  expect tab.has_text(css("#toolbar option:checked"), "Flat 9")
}

test "a switch doesn't erase what another tab has just saved in the same household" {
  tab = open_tab("/")
  var theirs = workbook.example()
  theirs.put_household(theirs.households[0].with_name("Flat 8"))
  tab.store(:local, "workbook", json.encode(theirs), is_heard: false)
  tab.click("Iron is on")
  expect tab.texts(css("#toolbar option:checked")) == ["Flat 8"]
    and not tab.is_checked("Iron is on")
}

test "undo doesn't erase a household that another tab has just added" {
  tab = open_tab("/")
  tab.click("Iron is on")
  var theirs = saved_book(tab)
  _ = theirs.add_household(Household(0, "Flat 8"))
  tab.store(:local, "workbook", json.encode(theirs), is_heard: false)
  tab.click("Undo")
  expect names(tab)[3..] == ["Flat 8"] and tab.is_disabled("Undo")
}

test "a form that another tab has just overtaken says so, and keeps what was typed" {
  tab = open_tab("/")
  tab.click("Edit Iron")
  tab.type("How many", "2")
  theirs = json.encode(workbook.example()).replace(`"watts":1000`, `"watts":1100`)
  tab.store(:local, "workbook", theirs, is_heard: false)
  tab.click("Save")
  expect tab.has_text(css("[role=alert]"), "this has changed since you saw it")
  expect tab.value("Watts each") == "1100" and tab.value("How many") == "2"
  expect tab.is_disabled("Undo")
}

// The other tab changes the tariff, the list of households and every appliance of the open one.
fn changed_all_over(book: Workbook) -> Workbook {
  (given, home) = (book.tariff, book.households[0])
  var theirs = book, changed = home.with_added(Kind.heater.typical(0)) else panic("no room")
  for it in home.appliances {
    changed = changed.with_changed(Appliance { ..it, watts: 333 })
  }

  theirs.put_household(changed)
  _ = theirs.add_household(Household(0, "Flat 8"))
  theirs.tariff = Tariff(given.steps, given.top_rate, given.surcharge, 99, given.bands)
  theirs
}

// Returns the other tab's workbook, which it saves just before the last press, and the final one.
fn race(deed: Deed, change: fn(Workbook) -> Workbook, is_heard: Bool) -> (Workbook, Workbook) {
  tab = open_tab("/", browser: "{is_heard}")
  tab.click("Lights is on")
  begin(tab, deed)
  theirs = change(saved_book(tab))
  tab.store(:local, "workbook", json.encode(theirs), is_heard)
  finish(tab, deed)
  (theirs, saved_book(tab))
}

test "a tab that hasn't heard of another's save yet ends with the same workbook as one that has" {
  set_time_limit(120s)
  deed = each(Deed.all)
  (theirs, heard) = race(deed, book => changed_all_over(book), true)
  expect race(deed, book => changed_all_over(book), false).1 == heard
  expect heard.tariff.fixed == 99 and heard.households.any(home => home.name == "Flat 8")
  expect (heard == theirs) == (deed is :undo | :redo)
}

test "a household that has just been removed stays so, and no other gets its changes" {
  set_time_limit(120s)
  deed = each(Deed.all.filter(it => it is not :add_household | :copy_household | :edit_tariff))
  (theirs, last) = race(deed, book => {
    var rest = book
    rest.remove_household(1)
    rest
  }, false)

  expect last == theirs
}

// The other tab removes the household at this position, or else adds one.
type Shuffle = remove(u8) | add
type Shuffles = List<Shuffle> where it.size <= 5

test "a tab keeps its household while that's there, and a form that isn't about it anyway" (
  shuffles: Shuffles,
  form_at: u8,
) {
  set_time_limit(5m)
  (button, field) = [
    ("Edit the tariff", "Surcharges and tax, %"),
    ("Tariff", "Surcharges and tax, %"),
    ("New household", "Name"),
  ][form_at % 3]
  tab = open_tab("/")
  tab.type("Household", "Example: two ACs")
  tab.click(css("button", text: button))
  tab.type(field, "12")
  var book = workbook.example(), open_id = 3
  for shuffle in shuffles {
    match shuffle {
      :remove(at) => book.remove_household(book.households[at % book.households.size].id)
      :add => _ = book.add_household(Household(0, "Flat"))
    }

    tab.store(:local, "workbook", json.encode(book))
    if not book.households.any(home => home.id == open_id) { open_id = book.households[0].id }
    expect tab.value("Household") == "{open_id}"
    expect tab.count(css("dialog")) == 1 and tab.value(field) == "12"
  }
}
