import ./backup
import ./examples
import ./kinds { Kind }
import ./tariff { delhi }
import ./workbook { Workbook }

fn flat() -> Household {
  Household(1, "Flat 1").with_appliances([Kind.fridge.typical(1), Kind.iron.typical(2)])
}

fn keeping(home: Household, names: [Name]) -> Household {
  var last = home
  for name in names { last = last.with_kept(name, delhi(), true) }
  last
}

fn names_in(home: Household) -> List<Text> { home.months.kept.map(month => month.name) }

test "the first example has last month kept, and the others have none" {
  bills = examples.households().map(home => home.months.kept.map(month => month.bill().total()))
  expect bills == [[1048_45], [], []]
}

test "a name that's used again replaces its month in its place, and only when that's agreed" {
  home = keeping(flat(), ["March", "Été", "May"]).with_days(31)
  again: Name = each("ÉTÉ", " été\u{a0}")
  expect home.with_kept(again, delhi(), false) fails Refusal.name_taken("Été")
  replaced = home.with_kept(again, delhi(), true)
  expect names_in(replaced) == ["March", again, "May"]
  expect replaced.months.kept.map(month => month.days) == [30, 31, 30]
}

test "the month last kept may be a replaced one, and removing it leaves the one kept before" {
  months = keeping(flat(), ["March", "April", "March", "May"]).months
  expect months.last_kept()?.name == "May"
  expect months.with_removed("May").last_kept()?.name == "March"
  expect Months().last_kept() is none
}

test "a thirteenth month is refused, but one of the twelve can be replaced" {
  full = keeping(flat(), List.filled_by(12, at => "Month {at}"))
  expect full.with_kept("Month 12", delhi(), true) fails Refusal.no_room
  expect full.with_kept("month 3", delhi(), true).months.kept.size == 12
}

test "a month can't be kept or replaced while a reading is open" {
  home = keeping(flat(), ["March"]).with_reading(474)
  expect home.with_kept(each("March", "April"), delhi(), true) fails Refusal.open_reading
}

test "an added appliance never has the id of one in a kept month" {
  swapped = keeping(flat(), ["March"]).with_removed(2).with_added(Kind.geyser.typical(0))
    else panic("no room")
  back = keeping(swapped, ["April"]).with_brought_back("March").with_added(Kind.fan.typical(0))
    else panic("no room")
  expect swapped.appliances.map(it => it.id) == [1, 3]
  expect back.appliances.map(it => it.id) == [1, 2, 4]
}

test "months that share a name, or a month that uses an id twice, can't be read" {
  home = keeping(flat(), ["March", "April"]).with_removed(2)
  text = backup.text_of(Workbook(delhi(), home))
  expect backup.book_in(text) is not none
  expect backup.book_in(text.replace("April", "March")) is none
  expect backup.book_in(text.replace(`"id":2,`, `"id":1,`)) is none
}

test "of two months whose names were made alike by hand, the one that's spelled the same is replaced" {
  text = backup.text_of(Workbook(delhi(), keeping(flat(), ["March", "April"])))
  book = backup.book_in(text.replace("April", "MARCH")) else panic("it wasn't read")
  home = book.households[0].with_days(31).with_kept("MARCH", delhi(), true)
  expect home.months.kept.map(month => month.days) == [30, 31]
}
