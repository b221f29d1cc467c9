// Nothing that's begun for one household passes to another that a backup puts in its place.
import json
import test_tabs { BrowserTab, css, open_tab }
import ./deeds
import ./steps
import ./rules/household { Household }
import ./rules/workbook

with test_tabs

fn backup_with(home: Household) -> Text {
  var book = workbook.example()
  book.put_household(home)
  json.encode(book)
}

fn one_ac() -> Household { workbook.example().households[0] }

fn names(tab: BrowserTab) -> List<Text> { tab.texts(css("#toolbar option")) }

test "the question about removing a household goes when a backup puts another in its place" {
  (tab, other) = (open_tab("/"), open_tab("/"))
  deeds.pick(tab, "Remove this household")
  expect tab.has_text(css("dialog"), "Remove “Example: one AC”?")
  steps.open_backup(other, backup_with(one_ac().with_name("Flat 7")))
  expect tab.count(css("dialog")) == 0
  tab.reload()
  expect names(tab) == ["Flat 7", "Example: desert cooler", "Example: two ACs"]
}

test "a closed reading doesn't stay in the field for the backup's household" {
  tab = open_tab("/")
  tab.type("Units on the printed bill", "400")
  steps.open_backup(tab, backup_with(one_ac().with_name("Flat 7")))
  expect tab.value("Units on the printed bill") == "" and tab.count(css(".verdict")) == 0
}
