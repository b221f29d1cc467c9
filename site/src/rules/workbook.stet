// All that a volunteer has entered: one tariff, and the households that are billed under it.
import json { Json }
import ./examples
import ./household { Household }
import ./tariff { Tariff, delhi }

pub type Households = List<Household> where it.size >= 1

pub data Workbook { tariff: Tariff, households: Households }
pub Workbook is Json

pub fn example() -> Workbook {
  Workbook { tariff: delhi(), households: examples.households() }
}

// Another tab may have removed the household, and then the first one stands in for it.
pub fn Workbook.household(self, id: Int) -> Household {
  @households.first_where(home => home.id == id) else @households[0]
}

pub fn Workbook.put_household(edit self, take home: Household) {
  if @households.find_where(other => other.id == home.id) is some(at) {
    @households[at] = home
  } else {
    @households.push(home)
  }
}

pub fn Workbook.unused_id(self) -> Int { (@households.map(home => home.id).max() else 0) + 1 }

// There's always a household to show, so removing the last one leaves an empty one.
pub fn Workbook.remove_household(edit self, id: Int) {
  kept = @households.filter(home => home.id != id)
  @households = if kept.is_empty() {
    [Household { id: @unused_id(), name: "My home" }]
  } else {
    kept
  }
}
