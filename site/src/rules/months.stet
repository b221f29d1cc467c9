// The months that a household has kept. Only this file can make or change one.
import json { Json }
import unicode
import ./household { Appliance, Appliances, Days, Energy, Household, Name, metered }
import ./household_spec { total_used, units_for }
import ./ids
import ./months_spec { daily_total }
import ./tariff { Bill, Tariff }

pub const max_months = 12

// A month has its own copy of all that its bill depends on, so no later edit can reach it.
pub type Month {
  pub readonly key name: Name,
  pub readonly days: Days,
  pub readonly appliances: Appliances,
  pub readonly tariff: Tariff,
  // It's higher for a month that was kept later. A replaced month stays in its place, so the order
  // of the list can't say which was kept last.
  pub readonly serial: Int,
}
  // An appliance is known from one month to another by its id.
  claim every i in 0..@appliances.size {
    every j in 0..i { @appliances[i].id != @appliances[j].id }
  }

pub Month is Json

pub fn Month.new(take name: Name, home: Household, take tariff: Tariff) -> Month {
  claim result.days == home.days and result.appliances == home.appliances
  claim result.name == name and result.tariff == tariff

  // So its bill is the one that the page was showing.
  claim daily_total(result) * result.days == total_used(home)

  Month { name, days: home.days, appliances: home.appliances, tariff, serial: 0 }
}

pub fn Month.find(self, id: Int) -> Appliance? { @appliances.first_where(it => it.id == id) }

pub fn Month.daily_energy(self) -> Energy {
  claim result == daily_total(self)

  @appliances.sum(appliance => appliance.daily_energy())
}

pub fn Month.bill(self) -> Bill {
  claim never panics
  claim terminates
  claim result.units == units_for(daily_total(self) * @days)
  claim result == @tariff.bill(result.units)

  @tariff.bill(metered(@daily_energy() * @days))
}

pub type MonthList = List<Month> where it.size <= max_months

pub type Months { pub readonly kept: MonthList = [] }
  // A month is found by its name, so no two may share one.
  claim every i in 0..@kept.size {
    every j in 0..i { @kept[i].name != @kept[j].name }
  }

pub Months is Json

pub fn Months.new() -> Months { Months {} }

pub fn Months.find(self, name: Str) -> Month? {
  claim (result is none) == every month in @kept { month.name != name }
  claim every month in @kept {
    if month.name == name { result == month }
  }

  @kept.first_where(month => month.name == name)
}

pub fn Months.last_kept(self) -> Month? { @kept.max_by(month => month.serial) }

// The ids of the appliances in all of the months.
pub fn Months.appliance_ids(self) -> List<Int> {
  claim every month in @kept {
    every appliance in month.appliances { result.has(appliance.id) }
  }

  @kept.flat_map(month => month.appliances.map(appliance => appliance.id))
}

// Where the month with this name is, ignoring case and outer spaces. A hand-edited workbook may
// have several, and then one that's spelled the same comes first.
fn Months.place_of(self, name: Str) -> Size? {
  if @kept.find_where(month => month.name == name) is some(at) { return at }
  @kept.find_where(month => unicode.name_key(month.name) == unicode.name_key(name))
}

// `name_taken` has the name as the kept month spells it.
pub type Refusal = open_reading | no_room | name_taken(Name)

// Keeps the home as it stands, at the end of the list or in place of the month that has this name.
pub fn Months.with_kept(
  self,
  name: Name,
  home: Household,
  tariff: Tariff,
  may_replace: Bool,
) -> Months fails Refusal {
  spec place = @place_of(name)
  claim succeeds
    == (home.reading is none and if place is none { @kept.size < 12 } else { may_replace })
  claim if succeeds {
    at = place else @kept.size
    result.kept.size == max(@kept.size, at + 1)
      and result.kept[at].is_copy_of(name, home, tariff)
      and every other, was in @kept { other == at or result.kept[other] == was }
  }

  // Only a hand-edited workbook can have a serial with none above it.
  claim if succeeds and every was in @kept { was.serial < Int.max_value() } {
    result.last_kept() is some(last) and last.name == name
  }

  if home.reading is not none { fail Refusal.open_reading }
  month = Month { ..Month(name, home, tariff), serial: ids.unused_id(@kept.map(it => it.serial)) }
  if @place_of(name) is some(at) {
    if not may_replace { fail Refusal.name_taken(@kept[at].name) }
    var changed = self
    changed.kept[at] = month
    return changed
  }

  if @kept.size == max_months { fail Refusal.no_room }
  Months { kept: @kept + [month] }
}

spec fn Month.is_copy_of(self, name: Name, home: Household, tariff: Tariff) -> Bool {
  @name == name and @days == home.days and @appliances == home.appliances and @tariff == tariff
}

pub fn Months.with_removed(self, name: Str) -> Months {
  claim every at, was in @kept {
    if was.name == name { result.kept == @kept.without(at) }
  }

  claim if every was in @kept { was.name != name } { result == self }

  Months { kept: @kept.filter(month => month.name != name) }
}
