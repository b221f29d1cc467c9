// A household's appliances, and the units that they use in a month.
import json { Json }
import ./household_spec { energies_used, energy_used, total_used, units_for, units_used }
import ./ids
import ./kinds { Kind }
import ./months { Months, Refusal }
import ./tariff { Tariff, Units }
import ./timer { TimerStep }

// Sharing a bill takes twice as long for each appliance, and this many can follow a slider.
pub const max_appliances = 12

// One appliance has to be able to make up a whole reading.
pub const max_reading = 6000

// Energy is counted exactly, in hundredths of a watt-hour. A unit is a kilowatt-hour.
pub const energy_per_unit = 100_000

pub type Energy = Int where 0 <= it
pub type Time = Decimal(2)
pub type Hours = Time where 0 <= it <= 24, "Enter from 0 to 24 hours."
pub type Watts = Int where 1 <= it <= 10_000, "Enter whole watts, from 1 to 10,000."
pub type Count = Int where 1 <= it <= 20, "Enter a whole number from 1 to 20."
pub type Name = Text where not it.is_blank(), "Enter a name."
pub type Days = Int where 28 <= it <= 31
pub type Reading = Int where 0 <= it <= max_reading

pub data Appliance {
  key id: Int,
  kind: Kind = :other,
  name: Name,
  watts: Watts,
  count: Count = 1,
  hours: Hours,
  is_cooling: Bool = false,
  is_on: Bool = true,
}

pub type Appliances = List<Appliance> where it.size <= max_appliances

pub type Household {
  pub key id: Int,
  pub name: Name,
  pub days: Days = 30,
  pub readonly appliances: Appliances = [],
  // The units on a printed bill, while they're open: the appliances haven't yet come to that many.
  pub reading: Reading? = none,
  pub readonly months: Months = Months(),
  // Only the hours that are suggested keep to this. An appliance's own can be anything.
  pub timer_step: TimerStep = :quarter_hour,
  // If a backup brought it, this tells it from any household that had its id before.
  pub arrival: Int? = none,
}
  // Planning, editing and removing all find an appliance by its id, so no two may share one.
  claim every i in 0..@appliances.size {
    every j in 0..i { @appliances[i].id != @appliances[j].id }
  }

pub Household is Json

// What a form, a question or a drag holds, to know that it's still about the same household.
pub data Identity { id: Int, arrival: Int? }

pub fn Household.identity(self) -> Identity { Identity { id: @id, arrival: @arrival } }

pub fn Household.with_arrival(self, arrival: Int?) -> Household { Household { ..self, arrival } }

pub fn Household.new(id: Int, take name: Name, days: Days = 30) -> Household {
  Household { id, name, days }
}

pub fn Household.with_appliances(self, take appliances: Appliances) -> Household {
  proved require appliances.all_distinct(appliance => appliance.id)
  claim result == Household { ..self, appliances: result.appliances }
  claim result.appliances == appliances

  Household { ..self, appliances }
}

pub fn Household.with_id(self, id: Int) -> Household {
  claim result == Household { ..self, id: result.id }
  claim result.id == id

  Household { ..self, id }
}

pub fn Household.with_name(self, take name: Name) -> Household {
  // A copy of a household is given its name here.
  claim result == Household { ..self, name: result.name }
  claim result.name == name

  Household { ..self, name }
}

pub fn Household.with_days(self, days: Days) -> Household {
  claim result == Household { ..self, days: result.days }
  claim result.days == days

  Household { ..self, days }
}

pub fn Household.with_reading(self, reading: Reading?) -> Household {
  claim result == Household { ..self, reading: result.reading }
  claim result.reading == reading

  Household { ..self, reading }
}

pub fn Household.with_timer_step(self, timer_step: TimerStep) -> Household {
  claim result == Household { ..self, timer_step: result.timer_step }
  claim result.timer_step == timer_step

  Household { ..self, timer_step }
}

// Gives the home this reading, unless it has one already.
pub fn Household.or_reading(self, reading: Reading?) -> Household {
  if @reading is none { @with_reading(reading) } else { self }
}

pub fn Appliance.trimmed(self) -> Appliance { Appliance { ..self, name: @name.trim() } }

pub fn Appliance.energy(self, days: Days) -> Energy {
  claim result == energy_used(self, days)

  if @is_on { @watts * @count * @hours.units * days } else { 0 }
}

pub fn Appliance.daily_energy(self) -> Energy {
  claim result == energy_used(self, 1)

  if @is_on { @watts * @count * @hours.units } else { 0 }
}

// A part of a unit counts as a whole one, since the meter may tick over within the month.
pub fn metered(energy: Energy) -> Units {
  claim result == units_for(energy)
  claim (result - 1) * energy_per_unit < energy <= result * energy_per_unit

  energy.ceil_div(energy_per_unit)
}

pub fn Household.energies(self) -> List<Energy> {
  claim result == energies_used(self)

  @appliances.map(appliance => appliance.energy(@days))
}

pub fn Household.energy(self) -> Energy {
  claim result == total_used(self)

  @appliances.sum(appliance => appliance.energy(@days))
}

pub fn Household.units(self) -> Units {
  claim result == units_used(self)

  metered(@energy())
}

pub fn Household.has_reached_reading(self) -> Bool {
  claim result == (@reading is some(reading) and reading <= units_used(self))

  @reading is some(reading) and reading <= @units()
}

// The home as it's saved. A reading that the list has reached is closed, and so forgotten.
pub fn Household.settled(self) -> Household {
  claim result == Household { ..self, reading: result.reading }
  claim result.reading == if @has_reached_reading() { none } else { @reading }
  claim not result.has_reached_reading()

  if @has_reached_reading() { @with_reading(none) } else { self }
}

pub fn Household.is_full(self) -> Bool { @appliances.size == max_appliances }

pub fn Household.find(self, id: Int) -> Appliance? {
  claim (result is none) == every appliance in @appliances { appliance.id != id }
  claim every appliance in @appliances {
    if appliance.id == id { result == appliance }
  }

  @appliances.first_where(appliance => appliance.id == id)
}

pub fn Household.with_switched_off(self, position: Size) -> Household {
  require position < @appliances.size

  var changed = self
  changed.appliances[position].is_on = false
  changed
}

// Replaces the appliance that has this id, if the home still has it.
pub fn Household.with_changed(self, appliance: Appliance) -> Household {
  claim never panics
  claim terminates
  claim result == Household { ..self, appliances: result.appliances }
  claim every at, was in @appliances {
    if was.id == appliance.id { result.appliances == @appliances.with_item_at(at, appliance) }
  }

  claim if every was in @appliances { was.id != appliance.id } { result == self }

  Household {
    ..self,
    appliances: @appliances.map(was => if was.id == appliance.id { appliance } else { was }),
  }
}

// Adds the appliance under an id of its own, or returns none if there's no room.
pub fn Household.with_added(self, appliance: Appliance) -> Household? {
  claim never panics
  claim terminates
  claim (result is none) == (@appliances.size == max_appliances)
  claim if result is some(grown) {
    grown == Household { ..self, appliances: grown.appliances }
      and grown.appliances.last() is some(added)
      and added == Appliance { ..appliance, id: added.id }
      and grown.appliances == @appliances + [added]
  }

  // It's never taken for an appliance that was removed, but is still in a kept month.
  claim if result is some(grown) and grown.appliances.last() is some(added) {
    every month in @months.kept {
      every kept in month.appliances { kept.id != added.id }
    }
  }

  if @is_full() { return none }
  id = ids.unused_id(@appliances.map(other => other.id) + @months.appliance_ids())
  Household { ..self, appliances: @appliances + [Appliance { ..appliance, id }] }
}

pub fn Household.with_removed(self, id: Int) -> Household {
  claim never panics
  claim terminates
  claim result == Household { ..self, appliances: result.appliances }
  claim every at, was in @appliances {
    if was.id == id { result.appliances == @appliances.without(at) }
  }

  claim if every was in @appliances { was.id != id } { result == self }

  Household { ..self, appliances: @appliances.filter(appliance => appliance.id != id) }
}

pub fn Household.with_kept(self, name: Name, tariff: Tariff, may_replace: Bool) -> Household
    fails Refusal {
  claim if succeeds { result == Household { ..self, months: result.months } }

  Household { ..self, months: @months.with_kept(name, self, tariff, may_replace) }
}

pub fn Household.with_month_removed(self, name: Str) -> Household {
  Household { ..self, months: @months.with_removed(name) }
}

// The home with a kept month's appliances and days, if it still has that month.
pub fn Household.with_brought_back(self, name: Str) -> Household {
  claim result == Household {
    ..self,
    appliances: result.appliances,
    days: result.days,
    reading: result.reading,
  }

  claim every month in @months.kept {
    if month.name == name {
      result.appliances == month.appliances and result.days == month.days and result.reading is none
    }
  }

  claim if every month in @months.kept { month.name != name } { result == self }

  month = @months.find(name) else return self
  Household { ..self, appliances: month.appliances, days: month.days, reading: none }
}

// Numbers a name if it's taken, so that a second fridge is offered as "Fridge 2".
pub fn unused_name(wanted: Str, taken: [Text]) -> Text {
  var name: Text = wanted, number = 1
  while taken.has(name) {
    number += 1
    name = "{wanted} {number}"
  }

  name
}
