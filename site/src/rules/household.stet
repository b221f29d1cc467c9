// A household's appliances, and the units that they use in a month.
import ./kinds { Kind }
import ./tariff { Units }

// Sharing a bill takes twice as long for each appliance, and this many can follow a slider.
pub const max_appliances = 12

// Energy is counted exactly, in hundredths of a watt-hour. A unit is a kilowatt-hour.
pub const energy_per_unit = 100_000

pub type Energy = Int where 0 <= it
pub type Time = Decimal(2)
pub type Hours = Time where 0 <= it <= 24, "Enter from 0 to 24 hours."
pub type Watts = Int where 1 <= it <= 10_000, "Enter whole watts, from 1 to 10,000."
pub type Count = Int where 1 <= it <= 20, "Enter a whole number from 1 to 20."
pub type Days = Int where 28 <= it <= 31

pub data Appliance {
  key id: Int,
  kind: Kind = :other,
  name: Text,
  watts: Watts,
  count: Count = 1,
  hours: Hours,
  is_cooling: Bool = false,
  is_on: Bool = true,
}

pub type Appliances = List<Appliance> where it.size <= max_appliances

pub data Household { key id: Int, name: Text, days: Days = 30, appliances: Appliances = [] }

pub fn Appliance.energy(self, days: Days) -> Energy {
  if @is_on { @watts * @count * @hours.units * days } else { 0 }
}

// A part of a unit counts as a whole one, since the meter may tick over within the month.
pub fn metered(energy: Energy) -> Units {
  claim (result - 1) * energy_per_unit < energy <= result * energy_per_unit

  energy.ceil_div(energy_per_unit)
}

pub fn Household.energies(self) -> List<Energy> {
  @appliances.map(appliance => appliance.energy(@days))
}

pub fn Household.energy(self) -> Energy { @appliances.sum(appliance => appliance.energy(@days)) }

pub fn Household.units(self) -> Units { metered(@energy()) }

pub fn Household.is_full(self) -> Bool { @appliances.size == max_appliances }

// The same home, with the appliance at this position switched off.
pub fn Household.without(self, position: Size) -> Household {
  require position < @appliances.size

  var changed = self
  changed.appliances[position].is_on = false
  changed
}

// Replaces the appliance that has this id, or else adds it if there's room.
pub fn Household.with_appliance(self, appliance: Appliance) -> Household {
  var changed = self
  if @appliances.find_where(other => other.id == appliance.id) is some(at) {
    changed.appliances[at] = appliance
  } else if not @is_full() {
    changed.appliances.push(appliance)
  }

  changed
}
