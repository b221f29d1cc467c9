// Squares a list of appliances with the meter. Hours that are suggested from too short a list would
// be too many for the real home.
import ./household { Appliance, Household, Name, energy_per_unit }
import ./household_spec { energy_used, total_used, units_for, units_used }
import ./tariff { Units }

// How many units of an open reading the list leaves out. It's 0 while a drag has passed the
// reading.
pub fn units_left_out(home: Household) -> Units? {
  claim never panics
  claim terminates
  claim (result is none) == (home.reading is none)
  claim if home.reading is some(open) and result is some(units) {
    units == max(open - units_used(home), 0)
  }

  home.reading.map(open => max(open - home.units(), 0))
}

// A steady load that makes up the units of an open reading which the appliances don't explain.
pub fn missing_load(home: Household, take name: Name) -> Appliance? {
  claim never panics
  claim terminates
  claim (result is not none) == (home.reading is some(open) and open > units_used(home))
  claim if result is some(load) {
    home.reading is some(open)
      and units_for(total_used(home) + energy_used(load, home.days)) == open
  }

  // If it were cooling, a plan would turn it down too, and so promise too many hours.
  claim if result is some(load) { not load.is_cooling }

  reading = try home.reading
  if reading <= home.units() { return none }

  // One watt for a whole month is less than a unit, so whole watts can reach any reading.
  one_watt = Appliance { id: 0, name, watts: 1, hours: 24 }
  missing = reading * energy_per_unit - home.energy()
  Appliance { ..one_watt, watts: missing / one_watt.energy(home.days) }
}

test "an empty home can be brought to the largest reading, in the shortest month" {
  load = missing_load(Household(1, "Flat 1", days: 28).with_reading(6000), "Everything else")
  expect load?.watts == some(8928)
}
