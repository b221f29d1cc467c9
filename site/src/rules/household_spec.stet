// What a household uses, said apart from the code that works it out. None of this runs, and it
// borrows no function or constant from household.stet, which is proved to agree with it.
import ./household { Appliance, Household }

// Energy is in hundredths of a watt-hour here, since hours are entered in hundredths.
pub spec fn energy_if_run(appliance: Appliance, daily_hundredths: Int, days: Int) -> Int {
  one_machine_in_a_day = appliance.watts * daily_hundredths
  one_machine_in_a_day * appliance.count * days
}

// An appliance that's switched off keeps its hours, but runs for none of them.
pub spec fn energy_used(appliance: Appliance, days: Int) -> Int {
  if appliance.is_on { energy_if_run(appliance, appliance.hours.units, days) } else { 0 }
}

pub spec fn energies_used(home: Household) -> [Int] {
  home.appliances.map(appliance => energy_used(appliance, home.days))
}

pub spec fn total_used(home: Household) -> Int {
  home.appliances.sum(appliance => energy_used(appliance, home.days))
}

// A unit is 1,000 watts for an hour, and a part of one is billed as a whole one.
pub spec fn units_for(energy: Int) -> Int { energy.ceil_div(1000 * 100) }

pub spec fn units_used(home: Household) -> Int { units_for(total_used(home)) }

// This ties the definitions to a fact that anyone can check: a 1,000-watt heater that's on for an
// hour a day uses a unit a day.
pub proof fn a_kilowatt_for_an_hour_is_a_unit(heater: Appliance, days: Int) {
  require heater.watts == 1000 and heater.hours == 1 and heater.is_on
  claim units_for(energy_used(heater, days)) == heater.count * days
}
