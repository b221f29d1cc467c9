// How large the sums can get within the forms' limits. These lemmas let the calculations claim that
// they never overflow, so raising a limit too far breaks a proof and not someone's page.
import ./household { Household, max_appliances }
import ./household_spec { energies_used, total_used, units_for }
import ./orders_spec { cost_of, factorial }
import ./tariff { Tariff }
import ./tariff_spec

// Each appliance is at most twenty machines of 10,000 watts, on all day for 31 days.
pub const max_energy = max_appliances * 20 * 10_000 * 24_00 * 31

// Each unit costs at most ₹50, and as much again in surcharges.
pub const max_cost = max_energy / household.energy_per_unit * 100_00

pub proof fn energy_fits(home: Household) {
  claim 0 <= total_used(home) <= max_energy
  claim energies_used(home).sum() == total_used(home)
}

pub proof fn cost_fits(tariff: Tariff, energy: Int) {
  require energy <= max_energy
  claim 0 <= cost_of(tariff, energy) <= max_cost
}

pub proof fn orders_fit(things: Int) {
  require things <= max_appliances
  claim factorial(things) <= 479_001_600
}
