// How large the sums can get within the forms' limits. These lemmas let the calculations claim that
// they never overflow, so raising a limit too far breaks a proof and not someone's page.
import ./changes { Change }
import ./changes_spec { fall_in, shift_in }
import ./household { Household, max_appliances }
import ./household_spec { energies_used, total_used, units_for }
import ./months { Month }
import ./months_spec { daily_total }
import ./orders_spec { cost_of, factorial }
import ./tariff { Tariff }
import ./tariff_spec

// Each appliance is at most twenty machines of 10,000 watts, on all day for 31 days.
pub const max_energy = max_appliances * 20 * 10_000 * 24_00 * 31

// Each unit costs at most ₹50, and as much again in surcharges.
pub const max_cost = max_energy / household.energy_per_unit * 100_00

pub proof fn energy_fits(home: Household) {
  claim 0 <= total_used(home) <= max_energy
  claim energies_used(home).sum() == total_used(home)
}

pub proof fn cost_fits(tariff: Tariff, energy: Int) {
  require energy <= max_energy
  claim 0 <= cost_of(tariff, energy) <= max_cost
}

pub proof fn orders_fit(things: Int) {
  require things <= max_appliances
  claim factorial(things) <= 479_001_600
}

// On the way from one month to another, a home may have the appliances of both.
pub const max_midway_daily = 2 * max_energy / 31
pub const max_midway_cost = 2 * max_cost

pub proof fn day_fits(month: Month) { claim 0 <= daily_total(month) <= max_midway_daily / 2 }

pub spec fn can_be_summed(change: Change) -> Bool {
  if change is :others(several) { several.size <= 2 * max_appliances }
}

// Whichever of these changes are made, the daily energy is neither negative nor too large.
pub spec fn stays_in_range(daily: Int, changes: [Change]) -> Bool {
  falls = changes.sum(fall_in)
  rises = changes.sum(shift_in) + falls
  0 <= falls <= daily and 0 <= rises <= max_midway_daily - daily and changes.all(can_be_summed)
}

pub proof fn any_may_come_first(daily: Int, changes: [Change], at: Int) {
  require 0 <= at < changes.size and stays_in_range(daily, changes)
  claim stays_in_range(daily, changes.without(at))
  claim stays_in_range(daily + shift_in(changes[at]), changes.without(at))
}

pub proof fn both_sides_fit(before: Int, after: Int) {
  require before >= 0 and after >= 0 and before + after <= 9
  claim factorial(before) * factorial(after) <= 362_880
}
