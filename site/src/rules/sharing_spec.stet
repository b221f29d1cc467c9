// What a fair share and a saving are. None of this runs.
import ./household { Appliance, Household }
import ./household_spec { energy_used, total_used, units_for, units_used }
import ./orders_spec { Stage, Step, added_in_all_orders, factorial }
import ./tariff { Tariff }
import ./tariff_spec { total_due }

pub spec fn steps_of(energies: [Int]) -> [Step] { energies.map(energy => Step.energy(energy)) }

// What an appliance adds to the cost in each order of filling an empty home, all added up.
pub spec fn added_by(tariff: Tariff, own: Int, others: [Int]) -> Int {
  added_in_all_orders(:under(tariff), :energy(own), Stage { energy: 0 }, steps_of(others))
}

// A share is less than a paisa from the appliance's added cost, averaged over every order. It's
// never negative, and it's nothing for an appliance that uses nothing.
pub spec fn is_fair(tariff: Tariff, energies: [Int], at: Int, share: Int) -> Bool {
  require 0 <= at < energies.size

  orders = factorial(energies.size)
  added = added_by(tariff, energies[at], energies.without(at))
  (share - 1) * orders < added < (share + 1) * orders
    and share >= 0
    and if energies[at] == 0 { share == 0 }
}

// The whole bill, less the whole bill for what the home would use without this appliance.
pub spec fn saving_due(tariff: Tariff, home: Household, appliance: Appliance) -> Int {
  left = total_used(home) - energy_used(appliance, home.days)
  total_due(tariff, units_used(home)) - total_due(tariff, units_for(left))
}
