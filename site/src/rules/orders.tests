import ./household { energy_per_unit }
import ./tariff { delhi }

// Tries the orders one by one, as the brief words it.
fn tried_in_turn(own: Energy, running: Energy, waiting: [Energy]) -> Int {
  added = usage_cost(delhi(), running + own) - usage_cost(delhi(), running)
  var total = added * order_count(waiting.size)
  for at, next in waiting {
    total += tried_in_turn(own, running + next, waiting[..at] + waiting[at + 1..])
  }

  total
}

test "of two appliances, each comes first in one order and last in the other" {
  (cooler, rest) = (251 * energy_per_unit, 150 * energy_per_unit)

  // 251 units cost ₹539.17 after the subsidy, 150 are free, and 401 cost ₹1,958.45.
  expect added_over_orders(delhi(), cooler, [rest]) == 539_17 + 1958_45
  expect added_over_orders(delhi(), rest, [cooler]) == 0 + (1958_45 - 539_17)
}

test "the shortcut agrees with trying every order" (own: u8, others: [u8; 5]) {
  energies: List<Energy> = others.map(units => Int(units) * 61_803)
  expect added_over_orders(delhi(), Int(own) * 61_803, energies)
    == tried_in_turn(Int(own) * 61_803, 0, energies)
}
