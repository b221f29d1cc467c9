// What one appliance adds to the bill, over every order in which the appliances could be added. The
// average of those costs is known as the Shapley value.
import ./household { Energy, metered }
import ./orders_spec { added_in_all_orders, cost_of, factorial, weighed }
import ./tariff { Paise, Tariff }

// How many orders this many things can be put in.
pub fn order_count(things: Size) -> Int {
  claim result == factorial(things)

  if things == 0 { 1 } else { things * order_count(things - 1) }
}

// What it costs to use this much energy in a month, apart from the fixed charges.
pub fn usage_cost(tariff: Tariff, energy: Energy) -> Paise {
  claim result == cost_of(tariff, energy)

  tariff.bill(metered(energy)).usage()
}

// What an appliance adds to the cost in each order of itself and the others, all added up.
pub fn added_over_orders(tariff: Tariff, own: Energy, others: [Energy]) -> Int {
  claim result == added_in_all_orders(tariff, own, 0, others)

  proof orders_spec.groups_cover_all_orders(tariff, own, 0, others)
  cost_over_groups(tariff, own, others, 0, 0) - cost_over_groups(tariff, 0, others, 0, 0)
}

// Twelve appliances have 479 million orders, but all that matters to one of them is which others
// came before it. So this puts each undecided appliance before it and then after it, and counts the
// resulting group's cost once for every order that the two sides can be in.
fn cost_over_groups(
  tariff: Tariff,
  running: Energy,
  undecided: [Energy],
  before: Size,
  after: Size,
) -> Int {
  claim result == weighed(tariff, running, undecided, before, after)

  last = undecided.last()
    else return order_count(before) * order_count(after) * usage_cost(tariff, running)
  rest = undecided[..undecided.size - 1]
  cost_over_groups(tariff, running + last, rest, before + 1, after)
    + cost_over_groups(tariff, running, rest, before, after + 1)
}
