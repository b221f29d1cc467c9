// What one appliance adds to the bill, over every order in which the appliances could be added. The
// average of those costs is known as the Shapley value.
import ./bounds { max_cost, max_energy }
import ./household { Energy, max_appliances, metered }
import ./orders_proof { weighed }
import ./orders_spec { Stage, cost_of, factorial }
import ./sharing_spec { added_by, steps_of }
import ./tariff { Paise, Tariff }

// How many orders this many things can be put in.
pub fn order_count(things: Size) -> Int {
  require things <= max_appliances
  claim never panics except ["deep recursion"]
  claim terminates
  claim result == factorial(things)

  if things == 0 { 1 } else { things * order_count(things - 1) }
}

// What it costs to use this much energy in a month, apart from the fixed charges.
pub fn usage_cost(tariff: Tariff, energy: Energy) -> Paise {
  require energy <= max_energy
  claim never panics
  claim result == cost_of(tariff, energy)

  tariff.bill(metered(energy)).usage()
}

// What an appliance adds to the cost in each order of itself and the others, all added up.
pub fn added_over_orders(tariff: Tariff, own: Energy, others: [Energy]) -> Int {
  proved require others.size < max_appliances and own + others.sum() <= max_energy
  claim never panics except ["deep recursion"]
  claim terminates
  claim result == added_by(tariff, own, others)
  claim result <= factorial(others.size + 1) * max_cost

  // Both totals, with the appliance and without it, are from 0 to 12! times the largest cost.
  // That's 93% of the largest Int.
  proof bounds.orders_fit(others.size + 1)
  proof orders_proof.weighed_fits(tariff, Stage { energy: own }, steps_of(others))
  proof orders_proof.weighed_fits(tariff, Stage { energy: 0 }, steps_of(others))

  proof orders_proof.groups_cover_all_orders(
    :under(tariff),
    :energy(own),
    Stage { energy: 0 },
    steps_of(others),
  )
  cost_over_groups(tariff, own, others, 0, 0) - cost_over_groups(tariff, 0, others, 0, 0)
}

// Twelve appliances have 479 million orders, but all that matters to one of them is which others
// came before it. So this puts each undecided appliance before it and then after it, and counts the
// resulting group's cost once for every order that the two sides can be in.
fn cost_over_groups(
  tariff: Tariff,
  running: Energy,
  undecided: [Energy],
  before: Size,
  after: Size,
) -> Int {
  spec total =
    weighed(:under(tariff), Stage { energy: running }, steps_of(undecided), before, after)
  proved require before + after + undecided.size < max_appliances
  proved require running + undecided.sum() <= max_energy

  // No term is negative, so if the whole total fits in an Int, each part of it does.
  proved require total <= Int.max_value()
  claim never panics except ["deep recursion"]
  claim terminates
  claim result == total

  // Neither side has so many orders that their product overflows.
  proof bounds.orders_fit(before)
  proof bounds.orders_fit(after)
  last = undecided.last()
    else return order_count(before) * order_count(after) * usage_cost(tariff, running)
  rest = undecided[..undecided.size - 1]
  cost_over_groups(tariff, running + last, rest, before + 1, after)
    + cost_over_groups(tariff, running, rest, before, after + 1)
}
