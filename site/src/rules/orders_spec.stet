// What "over every order" means, and the proof that orders.stet's shortcut gives the same total.
// None of this runs.
import ./bounds { max_cost, max_energy }
import ./household_spec { units_for }
import ./tariff { Tariff }
import ./tariff_spec { usage_due }

pub spec fn factorial(n: Int) -> Int {
  claim result >= 1

  if n <= 0 { 1 } else { n * factorial(n - 1) }
}

pub spec fn cost_of(tariff: Tariff, energy: Int) -> Int {
  opaque

  usage_due(tariff, units_for(energy))
}

// This is the definition. Some appliances are running, and one whose energy is `own` has yet to be
// added, as have those that are waiting. Either it comes next, and the waiting ones follow in any
// order, or else one of them comes next.
pub spec fn added_in_all_orders(tariff: Tariff, own: Int, running: Int, waiting: [Int]) -> Int {
  decreases (waiting.size, waiting.size + 1)

  added = cost_of(tariff, running + own) - cost_of(tariff, running)
  factorial(waiting.size) * added + added_after_another(tariff, own, running, waiting, waiting.size)
}

// The orders in which one of the first `count` waiting appliances comes next.
spec fn added_after_another(
  tariff: Tariff,
  own: Int,
  running: Int,
  waiting: [Int],
  count: Int,
) -> Int {
  decreases (waiting.size, count)

  if not (0 < count <= waiting.size) { return 0 }
  next = count - 1
  added_in_all_orders(tariff, own, running + waiting[next], waiting.without(next))
    + added_after_another(tariff, own, running, waiting, next)
}

// The shortcut, as orders.stet's `cost_over_groups` works it out.
pub spec fn weighed(
  tariff: Tariff,
  running: Int,
  undecided: [Int],
  before: Int,
  after: Int,
) -> Int {
  if undecided.size == 0 {
    return factorial(before) * factorial(after) * cost_of(tariff, running)
  }

  rest = undecided[..undecided.size - 1]
  weighed(tariff, running + undecided[undecided.size - 1], rest, before + 1, after)
    + weighed(tariff, running, rest, before, after + 1)
}

// The sum of `weighed` with each of the first `count` appliances taken out in turn. The one that's
// taken out is running if `is_running`.
spec fn each_taken(
  tariff: Tariff,
  running: Int,
  all: [Int],
  before: Int,
  after: Int,
  is_running: Bool,
  count: Int,
) -> Int {
  if not (0 < count <= all.size) { return 0 }
  taken = count - 1
  weighed(
    tariff,
    running + if is_running { all[taken] } else { 0 },
    all.without(taken),
    before,
    after,
  ) + each_taken(tariff, running, all, before, after, is_running, taken)
}

proof fn last_goes_either_side(
  tariff: Tariff,
  running: Int,
  all: [Int],
  before: Int,
  after: Int,
  is_running: Bool,
  count: Int,
) {
  require 0 <= count < all.size

  spec rest = all[..all.size - 1]
  claim each_taken(tariff, running, all, before, after, is_running, count)
    == each_taken(tariff, running + all[all.size - 1], rest, before + 1, after, is_running, count)
      + each_taken(tariff, running, rest, before, after + 1, is_running, count)

  if count > 0 {
    last_goes_either_side(tariff, running, all, before, after, is_running, count - 1)
  }
}

// Every order has a first appliance.
proof fn split_by_first(tariff: Tariff, running: Int, all: [Int], before: Int, after: Int) {
  require before >= 0 and after >= 0
  claim weighed(tariff, running, all, before, after)
    == each_taken(tariff, running, all, before, after, true, all.size)
      + if before == 0 {
        factorial(after + all.size) * cost_of(tariff, running)
      } else {
        before * weighed(tariff, running, all, before - 1, after)
      }

  if all.size > 0 {
    spec rest = all[..all.size - 1]
    split_by_first(tariff, running + all[rest.size], rest, before + 1, after)
    split_by_first(tariff, running, rest, before, after + 1)
    last_goes_either_side(tariff, running, all, before, after, true, rest.size)
  }
}

// Every order has a last appliance.
proof fn split_by_last(tariff: Tariff, running: Int, all: [Int], before: Int, after: Int) {
  require before >= 0 and after >= 0
  claim weighed(tariff, running, all, before, after)
    == each_taken(tariff, running, all, before, after, false, all.size)
      + if after == 0 {
        factorial(before + all.size) * cost_of(tariff, running + all.sum())
      } else {
        after * weighed(tariff, running, all, before, after - 1)
      }

  if all.size > 0 {
    spec rest = all[..all.size - 1]
    split_by_last(tariff, running + all[rest.size], rest, before + 1, after)
    split_by_last(tariff, running, rest, before, after + 1)
    last_goes_either_side(tariff, running, all, before, after, false, rest.size)
  }
}

pub proof fn groups_cover_all_orders(tariff: Tariff, own: Int, running: Int, waiting: [Int]) {
  decreases (waiting.size, waiting.size + 1)
  claim added_in_all_orders(tariff, own, running, waiting)
    == weighed(tariff, running + own, waiting, 0, 0) - weighed(tariff, running, waiting, 0, 0)

  split_by_first(tariff, running + own, waiting, 0, 0)
  split_by_first(tariff, running, waiting, 0, 0)
  groups_cover_later_orders(tariff, own, running, waiting, waiting.size)
}

proof fn groups_cover_later_orders(
  tariff: Tariff,
  own: Int,
  running: Int,
  waiting: [Int],
  count: Int,
) {
  require 0 <= count <= waiting.size
  decreases (waiting.size, count)
  claim added_after_another(tariff, own, running, waiting, count)
    == each_taken(tariff, running + own, waiting, 0, 0, true, count)
      - each_taken(tariff, running, waiting, 0, 0, true, count)

  if count > 0 {
    groups_cover_all_orders(tariff, own, running + waiting[count - 1], waiting.without(count - 1))
    groups_cover_later_orders(tariff, own, running, waiting, count - 1)
  }
}

// No appliance is paid for running, and one that uses nothing adds nothing.
pub proof fn added_is_never_negative(tariff: Tariff, own: Int, running: Int, waiting: [Int]) {
  require own >= 0
  claim added_in_all_orders(tariff, own, running, waiting) >= 0
  claim if own == 0 { added_in_all_orders(tariff, own, running, waiting) == 0 }

  groups_cover_all_orders(tariff, own, running, waiting)
  more_weighs_more(tariff, running, running + own, waiting, 0, 0)
}

proof fn more_weighs_more(
  tariff: Tariff,
  less: Int,
  more: Int,
  all: [Int],
  before: Int,
  after: Int,
) {
  require less <= more
  claim weighed(tariff, less, all, before, after) <= weighed(tariff, more, all, before, after)

  if all.size == 0 {
    tariff_spec.using_less_never_costs_more(tariff, units_for(less), units_for(more))
  } else {
    spec rest = all[..all.size - 1]
    more_weighs_more(tariff, less + all[rest.size], more + all[rest.size], rest, before + 1, after)
    more_weighs_more(tariff, less, more, rest, before, after + 1)
  }
}

pub proof fn weighed_is_never_negative(
  tariff: Tariff,
  running: Int,
  all: [Int],
  before: Int,
  after: Int,
) {
  claim weighed(tariff, running, all, before, after) >= 0

  if all.size == 0 {
    tariff_spec.is_never_negative(tariff, units_for(running))
  } else {
    spec rest = all[..all.size - 1]
    weighed_is_never_negative(tariff, running + all[rest.size], rest, before + 1, after)
    weighed_is_never_negative(tariff, running, rest, before, after + 1)
  }
}

// Each order counts one cost, so the total is at most the largest cost in every one of them.
pub proof fn weighed_fits(tariff: Tariff, running: Int, all: [Int]) {
  require running + all.sum() <= max_energy and every energy in all { energy >= 0 }
  decreases (all.size, all.size + 1)
  claim weighed(tariff, running, all, 0, 0) <= factorial(all.size + 1) * max_cost

  split_by_first(tariff, running, all, 0, 0)
  each_taken_fits(tariff, running, all, all.size)
  bounds.cost_fits(tariff, running)
}

proof fn each_taken_fits(tariff: Tariff, running: Int, all: [Int], count: Int) {
  require running + all.sum() <= max_energy and every energy in all { energy >= 0 }
  require 0 <= count <= all.size
  decreases (all.size, count)
  claim each_taken(tariff, running, all, 0, 0, true, count)
    <= count * factorial(all.size) * max_cost

  if count > 0 {
    weighed_fits(tariff, running + all[count - 1], all.without(count - 1))
    each_taken_fits(tariff, running, all, count - 1)
  }
}

// The totals of the first `count` appliances, each taken with all of the others.
pub spec fn added_by_each(tariff: Tariff, all: [Int], count: Int) -> Int {
  if not (0 < count <= all.size) { return 0 }
  added_in_all_orders(tariff, all[count - 1], 0, all.without(count - 1))
    + added_by_each(tariff, all, count - 1)
}

proof fn each_is_a_difference(tariff: Tariff, all: [Int], count: Int) {
  require 0 <= count <= all.size
  claim added_by_each(tariff, all, count)
    == each_taken(tariff, 0, all, 0, 0, true, count)
      - each_taken(tariff, 0, all, 0, 0, false, count)

  if count > 0 {
    groups_cover_all_orders(tariff, all[count - 1], 0, all.without(count - 1))
    each_is_a_difference(tariff, all, count - 1)
  }
}

// Before any rounding, the appliances' averages add up to the cost of running them all.
pub proof fn averages_add_up(tariff: Tariff, all: [Int]) {
  claim added_by_each(tariff, all, all.size) == factorial(all.size) * cost_of(tariff, all.sum())

  each_is_a_difference(tariff, all, all.size)
  split_by_first(tariff, 0, all, 0, 0)
  split_by_last(tariff, 0, all, 0, 0)
}
