// The argument that shares and parts both rest on: a shortcut gives the total that orders_spec.stet
// defines, and the averages add up. A reader needn't trust any of this, and none of it runs.
import ./bounds { max_cost, max_energy }
import ./changes { Change }
import ./changes_spec { shift_in }
import ./household_spec { units_for }
import ./months { Month }
import ./months_spec { daily_total }
import ./orders_spec {
  Pricing, Stage, Step, added_after_another, added_in_all_orders, cost_at, cost_of, energy_in,
  factorial, then, then_all,
}
import ./parts_spec { added_by_all, first_stage, step_of }
import ./sharing_spec { steps_of }
import ./tariff { Tariff }
import ./tariff_spec { usage_due }

// The shortcut, as `cost_over_groups` works it out in orders.stet and in parts.stet.
pub spec fn weighed(
  pricing: Pricing,
  stage: Stage,
  undecided: [Step],
  before: Int,
  after: Int,
) -> Int {
  claim result >= 0

  if undecided.size == 0 {
    return factorial(before) * factorial(after) * cost_at(pricing, stage)
  }

  rest = undecided[..undecided.size - 1]
  weighed(pricing, then(stage, undecided[undecided.size - 1]), rest, before + 1, after)
    + weighed(pricing, stage, rest, before, after + 1)
}

// The sum of `weighed` with each of the first `count` steps taken out in turn. The one that's
// taken out counts in the stage if `is_counted`.
spec fn each_taken(
  pricing: Pricing,
  stage: Stage,
  all: [Step],
  before: Int,
  after: Int,
  is_counted: Bool,
  count: Int,
) -> Int {
  if not (0 < count <= all.size) { return 0 }
  taken = count - 1
  reached = if is_counted { then(stage, all[taken]) } else { stage }
  weighed(pricing, reached, all.without(taken), before, after)
    + each_taken(pricing, stage, all, before, after, is_counted, taken)
}

proof fn last_goes_either_side(
  pricing: Pricing,
  stage: Stage,
  all: [Step],
  before: Int,
  after: Int,
  is_counted: Bool,
  count: Int,
) {
  require 0 <= count < all.size

  spec rest = all[..all.size - 1]
  claim each_taken(pricing, stage, all, before, after, is_counted, count)
    == each_taken(pricing, then(stage, all[rest.size]), rest, before + 1, after, is_counted, count)
      + each_taken(pricing, stage, rest, before, after + 1, is_counted, count)

  if count > 0 {
    last_goes_either_side(pricing, stage, all, before, after, is_counted, count - 1)
  }
}

// Every order has a first step.
proof fn split_by_first(pricing: Pricing, stage: Stage, all: [Step], before: Int, after: Int) {
  require before >= 0 and after >= 0
  claim weighed(pricing, stage, all, before, after)
    == each_taken(pricing, stage, all, before, after, true, all.size)
      + if before == 0 {
        factorial(after + all.size) * cost_at(pricing, stage)
      } else {
        before * weighed(pricing, stage, all, before - 1, after)
      }

  if all.size > 0 {
    spec rest = all[..all.size - 1]
    split_by_first(pricing, then(stage, all[rest.size]), rest, before + 1, after)
    split_by_first(pricing, stage, rest, before, after + 1)
    last_goes_either_side(pricing, stage, all, before, after, true, rest.size)
  }
}

// Every order has a last step.
proof fn split_by_last(pricing: Pricing, stage: Stage, all: [Step], before: Int, after: Int) {
  require before >= 0 and after >= 0
  claim weighed(pricing, stage, all, before, after)
    == each_taken(pricing, stage, all, before, after, false, all.size)
      + if after == 0 {
        factorial(before + all.size) * cost_at(pricing, then_all(stage, all))
      } else {
        after * weighed(pricing, stage, all, before, after - 1)
      }

  if all.size > 0 {
    spec rest = all[..all.size - 1]
    prove then_all(then(stage, all[rest.size]), rest) == then_all(stage, all)
    split_by_last(pricing, then(stage, all[rest.size]), rest, before + 1, after)
    split_by_last(pricing, stage, rest, before, after + 1)
    last_goes_either_side(pricing, stage, all, before, after, false, rest.size)
  }
}

pub proof fn groups_cover_all_orders(pricing: Pricing, own: Step, stage: Stage, waiting: [Step]) {
  decreases (waiting.size, waiting.size + 1)
  claim added_in_all_orders(pricing, own, stage, waiting)
    == weighed(pricing, then(stage, own), waiting, 0, 0) - weighed(pricing, stage, waiting, 0, 0)

  split_by_first(pricing, then(stage, own), waiting, 0, 0)
  split_by_first(pricing, stage, waiting, 0, 0)
  groups_cover_later_orders(pricing, own, stage, waiting, waiting.size)
}

proof fn groups_cover_later_orders(
  pricing: Pricing,
  own: Step,
  stage: Stage,
  waiting: [Step],
  count: Int,
) {
  require 0 <= count <= waiting.size
  decreases (waiting.size, count)
  claim added_after_another(pricing, own, stage, waiting, count)
    == each_taken(pricing, then(stage, own), waiting, 0, 0, true, count)
      - each_taken(pricing, stage, waiting, 0, 0, true, count)

  if count > 0 {
    groups_cover_all_orders(
      pricing,
      own,
      then(stage, waiting[count - 1]),
      waiting.without(count - 1),
    )
    groups_cover_later_orders(pricing, own, stage, waiting, count - 1)
  }
}

// What a step of energy adds has that energy's sign, so one of none adds nothing.
pub proof fn added_follows_energy(pricing: Pricing, own: Step, stage: Stage, waiting: [Step]) {
  spec added = added_in_all_orders(pricing, own, stage, waiting)
  claim if own is :energy(_) {
    (if energy_in(own) <= 0 { added <= 0 }) and if energy_in(own) >= 0 { added >= 0 }
  }

  groups_cover_all_orders(pricing, own, stage, waiting)
  if own is :energy(_) {
    if energy_in(own) <= 0 {
      more_weighs_more(pricing, then(stage, own), stage, waiting, 0, 0)
    }

    if energy_in(own) >= 0 {
      more_weighs_more(pricing, stage, then(stage, own), waiting, 0, 0)
    }
  }
}

proof fn more_weighs_more(
  pricing: Pricing,
  less: Stage,
  more: Stage,
  all: [Step],
  before: Int,
  after: Int,
) {
  require less.energy <= more.energy
  require less.has_new_days == more.has_new_days and less.has_new_tariff == more.has_new_tariff
  claim weighed(pricing, less, all, before, after) <= weighed(pricing, more, all, before, after)

  if all.size == 0 {
    more_costs_more(pricing, less, more)
  } else {
    spec rest = all[..all.size - 1]
    spec last = all[rest.size]
    more_weighs_more(pricing, then(less, last), then(more, last), rest, before + 1, after)
    more_weighs_more(pricing, less, more, rest, before, after + 1)
  }
}

proof fn more_costs_more(pricing: Pricing, less: Stage, more: Stage) {
  require less.energy <= more.energy
  require less.has_new_days == more.has_new_days and less.has_new_tariff == more.has_new_tariff
  claim cost_at(pricing, less) <= cost_at(pricing, more)

  if pricing is :under(tariff) {
    tariff_spec.using_less_never_costs_more(tariff, units_for(less.energy), units_for(more.energy))
  }

  if pricing is :between(from, to) {
    spec days = if less.has_new_days { to.days } else { from.days }
    spec tariff = if less.has_new_tariff { to.tariff } else { from.tariff }
    tariff_spec.using_less_never_costs_more(
      tariff,
      units_for(less.energy * days),
      units_for(more.energy * days),
    )
  }
}

// The totals of the first `count` steps, each taken with all of the others.
pub spec fn added_by_each(pricing: Pricing, start: Stage, all: [Step], count: Int) -> Int {
  if not (0 < count <= all.size) { return 0 }
  added_in_all_orders(pricing, all[count - 1], start, all.without(count - 1))
    + added_by_each(pricing, start, all, count - 1)
}

proof fn each_is_a_difference(pricing: Pricing, start: Stage, all: [Step], count: Int) {
  require 0 <= count <= all.size
  claim added_by_each(pricing, start, all, count)
    == each_taken(pricing, start, all, 0, 0, true, count)
      - each_taken(pricing, start, all, 0, 0, false, count)

  if count > 0 {
    groups_cover_all_orders(pricing, all[count - 1], start, all.without(count - 1))
    each_is_a_difference(pricing, start, all, count - 1)
  }
}

// Before any rounding, the averages add up to what taking all of the steps adds.
proof fn averages_add_up(pricing: Pricing, start: Stage, all: [Step]) {
  claim added_by_each(pricing, start, all, all.size)
    == factorial(all.size) * (cost_at(pricing, then_all(start, all)) - cost_at(pricing, start))

  each_is_a_difference(pricing, start, all, all.size)
  split_by_first(pricing, start, all, 0, 0)
  split_by_last(pricing, start, all, 0, 0)
}

// The way through a home's appliances starts at nothing, and ends at the cost of running them all.
pub proof fn shares_add_up(tariff: Tariff, energies: [Int]) {
  claim added_by_each(:under(tariff), Stage { energy: 0 }, steps_of(energies), energies.size)
    == factorial(energies.size) * cost_of(tariff, energies.sum())

  prove steps_of(energies).sum(energy_in) == energies.sum()
  prove cost_at(:under(tariff), Stage { energy: 0 }) == 0

  averages_add_up(:under(tariff), Stage { energy: 0 }, steps_of(energies))
}

pub proof fn parts_add_up(from: Month, to: Month, all: [Change]) {
  claim added_by_each(:between(from, to), first_stage(from), all.map(step_of), all.size)
    == factorial(all.size) * added_by_all(from, to, all)

  averages_add_up(:between(from, to), first_stage(from), all.map(step_of))
}

// The way through the changes starts at the first month's bill, and ends at the second's.
pub proof fn all_changes_lead_there(from: Month, to: Month, all: [Change]) {
  require daily_total(from) + all.sum(shift_in) == daily_total(to)
  require all.count(it => it is :days) == Int(from.days != to.days)
  require all.count(it => it is :tariff) == Int(from.tariff != to.tariff)
  claim added_by_all(from, to, all)
    == usage_due(to.tariff, units_for(daily_total(to) * to.days))
      - usage_due(from.tariff, units_for(daily_total(from) * from.days))

  spec steps = all.map(step_of)
  prove steps.sum(energy_in) == all.sum(shift_in)
  prove steps.count(it => it is :new_days) == all.count(it => it is :days)
  prove steps.count(it => it is :new_tariff) == all.count(it => it is :tariff)
}

// A share's total fits in an Int. Each order counts one cost, so it's at most the largest cost in
// every one of them.
pub proof fn weighed_fits(tariff: Tariff, stage: Stage, all: [Step]) {
  require stage.energy + all.sum(energy_in) <= max_energy
    and every step in all { energy_in(step) >= 0 }
  decreases (all.size, all.size + 1)
  claim weighed(:under(tariff), stage, all, 0, 0) <= factorial(all.size + 1) * max_cost

  split_by_first(:under(tariff), stage, all, 0, 0)
  each_taken_fits(tariff, stage, all, all.size)
  bounds.cost_fits(tariff, stage.energy)
}

proof fn each_taken_fits(tariff: Tariff, stage: Stage, all: [Step], count: Int) {
  require stage.energy + all.sum(energy_in) <= max_energy
    and every step in all { energy_in(step) >= 0 }
  require 0 <= count <= all.size
  decreases (all.size, count)
  claim each_taken(:under(tariff), stage, all, 0, 0, true, count)
    <= count * factorial(all.size) * max_cost

  if count > 0 {
    weighed_fits(tariff, then(stage, all[count - 1]), all.without(count - 1))
    each_taken_fits(tariff, stage, all, count - 1)
  }
}
