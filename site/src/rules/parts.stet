// Each change's part in the difference between two bills: what it adds, averaged over every order
// of making the changes. orders.stet does the same for appliances, but only ever adds energy.
import ./bounds { can_be_summed, max_midway_cost, max_midway_daily, stays_in_range }
import ./changes { Change, max_changes }
import ./changes_spec { shift_in }
import ./household { metered }
import ./months { Month }
import ./months_spec { daily_total }
import ./orders { order_count }
import ./orders_proof { added_by_each, weighed }
import ./orders_spec { Stage, cost_at, then }
import ./parts_spec { added_by, added_by_all, first_stage, is_fair, step_of }
import ./tariff { Paise }

// A month that's on the way from the first to the second.
data Midway { daily: Int, has_new_days: Bool = false, has_new_tariff: Bool = false }

spec fn Midway.stage(self) -> Stage {
  Stage { energy: @daily, has_new_days: @has_new_days, has_new_tariff: @has_new_tariff }
}

fn Midway.after(self, change: Change) -> Midway {
  claim result.stage() == then(@stage(), step_of(change))

  Midway {
    daily: @daily + change.shift(),
    has_new_days: @has_new_days or change is :days,
    has_new_tariff: @has_new_tariff or change is :tariff,
  }
}

// A fresh bill, less its fixed charges.
fn Midway.cost(self, from: Month, to: Month) -> Paise {
  require 0 <= @daily <= max_midway_daily
  claim never panics
  claim terminates
  claim result == cost_at(:between(from, to), @stage()) and 0 <= result <= max_midway_cost

  units = metered(@daily * if @has_new_days { to.days } else { from.days })
  if @has_new_tariff { to.tariff.bill(units).usage() } else { from.tariff.bill(units).usage() }
}

// What's left of a paisa is carried from each part to the next. Starting with half of one rounds
// the running total to the nearest, so that rises and falls are treated alike.
pub fn fair_parts(from: Month, to: Month, changes: [Change]) -> List<Paise> {
  proved require changes.size <= max_changes and stays_in_range(daily_total(from), changes)
  claim never panics except ["deep recursion"]
  claim terminates
  claim result.size == changes.size and result.sum() == added_by_all(from, to, changes)
  claim every at, part in result { is_fair(from, to, changes, at, part) }

  proof bounds.orders_fit(changes.size)
  orders = order_count(changes.size)
  var parts = List<Paise>(), carried = orders / 2
  for at, own in changes {
    invariant 0 <= carried < orders
    invariant parts.sum() * orders + carried
      == orders / 2 + added_by_each(:between(from, to), first_stage(from), changes.map(step_of), at)
    invariant parts.size == at and every i, part in parts { is_fair(from, to, changes, i, part) }

    others = changes[..at] + changes[at + 1..]
    proof bounds.any_may_come_first(daily_total(from), changes, at)
    proof orders_proof.added_follows_energy(
      :between(from, to),
      step_of(own),
      first_stage(from),
      others.map(step_of),
    )
    due = carried + added_over_orders(from, to, own, others)
    parts.push(due.floor_div(orders))
    carried = due.floor_mod(orders)
  }

  proof orders_proof.parts_add_up(from, to, changes)
  parts
}

// What a change adds to the cost in each order of itself and the others, all added up.
fn added_over_orders(from: Month, to: Month, own: Change, others: [Change]) -> Int {
  proved require others.size < max_changes and stays_in_range(daily_total(from), others)
  proved require stays_in_range(daily_total(from) + shift_in(own), others)
  proved require can_be_summed(own)
  claim never panics except ["deep recursion"]
  claim terminates
  claim result == added_by(from, to, own, others)
  claim result.abs() <= 512 * max_group_cost

  proof orders_proof.groups_cover_all_orders(
    :between(from, to),
    step_of(own),
    first_stage(from),
    others.map(step_of),
  )
  start = Midway { daily: from.daily_energy() }
  cost_over_groups(from, to, start.after(own), others, 0, 0)
    - cost_over_groups(from, to, start, others, 0, 0)
}

// A group's cost is counted at most 9! times, and there are at most 512 groups.
const max_group_cost = 362_880 * max_midway_cost

// All that matters to one change is which others came before it. So this puts each undecided one
// before it and then after it, and counts the cost once for every order of the two sides.
fn cost_over_groups(
  from: Month,
  to: Month,
  made: Midway,
  undecided: [Change],
  before: Size,
  after: Size,
) -> Int {
  proved require before + after + undecided.size < max_changes
  proved require stays_in_range(made.daily, undecided)
  claim never panics except ["deep recursion"]
  claim terminates
  claim result == weighed(:between(from, to), made.stage(), undecided.map(step_of), before, after)
  claim 0 <= result <= pow2(undecided.size) * max_group_cost

  proof bounds.both_sides_fit(before, after)
  last = undecided.last() else return order_count(before) * order_count(after) * made.cost(from, to)
  rest = undecided[..undecided.size - 1]
  proof bounds.any_may_come_first(made.daily, undecided, rest.size)
  cost_over_groups(from, to, made.after(last), rest, before + 1, after)
    + cost_over_groups(from, to, made, rest, before, after + 1)
}
