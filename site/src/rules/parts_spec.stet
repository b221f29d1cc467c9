// What "over every order of making the changes" means, and the proof that parts.stet's shortcut
// gives the same total. The argument is the one in orders_spec.stet. None of this runs.
import ./changes { Change }
import ./changes_spec { shift_in }
import ./household_spec { units_for }
import ./months { Month }
import ./months_spec { daily_total }
import ./orders_spec { factorial }
import ./tariff_spec { usage_due }

// The first month, with some of the changes made.
pub spec data Stage { daily: Int, has_new_days: Bool, has_new_tariff: Bool }

pub spec fn first_stage(from: Month) -> Stage {
  Stage { daily: daily_total(from), has_new_days: false, has_new_tariff: false }
}

pub spec fn then(stage: Stage, change: Change) -> Stage {
  Stage {
    daily: stage.daily + shift_in(change),
    has_new_days: stage.has_new_days or change is :days,
    has_new_tariff: stage.has_new_tariff or change is :tariff,
  }
}

pub spec fn then_all(stage: Stage, all: [Change]) -> Stage {
  Stage {
    daily: stage.daily + all.sum(shift_in),
    has_new_days: stage.has_new_days or all.count(it => it is :days) > 0,
    has_new_tariff: stage.has_new_tariff or all.count(it => it is :tariff) > 0,
  }
}

// A whole bill for that stage, less its fixed charges.
pub spec fn cost_at(from: Month, to: Month, stage: Stage) -> Int {
  opaque

  days = if stage.has_new_days { to.days } else { from.days }
  tariff = if stage.has_new_tariff { to.tariff } else { from.tariff }
  usage_due(tariff, units_for(stage.daily * days))
}

// This is the definition. Some changes are made, and `own` has yet to be, as have those that are
// waiting. Either it comes next, and the waiting ones follow in any order, or else one of them
// does.
pub spec fn added_in_all_orders(
  from: Month,
  to: Month,
  own: Change,
  made: Stage,
  waiting: [Change],
) -> Int {
  decreases (waiting.size, waiting.size + 1)

  added = cost_at(from, to, then(made, own)) - cost_at(from, to, made)
  factorial(waiting.size) * added + added_after_another(from, to, own, made, waiting, waiting.size)
}

// The orders in which one of the first `count` waiting changes comes next.
spec fn added_after_another(
  from: Month,
  to: Month,
  own: Change,
  made: Stage,
  waiting: [Change],
  count: Int,
) -> Int {
  decreases (waiting.size, count)

  if not (0 < count <= waiting.size) { return 0 }
  next = count - 1
  added_in_all_orders(from, to, own, then(made, waiting[next]), waiting.without(next))
    + added_after_another(from, to, own, made, waiting, next)
}

// A part is less than a paisa from the average. Using less is never blamed for a rise, and using
// more is never thanked for a fall.
pub spec fn is_fair(from: Month, to: Month, all: [Change], at: Int, part: Int) -> Bool {
  require 0 <= at < all.size

  orders = factorial(all.size)
  added = added_in_all_orders(from, to, all[at], first_stage(from), all.without(at))
  (part - 1) * orders < added < (part + 1) * orders
    and if all[at] is :appliance(_) | :others(_) {
      (if shift_in(all[at]) <= 0 { part <= 0 }) and if shift_in(all[at]) >= 0 { part >= 0 }
    }
}

// The shortcut, as parts.stet's `cost_over_groups` works it out.
pub spec fn weighed(
  from: Month,
  to: Month,
  made: Stage,
  undecided: [Change],
  before: Int,
  after: Int,
) -> Int {
  if undecided.size == 0 {
    return factorial(before) * factorial(after) * cost_at(from, to, made)
  }

  rest = undecided[..undecided.size - 1]
  weighed(from, to, then(made, undecided[undecided.size - 1]), rest, before + 1, after)
    + weighed(from, to, made, rest, before, after + 1)
}

// The sum of `weighed` with each of the first `count` changes taken out in turn. The one that's
// taken out is made if `is_made`.
spec fn each_taken(
  from: Month,
  to: Month,
  made: Stage,
  all: [Change],
  before: Int,
  after: Int,
  is_made: Bool,
  count: Int,
) -> Int {
  if not (0 < count <= all.size) { return 0 }
  taken = count - 1
  stage = if is_made { then(made, all[taken]) } else { made }
  weighed(from, to, stage, all.without(taken), before, after)
    + each_taken(from, to, made, all, before, after, is_made, taken)
}

proof fn last_goes_either_side(
  from: Month,
  to: Month,
  made: Stage,
  all: [Change],
  before: Int,
  after: Int,
  is_made: Bool,
  count: Int,
) {
  require 0 <= count < all.size

  spec rest = all[..all.size - 1]
  claim each_taken(from, to, made, all, before, after, is_made, count)
    == each_taken(from, to, then(made, all[rest.size]), rest, before + 1, after, is_made, count)
      + each_taken(from, to, made, rest, before, after + 1, is_made, count)

  if count > 0 {
    last_goes_either_side(from, to, made, all, before, after, is_made, count - 1)
  }
}

// Every order has a first change.
proof fn split_by_first(
  from: Month,
  to: Month,
  made: Stage,
  all: [Change],
  before: Int,
  after: Int,
) {
  require before >= 0 and after >= 0
  claim weighed(from, to, made, all, before, after)
    == each_taken(from, to, made, all, before, after, true, all.size)
      + if before == 0 {
        factorial(after + all.size) * cost_at(from, to, made)
      } else {
        before * weighed(from, to, made, all, before - 1, after)
      }

  if all.size > 0 {
    spec rest = all[..all.size - 1]
    split_by_first(from, to, then(made, all[rest.size]), rest, before + 1, after)
    split_by_first(from, to, made, rest, before, after + 1)
    last_goes_either_side(from, to, made, all, before, after, true, rest.size)
  }
}

// Every order has a last change.
proof fn split_by_last(
  from: Month,
  to: Month,
  made: Stage,
  all: [Change],
  before: Int,
  after: Int,
) {
  require before >= 0 and after >= 0
  claim weighed(from, to, made, all, before, after)
    == each_taken(from, to, made, all, before, after, false, all.size)
      + if after == 0 {
        factorial(before + all.size) * cost_at(from, to, then_all(made, all))
      } else {
        after * weighed(from, to, made, all, before, after - 1)
      }

  if all.size > 0 {
    spec rest = all[..all.size - 1]
    prove then_all(then(made, all[rest.size]), rest) == then_all(made, all)
    split_by_last(from, to, then(made, all[rest.size]), rest, before + 1, after)
    split_by_last(from, to, made, rest, before, after + 1)
    last_goes_either_side(from, to, made, all, before, after, false, rest.size)
  }
}

pub proof fn groups_cover_all_orders(
  from: Month,
  to: Month,
  own: Change,
  made: Stage,
  waiting: [Change],
) {
  decreases (waiting.size, waiting.size + 1)
  claim added_in_all_orders(from, to, own, made, waiting)
    == weighed(from, to, then(made, own), waiting, 0, 0) - weighed(from, to, made, waiting, 0, 0)

  split_by_first(from, to, then(made, own), waiting, 0, 0)
  split_by_first(from, to, made, waiting, 0, 0)
  groups_cover_later_orders(from, to, own, made, waiting, waiting.size)
}

proof fn groups_cover_later_orders(
  from: Month,
  to: Month,
  own: Change,
  made: Stage,
  waiting: [Change],
  count: Int,
) {
  require 0 <= count <= waiting.size
  decreases (waiting.size, count)
  claim added_after_another(from, to, own, made, waiting, count)
    == each_taken(from, to, then(made, own), waiting, 0, 0, true, count)
      - each_taken(from, to, made, waiting, 0, 0, true, count)

  if count > 0 {
    groups_cover_all_orders(
      from,
      to,
      own,
      then(made, waiting[count - 1]),
      waiting.without(count - 1),
    )
    groups_cover_later_orders(from, to, own, made, waiting, count - 1)
  }
}

// What an appliance's change adds has the sign of its change in energy.
pub proof fn added_follows_energy(
  from: Month,
  to: Month,
  own: Change,
  made: Stage,
  waiting: [Change],
) {
  spec added = added_in_all_orders(from, to, own, made, waiting)
  claim if own is :appliance(_) | :others(_) {
    (if shift_in(own) <= 0 { added <= 0 }) and if shift_in(own) >= 0 { added >= 0 }
  }

  groups_cover_all_orders(from, to, own, made, waiting)
  if own is :appliance(_) | :others(_) {
    if shift_in(own) <= 0 {
      more_weighs_more(from, to, then(made, own), made, waiting, 0, 0)
    }

    if shift_in(own) >= 0 {
      more_weighs_more(from, to, made, then(made, own), waiting, 0, 0)
    }
  }
}

proof fn more_weighs_more(
  from: Month,
  to: Month,
  less: Stage,
  more: Stage,
  all: [Change],
  before: Int,
  after: Int,
) {
  require less.daily <= more.daily
  require less.has_new_days == more.has_new_days and less.has_new_tariff == more.has_new_tariff
  claim weighed(from, to, less, all, before, after) <= weighed(from, to, more, all, before, after)

  if all.size == 0 {
    more_costs_more(from, to, less, more)
  } else {
    spec rest = all[..all.size - 1]
    spec last = all[rest.size]
    more_weighs_more(from, to, then(less, last), then(more, last), rest, before + 1, after)
    more_weighs_more(from, to, less, more, rest, before, after + 1)
  }
}

proof fn more_costs_more(from: Month, to: Month, less: Stage, more: Stage) {
  require less.daily <= more.daily
  require less.has_new_days == more.has_new_days and less.has_new_tariff == more.has_new_tariff
  claim cost_at(from, to, less) <= cost_at(from, to, more)

  spec days = if less.has_new_days { to.days } else { from.days }
  spec tariff = if less.has_new_tariff { to.tariff } else { from.tariff }
  tariff_spec.using_less_never_costs_more(
    tariff,
    units_for(less.daily * days),
    units_for(more.daily * days),
  )
}

// The totals of the first `count` changes, each taken with all of the others.
pub spec fn added_by_each(from: Month, to: Month, all: [Change], count: Int) -> Int {
  if not (0 < count <= all.size) { return 0 }
  added_in_all_orders(from, to, all[count - 1], first_stage(from), all.without(count - 1))
    + added_by_each(from, to, all, count - 1)
}

proof fn each_is_a_difference(from: Month, to: Month, all: [Change], count: Int) {
  require 0 <= count <= all.size
  claim added_by_each(from, to, all, count)
    == each_taken(from, to, first_stage(from), all, 0, 0, true, count)
      - each_taken(from, to, first_stage(from), all, 0, 0, false, count)

  if count > 0 {
    groups_cover_all_orders(from, to, all[count - 1], first_stage(from), all.without(count - 1))
    each_is_a_difference(from, to, all, count - 1)
  }
}

pub spec fn added_by_all(from: Month, to: Month, all: [Change]) -> Int {
  cost_at(from, to, then_all(first_stage(from), all)) - cost_at(from, to, first_stage(from))
}

// Before any rounding, the averages add up to what making all of the changes adds.
pub proof fn averages_add_up(from: Month, to: Month, all: [Change]) {
  claim added_by_each(from, to, all, all.size) == factorial(all.size) * added_by_all(from, to, all)

  each_is_a_difference(from, to, all, all.size)
  split_by_first(from, to, first_stage(from), all, 0, 0)
  split_by_last(from, to, first_stage(from), all, 0, 0)
}

// The way starts at the first month's bill, and ends at the second's.
pub proof fn all_changes_lead_there(from: Month, to: Month, all: [Change]) {
  require daily_total(from) + all.sum(shift_in) == daily_total(to)
  require all.count(it => it is :days) == Int(from.days != to.days)
  require all.count(it => it is :tariff) == Int(from.tariff != to.tariff)
  claim added_by_all(from, to, all)
    == usage_due(to.tariff, units_for(daily_total(to) * to.days))
      - usage_due(from.tariff, units_for(daily_total(from) * from.days))
}
