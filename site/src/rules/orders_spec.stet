// What "over every order" means, for a share of a bill and for a part of a difference alike. This
// file has only definitions, and orders_proof.stet has the argument about them. None of this runs.
import ./household_spec { units_for }
import ./months { Month }
import ./tariff { Tariff }
import ./tariff_spec { usage_due }

// A share is of one bill, under a tariff. A part is of the difference between two months' bills.
pub spec type Pricing = under(Tariff) | between(from: Month, to: Month)

// What's put in order. Adding an appliance is a step of energy, and so is changing one.
pub spec type Step = energy(Int) | new_days | new_tariff

// Where some of the steps have led. The energy is a month's under a tariff, and a day's between two
// months, whose lengths may differ.
pub spec data Stage { energy: Int, has_new_days: Bool = false, has_new_tariff: Bool = false }

pub spec fn energy_in(step: Step) -> Int {
  if step is :energy(amount) { amount } else { 0 }
}

pub spec fn then(stage: Stage, step: Step) -> Stage {
  Stage {
    energy: stage.energy + energy_in(step),
    has_new_days: stage.has_new_days or step is :new_days,
    has_new_tariff: stage.has_new_tariff or step is :new_tariff,
  }
}

pub spec fn then_all(stage: Stage, all: [Step]) -> Stage {
  Stage {
    energy: stage.energy + all.sum(energy_in),
    has_new_days: stage.has_new_days or all.count(it => it is :new_days) > 0,
    has_new_tariff: stage.has_new_tariff or all.count(it => it is :new_tariff) > 0,
  }
}

// A whole bill for a month's energy, less its fixed charges.
pub spec fn cost_of(tariff: Tariff, energy: Int) -> Int {
  opaque

  usage_due(tariff, units_for(energy))
}

pub spec fn cost_at(pricing: Pricing, stage: Stage) -> Int {
  opaque

  match pricing {
    :under(tariff) => cost_of(tariff, stage.energy)
    :between(from, to) => cost_of(
      if stage.has_new_tariff { to.tariff } else { from.tariff },
      stage.energy * if stage.has_new_days { to.days } else { from.days },
    )
  }
}

pub spec fn factorial(n: Int) -> Int {
  claim result >= 1

  if n <= 0 { 1 } else { n * factorial(n - 1) }
}

// This is the definition. Some steps have led to a stage, and `own` has yet to be taken, as have
// those that are waiting. Either it comes next, and the waiting ones follow in any order, or else
// one of them comes next.
pub spec fn added_in_all_orders(pricing: Pricing, own: Step, stage: Stage, waiting: [Step]) -> Int {
  decreases (waiting.size, waiting.size + 1)

  added = cost_at(pricing, then(stage, own)) - cost_at(pricing, stage)
  factorial(waiting.size) * added + added_after_another(pricing, own, stage, waiting, waiting.size)
}

// The orders in which one of the first `count` waiting steps comes next.
pub spec fn added_after_another(
  pricing: Pricing,
  own: Step,
  stage: Stage,
  waiting: [Step],
  count: Int,
) -> Int {
  decreases (waiting.size, count)

  if not (0 < count <= waiting.size) { return 0 }
  next = count - 1
  added_in_all_orders(pricing, own, then(stage, waiting[next]), waiting.without(next))
    + added_after_another(pricing, own, stage, waiting, next)
}
