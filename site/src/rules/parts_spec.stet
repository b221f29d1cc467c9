// What a fair part of the difference between two bills is. None of this runs.
import ./changes { Change }
import ./changes_spec { shift_in }
import ./months { Month }
import ./months_spec { daily_total }
import ./orders_spec { Stage, Step, added_in_all_orders, cost_at, factorial, then_all }

pub spec fn first_stage(from: Month) -> Stage { Stage { energy: daily_total(from) } }

pub spec fn step_of(change: Change) -> Step {
  match change {
    :appliance(_) | :others(_) => :energy(shift_in(change))
    :days => :new_days
    :tariff => :new_tariff
  }
}

// What a change adds to the cost in each order of making it and the others, all added up.
pub spec fn added_by(from: Month, to: Month, own: Change, others: [Change]) -> Int {
  added_in_all_orders(:between(from, to), step_of(own), first_stage(from), others.map(step_of))
}

// A part is less than a paisa from the average. Using less is never blamed for a rise, and using
// more is never thanked for a fall.
pub spec fn is_fair(from: Month, to: Month, all: [Change], at: Int, part: Int) -> Bool {
  require 0 <= at < all.size

  orders = factorial(all.size)
  added = added_by(from, to, all[at], all.without(at))
  (part - 1) * orders < added < (part + 1) * orders
    and if all[at] is :appliance(_) | :others(_) {
      (if shift_in(all[at]) <= 0 { part <= 0 }) and if shift_in(all[at]) >= 0 { part >= 0 }
    }
}

// What making all of the changes adds, which the parts have to add up to.
pub spec fn added_by_all(from: Month, to: Month, all: [Change]) -> Int {
  last_stage = then_all(first_stage(from), all.map(step_of))
  cost_at(:between(from, to), last_stage) - cost_at(:between(from, to), first_stage(from))
}
