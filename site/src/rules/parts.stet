// Each change's part in the difference between two bills: what it adds, averaged over every order
// of making the changes. orders.stet does the same for appliances, but only ever adds energy.
import ./changes { Change }
import ./household { metered }
import ./months { Month }
import ./orders { order_count }
import ./tariff { Paise }

// A month that's on the way from the first to the second.
data Midway { daily: Int, has_new_days: Bool = false, has_new_tariff: Bool = false }

fn Midway.after(self, change: Change) -> Midway {
  Midway {
    daily: @daily + change.shift(),
    has_new_days: @has_new_days or change is :days,
    has_new_tariff: @has_new_tariff or change is :tariff,
  }
}

// A fresh bill, less its fixed charges.
fn Midway.cost(self, from: Month, to: Month) -> Paise {
  units = metered(@daily * if @has_new_days { to.days } else { from.days })
  if @has_new_tariff { to.tariff.bill(units).usage() } else { from.tariff.bill(units).usage() }
}

// What's left of a paisa is carried from each part to the next. Starting with half of one rounds the
// running total to the nearest, so that rises and falls are treated alike.
pub fn fair_parts(from: Month, to: Month, changes: [Change]) -> List<Paise> {
  orders = order_count(changes.size)
  start = Midway { daily: from.daily_energy() }
  var parts = List<Paise>(), carried = orders / 2
  for at, own in changes {
    others = changes[..at] + changes[at + 1..]
    added = cost_over_groups(from, to, start.after(own), others, 0, 0)
      - cost_over_groups(from, to, start, others, 0, 0)
    due = carried + added
    parts.push(due.floor_div(orders))
    carried = due.floor_mod(orders)
  }

  parts
}

// All that matters to one change is which others came before it. So this puts each undecided one
// before it and then after it, and counts the cost once for every order of the two sides.
fn cost_over_groups(
  from: Month,
  to: Month,
  made: Midway,
  undecided: [Change],
  before: Size,
  after: Size,
) -> Int {
  last = undecided.last()
    else return order_count(before) * order_count(after) * made.cost(from, to)
  rest = undecided[..undecided.size - 1]
  cost_over_groups(from, to, made.after(last), rest, before + 1, after)
    + cost_over_groups(from, to, made, rest, before, after + 1)
}
