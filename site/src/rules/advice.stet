// The limits that a home should watch, and the hours of cooling that keep it within each.
import ./advice_spec { is_named_rightly, is_next_jump, is_passed_jump, jumps_after }
import ./cooling { LongMonth, Machines, in_long_month, most_hours, units_at, with_hours }
import ./cooling_spec { is_most_hours, is_right_for_31_days }
import ./household { Hours, Household }
import ./household_spec { units_used }
import ./tariff { Bill, Boundary, Paise, Tariff, Units, max_units }
import ./tariff_spec { total_due }

// The bill jumps where a subsidy is lost. After a price step only its slope changes.
pub type LimitKind = passed | next_jump | later_jump | price_step
pub data Limit { units: Units, kind: LimitKind }

// `change` is what taking it would add to the bill, so it's negative for a saving.
pub data Suggestion { hours: Hours, bill: Bill, change: Paise }

// There's no suggestion if the home would be over the limit with no cooling at all.
pub data Advice { limit: Limit, suggestion: Suggestion?, long_month: LongMonth }

// The cutoffs at which the bill jumps. It needn't, since two bands may take off the same sum.
fn jump_cutoffs(tariff: Tariff) -> List<Units> {
  claim never panics
  claim terminates
  claim every cutoff in result { jumps_after(tariff, cutoff) }
  claim every at: Int {
    if jumps_after(tariff, at) {
      any cutoff in result { cutoff == at }
    }
  }

  claim every i in 0..result.size {
    every j in 0..i { result[j] < result[i] }
  }

  proof advice_spec.jumps_only_at_cutoffs(tariff)
  jumping = tariff.bands.filter(band => is_jump(tariff, band.cutoff))

  // Leaving some bands out keeps the rest in order.
  prove every i in 0..jumping.size {
    every j in 0..i { jumping[j].cutoff < jumping[i].cutoff }
  }

  jumping.map(band => Units(band.cutoff))
}

fn is_jump(tariff: Tariff, cutoff: Boundary) -> Bool {
  claim result == jumps_after(tariff, cutoff)

  full_price = tariff.full_bill(cutoff + 1).total() - tariff.full_bill(cutoff).total()
  jump_after(tariff, cutoff) > full_price
}

// The cutoff of the first jump that the home hasn't passed.
pub fn next_jump(tariff: Tariff, units: Units) -> Units? {
  claim is_next_jump(tariff, units, result)

  // The units that a home is told it has to spare never hold a jump.
  claim every later: Int {
    if units <= later and jumps_after(tariff, later) { result is some(next) and next <= later }
  }

  jump_cutoffs(tariff).first_where(cutoff => units <= cutoff)
}

// The cutoff of the jump that the home went over most recently.
pub fn passed_jump(tariff: Tariff, units: Units) -> Units? {
  claim never panics
  claim terminates
  claim is_passed_jump(tariff, units, result)

  jump_cutoffs(tariff).last_where(cutoff => cutoff < units)
}

// How much the one unit after this limit adds to the bill.
pub fn jump_after(tariff: Tariff, limit: Units) -> Paise {
  require limit < max_units
  claim never panics
  claim terminates
  claim result == total_due(tariff, limit + 1) - total_due(tariff, limit)
  claim result >= 0

  proof tariff_spec.using_less_never_costs_more(tariff, limit, limit + 1)
  tariff.bill(limit + 1).total() - tariff.bill(limit).total()
}

// Every jump, and for a home that's past them all, the next price step too.
pub fn limits(tariff: Tariff, units: Units) -> List<Limit> {
  claim never panics
  claim terminates
  claim every limit in result { is_named_rightly(tariff, units, limit) }
  claim every i in 1..result.size { result[i - 1].units < result[i].units }
  claim (any limit in result { limit.kind == :price_step })
    == (is_next_jump(tariff, units, none) and any step in tariff.steps { units <= step.up_to })

  // No jump in the bill is left out, whether it's ahead of the home or behind it.
  claim every at: Int {
    if jumps_after(tariff, at) {
      any limit in result { limit.units == at }
    }
  }

  next = next_jump(tariff, units)
  var found = jump_cutoffs(tariff).map(cutoff => Limit {
    units: cutoff,
    kind: if cutoff < units {
      :passed
    } else if next == some(cutoff) {
      :next_jump
    } else {
      :later_jump
    },
  })

  if next is none and tariff.steps.first_where(step => units <= step.up_to) is some(step) {
    found.push(Limit { units: step.up_to, kind: :price_step })
  }

  found
}

// There's no advice while a reading is open.
pub fn advise(tariff: Tariff, home: Household, machines: Machines, limit: Limit) -> Advice? {
  claim never panics
  claim terminates
  claim (result is none) == (home.reading is not none)
  claim if result is some(advice) {
    advice.limit == limit
      and is_most_hours(home, machines, limit.units, advice.suggestion?.hours)
      and is_right_for_31_days(
        home,
        machines,
        limit.units,
        advice.suggestion?.hours,
        advice.long_month,
      )
  }

  // A home that takes the suggestion is within the limit, and gets the bill that it was shown.
  claim if result?.suggestion is some(taken) {
    units_used(with_hours(home, machines, taken.hours)) <= limit.units
      and taken.bill == tariff.bill(with_hours(home, machines, taken.hours).units())
  }

  // What it's said to save or add is the difference between two whole bills.
  claim if result?.suggestion is some(taken) {
    taken.change == total_due(tariff, taken.bill.units) - total_due(tariff, units_used(home))
  }

  if home.reading is not none { return none }
  most = most_hours(home, machines, limit.units)
  long_month = in_long_month(home, machines, limit.units, most)
  hours = most else return Advice { limit, suggestion: none, long_month }
  bill = tariff.bill(units_at(home, machines, hours))
  change = bill.total() - tariff.bill(home.units()).total()
  Advice { limit, suggestion: Suggestion { hours, bill, change }, long_month }
}
