// The limits that a home should watch, and the hours of cooling that keep it within each.
import ./cooling { Machines, most_hours, units_at, with_hours }
import ./cooling_spec { is_most_hours }
import ./household { Hours, Household }
import ./household_spec { units_used }
import ./tariff { Bill, Paise, Tariff, Units }

// The bill jumps after a subsidy's cutoff. After a price step it only gets steeper.
pub type Kind = cutoff | price_step
pub data Limit { units: Units, kind: Kind }

pub data Suggestion { hours: Hours, bill: Bill }

// There's no suggestion if the home would be over the limit with no cooling at all.
pub data Advice { limit: Limit, suggestion: Suggestion? }

// The first cutoff that the home hasn't passed.
pub fn next_cutoff(tariff: Tariff, units: Units) -> Units? {
  claim (result is none) == every band in tariff.bands { band.cutoff < units }
  claim if result is some(next) {
    next >= units
      and (any band in tariff.bands { band.cutoff == next })
      and every band in tariff.bands { band.cutoff < units or next <= band.cutoff }
  }

  tariff.band_for(units)?.cutoff
}

// The cutoff that the home went over most recently.
pub fn passed_cutoff(tariff: Tariff, units: Units) -> Units? {
  tariff.bands.last_where(band => band.cutoff < units)?.cutoff
}

// How much the one unit after this limit adds to the bill.
pub fn jump_after(tariff: Tariff, limit: Units) -> Paise {
  tariff.bill(limit + 1).total() - tariff.bill(limit).total()
}

// Every cutoff, and for a home that's past them all, the next price step too.
pub fn limits(tariff: Tariff, units: Units) -> List<Limit> {
  var found = tariff.bands.map(band => Limit { units: band.cutoff, kind: :cutoff })
  if next_cutoff(tariff, units) is none
      and tariff.steps.first_where(step => units <= step.up_to) is some(step) {
    found.push(Limit { units: step.up_to, kind: :price_step })
  }

  found
}

pub fn advise(tariff: Tariff, home: Household, machines: Machines, limit: Limit) -> Advice {
  claim result.limit == limit
  claim is_most_hours(home, machines, limit.units, result.suggestion?.hours)

  // A home that takes the suggestion is within the limit, and gets the bill that it was shown.
  claim if result.suggestion is some(taken) {
    units_used(with_hours(home, machines, taken.hours)) <= limit.units
      and taken.bill == tariff.bill(with_hours(home, machines, taken.hours).units())
  }

  hours = most_hours(home, machines, limit.units) else return Advice { limit, suggestion: none }
  bill = tariff.bill(units_at(home, machines, hours))
  Advice { limit, suggestion: Suggestion { hours, bill } }
}
