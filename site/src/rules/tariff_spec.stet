// What a tariff means, said slowly and one unit at a time. None of this runs. The code in
// tariff.stet is proved to agree with it.
import ./tariff { Band, Step, Tariff }

// The price of a month's first unit, its second, and so on.
spec fn rate_of_unit(tariff: Tariff, unit: Int) -> Int {
  step = tariff.steps.first_where(step => unit <= step.up_to) else return tariff.top_rate.units
  step.rate.units
}

pub spec fn energy_due(tariff: Tariff, units: Int) -> Int {
  claim 0 <= result <= 50_00 * max(units, 0)

  if units <= 0 { 0 } else { energy_due(tariff, units - 1) + rate_of_unit(tariff, units) }
}

// Percentages are in hundredths here.
spec fn rounded_part(amount: Int, hundredths: Int) -> Int { (amount * hundredths + 5000) / 10_000 }

spec fn with_surcharge(tariff: Tariff, energy: Int) -> Int {
  energy + rounded_part(energy, tariff.surcharge.units)
}

pub spec fn surcharge_due(tariff: Tariff, units: Int) -> Int {
  rounded_part(energy_due(tariff, units), tariff.surcharge.units)
}

spec fn after_subsidy(band: Band?, charges: Int) -> Int {
  terms = band else return charges
  discounted = charges - rounded_part(charges, terms.percent.units)
  cap = terms.cap else return discounted
  max(discounted, charges - cap.units)
}

spec fn band_at(tariff: Tariff, units: Int) -> Band? {
  tariff.bands.first_where(band => units <= band.cutoff)
}

// All of the bill but its fixed charges.
pub spec fn usage_due(tariff: Tariff, units: Int) -> Int {
  after_subsidy(band_at(tariff, units), with_surcharge(tariff, energy_due(tariff, units)))
}

pub spec fn fixed_due(tariff: Tariff, units: Int) -> Int {
  if band_at(tariff, units) is some(band) and band.waives_fixed { 0 } else { tariff.fixed.units }
}

pub spec fn total_due(tariff: Tariff, units: Int) -> Int {
  usage_due(tariff, units) + fixed_due(tariff, units)
}

pub spec fn unsubsidised_due(tariff: Tariff, units: Int) -> Int {
  with_surcharge(tariff, energy_due(tariff, units)) + tariff.fixed.units
}

// A later band may take off no higher a percentage and no larger a sum, and may start no waiver.
spec fn is_no_more_generous(later: Band, earlier: Band) -> Bool {
  later.percent <= earlier.percent
    and (if earlier.cap is some(limit) { later.cap is some(cap) and cap <= limit })
    and if later.waives_fixed { earlier.waives_fixed }
}

pub spec fn is_acceptable(steps: [Step], bands: [Band]) -> Bool {
  (every i in 1..steps.size { steps[i - 1].up_to < steps[i].up_to }) and every i in 1..bands.size {
    bands[i - 1].cutoff < bands[i].cutoff and is_no_more_generous(bands[i], bands[i - 1])
  }
}

// No subsidy can make a bill negative, and a home that uses nothing pays only fixed charges.
pub proof fn is_never_negative(tariff: Tariff, units: Int) {
  claim usage_due(tariff, units) >= 0 and fixed_due(tariff, units) >= 0
  claim usage_due(tariff, 0) == 0
}

pub proof fn using_less_never_costs_more(tariff: Tariff, fewer: Int, more: Int) {
  require fewer <= more
  claim usage_due(tariff, fewer) <= usage_due(tariff, more)
  claim fixed_due(tariff, fewer) <= fixed_due(tariff, more)

  // The smaller home is in the same band as the larger, or in one that's at least as good.
  prove if band_at(tariff, more) is some(later) {
    band_at(tariff, fewer) is some(earlier) and later.is_no_better_than(earlier)
  }
}

// The step at `steps.size` is the one that has the top rate.
pub proof fn one_rate_in_a_step(tariff: Tariff, at: Int, from: Int, to: Int) {
  require 0 <= at <= tariff.steps.size and 0 <= from <= to
  require from == to or at == 0 or tariff.steps[at - 1].up_to <= from
  require at == tariff.steps.size or to <= tariff.steps[at].up_to

  spec rate = if at < tariff.steps.size { tariff.steps[at].rate } else { tariff.top_rate }
  claim energy_due(tariff, to) == energy_due(tariff, from) + (to - from) * rate.units

  if from < to { one_rate_in_a_step(tariff, at, from, to - 1) }
}
