// A tariff, and the bill that it gives for a month's units. All sums of money are whole paise.
import json { Json }
import ./tariff_spec {
  energy_due, fixed_due, is_acceptable, surcharge_due, unsubsidised_due, usage_due,
}

pub type Paise = Int
pub type Units = Int where 0 <= it

// These limits are far above any home's tariff. They keep the sums that share a bill within an Int.
pub type Rupees = Decimal(2)
pub type Percent = Decimal(2)
pub type Rate = Rupees where 0 <= it <= 50, "A price has to be from ₹0 to ₹50 a unit."
pub type Amount = Rupees where 0 <= it <= 100_000, "An amount has to be from ₹0 to ₹1,00,000."
pub type Fraction = Percent where 0 <= it <= 100, "A percentage has to be from 0 to 100."
pub type Boundary = Int where 1 <= it <= 10_000, "Enter whole units, from 1 to 10,000."

// No bill up to this size overflows. The largest home that the forms allow uses 1,785,600 units.
pub const max_units = 1_000_000_000

// The price of each unit after the step before, up to and including unit number `up_to`.
pub data Step { up_to: Boundary, rate: Rate }

// The subsidy for a home that uses no more than `cutoff` units. Unlike a step, a band is lost
// whole: one unit more, and the entire bill is worked out under the next band, or under none.
pub data Band { cutoff: Boundary, percent: Fraction, cap: Amount?, waives_fixed: Bool }

pub type Tariff {
  pub readonly steps: List<Step>,
  pub readonly top_rate: Rate,
  pub readonly surcharge: Fraction,
  pub readonly fixed: Amount,
  pub readonly bands: List<Band>,
}
  claim every i in 1..@steps.size { @steps[i - 1].up_to < @steps[i].up_to }
  claim every i in 1..@bands.size { @bands[i - 1].cutoff < @bands[i].cutoff }
  claim every i in 1..@bands.size { @bands[i].is_no_better_than(@bands[i - 1]) }

pub Tariff is Json

// Each case has the last unit of the step or band that's at fault.
pub type Problem = step_out_of_order(Int) | cutoff_out_of_order(Int) | subsidy_grows(Int)

pub fn Tariff.new(
  take steps: List<Step>,
  top_rate: Rate,
  surcharge: Fraction,
  fixed: Amount,
  take bands: List<Band>,
) -> Tariff {
  claim succeeds == is_acceptable(steps, bands)
  claim if succeeds {
    result == Tariff { steps, top_rate, surcharge, fixed, bands }
  }

  for i in 1..steps.size {
    if steps[i].up_to <= steps[i - 1].up_to { fail Problem.step_out_of_order(steps[i].up_to) }
  }

  for i in 1..bands.size {
    if bands[i].cutoff <= bands[i - 1].cutoff { fail Problem.cutoff_out_of_order(bands[i].cutoff) }
    if not bands[i].is_no_better_than(bands[i - 1]) { fail Problem.subsidy_grows(bands[i].cutoff) }
  }

  Tariff { steps, top_rate, surcharge, fixed, bands }
}

// A bill's lines. `fixed` is what's payable, after any waiver.
pub data Bill { units: Units, energy: Paise, surcharge: Paise, subsidy: Paise, fixed: Paise }

// The part of the bill that the appliances share.
pub fn Bill.usage(self) -> Paise { @energy + @surcharge - @subsidy }

pub fn Bill.total(self) -> Paise {
  claim result == @energy + @surcharge - @subsidy + @fixed

  @usage() + @fixed
}

// A subsidy may only shrink as a home uses more, so that using less can never cost more.
pub fn Band.is_no_better_than(self, earlier: Band) -> Bool {
  is_capped_as_low = match (@cap, earlier.cap) {
    (_, none) => true
    (none, some(_)) => false
    (some(cap), some(earlier_cap)) => cap <= earlier_cap
  }

  @percent <= earlier.percent and is_capped_as_low and (earlier.waives_fixed or not @waives_fixed)
}

// Rounds to the nearest paisa, and a half upward.
fn percent_of(amount: Paise, percent: Percent) -> Paise { (amount * percent.units + 5000) / 10_000 }

fn Band.subsidy_on(self, charges: Paise) -> Paise {
  uncapped = percent_of(charges, @percent)
  if @cap is some(cap) { min(uncapped, cap.units) } else { uncapped }
}

// The band that a home with this many units is in, or none if it's past every cutoff.
pub fn Tariff.band_for(self, units: Units) -> Band? {
  @bands.first_where(band => units <= band.cutoff)
}

fn Tariff.energy_charge(self, units: Units) -> Paise {
  require units <= max_units
  claim never panics
  claim terminates
  claim result == energy_due(self, units)

  var charge = 0, priced = 0
  for at, step in @steps {
    invariant charge == energy_due(self, priced)

    reached = min(units, step.up_to)
    proof tariff_spec.one_rate_in_a_step(self, at, priced, reached)
    charge += (reached - priced) * step.rate.units
    priced = reached
  }

  proof tariff_spec.one_rate_in_a_step(self, @steps.size, priced, units)
  charge + (units - priced) * @top_rate.units
}

// What the month would cost if there were no subsidy.
pub fn Tariff.full_bill(self, units: Units) -> Bill {
  claim result.energy + result.surcharge - result.subsidy + result.fixed
    == unsubsidised_due(self, units)

  energy = @energy_charge(units)
  Bill { units, energy, surcharge: percent_of(energy, @surcharge), subsidy: 0, fixed: @fixed.units }
}

pub fn Tariff.bill(self, units: Units) -> Bill {
  require units <= max_units
  claim never panics
  claim terminates
  claim result.units == units and result.energy == energy_due(self, units)
  claim result.energy + result.surcharge - result.subsidy == usage_due(self, units)
  claim result.surcharge == surcharge_due(self, units) and result.fixed == fixed_due(self, units)
  claim 0 <= result.surcharge <= result.energy and 0 <= result.subsidy <= 2 * result.energy

  full = @full_bill(units)
  band = @band_for(units) else return full
  Bill {
    ..full,
    subsidy: band.subsidy_on(full.energy + full.surcharge),
    fixed: if band.waives_fixed { 0 } else { full.fixed },
  }
}

// An example in the shape of Delhi's domestic tariff, with fixed charges for a 3 kW connection.
pub fn delhi() -> Tariff {
  Tariff {
    steps: [
      Step { up_to: 200, rate: 3 },
      Step { up_to: 400, rate: 4.5 },
      Step { up_to: 800, rate: 6.5 },
      Step { up_to: 1200, rate: 7 },
    ],
    top_rate: 8,
    surcharge: 30,
    fixed: 150,
    bands: [
      Band { cutoff: 200, percent: 100, cap: none, waives_fixed: true },
      Band { cutoff: 400, percent: 50, cap: some(800), waives_fixed: false },
    ],
  }
}
