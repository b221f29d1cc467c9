// What the cutoffs around a home are, and what a jump is. None of this runs.
import ./advice { Limit }
import ./tariff { Tariff, Units }
import ./tariff_spec { total_due, unsubsidised_due }

pub spec fn is_cutoff(tariff: Tariff, units: Int) -> Bool {
  any band in tariff.bands { band.cutoff == units }
}

// The lowest cutoff that the home hasn't passed. A home that's exactly on one hasn't passed it.
pub spec fn is_next_cutoff(tariff: Tariff, units: Int, answer: Units?) -> Bool {
  next = answer else return every band in tariff.bands { band.cutoff < units }
  is_cutoff(tariff, next)
    and units <= next
    and every band in tariff.bands { not (units <= band.cutoff < next) }
}

// The highest cutoff that the home has passed.
pub spec fn is_passed_cutoff(tariff: Tariff, units: Int, answer: Units?) -> Bool {
  passed = answer else return every band in tariff.bands { units <= band.cutoff }
  is_cutoff(tariff, passed)
    and passed < units
    and every band in tariff.bands { not (passed < band.cutoff < units) }
}

pub spec fn is_named_rightly(tariff: Tariff, units: Int, limit: Limit) -> Bool {
  match limit.kind {
    :passed => is_cutoff(tariff, limit.units) and limit.units < units
    :next_jump => is_next_cutoff(tariff, units, limit.units)
    :later_jump => is_cutoff(tariff, limit.units)
      and any band in tariff.bands { units <= band.cutoff < limit.units }
    :price_step => units <= limit.units
      and (any step in tariff.steps { step.up_to == limit.units })
      and every step in tariff.steps { not (units <= step.up_to < limit.units) }
  }
}

// A jump as a resident meets it, with no word about cutoffs: one more unit adds more to the bill
// than that unit's full price.
pub spec fn jumps_after(tariff: Tariff, units: Int) -> Bool {
  total_due(tariff, units + 1) - total_due(tariff, units)
    > unsubsidised_due(tariff, units + 1) - unsubsidised_due(tariff, units)
}

pub proof fn jumps_only_at_cutoffs(tariff: Tariff) {
  claim every units: Int {
    if jumps_after(tariff, units) { is_cutoff(tariff, units) }
  }
}
