// What a jump is, and which jumps are around a home. None of this runs.
import ./advice { Limit }
import ./tariff { Tariff, Units }
import ./tariff_spec { total_due, unsubsidised_due }

// A jump as a resident meets it, with no word about cutoffs: one more unit adds more to the bill
// than that unit's full price.
pub spec fn jumps_after(tariff: Tariff, units: Int) -> Bool {
  opaque

  total_due(tariff, units + 1) - total_due(tariff, units)
    > unsubsidised_due(tariff, units + 1) - unsubsidised_due(tariff, units)
}

// The lowest jump that the home hasn't passed. A home that's exactly on a cutoff hasn't passed it.
pub spec fn is_next_jump(tariff: Tariff, units: Int, answer: Units?) -> Bool {
  next = answer else return every at: Int { at < units or not jumps_after(tariff, at) }
  jumps_after(tariff, next)
    and units <= next
    and every at in units..next { not jumps_after(tariff, at) }
}

// The highest jump that the home has passed.
pub spec fn is_passed_jump(tariff: Tariff, units: Int, answer: Units?) -> Bool {
  passed = answer else return every at: Int { at >= units or not jumps_after(tariff, at) }
  jumps_after(tariff, passed)
    and passed < units
    and every at in passed + 1..units { not jumps_after(tariff, at) }
}

pub spec fn is_named_rightly(tariff: Tariff, units: Int, limit: Limit) -> Bool {
  match limit.kind {
    :passed => jumps_after(tariff, limit.units) and limit.units < units
    :next_jump => is_next_jump(tariff, units, limit.units)
    :later_jump => jumps_after(tariff, limit.units)
      and any at in units..limit.units { jumps_after(tariff, at) }
    :price_step => units <= limit.units
      and (any step in tariff.steps { step.up_to == limit.units })
      and every step in tariff.steps { not (units <= step.up_to < limit.units) }
  }
}

pub proof fn jumps_only_at_cutoffs(tariff: Tariff) {
  claim every units: Int {
    if jumps_after(tariff, units) {
      any band in tariff.bands { band.cutoff == units }
    }
  }
}
