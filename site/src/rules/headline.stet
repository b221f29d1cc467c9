// The three figures at the top of the page, which are for all of a home's cooling together.
import ./advice { next_jump, passed_jump }
import ./advice_spec { is_next_jump, is_passed_jump, jumps_after }
import ./cooling { LongMonth, in_long_month, most_hours, units_at }
import ./cooling_spec { is_most_hours, is_right_for_31_days, units_if_run }
import ./household { Hours, Household }
import ./household_spec { energy_used, units_for, units_used }
import ./sharing { Statement }
import ./tariff { Paise, Tariff, Units }
import ./tariff_spec { total_due }
import ./bounds

// There are no hours if the home would be over the cutoff with no cooling at all.
pub data Target { cutoff: Units, hours: Hours?, long_month: LongMonth }

// There's no target under a tariff whose bill never jumps, or while a reading is open.
pub data Headline { machine_count: Int, share: Paise, saving: Paise, target: Target? }

// The statement is passed in since it's slow to make, and the page has it already.
pub fn headline_for(tariff: Tariff, home: Household, statement: Statement) -> Headline? {
  claim never panics
  claim terminates
  claim (result is none) == every appliance in home.appliances { not appliance.is_cooling }
  claim if result is some(shown) {
    shown.machine_count == home.appliances.sum(it => if it.is_cooling { it.count } else { 0 })
      and shown.share
        == statement.lines.sum(it => if it.appliance.is_cooling { it.share } else { 0 })
      and shown.saving == saving_due(tariff, home)
      and is_right_target(tariff, home, shown.target)
  }

  if not home.appliances.any(appliance => appliance.is_cooling) { return none }
  cooling_lines = statement.lines.filter(line => line.appliance.is_cooling)
  proof sum_bounds(cooling_lines, line => line.share, 0, bounds.max_cost)
  Headline {
    machine_count: home.appliances.filter(it => it.is_cooling).sum(it => it.count),
    share: cooling_lines.sum(line => line.share),
    saving: saving_with_no_cooling(tariff, home),
    target: target_for(tariff, home),
  }
}

// The whole bill, less the whole bill for a home that has only the other appliances.
spec fn saving_due(tariff: Tariff, home: Household) -> Int {
  others = home.appliances.filter(appliance => not appliance.is_cooling)
  left = others.sum(appliance => energy_used(appliance, home.days))
  total_due(tariff, units_used(home)) - total_due(tariff, units_for(left))
}

fn saving_with_no_cooling(tariff: Tariff, home: Household) -> Paise {
  claim result == saving_due(tariff, home)
  claim 0 <= result <= total_due(tariff, units_used(home))

  units_without = units_at(home, :all_cooling, 0)
  proof tariff_spec.using_less_never_costs_more(tariff, units_without, home.units())
  proof tariff_spec.is_never_negative(tariff, units_without)
  tariff.bill(home.units()).total() - tariff.bill(units_without).total()
}

// The target is the next jump. A home that has none ahead is shown the way back under the last.
spec fn is_right_target(tariff: Tariff, home: Household, answer: Target?) -> Bool {
  if home.reading is not none { return answer is none }
  target = answer else return every at: Int { not jumps_after(tariff, at) }
  units = units_used(home)
  is_right_cutoff = if is_next_jump(tariff, units, none) {
    is_passed_jump(tariff, units, target.cutoff)
  } else {
    is_next_jump(tariff, units, target.cutoff)
  }

  is_right_cutoff
    and is_most_hours(home, :all_cooling, target.cutoff, target.hours)
    and is_right_for_31_days(home, :all_cooling, target.cutoff, target.hours, target.long_month)
}

fn target_for(tariff: Tariff, home: Household) -> Target? {
  claim is_right_target(tariff, home, result)

  // Whoever follows the hours at the top meets no jump that they haven't met already.
  claim if result?.hours is some(hours) {
    every units in units_used(home)..units_if_run(home, :all_cooling, hours.units) {
      not jumps_after(tariff, units)
    }
  }

  if home.reading is not none { return none }
  units = home.units()
  cutoff = next_jump(tariff, units) else try passed_jump(tariff, units)
  hours = most_hours(home, :all_cooling, cutoff)
  Target { cutoff, hours, long_month: in_long_month(home, :all_cooling, cutoff, hours) }
}
