// What differs between two months: appliances' daily energy, the month's length and the tariff.
import ./bounds
import ./changes_spec {
  are_all_changes, fall_in, fall_of, is_change_into, is_real, is_well_grouped, members, shift_in,
}
import ./household { Appliance }
import ./months { Month }
import ./months_spec { daily_total }

// Sharing takes twice as long for each change, and a longer list is hard to read.
const max_appliance_lines = 8

pub const max_changes = max_appliance_lines + 2

pub type ApplianceChange =
  | added(Appliance)
  | removed(Appliance)
  | edited(was: Appliance, now: Appliance)

pub type Change = appliance(ApplianceChange) | others(List<ApplianceChange>) | days | tariff

// The appliance as the second month has it, or as the first does if it was removed.
pub fn ApplianceChange.appliance(self) -> Appliance {
  match self {
    :added(it) | :removed(it) | :edited(_, it) => it
  }
}

// How much more energy it uses in a day, which is negative if it uses less.
pub fn ApplianceChange.shift(self) -> Int {
  match self {
    :added(now) => now.daily_energy()
    :removed(was) => -was.daily_energy()
    :edited(was, now) => now.daily_energy() - was.daily_energy()
  }
}

pub fn Change.shift(self) -> Int {
  claim result == shift_in(self)

  match self {
    :appliance(change) => change.shift()
    :others(changes) => changes.sum(change => change.shift())
    :days | :tariff => 0
  }
}

pub fn changes_between(from: Month, to: Month) -> List<Change> {
  claim never panics
  claim terminates
  claim result.size <= max_changes and every change in result { is_real(from, to, change) }
  claim are_all_changes(from, to, result.flat_map(members))
  claim result.count(it => it is :days) == Int(from.days != to.days)
  claim result.count(it => it is :tariff) == Int(from.tariff != to.tariff)

  // Making them all gives the second month, and making only some never takes the energy below 0.
  claim daily_total(from) + result.sum(shift_in) == daily_total(to)
  claim bounds.stays_in_range(daily_total(from), result)

  changed = changed_appliances(from, to)
  var changes = grouped(changed)
  proof changes_spec.real_when_grouped(from, to, changes)
  prove every change in changes { is_real(from, to, change) and bounds.can_be_summed(change) }
  proof bounds.day_fits(to)
  proof bounds.day_fits(from)
  proof sum_le(changes, it => -shift_in(it), fall_in)
  if from.days != to.days { changes.push(:days) }
  if from.tariff != to.tariff { changes.push(:tariff) }
  changes
}

// They're in the order of the second month's list, and then of the first's.
fn changed_appliances(from: Month, to: Month) -> List<ApplianceChange> {
  claim never panics
  claim terminates
  claim result.size <= 24 and are_all_changes(from, to, result)
  claim daily_total(from) + result.sum(it => it.shift()) == daily_total(to)
  claim result.sum(fall_of) <= daily_total(from)

  present = to.appliances.map(now => change_into(now, from))
  gone = from.appliances.filter(was => to.find(was.id) is none)
  removed = gone.map(was => ApplianceChange.removed(was))
  proof changes_spec.all_are_listed(from, to, present, removed)
  proof changes_spec.shifts_add_up(from, to, present, removed)
  (present + removed).filter(change => change.shift() != 0)
}

fn change_into(now: Appliance, from: Month) -> ApplianceChange {
  claim is_change_into(now, from, result)

  if from.find(now.id) is some(was) { :edited(was, now) } else { :added(now) }
}

fn grouped(changed: [ApplianceChange]) -> List<Change> {
  require changed.size <= 24
  claim never panics
  claim terminates
  claim is_well_grouped(changed, result) and result.all(bounds.can_be_summed)
  claim is_permutation(result.flat_map(members), changed)
  claim result.sum(shift_in) == changed.sum(it => it.shift())
  claim result.sum(fall_in) <= changed.sum(fall_of)

  if changed.size <= max_appliance_lines { return changed.map(change => Change.appliance(change)) }

  // The sort is stable, so ties go by the lists. Those that keep their lines go back in that order.
  ranked = changed.sorted_by(change => -change.shift().abs())
  largest = ranked[..max_appliance_lines - 1].sorted_by(it => changed.find(it) else changed.size)
  rest = ranked[max_appliance_lines - 1..]
  lines = largest.map(change => Change.appliance(change))
  prove lines.flat_map(members) == largest
  prove is_permutation(largest + rest, ranked[..7] + rest)
  prove ranked[..7] + rest == ranked
  prove is_permutation(largest + rest, changed)
  proof permutation_sum(largest + rest, changed, it => it.shift())
  proof permutation_sum(largest + rest, changed, fall_of)
  prove lines.sum(shift_in) == largest.sum(it => it.shift())
  prove lines.sum(fall_in) == largest.sum(fall_of)
  prove shift_in(:others(rest)) == rest.sum(it => it.shift())
  proof sum_join(largest, rest, it => it.shift())
  proof sum_join(largest, rest, fall_of)
  prove fall_in(:others(rest)) <= rest.sum(fall_of)
  lines + [Change.others(rest)]
}
