// What differs between two months: appliances' daily energy, the month's length and the tariff.
import ./changes_spec { daily_use, is_real, shift_in }
import ./household { Appliance }
import ./months { Month }
import ./months_spec { daily_total }

// Sharing takes twice as long for each change, and a longer list is hard to read.
const max_appliance_lines = 8

pub const max_changes = max_appliance_lines + 2

pub type ApplianceChange =
  | added(Appliance)
  | removed(Appliance)
  | edited(was: Appliance, now: Appliance)

pub type Change = appliance(ApplianceChange) | others(List<ApplianceChange>) | days | tariff

// The appliance as the second month has it, or as the first does if it was removed.
pub fn ApplianceChange.appliance(self) -> Appliance {
  match self {
    :added(it) | :removed(it) | :edited(_, it) => it
  }
}

// How much more energy it uses in a day, which is negative if it uses less.
pub fn ApplianceChange.shift(self) -> Int {
  match self {
    :added(now) => now.daily_energy()
    :removed(was) => -was.daily_energy()
    :edited(was, now) => now.daily_energy() - was.daily_energy()
  }
}

pub fn Change.shift(self) -> Int {
  match self {
    :appliance(change) => change.shift()
    :others(changes) => changes.sum(change => change.shift())
    :days | :tariff => 0
  }
}

pub fn changes_between(from: Month, to: Month) -> List<Change> {
  claim result.size <= max_changes and every change in result { is_real(from, to, change) }
  claim result.has(:days) == (from.days != to.days)
  claim result.has(:tariff) == (from.tariff != to.tariff)
  claim daily_total(from) + result.sum(shift_in) == daily_total(to)

  var changes = grouped(changed_appliances(from, to))
  if from.days != to.days { changes.push(:days) }
  if from.tariff != to.tariff { changes.push(:tariff) }
  changes
}

// They're in the order of the second month's list, and then of the first's.
fn changed_appliances(from: Month, to: Month) -> List<ApplianceChange> {
  claim every id: Int {
    (any change in result { change.appliance().id == id })
      == (daily_use(from, id) != daily_use(to, id))
  }

  present = to.appliances.map(now => if from.find(now.id) is some(was) {
    ApplianceChange.edited(was, now)
  } else {
    :added(now)
  })

  gone = from.appliances.filter(was => to.find(was.id) is none)
  (present + gone.map(was => ApplianceChange.removed(was))).filter(change => change.shift() != 0)
}

fn grouped(changed: [ApplianceChange]) -> List<Change> {
  if changed.size <= max_appliance_lines { return changed.map(change => Change.appliance(change)) }

  // The sort is stable, so ties go by the lists. Those that keep their lines go back in that order.
  ranked = changed.sorted_by(change => -change.shift().abs())
  largest = ranked[..max_appliance_lines - 1].sorted_by(it => changed.find(it) else changed.size)
  largest.map(change => Change.appliance(change)) + [Change.others(ranked[largest.size..])]
}
