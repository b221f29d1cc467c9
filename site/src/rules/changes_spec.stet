// What counts as a change between two months. None of this runs.
import ./changes { ApplianceChange, Change }
import ./household { Appliance }
import ./household_spec { energy_used }
import ./months { Month }
import ./months_spec { daily_total }

// What the appliance with this id uses in a day. One that's absent or off uses nothing.
spec fn daily_use(month: Month, id: Int) -> Int {
  appliance = month.appliances.first_where(it => it.id == id) else return 0
  energy_used(appliance, 1)
}

spec fn has_id(month: Month, id: Int) -> Bool {
  any it in month.appliances { it.id == id }
}

// The appliance is as the two months have it.
spec fn is_true_of(from: Month, to: Month, change: ApplianceChange) -> Bool {
  id = change.appliance().id
  change.shift() == daily_use(to, id) - daily_use(from, id) and match change {
    :added(now) => to.appliances.has(now) and not has_id(from, now.id)
    :removed(was) => from.appliances.has(was) and not has_id(to, was.id)
    :edited(was, now) => from.appliances.has(was) and to.appliances.has(now) and was.id == now.id
  }
}

spec fn is_real_for(from: Month, to: Month, change: ApplianceChange) -> Bool {
  is_true_of(from, to, change) and change.shift() != 0
}

pub spec fn is_real(from: Month, to: Month, change: Change) -> Bool {
  match change {
    :appliance(one) => is_real_for(from, to, one)
    :others(several) => every one in several { is_real_for(from, to, one) }
    :days => from.days != to.days
    :tariff => from.tariff != to.tariff
  }
}

pub spec fn shift_in(change: Change) -> Int {
  match change {
    :appliance(one) => one.shift()
    :others(several) => several.sum(one => one.shift())
    :days | :tariff => 0
  }
}

pub spec fn fall_of(change: ApplianceChange) -> Int { max(-change.shift(), 0) }

pub spec fn fall_in(change: Change) -> Int { max(-shift_in(change), 0) }

pub spec fn members(change: Change) -> [ApplianceChange] {
  match change {
    :appliance(one) => [one]
    :others(several) => several
    :days | :tariff => []
  }
}

// Each appliance whose daily energy differs is listed once, and no other is.
pub spec fn are_all_changes(from: Month, to: Month, listed: [ApplianceChange]) -> Bool {
  (every change in listed { is_real_for(from, to, change) })
    and listed.all_distinct(change => change.appliance().id)
    and every id: Int {
      if daily_use(from, id) != daily_use(to, id) {
        any change in listed { change.appliance().id == id }
      }
    }
}

// Up to eight have a line each. Of more, seven do, and none of the rest changed more than they did.
pub spec fn is_well_grouped(changed: [ApplianceChange], lines: [Change]) -> Bool {
  if changed.size <= 8 { return lines == changed.map(one => Change.appliance(one)) }
  lines.size == 8 and lines[7] is :others(rest) and every line in lines[..7] {
    line is :appliance(one) and every other in rest { other.shift().abs() <= one.shift().abs() }
  }
}

// Ids don't repeat, so looking up the second month's appliances in the first finds each at most
// once.
proof fn matched_once(from: Month, to: Month) {
  claim to.appliances.sum(now => daily_use(from, now.id))
    == from.appliances.sum(was => if has_id(to, was.id) { energy_used(was, 1) } else { 0 })

  sum_by_rows_or_columns(
    to.appliances,
    from.appliances,
    (now, was) => if now.id == was.id { energy_used(was, 1) } else { 0 },
    now => daily_use(from, now.id),
    was => if has_id(to, was.id) { energy_used(was, 1) } else { 0 },
  )
}

proof fn used_as_listed(month: Month) {
  claim every it in month.appliances { daily_use(month, it.id) == energy_used(it, 1) }
}

pub spec fn is_change_into(now: Appliance, from: Month, change: ApplianceChange) -> Bool {
  change.appliance() == now
    and change.shift() == energy_used(now, 1) - daily_use(from, now.id)
    and match change {
      :added(_) => not has_id(from, now.id)
      :removed(_) => false
      :edited(was, _) => from.appliances.has(was) and was.id == now.id
    }
}

// How the code goes through the two lists.
spec fn is_matching(
  from: Month,
  to: Month,
  present: [ApplianceChange],
  removed: [ApplianceChange],
) -> Bool {
  present.size == to.appliances.size
    and (every at, change in present { is_change_into(to.appliances[at], from, change) })
    and removed == from.appliances
      .filter(was => not has_id(to, was.id))
      .map(was => ApplianceChange.removed(was))
}

pub proof fn all_are_listed(
  from: Month,
  to: Month,
  present: [ApplianceChange],
  removed: [ApplianceChange],
) {
  require is_matching(from, to, present, removed)
  claim are_all_changes(from, to, (present + removed).filter(change => change.shift() != 0))

  used_as_listed(to)
  prove every change in removed { is_true_of(from, to, change) }
  prove present.all_distinct(change => change.appliance().id)
  prove removed.all_distinct(change => change.appliance().id)
  prove every id: Int {
    if has_id(to, id) {
      any change in present { change.appliance().id == id }
    }
  }

  prove every id: Int {
    if has_id(from, id) and not has_id(to, id) {
      any change in removed { change.appliance().id == id }
    }
  }
}

pub proof fn shifts_add_up(
  from: Month,
  to: Month,
  present: [ApplianceChange],
  removed: [ApplianceChange],
) {
  require is_matching(from, to, present, removed)
  claim daily_total(from) + (present + removed).sum(it => it.shift()) == daily_total(to)
  claim (present + removed).sum(fall_of) <= daily_total(from)

  prove present.sum(it => it.shift())
    == daily_total(to) - to.appliances.sum(now => daily_use(from, now.id))
  prove present.sum(fall_of) <= to.appliances.sum(now => daily_use(from, now.id))

  spec unmatched =
    from.appliances.sum(was => if has_id(to, was.id) { 0 } else { energy_used(was, 1) })
  prove removed.sum(it => it.shift()) == -unmatched
  prove removed.sum(fall_of) == unmatched
  matched_once(from, to)
}

pub proof fn real_when_grouped(from: Month, to: Month, lines: [Change]) {
  require every one in lines.flat_map(members) { is_real_for(from, to, one) }
  claim every line in lines {
    if line is :appliance(_) | :others(_) { is_real(from, to, line) }
  }
}
