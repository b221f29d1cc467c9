// What counts as a change between two months. None of this runs.
import ./changes { ApplianceChange, Change }
import ./household_spec { energy_used }
import ./months { Month }

// What the appliance with this id uses in a day. One that's absent or off uses nothing.
pub spec fn daily_use(month: Month, id: Int) -> Int {
  appliance = month.appliances.first_where(it => it.id == id) else return 0
  energy_used(appliance, 1)
}

spec fn has_id(month: Month, id: Int) -> Bool {
  any it in month.appliances { it.id == id }
}

// The appliance is as the two months have it, and its daily energy differs.
pub spec fn is_real_for(from: Month, to: Month, change: ApplianceChange) -> Bool {
  id = change.appliance().id
  daily_use(from, id) != daily_use(to, id)
    and change.shift() == daily_use(to, id) - daily_use(from, id)
    and match change {
      :added(now) => to.appliances.has(now) and not has_id(from, now.id)
      :removed(was) => from.appliances.has(was) and not has_id(to, was.id)
      :edited(was, now) => from.appliances.has(was) and to.appliances.has(now) and was.id == now.id
    }
}

pub spec fn is_real(from: Month, to: Month, change: Change) -> Bool {
  match change {
    :appliance(one) => is_real_for(from, to, one)
    :others(several) => every one in several { is_real_for(from, to, one) }
    :days => from.days != to.days
    :tariff => from.tariff != to.tariff
  }
}

pub spec fn shift_in(change: Change) -> Int {
  match change {
    :appliance(one) => one.shift()
    :others(several) => several.sum(one => one.shift())
    :days | :tariff => 0
  }
}
