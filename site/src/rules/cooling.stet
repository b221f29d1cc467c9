// How many hours a day the cooling can run before the home goes over a limit.
import ./cooling_spec { can_be_set, is_most_hours, is_planned, is_right_for_31_days, units_if_run }
import ./household { Appliance, Hours, Household, metered }
import ./household_spec { energy_used, units_used }
import ./tariff { Units }

// Every step of a timer is a whole number of quarters of an hour.
pub const quarters_a_day = 96

pub type Quarters = Int where 0 <= it <= quarters_a_day

// The appliances whose hours are being chosen. The rest of the home stays as it is.
pub type Machines = all_cooling | only(id: Int)

pub fn Machines.include(self, appliance: Appliance) -> Bool {
  claim result == is_planned(self, appliance)

  match self {
    :all_cooling => appliance.is_cooling
    :only(id) => appliance.id == id
  }
}

// The machine that was picked may since have been removed, or may no longer count as cooling. Then
// all of the cooling is planned, as it is when there's nothing to choose between.
pub fn Machines.or_all_cooling(self, home: Household) -> Machines {
  claim never panics
  claim terminates
  spec is_a_choice = home.appliances.count(it => it.is_cooling) > 1
    and any it in home.appliances { it.is_cooling and self == :only(it.id) }
  claim result == if is_a_choice { self } else { :all_cooling }

  // A plan for the cooling never changes the hours of anything else.
  claim every it in home.appliances {
    if is_planned(result, it) { it.is_cooling }
  }

  coolers = home.appliances.filter(appliance => appliance.is_cooling)
  if coolers.size > 1 and coolers.any(it => @include(it)) { self } else { :all_cooling }
}

pub fn in_hours(quarters: Quarters) -> Hours { household.Time.units(quarters * 25) }

fn Machines.set(self, appliance: Appliance, hours: Hours) -> Appliance {
  if @include(appliance) { Appliance { ..appliance, hours, is_on: true } } else { appliance }
}

// The home with each of these machines switched on for this long.
pub fn with_hours(home: Household, machines: Machines, hours: Hours) -> Household {
  claim never panics
  claim terminates
  claim result == home.with_appliances(result.appliances)
  claim result.appliances.size == home.appliances.size
  claim every at, was in home.appliances {
    result.appliances[at]
      == if is_planned(machines, was) { Appliance { ..was, hours, is_on: true } } else { was }
  }

  // Setting one machine's hours never reaches a second.
  claim every at, was in home.appliances {
    if machines == :only(was.id) {
      result.appliances == home.appliances.with_item_at(at, Appliance { ..was, hours, is_on: true })
    }
  }

  claim units_used(result) == units_if_run(home, machines, hours.units)

  home.with_appliances(home.appliances.map(appliance => machines.set(appliance, hours)))
}

pub fn units_at(home: Household, machines: Machines, hours: Hours) -> Units {
  claim never panics
  claim terminates
  claim result == units_if_run(home, machines, hours.units)

  metered(home.appliances.sum(appliance => machines.set(appliance, hours).energy(home.days)))
}

// The longest time on the home's timer that keeps it within the limit, or none if the rest of the
// home is over that already. The next time up may be nearer to the limit, but it's always past it.
pub fn most_hours(home: Household, machines: Machines, limit: Units) -> Hours? {
  // Hours that are worked out from too short a list would be too many for the real home.
  proved require home.reading is none
  claim is_most_hours(home, machines, limit, result)

  prove every shorter: Int {
    every longer: Int {
      if shorter <= longer {
        units_if_run(home, machines, shorter) <= units_if_run(home, machines, longer)
      }
    }
  } by {
    if shorter <= longer {
      cooling_spec.longer_uses_more(home, machines, shorter, longer)
    }
  }

  for quarters in reverse 0..quarters_a_day + 1 {
    // The times that were tried were too long, so the first one that fits is the longest.
    invariant every time in quarters * 25..=24_00 {
      if can_be_set(home.timer_step, time) { units_if_run(home, machines, time) > limit }
    }

    if quarters % home.timer_step.quarters != 0 { continue }
    if units_at(home, machines, in_hours(quarters)) <= limit { return in_hours(quarters) }
  }

  none
}

// The home with these machines at the most hours that the limit allows. "Use these hours" calls
// this. Nothing changes while a reading is open, or if the limit is out of reach.
pub fn with_most_hours(home: Household, machines: Machines, limit: Units) -> Household {
  claim result == home or units_used(result) <= limit
  claim if home.reading is none and units_if_run(home, machines, 0) <= limit {
    any hours: Hours {
      is_most_hours(home, machines, limit, hours) and result == with_hours(home, machines, hours)
    }
  } else {
    result == home
  }

  if home.reading is not none { return home }
  with_hours(home, machines, most_hours(home, machines, limit) else return home)
}

// What a 31-day month allows, beside the hours for the household's own month.
pub type LongMonth = same | fewer(Hours) | out_of_reach

pub fn in_long_month(home: Household, machines: Machines, limit: Units, own: Hours?) -> LongMonth {
  proved require home.reading is none and is_most_hours(home, machines, limit, own)
  claim is_right_for_31_days(home, machines, limit, own, result)

  hours = most_hours(home.with_days(31), machines, limit)
  if hours == own { return :same }
  fewer = hours else return :out_of_reach
  proof cooling_spec.more_days_use_more(home, machines, fewer.units)
  :fewer(fewer)
}

// The one setting at which these machines would use what they do now, or just under it.
pub fn average_hours(home: Household, machines: Machines) -> Hours {
  claim never panics
  claim terminates

  chosen = home.appliances.filter(appliance => machines.include(appliance))
  watts = chosen.sum(appliance => appliance.watts * appliance.count)
  if watts == 0 { return 0 }
  proof sum_scaled(
    chosen,
    24_00 * home.days,
    it => it.watts * it.count,
    it => 24_00 * home.days * (it.watts * it.count),
  )
  proof sum_le(
    chosen,
    it => energy_used(it, home.days),
    it => 24_00 * home.days * (it.watts * it.count),
  )
  household.Time.units(chosen.sum(appliance => appliance.energy(home.days)) / (watts * home.days))
}
