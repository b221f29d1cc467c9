// What a plan for the cooling means, said apart from the code that finds one. None of this runs.
import ./cooling { LongMonth, Machines }
import ./household { Appliance, Hours, Household }
import ./household_spec { energy_if_run, energy_used, units_for }
import ./timer { TimerStep }

// A plan is for everything that's marked as cooling, even if it's off, or else for one appliance.
pub spec fn is_planned(machines: Machines, appliance: Appliance) -> Bool {
  (machines == :all_cooling and appliance.is_cooling) or machines == :only(appliance.id)
}

// The month's units if each planned machine ran for this long a day, and nothing else changed.
pub spec fn units_if_run(home: Household, machines: Machines, daily_hundredths: Int) -> Int {
  units_for(home.appliances.sum(appliance => if is_planned(machines, appliance) {
    energy_if_run(appliance, daily_hundredths, home.days)
  } else {
    energy_used(appliance, home.days)
  }))
}

// A timer counts from nothing, in steps of this many hundredths of an hour.
pub spec fn hundredths_in(step: TimerStep) -> Int {
  match step {
    :quarter_hour => 25
    :half_hour => 50
    :hour => 100
  }
}

pub spec fn can_be_set(step: TimerStep, daily_hundredths: Int) -> Bool {
  daily_hundredths % hundredths_in(step) == 0
}

// Whether this is the right answer to "how long can they run within the limit?"
pub spec fn is_most_hours(home: Household, machines: Machines, limit: Int, answer: Hours?) -> Bool {
  // There's no suggestion only when the rest of the home is over the limit already.
  most = answer else return units_if_run(home, machines, 0) > limit

  // The timer can be set to it, and so hours and minutes can say it exactly.
  can_be_set(home.timer_step, most.units)
    // Neither the suggestion nor any shorter time takes the home over.
    and (every time in 0..=most.units { units_if_run(home, machines, time) <= limit })
    // It isn't timid either: one more step of the timer would be too much.
    and (every time in most.units + hundredths_in(home.timer_step)..=24_00 {
      units_if_run(home, machines, time) > limit
    })
}

// Whichever hours a resident is left with for a 31-day month are right for one, even when nothing
// is added to those for their own month. Nothing is added unless it's less.
pub spec fn is_right_for_31_days(
  home: Household,
  machines: Machines,
  limit: Int,
  own: Hours?,
  answer: LongMonth,
) -> Bool {
  july = home.with_days(31)
  match answer {
    :same => is_most_hours(july, machines, limit, own)
    :fewer(hours) =>
      is_most_hours(july, machines, limit, hours) and own is some(more) and hours < more
    :out_of_reach => is_most_hours(july, machines, limit, none) and own is not none
  }
}

pub proof fn longer_uses_more(home: Household, machines: Machines, shorter: Int, longer: Int) {
  require shorter <= longer
  claim units_if_run(home, machines, shorter) <= units_if_run(home, machines, longer)
}

pub proof fn more_days_use_more(home: Household, machines: Machines, time: Int) {
  require time >= 0
  claim units_if_run(home, machines, time) <= units_if_run(home.with_days(31), machines, time)
}
