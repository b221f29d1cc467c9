import ./timer { TimerStep }

// Each hour a day of the first machine is 36 units a month, and of the second 30. The fridge
// uses 72.
fn home() -> Household {
  Household(1, "Flat 1").with_appliances([
    Appliance { id: 1, name: "Bedroom", watts: 1200, hours: 6, is_cooling: true },
    Appliance { id: 2, name: "Hall", watts: 1000, hours: 2, is_cooling: true },
    Appliance { id: 3, name: "Fridge", watts: 100, hours: 24 },
  ])
}

test "hours are rounded down to a quarter" {
  expect most_hours(home(), :only(1), 400) == some(7.25)      // 268 / 36 is 7.44.
  expect most_hours(home(), :all_cooling, 400) == some(4.75)  // 328 / 66 is 4.97.
}

test "landing exactly on the cutoff is within it" {
  expect most_hours(home(), :only(1), 384) == some(7)
  expect most_hours(home(), :only(1), 383) == some(6.75)
}

test "there may be room for all day, for no time, or not even for that" {
  expect most_hours(home(), :only(1), 2000) == some(24)
  expect most_hours(home(), :only(1), 132) == some(0)
  expect most_hours(home(), :only(1), 131) is none
}

test "a longer month leaves fewer hours" {
  expect most_hours(home().with_days(31), :only(1), 400) == some(7)
}

test "a machine that's switched off is planned as if it were on" {
  expect most_hours(home().with_switched_off(0), :only(1), 400) == some(7.25)
  expect with_hours(home().with_switched_off(0), :only(1), 7.25).units() == 393
}

test "an average is weighted by watts" {
  expect average_hours(home(), :only(2)) == 2
  expect average_hours(home(), :all_cooling) == 4.18  // 9,200 / 2,200.
  expect average_hours(home().with_switched_off(0), :only(1)) == 0
}

fn for_31_days(given: Household, limit: Units) -> LongMonth {
  if given.reading is not none { panic("a reading is open") }
  in_long_month(given, :only(1), limit, most_hours(given, :only(1), limit))
}

// In 31 days the rest of the home uses 136.4 units, and each daily hour adds 37.2.
test "a 31-day month is only mentioned where it allows less" {
  expect for_31_days(home(), 400) == :fewer(7)
  expect for_31_days(home().with_days(28), 400) == :fewer(7)
  expect for_31_days(home(), 141) == :fewer(0)
  expect for_31_days(home(), 136) == :out_of_reach
  for limit in [131, 137, 2000] { expect for_31_days(home(), limit) == :same }
  expect for_31_days(home().with_days(31), 400) == :same
}

test "hours are ones that the timer can be set to" {
  (step, one, both) = each((TimerStep.half_hour, 7_00, 4_50), (TimerStep.hour, 7_00, 4_00))
  timed = home().with_timer_step(step)
  expect most_hours(timed, :only(1), 400)?.units == some(one)
  expect most_hours(timed, :all_cooling, 400)?.units == some(both)
  expect most_hours(timed, :only(1), 2000) == some(24)
  expect most_hours(timed, :only(1), 132) == some(0)
  expect most_hours(timed, :only(1), 131) is none
}

// The home reaches 384 units at 7 hours, 402 at 7.5 and 420 at 8.
test "halfway goes to the shorter time, and so does past halfway, since the longer is over" {
  hourly = home().with_timer_step(:hour)
  for limit in [384, 401, 402, 403, 419] { expect most_hours(hourly, :only(1), limit) == some(7) }
  expect most_hours(hourly, :only(1), 420) == some(8)
  expect most_hours(hourly, :only(1), 995) == some(23)  // All day is 996 units.
}

test "a 31-day month is only mentioned where the timer can tell the difference" {
  hourly = home().with_timer_step(:hour)
  expect for_31_days(hourly, 400) == :same
  expect for_31_days(hourly, 396) == :fewer(6)  // In 31 days, 7 hours is 397 units.
  expect for_31_days(hourly, 136) == :out_of_reach
}
