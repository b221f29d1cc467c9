// What a month uses in a day, said apart from the code that works it out. None of this runs.
import ./household_spec { energy_used }
import ./months { Month }

pub spec fn daily_total(month: Month) -> Int {
  month.appliances.sum(appliance => energy_used(appliance, 1))
}
