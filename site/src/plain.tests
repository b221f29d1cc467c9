// A slow, plain calculator for the page tests to compare with. It's written from README.md, and
// calls nothing in rules/ or words.stet, so that a slip there can't change both sides of a test.
import ./rules/household { Appliance, Household, Time }
import ./rules/months { Month }
import ./rules/tariff { Tariff }

pub fn units_of(appliances: [Appliance], days: Int) -> Int {
  running = appliances.filter(it => it.is_on)
  watt_hundredths = running.sum(it => Int(it.watts) * it.count * it.hours.units)
  (watt_hundredths * days + 99_999) / 100_000
}

fn part(amount: Int, hundredths: Int) -> Int { (2 * amount * hundredths + 10_000) / 20_000 }

// The energy charge, surcharges, subsidy and fixed charges, in paise, as the receipt lists them.
pub fn receipt_for(tariff: Tariff, units: Int) -> List<Int> {
  var energy = 0, floor = 0
  for step in tariff.steps {
    energy += (units.clamp(floor, step.up_to) - floor) * step.rate.units
    floor = step.up_to
  }

  energy += max(units - floor, 0) * tariff.top_rate.units
  surcharge = part(energy, tariff.surcharge.units)
  band = tariff.bands.filter(it => units <= it.cutoff).min_by(it => it.cutoff)
    else return [energy, surcharge, 0, tariff.fixed.units]
  subsidy = min(part(energy + surcharge, band.percent.units), band.cap?.units else Int.max_value())
  [energy, surcharge, -subsidy, if band.waives_fixed { 0 } else { tariff.fixed.units }]
}

pub fn total_for(tariff: Tariff, units: Int) -> Int { receipt_for(tariff, units).sum() }

// The cutoffs past which a home gets less off its bill.
pub fn jumps_in(tariff: Tariff) -> List<Int> {
  cutoffs = tariff.bands.map(band => Int(band.cutoff))
  cutoffs.filter(cutoff => taken_off(tariff, cutoff + 1) < taken_off(tariff, cutoff))
}

fn taken_off(tariff: Tariff, units: Int) -> Int {
  receipt = receipt_for(tariff, units)
  tariff.fixed.units - receipt[3] - receipt[2]
}

pub fn run_for(appliances: [Appliance], ids: [Int], minutes: Int) -> List<Appliance> {
  hours = Time.units(minutes * 100 / 60)
  appliances.map(it => if ids.has(it.id) { Appliance { ..it, hours, is_on: true } } else { it })
}

// Of the times that the timer can be set to and that don't go over the limit, the nearest to the
// one at which the home would reach it.
pub fn most_minutes(home: Household, days: Int, ids: [Int], limit: Int) -> Int? {
  step = match home.timer_step {
    :quarter_hour => 15
    :half_hour => 30
    :hour => 60
  }

  times = List.filled_by(24 * 60 / step + 1, at => at * step)
  times.filter(minutes => units_of(run_for(home.appliances, ids, minutes), days) <= limit).max()
}

// A home and its tariff, with some of the changes made.
data Setting { appliances: List<Appliance>, days: Int, tariff: Tariff }
type Swap = appliance(id: Int) | days | tariff

fn swapped(setting: Setting, swap: Swap, to: Month) -> Setting {
  match swap {
    :appliance(id) => Setting {
      ..setting,
      appliances: setting.appliances.filter(it => it.id != id)
        + to.appliances.filter(it => it.id == id),
    }
    :days => Setting { ..setting, days: to.days }
    :tariff => Setting { ..setting, tariff: to.tariff }
  }
}

fn usage_in(setting: Setting) -> Int {
  receipt_for(setting.tariff, units_of(setting.appliances, setting.days))[..3].sum()
}

// Any of the changes that are left is as likely as another to come next.
fn average_added(own: Swap, setting: Setting, left: [Swap], to: Month) -> F64 {
  var total = F64(usage_in(swapped(setting, own, to)) - usage_in(setting))
  for next in left {
    total += average_added(own, swapped(setting, next, to), left.filter(it => it != next), to)
  }

  total / F64(left.size + 1)
}

// Each change's name and its part in paise, by trying every order. It's only for a few changes.
pub fn parts_between(from: Month, to: Month) -> List<(Text, F64)> {
  var swaps = Map<Swap, Text>()
  for appliance in to.appliances + from.appliances {
    // Over 100,000 days, no difference in energy is rounded away.
    was = units_of(from.appliances.filter(it => it.id == appliance.id), 100_000)
    now = units_of(to.appliances.filter(it => it.id == appliance.id), 100_000)
    if was != now {
      _ = swaps.get_or_insert(:appliance(appliance.id), appliance.name)
    }
  }

  if from.days != to.days { swaps[:days] = "The month's length" }
  if from.tariff != to.tariff { swaps[:tariff] = "The tariff" }
  start = Setting { appliances: from.appliances, days: from.days, tariff: from.tariff }
  swaps.map(
    (own, name) => (name, average_added(own, start, swaps.keys().filter(it => it != own), to))
  )
}

// The rest are the page's wording, less its commas.

pub fn in_paise(amount: Int) -> Text {
  "{if amount < 0 { "−" } else { "" }}₹{amount.abs() / 100}.{(amount.abs() % 100).zero_pad(2)}"
}

pub fn money(amount: Int) -> Text { in_paise(amount).replace(".00", "") }

pub fn time(minutes: Int) -> Text {
  match (minutes / 60, minutes % 60) {
    (hours, 0) => "{hours} h"
    (0, rest) => "{rest} min"
    (hours, rest) => "{hours} h {rest} min"
  }
}

pub fn counted(units: Int) -> Text {
  if units == 1 { "1 unit" } else { "{units} units" }
}
