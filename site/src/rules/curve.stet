// The bill against consumption, as points and scales for the chart to draw.
import ./tariff { Band, Paise, Tariff, Units, max_units }
import ./tariff_spec { total_due, unsubsidised_due }

// A curve has about this many points, which is one for every two or three pixels.
const samples = 300

// How much subsidy a home gets, which decides its color wherever it's drawn.
pub type Tone = most | some_left | lost | never_offered

pub data Point { units: Units, total: Paise, unsubsidised: Paise }

// A stretch of the curve that has no jump in it. It runs from one cutoff to the next.
pub data Zone { from: Units, to: Units, band: Band?, tone: Tone, points: List<Point> }

// An axis runs from 0 to `end`, with a label at each multiple of `tick`.
pub data Axis { end: Int, tick: Int } where 0 < tick <= end

pub data Curve { across: Axis, up: Axis, zones: List<Zone> }

pub fn tone_at(tariff: Tariff, units: Units) -> Tone {
  match tariff.bands.find_where(band => units <= band.cutoff) {
    some(0) => :most
    some(_) => :some_left
    none => if tariff.bands.is_empty() { :never_offered } else { :lost }
  }
}

// The shortest axis that reaches this far in up to six round steps.
pub fn Axis.reaching(value: Int) -> Axis {
  require 0 <= value <= 200_00 * max_units
  claim never panics
  claim terminates
  claim value <= result.end <= 3 * value + 1

  var power = 1
  loop {
    invariant power == 1 or 3 * power < value
    decreases value - power

    for tick in [power, 2 * power, 5 * power] {
      if value <= 6 * tick {
        return Axis { end: max(1, value.ceil_div(tick)) * tick, tick }
      }
    }

    power *= 10
  }
}

pub fn Axis.ticks(self) -> List<Int> { List.filled_by(@end / @tick + 1, i => i * @tick) }

pub fn Axis.percent(self, value: Int) -> F64 { 100.0 * F64(value) / F64(@end) }

// The chart shows the home and every cutoff, with some room after both.
pub fn units_axis(tariff: Tariff, units: Units) -> Axis {
  require units <= max_units / 10
  claim never panics
  claim terminates
  claim units <= result.end <= max_units

  last_cutoff = tariff.bands.last()?.cutoff else 0
  Axis.reaching(max(max(units + units / 10, last_cutoff * 3 / 2), 100))
}

pub fn Curve.new(tariff: Tariff, across: Axis) -> Curve {
  require across.end <= max_units
  claim never panics
  claim terminates
  claim every drawn in result.zones { is_true_to(tariff, drawn) }
  claim result.zones.size == tariff.bands.size + 1

  // The stretches follow on from each other, from no units to the end of the axis.
  claim result.across == across and result.zones[0].from == 0
  claim every i in 1..result.zones.size { result.zones[i].from == result.zones[i - 1].to + 1 }
  claim result.zones[tariff.bands.size].to >= across.end

  var zones = List<Zone>(), from = 0
  for band in tariff.bands {
    invariant every i in 1..zones.size { zones[i].from == zones[i - 1].to + 1 }
    invariant if zones.size > 0 { from == zones[zones.size - 1].to + 1 }

    zones.push(zone(tariff, across, from, band.cutoff))
    from = band.cutoff + 1
  }

  zones.push(zone(tariff, across, from, max(from, across.end)))
  Curve { across, up: Axis.reaching(max(tariff.full_bill(across.end).total(), 100_00)), zones }
}

// Each point is the bill for its units, both ends have one, and no line is drawn across a cutoff.
spec fn is_true_to(tariff: Tariff, drawn: Zone) -> Bool {
  (every point in drawn.points {
    drawn.from <= point.units <= drawn.to
      and point.total == total_due(tariff, point.units)
      and point.unsubsidised == unsubsidised_due(tariff, point.units)
  })
    and (any point in drawn.points { point.units == drawn.from })
    and (any point in drawn.points { point.units == drawn.to })
    and every band in tariff.bands { not (drawn.from <= band.cutoff < drawn.to) }
}

fn zone(tariff: Tariff, across: Axis, from: Units, to: Units) -> Zone {
  proved require from <= to and every band in tariff.bands { not (from <= band.cutoff < to) }
  claim is_true_to(tariff, result) and result.from == from and result.to == to

  var places: List<Units> = [from, to]
  for units in from + 1..to by across.end.ceil_div(samples) { places.push(units) }

  for step in tariff.steps {
    invariant places.has(from) and places.has(to) and every place in places { from <= place <= to }

    if from < step.up_to < to { places.push(step.up_to) }
  }

  points = places.sorted().map(units => point_at(tariff, units))
  Zone { from, to, band: tariff.band_for(to), tone: tone_at(tariff, to), points }
}

fn point_at(tariff: Tariff, units: Units) -> Point {
  claim result.units == units and result.total == total_due(tariff, units)
  claim result.unsubsidised == unsubsidised_due(tariff, units)

  Point { units, total: tariff.bill(units).total(), unsubsidised: tariff.full_bill(units).total() }
}
