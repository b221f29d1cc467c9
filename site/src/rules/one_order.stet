// One order of adding the appliances, which shows why a share is an average over all of them.
import ./bounds
import ./household { Days, metered }
import ./orders { usage_cost }
import ./sharing { Line }
import ./tariff { Paise, Tariff, Units }

// The cost so far goes from `before` to `after`, and passes these cutoffs on the way.
pub data Turn { line: Line, before: Paise, after: Paise, passes: List<Units> }

// Puts the lines in the order of these ids. Any that aren't named go last.
pub fn arranged(lines: [Line], ids: [Int]) -> List<Line> {
  lines.sorted_by(line => ids.find(line.appliance.id) else ids.size)
}

pub fn add_in_turn(tariff: Tariff, lines: [Line], days: Days) -> List<Turn> {
  require lines.size <= household.max_appliances
  claim never panics
  claim terminates

  var turns = List<Turn>(), running = 0
  for at, line in lines {
    invariant 0 <= running <= at * (bounds.max_energy / household.max_appliances)

    (from, to) = (running, running + line.appliance.energy(days))
    cutoffs = tariff.bands.map(band => Units(band.cutoff))
    passes = cutoffs.filter(cutoff => metered(from) <= cutoff < metered(to))
    turns.push(Turn {
      line,
      before: usage_cost(tariff, from),
      after: usage_cost(tariff, to),
      passes,
    })

    running = to
  }

  turns
}
