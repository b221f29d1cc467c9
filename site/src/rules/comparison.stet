// Two months' bills, and the difference between them shared among what changed.
import ./changes { Change, changes_between }
import ./changes_spec { is_real }
import ./months { Month }
import ./orders_proof
import ./parts { fair_parts }
import ./parts_spec { is_fair }
import ./tariff { Bill, Paise }

pub data Part { change: Change, amount: Paise }

pub type Comparison {
  pub readonly before: Bill,
  pub readonly after: Bill,
  pub readonly parts: List<Part>,
}
  // The parts and the change in fixed charges add up to the difference, to the paisa.
  claim @parts.sum(part => part.amount) + (@after.fixed - @before.fixed)
    == (@after.energy + @after.surcharge - @after.subsidy + @after.fixed)
      - (@before.energy + @before.surcharge - @before.subsidy + @before.fixed)

pub fn Comparison.new(from: Month, to: Month) -> Comparison {
  claim never panics except ["deep recursion"]
  claim terminates
  claim result.before == from.bill() and result.after == to.bill()
  spec listed = result.parts.map(part => part.change)
  claim listed == changes_between(from, to)
  claim every at, part in result.parts { is_fair(from, to, listed, at, part.amount) }

  // Whatever didn't change gets no part.
  claim every part in result.parts { is_real(from, to, part.change) }

  changes = changes_between(from, to)
  amounts = fair_parts(from, to, changes)
  var parts = List<Part>()
  for at, change in changes {
    invariant parts.map(part => part.change) == changes[..at]
    invariant parts.map(part => part.amount) == amounts[..at]

    parts.push(Part { change, amount: amounts[at] })
  }

  prove parts.sum(part => part.amount) == amounts.sum()
  proof orders_proof.all_changes_lead_there(from, to, changes)
  Comparison { before: from.bill(), after: to.bill(), parts }
}

pub fn Comparison.largest_first(self) -> List<Part> {
  claim is_permutation(result, @parts)
  claim every i in 1..result.size { result[i - 1].amount.abs() >= result[i].amount.abs() }

  @parts.sorted_by(part => -part.amount.abs())
}

// How far a figure rose or fell, to the nearest percent. There's no percentage of zero.
pub fn percent_change(from: Int, to: Int) -> Int? {
  require from >= 0
  claim (result is none) == (from == 0)
  claim if result is some(percent) {
    (2 * percent - 1) * from <= 200 * (to - from).abs() < (2 * percent + 1) * from
  }

  if from == 0 { none } else { (200 * (to - from).abs() + from) / (2 * from) }
}

expect percent_change(357, 429) == some(20) and percent_change(429, 357) == some(17)
expect percent_change(200, 201) == some(1) and percent_change(200, 199) == some(1)
expect percent_change(0, 5) is none and percent_change(5, 0) == some(100)
