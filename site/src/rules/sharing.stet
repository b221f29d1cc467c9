// A household's bill, with each appliance's fair share of it and the saving from switching it off.
import ./bounds { max_cost, max_energy }
import ./household { Appliance, Energy, Household, max_appliances }
import ./household_spec { energies_used, energy_used, total_used, units_for, units_used }
import ./orders { added_over_orders, order_count }
import ./orders_proof { added_by_each }
import ./orders_spec { Stage, cost_of }
import ./sharing_spec { is_fair, saving_due, steps_of }
import ./tariff { Bill, Paise, Tariff }
import ./tariff_spec { total_due }
import ./timer { TimerStep }

pub data Line { appliance: Appliance, share: Paise, saving: Paise }

pub type Statement { pub readonly bill: Bill, pub readonly lines: List<Line> }
  // The shares and the fixed charges add up to the bill, to the paisa.
  claim @lines.sum(line => line.share) + @bill.fixed
    == @bill.energy + @bill.surcharge - @bill.subsidy + @bill.fixed
  // So any of the shares can be added together without overflow.
  claim @lines.size <= max_appliances and every line in @lines { 0 <= line.share <= max_cost }

pub fn Statement.new(tariff: Tariff, home: Household) -> Statement {
  // No proof rules out a full stack, but this recurses only once for each appliance.
  claim never panics except ["deep recursion"]
  claim terminates
  claim result.bill == tariff.bill(home.units())
  claim result.bill.units == units_used(home)
  claim result.lines.size == home.appliances.size
  claim every at, line in result.lines {
    line.appliance == home.appliances[at]
      and is_fair(tariff, energies_used(home), at, line.share)
      and line.saving == saving_due(tariff, home, line.appliance)
      and 0 <= line.saving <= total_due(tariff, units_used(home))
  }

  // Even which shares get the odd paise depends only on the tariff and what each appliance uses.
  claim every at, line in result.lines { line.share == fair_shares(tariff, home.energies())[at] }

  // The forms' limits cap a home's energy, and so its cost and every share.
  proof bounds.energy_fits(home)
  proof bounds.cost_fits(tariff, total_used(home))
  shares = fair_shares(tariff, home.energies())
  var lines = List<Line>()
  for at, appliance in home.appliances {
    lines.push(Line { appliance, share: shares[at], saving: saving(tariff, home, at) })
  }

  Statement { bill: tariff.bill(home.units()), lines }
}

// Each share is rounded down, and the part of a paisa that's left is carried to the next.
fn fair_shares(tariff: Tariff, energies: [Energy]) -> List<Paise> {
  proved require energies.size <= max_appliances and energies.sum() <= max_energy
  claim never panics except ["deep recursion"]
  claim terminates
  claim result.size == energies.size and result.sum() == cost_of(tariff, energies.sum())
  claim every at, share in result { is_fair(tariff, energies, at, share) }

  proof bounds.orders_fit(energies.size)
  orders = order_count(energies.size)
  var shares = List<Paise>(), carried = 0
  for at, own in energies {
    invariant 0 <= carried < orders
    invariant shares.sum() * orders + carried
      == added_by_each(:under(tariff), Stage { energy: 0 }, steps_of(energies), at)
    invariant shares.size == at and every i, share in shares { is_fair(tariff, energies, i, share) }

    others = energies[..at] + energies[at + 1..]
    proof orders_proof.added_follows_energy(
      :under(tariff),
      :energy(own),
      Stage { energy: 0 },
      steps_of(others),
    )
    due = carried + added_over_orders(tariff, own, others)
    shares.push(due / orders)
    carried = due % orders
  }

  proof orders_proof.shares_add_up(tariff, energies)
  shares
}

// The bill is worked out afresh without the appliance, so a saving includes any subsidy or waiver
// that comes back.
fn saving(tariff: Tariff, home: Household, position: Size) -> Paise {
  require position < home.appliances.size
  claim result == saving_due(tariff, home, home.appliances[position])
  claim 0 <= result <= total_due(tariff, units_used(home))

  units_without = home.with_switched_off(position).units()
  proof tariff_spec.using_less_never_costs_more(tariff, units_without, home.units())
  proof tariff_spec.is_never_negative(tariff, units_without)
  tariff.bill(home.units()).total() - tariff.bill(units_without).total()
}

// The timer's step alone never changes the bill, a share or a saving.
pub proof fn timer_changes_no_figure(tariff: Tariff, home: Household, step: TimerStep) {
  claim Statement(tariff, home.with_timer_step(step)) == Statement(tariff, home)
}
