import ./household { Appliance }
import ./tariff { delhi }

// The fridge uses 72 units, and each daily hour of the two machines together uses 60.
fn home(hours: Hours, is_on: Bool = true) -> Household {
  Household(1, "Flat 1").with_appliances([
    Appliance { id: 1, name: "Fridge", watts: 100, hours: 24 },
    Appliance { id: 2, name: "ACs", watts: 1000, count: 2, hours, is_cooling: true, is_on },
  ])
}

fn shown(tariff: Tariff, given: Household) -> Headline {
  headline_for(tariff, given, Statement(tariff, given)) else panic("no headline")
}

test "a home that's exactly on a cutoff is told how to stay within that one" {
  expect home(2.13).units() == 200
  expect shown(delhi(), home(2.13)).target
    == Target { cutoff: 200, hours: some(2), long_month: :same }
  expect shown(delhi(), home(2.14)).target
    == Target { cutoff: 400, hours: some(5.25), long_month: :same }
}

test "a home that's past every cutoff is shown the way back under the last" {
  expect shown(delhi(), home(24)).target
    == Target { cutoff: 400, hours: some(5.25), long_month: :same }
}

test "cooling that's switched off costs and saves nothing, but is still planned" {
  expect shown(delhi(), home(8, is_on: false)) == Headline {
    machine_count: 2,
    share: 0,
    saving: 0,
    target: Target { cutoff: 200, hours: some(2), long_month: :same },
  }
}

test "a tariff with no subsidy has no target" {
  expect shown(Tariff([], 5, 0, 40, []), home(1))
    == Headline { machine_count: 2, share: 300_00, saving: 300_00, target: none }
}
