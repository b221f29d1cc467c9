// Three made-up homes for a first visit, each of which meets the tariff in a different place.
import ./household { Appliance, Household }
import ./kinds { Kind }
import ./tariff { delhi }

pub fn households() -> List<Household> { [one_ac(), desert_cooler(), two_acs()] }

fn one_ac() -> Household {
  cooling = Kind.air_conditioner.typical(1)
  earlier = Household(1, "Example: one AC").with_appliances([
    Appliance { ..cooling, hours: 5 },
    Kind.fan.typical(2),
    Kind.fridge.typical(3),
    Kind.pump.typical(4),
    Kind.lights.typical(5),
    Kind.television.typical(6),
    Kind.washer.typical(7),
    Kind.iron.typical(8),
  ])

  kept = earlier.with_kept("Last month", delhi(), false) catch _ { panic("a new home has room") }
  kept.with_changed(Appliance { ..cooling, hours: 7 })
}

fn desert_cooler() -> Household {
  Household(2, "Example: desert cooler").with_appliances([
    Appliance { ..Kind.cooler.typical(1), hours: 14 },
    Appliance { ..Kind.fan.typical(2), count: 2, hours: 12 },
    Kind.fridge.typical(3),
    Kind.lights.typical(4),
    Kind.television.typical(5),
  ])
}

fn two_acs() -> Household {
  Household(3, "Example: two ACs").with_appliances([
    Appliance { ..Kind.air_conditioner.typical(1), name: "Bedroom AC", hours: 8 },
    Appliance { ..Kind.air_conditioner.typical(2), name: "Hall AC", watts: 1500, hours: 3 },
    Kind.fan.typical(3),
    Appliance { ..Kind.fridge.typical(4), watts: 100 },
    Kind.lights.typical(5),
    Kind.computer.typical(6),
  ])
}
