import ./household { Appliance }
import ./tariff { delhi }

test "reaching a cutoff isn't passing it" {
  // Each of these uses 99.99 units in 30 days, so two are billed as exactly 200.
  heater = Appliance { id: 1, name: "Heater", watts: 1111, hours: 3 }
  lines = List.filled(3, Line { appliance: heater, share: 0, saving: 0 })
  expect add_in_turn(delhi(), lines, 30).map(turn => turn.passes.size) == [0, 0, 1]
}
