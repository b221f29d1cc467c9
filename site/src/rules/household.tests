fn home(days: Days) -> Household {
  fans = Appliance { id: 1, name: "Fans", watts: 75, count: 2, hours: 10 }
  iron = Appliance { id: 2, name: "Iron", watts: 1000, hours: 0.25 }
  Household { id: 1, name: "Flat 1", days, appliances: [fans, iron] }
}

test "units are watts by count by hours by days, rounded up once for the whole home" {
  expect home(28).units() == 49  // 42 and 7.
  expect home(30).units() == 53  // 45 and 7.5.
  expect home(31).units() == 55  // 46.5 and 7.75.
}

test "an appliance that's switched off uses nothing" {
  expect home(30).with_switched_off(0).units() == 8
  expect home(30).with_switched_off(0).with_switched_off(1).units() == 0
}
