import ./tariff { delhi }

// Over 30 days at 10 hours a day, every 10 watts use 3 units.
fn home_with(watts: [household.Watts]) -> Household {
  Household(1, "Flat 1").with_appliances(List.filled_by(watts.size, id => Appliance {
    id,
    name: "Appliance {id}",
    watts: watts[id],
    hours: 10,
  }))
}

fn shares_of(watts: [household.Watts]) -> List<Paise> {
  Statement(delhi(), home_with(watts)).lines.map(line => line.share)
}

test "three appliances that cross both cutoffs together" {
  // They use 240, 120 and 60 units. Less fixed charges, 240 units cost ₹507, 300 cost ₹682.50,
  // 360 cost ₹916 and 420 cost ₹2,119. The two small ones are free, even together.
  statement = Statement(delhi(), home_with([800, 400, 200]))
  expect statement.bill.total() == 2269_00

  // The first adds (2 × 507 + 916 + 682.50 + 2 × 2,119) / 6, which is ₹1,141.75.
  expect statement.lines.map(line => line.share) == [1141_75, 547_00, 430_25]

  // Without the first, the fixed charges are waived too.
  expect statement.lines.map(line => line.saving) == [2269_00, 1436_50, 1203_00]
}

test "equal appliances get equal shares, but for the odd paisa" {
  expect shares_of([470, 470, 470]) == [714_78, 714_78, 714_79]
}

test "a home with no appliances, or a free bill, has nothing to share" {
  expect shares_of([]).is_empty()
  expect shares_of([300, 300]) == [0, 0]
}

test "the largest home on the dearest tariff doesn't overflow" {
  dearest = Tariff([], 50, 100, 100_000, [])
  kilns = List.filled_by(household.max_appliances, id => Appliance {
    id,
    name: "Kiln",
    watts: 10_000,
    count: 20,
    hours: 24,
  })

  home = Household(1, "Mill", days: 31).with_appliances(kilns)
  expect Statement(dearest, home).lines.all(line => line.share == 148_800 * 100_00)
}
