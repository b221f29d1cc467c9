import ../plain
import ./cooling
import ./household { Appliance, Appliances, Days, Hours, Household }
import ./tariff { Band, Step, Tariff, delhi }

fn month_of(appliances: Appliances, days: Days, given: Tariff) -> Month {
  Month("A month", Household(1, "Flat 1", days).with_appliances(appliances), given)
}

fn amounts(from: Month, to: Month) -> List<Paise> {
  Comparison(from, to).largest_first().map(part => part.amount)
}

fn heater(id: Int, hours: Hours) -> Appliance {
  Appliance { id, name: "Heater {id}", watts: 1000, hours }
}

test "two changes that cancel out have parts that do, though one alone would lose the subsidy" {
  from = month_of([heater(1, 10), heater(2, 3)], 30, delhi())
  to = month_of([heater(1, 11), heater(2, 2)], 30, delhi())

  // Less fixed charges, 360 units cost ₹916, 390 cost ₹1,091.50 and 420 cost ₹2,119.
  expect amounts(from, to) == [(2119_00 - 916_00) / 2, (916_00 - 2119_00) / 2]
  expect amounts(from, from).is_empty()
}

test "a tariff that differs only in its fixed charges has a part of nothing" {
  given = delhi()
  dearer = Tariff(given.steps, given.top_rate, given.surcharge, 200, given.bands)
  home: Appliances = [heater(1, 10)]
  expect amounts(month_of(home, 30, given), month_of(home, 30, dearer)) == [0]
}

test "the largest change that the forms allow doesn't overflow" {
  kilns =
    List.filled_by(24, id => Appliance { id, name: "Kiln", watts: 10_000, count: 20, hours: 24 })
  from = month_of(kilns[..12], 28, Tariff([], 49.99, 100, 100_000, []))
  to = month_of(kilns[12..], 31, Tariff([], 50, 100, 0, []))
  expect amounts(from, to).size == 10
  expect amounts(from, to).sum() == 1_785_600 * 100_00 - 1_612_800 * 99_98
}

// An appliance's quarter hours, or none if the month doesn't have it.
type Use = cooling.Quarters?

fn using(uses: [Use]) -> Appliances {
  var listed = List<Appliance>()
  for id, use in uses {
    if use is some(quarters) {
      listed.push(Appliance { ..heater(id, cooling.in_hours(quarters)), watts: 170 + 190 * id })
    }
  }

  listed
}

test "each part is within a paisa of trying every order" (
  uses: ([Use; 4], [Use; 4]),
  days: (Days, Days),
  is_new_tariff: Bool,
) {
  band = Band { cutoff: 300, percent: 66.67, cap: some(700), waives_fixed: true }
  other = Tariff([Step { up_to: 150, rate: 2.75 }], 7.15, 13.33, 99.99, [band])
  from = month_of(using(uses.0), days.0, delhi())
  to = month_of(using(uses.1).reversed(), days.1, if is_new_tariff { other } else { delhi() })
  expected = plain.parts_between(from, to)
  parts = Comparison(from, to).parts
  expect parts.size == expected.size
  for at, part in parts { expect (F64(part.amount) - expected[at].1).abs() < 1.0 }
}
