import ./household { Days, Household, Watts }
import ./tariff { Tariff, delhi }

// Each appliance is given by its id and its watts, and is named after its id.
fn month_of(loads: [(Int, Watts)], days: Days = 30) -> Month {
  appliances = loads.map(((id, watts)) => Appliance { id, name: "{id}", watts, hours: 1 })
  listing(appliances, days)
}

fn listing(appliances: household.Appliances, days: Days) -> Month {
  Month("A month", Household(1, "Flat 1", days).with_appliances(appliances), delhi())
}

fn named(from: Month, to: Month) -> List<Text> {
  changes_between(from, to).map(change => match change {
    :appliance(:added(it)) => "+{it.name}"
    :appliance(:removed(it)) => "-{it.name}"
    :appliance(:edited(_, it)) => "{it.name}"
    :others(rest) => "({rest.map(it => it.appliance().id).sorted().map(id => "{id}").join(" ")})"
    :days => "days"
    :tariff => "tariff"
  })
}

test "appliances are matched by id, and listed as the second month and then the first has them" {
  from = month_of([(1, 10), (2, 20), (3, 30), (4, 40)])
  to = month_of([(5, 10), (4, 41), (2, 20)], days: 31)
  expect named(from, to) == ["+5", "4", "-1", "-3", "days"]
  expect named(from, from).is_empty()
}

test "an appliance hasn't changed unless its daily energy has" {
  fan = Appliance { id: 1, name: "Fan", watts: 50, count: 2, hours: 6 }
  spare = Appliance { id: 2, name: "Spare", watts: 900, hours: 3, is_on: false }
  from = listing([fan, spare], 30)
  same = [
    Appliance { ..fan, name: "Big fan", watts: 200, count: 1, hours: 3, is_cooling: true },
    Appliance { ..spare, id: each(2, 3), hours: 0, is_on: each(true, false) },
  ]
  expect named(from, listing(same, 30)).is_empty()
  expect named(from, listing([Appliance { ..fan, is_on: false }], 30)) == ["Fan"]
}

test "a tariff that differs in any way is one change" {
  (home, given) = (Household(1, "Flat 1"), delhi())
  other = Tariff(given.steps, each(8, 9), given.surcharge, 151, given.bands)
  expect named(Month("March", home, given), Month("April", home, other)) == ["tariff"]
}

test "eight appliances keep their lines, and of nine only the seven that changed most do" {
  loads: List<(Int, Watts)> = List.filled_by(9, at => (at, [5, 1, 9, 8, 2, 7, 6, 4, 3][at]))
  expect named(month_of([]), month_of(loads[..8])).size == 8
  expect named(month_of([]), month_of(loads[..8])).all(name => name.starts_with("+"))
  expect named(month_of(loads), month_of([])) == ["-0", "-2", "-3", "-5", "-6", "-7", "-8", "(1 4)"]
}

test "ties for a line go by the second month's list, and then the first's" {
  from = month_of([(14, 10), (11, 10), (13, 10), (12, 10), (1, 20)])
  to = month_of([(3, 10), (2, 10), (1, 10), (5, 10), (4, 10)])
  expect named(from, to) == ["+3", "+2", "1", "+5", "+4", "-14", "-11", "(12 13)"]
}
