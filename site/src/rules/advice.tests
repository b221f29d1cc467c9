import ./tariff { delhi }

test "a home that's exactly on a cutoff hasn't passed it" {
  expect next_jump(delhi(), 200) == some(200) and passed_jump(delhi(), 200) is none
  expect next_jump(delhi(), 201) == some(400) and passed_jump(delhi(), 201) == some(200)
  expect next_jump(delhi(), 401) is none and passed_jump(delhi(), 401) == some(400)
}

test "a jump is what one more unit costs" {
  expect jump_after(delhi(), 200) == 542_92
  expect jump_after(delhi(), 400) == 808_45
}

test "a price step is worth watching only when no cutoff is left" {
  expect limits(delhi(), 400).map(limit => limit.units) == [200, 400]
  expect limits(delhi(), 401).last() == Limit { units: 800, kind: :price_step }
  expect limits(delhi(), 1201).map(limit => limit.units) == [200, 400]
}

test "each cutoff is named for where the home stands" {
  expect limits(delhi(), 200).map(limit => limit.kind) == [:next_jump, :later_jump]
  expect limits(delhi(), 201).map(limit => limit.kind) == [:passed, :next_jump]
  expect limits(delhi(), 800).map(limit => limit.kind) == [:passed, :passed, :price_step]
}
