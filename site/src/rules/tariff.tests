fn total(units: Units) -> Paise { delhi().bill(units).total() }

test "the bill is nothing up to the first cutoff, and jumps one unit later" {
  expect total(0) == 0 and total(200) == 0

  // 200 × ₹3 + ₹4.50 is ₹604.50, and 30% of that is ₹181.35. Half of ₹785.85 rounds up.
  expect delhi().bill(201)
    == Bill { units: 201, energy: 604_50, surcharge: 181_35, subsidy: 392_93, fixed: 150_00 }
  expect total(201) == 542_92
}

test "the subsidy stops growing at its cap, and vanishes after the last cutoff" {
  expect delhi().bill(400)
    == Bill { units: 400, energy: 1500_00, surcharge: 450_00, subsidy: 800_00, fixed: 150_00 }
  expect total(400) == 1300_00
  expect total(401) == 2108_45
}

test "units past the last step are at the top rate" {
  expect delhi().bill(1200).energy == 6900_00
  expect delhi().bill(1210).energy == 6980_00
}

test "a tariff needs no steps and no subsidy" {
  flat = Tariff { steps: [], top_rate: 5, surcharge: 0, fixed: 40, bands: [] }
  expect flat.bill(0).total() == 40_00
  expect flat.bill(7).total() == 75_00
}

test "a band is better than another if any one of its terms is" {
  band = Band { cutoff: 200, percent: 50, cap: some(800), waives_fixed: false }
  expect band.is_no_better_than(band)
  expect not Band { ..band, percent: 50.01 }.is_no_better_than(band)
  expect not Band { ..band, cap: some(800.01) }.is_no_better_than(band)
  expect not Band { ..band, cap: none }.is_no_better_than(band)
  expect not Band { ..band, waives_fixed: true }.is_no_better_than(band)
}

test "one more unit never lowers the bill" {
  for units in 0..1300 { expect total(units) <= total(units + 1) }
}

test "a tariff whose rows are out of order, or whose subsidy grows, is refused" {
  step = Step { up_to: 200, rate: 3 }
  band = Band { cutoff: 200, percent: 50, cap: none, waives_fixed: false }
  better = Band { ..band, cutoff: 400, percent: 60 }
  expect Tariff([step, step], 8, 0, 0, []) fails Problem.step_out_of_order(200)
  expect Tariff([], 8, 0, 0, [band, band]) fails Problem.cutoff_out_of_order(200)
  expect Tariff([], 8, 0, 0, [band, better]) fails Problem.subsidy_grows(400)
}
