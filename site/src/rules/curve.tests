import ./tariff { delhi }

expect Axis.reaching(600) == Axis { end: 600, tick: 100 }
expect Axis.reaching(601) == Axis { end: 800, tick: 200 }
expect Axis.reaching(0).ticks() == [0, 1]

test "the curve breaks at each cutoff" {
  curve = Curve(delhi(), units_axis(delhi(), 429))
  expect curve.zones.map(it => (it.from, it.to, it.tone))
    == [(0, 200, Tone.most), (201, 400, Tone.some_left), (401, 600, Tone.lost)]
  expect curve.up.end == 4000_00
}

test "the home and every point fit on the chart" (tariff: Tariff, units: u16) {
  curve = Curve(tariff, units_axis(tariff, units))
  expect Int(units) <= curve.across.end and tariff.bill(units).total() <= curve.up.end
  for each_zone in curve.zones {
    expect each_zone.points.all(
      it => it.units <= curve.across.end and it.unsubsidised <= curve.up.end
    )
  }
}
