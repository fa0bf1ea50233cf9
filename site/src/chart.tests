import ./samples { at, storm }

test "the axis takes in every deadline, and the present unless that's far off" {
  expect axis_for(storm(), [at(20)], at(30)) == Span { from: at(18), to: at(80) }
  expect axis_for(storm(), [], at(10)) == Span { from: at(8), to: at(80) }
  expect axis_for(storm(), [], at(9000)) == Span { from: at(41), to: at(80) }
}

test "nights run from sunset to sunrise, including one that the axis starts in" {
  expect nights(Span { from: at(26), to: at(50) }, storm().sun)
    == [Span { from: at(19), to: at(30) }, Span { from: at(43), to: at(54) }]
}

test "the surge is drawn on top of the tide" {
  outline = water_outline(
    storm().tide_table.tides,
    Span { from: at(66), to: at(72) },
    2.00,
    Span { from: at(0), to: at(100) },
    Gauge { bottom: 0.0, top: 4.0 },
  )
  points = outline.split(' ').list()
  expect [points[1], points[81], points[161]] == ["66.00,45.00", "69.00,30.00", "72.00,15.00"]
}
