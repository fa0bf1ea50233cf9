import ./samples { at, between, tide_table }

test "on a rising tide the water crests no sooner than the surge" {
  expect tide_table().soonest_crest(between(68, 80)) == at(68)
  expect tide_table().soonest_crest(between(66, 80)) == at(66)
}

test "on a falling tide it may crest at the high tide before" {
  expect tide_table().soonest_crest(between(65, 80)) == at(60)
  expect tide_table().soonest_crest(between(60, 60)) == at(60)
}

test "the water may climb until the next high if the window ends on a rising tide" {
  expect tide_table().latest_crest(between(60, 68)) == at(72)
  expect tide_table().latest_crest(between(60, 74)) == at(74)
}

test "the surge rides on the highest tide in its window or next to it" {
  expect tide_table().highest_around(between(67, 77)) == 1.40
  expect tide_table().highest_around(between(65, 77)) == 1.80
  expect tide_table().highest_around(between(67, 79)) == 1.90
}

test "a table covers a window only if it has a tide on each side" {
  expect tide_table().covers(between(48, 101))
  expect not tide_table().covers(between(47, 60))
  expect not tide_table().covers(between(60, 102))
  expect not TideTable().covers(between(60, 61))
}

test "a tide that's out of order, out of turn, upside down or days later is refused" {
  var built = tide_table()
  expect not built.add(Tide { at: at(102), height: 1.50, turn: :high })
  expect not built.add(Tide { at: at(108), height: 0.10, turn: :low })
  expect not built.add(Tide { at: at(108), height: 0.10, turn: :high })
  expect not built.add(Tide { at: at(132), height: 1.50, turn: :high })
}

test "a slow tide or a stand is accepted, but not a low that's above its high" {
  var built = tide_table()
  expect not built.add(Tide { at: at(126) + 1, height: 0.20, turn: :high })
  expect built.add(Tide { at: at(126), height: 0.20, turn: :high })
  expect not built.add(Tide { at: at(132), height: 0.21, turn: :low })
  expect built.add(Tide { at: at(132), height: 0.20, turn: :low })
  expect not built.add(Tide { at: at(138), height: 0.30, turn: :low })
}

test "a gap of over 15 hours counts if it overlaps the window, even just at one end" {
  var built = tide_table()
  expect built.add(Tide { at: at(118), height: 1.50, turn: :high })
  expect built.add(Tide { at: at(124), height: 0.20, turn: :low })
  expect built.add(Tide { at: at(130), height: 1.50, turn: :high })
  gap = (built.tides[9], built.tides[10])
  for peak in [between(90, 102), between(110, 110), between(118, 120), between(90, 120)] {
    expect built.long_gaps(peak) == [gap]
  }

  expect built.long_gaps(Window { earliest: at(90), latest: at(102) - 1 }) == []
  expect built.long_gaps(Window { earliest: at(118) + 1, latest: at(120) }) == []
}
