import ./samples { at, briefing, bulletin, chore, storm }

test "each kind of deadline counts back from the earliest case" {
  expect chore(12).deadline(storm()) == at(48)
  expect Duty { ..chore(12), anchor: :water }.deadline(storm()) == at(56)
  expect Duty { ..chore(12), anchor: :daylight }.deadline(storm()) == at(31)
}

test "a day is lost once the wind may come before sunset" {
  expect storm(wind: 67).time_of(:daylight) == at(67)
  expect storm(wind: 66).time_of(:daylight) == at(43)
}

test "the highest water is the surge on top of the tide" {
  expect storm(peak: 68).highest_water() == 3.40
  expect storm(peak: 64).highest_water() == 3.80
}

test "a shift of exactly the tolerance is let through, and more is not, either way" {
  for current in [storm(surge: 2.30), storm(surge: 1.70), storm(wind: 57), storm(peak: 71)] {
    expect briefing(24).stale_figures(Map(), storm(), current) == []
  }

  expect briefing(24).stale_figures(Map(), storm(), storm(surge: 2.31)) == [:height]
  expect briefing(24).stale_figures(Map(), storm(), storm(surge: 1.69)) == [:height]
  expect briefing(24).stale_figures(Map(), storm(), storm(wind: 56)) == [:time(:wind)]
  expect briefing(24).stale_figures(Map(), storm(), storm(wind: 64)) == [:time(:wind)]
  expect briefing(24).stale_figures(Map(), storm(), storm(peak: 72)) == [:time(:water)]
}

test "the same surge on a different tide makes a briefing stale" {
  expect briefing(24).stale_figures(Map(), storm(), storm(peak: 65)) == [:height, :time(:water)]
}

test "a lost day of light only matters to a briefing that counts down to it" {
  (briefed, current) = (storm(wind: 67), storm(wind: 66))
  by_daylight = Duty { ..briefing(6), anchor: :daylight }
  expect by_daylight.stale_figures(Map(), briefed, current) == [:time(:daylight)]
  expect briefing(6).stale_figures(Map(), briefed, current) == []
}

test "a bulletin only follows earlier ones of its own series and moment" {
  expect bulletin(12).follows(bulletin(24))
  expect not bulletin(24).follows(bulletin(12))
  expect not bulletin(12).follows(bulletin(12))
  expect not bulletin(12, series: "Marine").follows(bulletin(24))
  expect not Duty { ..bulletin(12), anchor: :water }.follows(bulletin(24))
  expect not chore(12).follows(chore(24))
}
