test "each advisory comes in once, however the clock gets there" {
  var by_hours = Drill(), at_once = Drill()
  expect by_hours.watch.forecasts.size == 2 and by_hours.next_advisory_at() == at(17)
  for hours in 0..=40 { by_hours.advance_to(at(hours)) }
  at_once.advance_to(at(40))
  expect by_hours == at_once
  expect at_once.watch.forecasts.map(it => Forecast { ..it, name: "Advisory" }) == advisories
  expect at_once.next_advisory_at() is none
}

test "an advisory doesn't take a name that the forecaster has used" {
  var drill = Drill()
  drill.watch.add_forecast(Forecast { ..advisories[1], name: "Advisory 14" })
  drill.advance_to(at(17))
  expect drill.watch.forecasts.last()?.name == "Advisory 15"
}
