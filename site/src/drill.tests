test "each advisory comes in once, however the clock gets there" {
  var by_hours = Drill(), at_once = Drill()
  expect by_hours.watch.forecasts.size == 2 and by_hours.next_advisory_at() == at(17)
  for hours in 0..=40 { by_hours.advance_to(at(hours)) }
  at_once.advance_to(at(40))
  expect by_hours == at_once
  expect at_once.watch.forecasts == advisories and at_once.next_advisory_at() is none
}
