import ./samples { at, briefing, chore, storm }
import ./units { Meters }

// Duty 1 is a briefing that went out under the first of two forecasts.
fn briefed_once() -> Watch {
  var watch = Watch("Test", "UTC", [briefing(24)])
  watch.add_forecast(storm(wind: 60))
  watch.complete(1, 0, at(10))
  watch.add_forecast(storm(wind: 50))
  watch
}

test "each completion keeps its own forecast" {
  var watch = briefed_once()
  watch.complete(1, 1, at(12))
  expect watch.completions.map(it => watch.forecast_of(it).name) == ["Wind at 60", "Wind at 50"]
}

test "ticking twice under one forecast counts once" {
  var watch = briefed_once()
  watch.complete(1, 1, at(12))
  watch.complete(1, 1, at(13))
  expect watch.completions.map(it => it.logged_at) == [at(10), at(12)]
}

test "withdrawing a second briefing leaves the first one standing" {
  var watch = briefed_once()
  watch.complete(1, 1, at(12))
  watch.withdraw(copy watch.completions[1], at(13))
  expect watch.standing(1)?.logged_at == at(10)
  expect watch.completions[1].withdrawn_at == at(13)
}

test "a duty that was undone stays undone when a forecast comes in, until it's ticked again" {
  var watch = briefed_once()
  watch.withdraw(copy watch.completions[0], at(11))
  watch.add_forecast(storm(wind: 45))
  expect watch.standing(1) is none
  watch.complete(1, 2, at(12))
  expect watch.completions.map(it => it.withdrawn_at) == [some(at(11)), none]
}

test "a tick is ignored if another tab has removed its duty or its forecast" {
  var watch = briefed_once()
  watch.complete(2, 1, at(12))
  watch.complete(1, 2, at(12))
  expect watch == briefed_once()
}

test "a removed duty's completions stay, and no new duty inherits them" {
  var watch = briefed_once()
  watch.remove_duty(1)
  watch.change_duty(1, briefing(24), chore(3))
  watch.add_duty(chore(6))
  expect watch.duties.keys() == [2]
  expect watch.standing(2) is none
  expect watch.completions.map(it => it.title) == ["Briefing"]
}

test "a watch reads back as it was saved, unless a completion's forecast is missing" {
  saved = json.encode(briefed_once())
  expect json.try_decode<Watch>(saved) == briefed_once()
  expect json.try_decode<Watch>(saved.replace(`"forecast_index":0`, `"forecast_index":2`)) is none
}

test "a level is refused if it repeats a name or a height, or would be the sixth" {
  var watch = briefed_once()
  quay = Level { name: "Quay", height: 0.00 }
  watch.set_level("quay", none, quay)
  watch.set_level("other", none, Level { name: "Quay", height: 1.00 })
  watch.set_level("other", none, Level { name: "Road", height: 0.00 })
  expect watch.levels.values() == [quay]
  for number in 1..=5 {
    watch.set_level("{number}", none, Level { name: "Step {number}", height: Meters.units(number) })
  }

  expect watch.levels.keys() == ["quay", "1", "2", "3", "4"]
  watch.set_level("quay", quay, Level { ..quay, height: 30.00 })
  expect flood.lowest_first(watch.levels).last() == ("quay", Level { ..quay, height: 30.00 })
  watch.remove_level("2")
  expect watch.levels.keys() == ["quay", "1", "3", "4"]
}

test "a stand-down reads back as it was saved, unless its forecast is missing" {
  var watch = briefed_once()
  watch.stand_down(1, at(11))
  saved = json.encode(watch)
  expect json.try_decode<Watch>(saved) == watch
  expect json.try_decode<Watch>(saved.replace(`"forecast_index":1`, `"forecast_index":2`)) is none
}

test "a completion reads back with both of its times, unless it was done after it was logged" {
  var watch = briefed_once()
  watch.complete(1, 1, at(14), earlier_at: at(12))
  saved = json.encode(watch)
  expect json.try_decode<Watch>(saved) == watch
  expect watch.completions.map(it => (it.done_at(), it.logged_later_at()))
    == [(at(10), none), (at(12), some(at(14)))]
  expect watch.last_entry_at() == at(14)
  expect json.try_decode<Watch>(saved.replace("{at(12)}", "{at(14) + 1}")) is none
}

test "completions and stand-downs are saved under the names that older pages read" {
  var watch = briefed_once()
  watch.complete(1, 1, at(14), earlier_at: at(12))
  watch.withdraw(copy watch.completions[1], at(15))
  watch.stand_down(1, at(16))
  saved = json.encode(watch)
  expect saved.contains(
    `{"duty_id":1,"title":"Briefing","at":1440840,"forecast_index":1,"withdrawn_at":1440900,"earlier_at":1440720}`
  )
  expect saved.ends_with(
    `"stand_downs":[{"at":1440960,"forecast_index":1,"completions_before":2}]}`
  )
}
