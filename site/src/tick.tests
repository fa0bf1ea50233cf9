import ./checklist { Status }
import ./samples { at, briefing, bulletin, chore, storm }
import ./units { Meters, Rise }

// Duty 1 is a briefing and duty 2 a task. Each forecast's surge is a meter above the one before.
fn watch_with_forecasts_at(hours: [Int]) -> Watch {
  var watch = Watch("Test", "UTC", [briefing(1), chore(1)])
  for i, entered in hours {
    surge = Rise.of(Meters.units(100 * i)) else panic("a test has a few forecasts")
    watch.add_forecast(Forecast { ..storm(surge: surge), entered_at: at(entered) })
  }

  watch
}

fn save(edit watch: Watch, duty_id: Int, now: Minute, done_at: Minute) {
  Tick.earlier(watch, duty_id, now, done_at).record(edit watch)
}

fn status_of(watch: Watch, duty_id: Int, now: Minute) -> Status? {
  checklist.items(watch, try watch.forecasts.last(), now)
    .first_where(it => it.id == duty_id)?.status
}

test "the time may be from 24 hours before the minute of saving up to that minute" {
  watch = watch_with_forecasts_at([0])
  expect Tick.earlier(watch, 2, at(30), at(30) + 1) fails Refusal.not_yet
  expect Tick.earlier(watch, 2, at(30), at(30)) == Tick(watch, 2, at(30))
  expect Tick.earlier(watch, 2, at(30), at(6)).earlier_at == at(6)
  expect Tick.earlier(watch, 2, at(30), at(6) - 1) fails Refusal.too_long_ago
}

test "it goes under the last forecast that had been entered by then, and needs one" {
  watch = watch_with_forecasts_at([2, 4, 4, 8])
  expect [at(2), at(4) - 1, at(4), at(8) - 1, at(8)].map(
    done_at => Tick.earlier(watch, 2, at(9), done_at).forecast_index
  ) == [0, 0, 2, 2, 3]
  expect Tick.earlier(watch, 2, at(9), at(2) - 1) fails Refusal.before_any_forecast
}

test "where another device's clock ran fast, the present minute is still under the latest forecast" {
  watch = watch_with_forecasts_at([2, 12, 4, 10])
  expect Tick.earlier(watch, 2, at(9), at(9)).forecast_index == 3
  expect Tick.earlier(watch, 2, at(9), at(9) - 1).forecast_index == 2
}

test "a briefing that went out before the numbers moved is reopened at once, and a task is done" {
  var watch = watch_with_forecasts_at([2, 4])
  for id in 1..=2 { save(edit watch, id, at(9), at(3)) }
  expect status_of(watch, 1, at(9)) == :reopened and status_of(watch, 2, at(9)) == :done
  expect Tick.earlier(watch, 2, at(9), at(5)) fails Refusal.already_done
}

test "a reopened briefing counts again only under a later forecast" {
  var watch = watch_with_forecasts_at([2, 4, 6, 8])
  save(edit watch, 1, at(9), at(5))
  expect Tick.earlier(watch, 1, at(9), at(3)) fails Refusal.no_later_forecast
  expect Tick.earlier(watch, 1, at(9), at(6) - 1) fails Refusal.no_later_forecast
  for hours in [6, 8] { save(edit watch, 1, at(9), at(hours)) }
  expect watch.completions.map(it => it.forecast_index) == [1, 2, 3]
  expect status_of(watch, 1, at(9)) == :done
}

test "it asks about the bulletins that are under Next now, and not those that were then" {
  var watch = Watch("Test", "UTC", [bulletin(24), bulletin(18), bulletin(12)])
  watch.add_forecast(storm(wind: 60))
  expect Tick.earlier(watch, 3, at(40), at(30)).overtaken.map(it => it.id) == [2]
}
