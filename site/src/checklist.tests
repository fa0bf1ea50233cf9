import ./samples { at, briefing, bulletin, chore, storm }

// The statuses in the order in which the duties were added, which gave them the ids 1, 2, 3 and on.
fn statuses(watch: Watch, hours: Int) -> List<Status> {
  latest = watch.forecasts.last() else panic("the test added a forecast")
  items(watch, latest, at(hours)).sorted_by(item => item.id).map(item => item.status)
}

fn watch_of(duties: [Duty]) -> Watch {
  var watch = Watch("Test", "UTC", duties)
  watch.add_forecast(storm(wind: 60))
  watch
}

test "a duty is overdue from the minute of its deadline" {
  expect statuses(watch_of([chore(12), chore(11)]), 48) == [:overdue, :upcoming]
}

test "a faster storm folds bulletins into the latest that's due, and leaves tasks overdue" {
  var watch =
    watch_of([bulletin(24), bulletin(18), bulletin(12), bulletin(6), chore(24), chore(18)])
  expect statuses(watch, 30).all(status => status == :upcoming)
  watch.add_forecast(storm(wind: 40))
  expect statuses(watch, 30)
    == [:superseded(3), :superseded(3), :overdue, :upcoming, :overdue, :overdue]
}

test "bulletins that are only an hour apart fold too" {
  expect statuses(watch_of([bulletin(13), bulletin(12)]), 48) == [:superseded(2), :overdue]
}

test "a slower storm unfolds them again" {
  var watch = watch_of([bulletin(24), bulletin(18)])
  expect statuses(watch, 42) == [:superseded(2), :overdue]
  watch.add_forecast(storm(wind: 64))
  expect statuses(watch, 42) == [:overdue, :upcoming]
}

test "a bulletin that goes out early supersedes the unsent ones before it" {
  var watch = watch_of([bulletin(24), bulletin(18), bulletin(12), bulletin(6)])
  watch.complete(1, 0, at(1))
  watch.complete(3, 0, at(2))
  expect statuses(watch, 3) == [:done, :superseded(3), :done, :upcoming]
}

test "bulletins that tie, or are of different series, stay overdue" {
  watch = watch_of([bulletin(18), bulletin(18), bulletin(24, series: "Marine")])
  expect statuses(watch, 50) == [:overdue, :overdue, :overdue]
}

test "small shifts add up until a briefing reopens, and other duties stay done" {
  var watch = watch_of([briefing(24), chore(24), bulletin(24)])
  for id in 1..=3 { watch.complete(id, 0, at(1)) }
  watch.add_forecast(storm(surge: 2.20))
  expect statuses(watch, 2) == [:done, :done, :done]
  watch.add_forecast(storm(surge: 2.40))
  expect statuses(watch, 2) == [:reopened, :done, :done]
}

test "a briefing is judged by the numbers that it last went out with" {
  var watch = watch_of([briefing(24), briefing(24)])
  for id in 1..=2 { watch.complete(id, 0, at(1)) }
  watch.add_forecast(storm(surge: 3.00))
  watch.complete(1, 1, at(2))
  expect statuses(watch, 3) == [:done, :reopened]
  watch.add_forecast(storm(surge: 2.00))
  expect statuses(watch, 3) == [:reopened, :done]
}
