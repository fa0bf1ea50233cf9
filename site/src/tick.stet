// A tick as it was pressed. It may wait for a yes, while the clock moves and other tabs work.
import ./checklist { Item, waits_for_level }
import ./duty { Duty }
import ./forecast { Forecast }
import ./units { Minute, day }
import ./watch { Watch, is_none_or_before, keeps_record }

part proofs/tick

pub type Tick {
  duty_id: Int,
  pub readonly logged_at: Minute,
  earlier_at: Minute? = none,
  pub readonly forecast_index: Size,
  forecast: Forecast,
  // The bulletins under Next that it would supersede.
  pub readonly overtaken: List<Item>,
}
  claim is_none_or_before(@earlier_at, @logged_at)

pub fn Tick.new(watch: Watch, duty_id: Int, now: Minute) -> Tick {
  require not watch.forecasts.is_empty()
  claim result.duty_id == duty_id and result.logged_at == now and result.earlier_at is none
  claim result.forecast_index == watch.forecasts.size - 1
    and watch.forecasts.last() == result.forecast
  claim every item in checklist.items(watch, watch.forecasts[watch.forecasts.size - 1], now) {
    result.overtaken.has(item)
      == (item.status == :upcoming
        and watch.duties.get(duty_id) is some(duty)
        and duty.follows(item.duty))
  }

  forecast_index = watch.forecasts.size - 1
  forecast = watch.forecasts[forecast_index]
  overtaken = checklist.items(watch, forecast, now).filter(item => {
    item.status == :upcoming and watch.duties.get(duty_id) is some(duty) and duty.follows(item.duty)
  })

  Tick { duty_id, logged_at: now, forecast_index, forecast, overtaken }
}

pub type Refusal = not_yet | too_long_ago | before_any_forecast | already_done | no_later_forecast

// A tick that's saved `now`, for a duty that was done at `done_at`. It goes under the forecast that
// the work was done with, so that a briefing which has gone stale since is reopened.
pub fn Tick.earlier(watch: Watch, duty_id: Int, now: Minute, done_at: Minute) -> Tick {
  require not watch.forecasts.is_empty()

  spec plain = Tick(watch, duty_id, now)
  claim succeeds
    == (now - 24 * 60 <= done_at <= now
      and not is_done(watch, duty_id, now)
      and any i in 0..watch.forecasts.size {
        was_current(watch, i, now, done_at)
          and if watch.standing(duty_id) is some(last) { last.forecast_index < i }
      })

  claim if succeeds {
    result.duty_id == duty_id
      and result.logged_at == now
      and (result.earlier_at else now) == done_at
      and result.overtaken == plain.overtaken
      and watch.forecasts.get(result.forecast_index) == result.forecast
      and was_current(watch, result.forecast_index, now, done_at)
  }

  if done_at > now { fail Refusal.not_yet }
  if done_at < now - day { fail Refusal.too_long_ago }
  if is_done(watch, duty_id, now) { fail Refusal.already_done }
  var tick = Tick(watch, duty_id, now)
  if done_at < now {
    forecast_index = watch.forecasts.find_last_where(it => it.entered_at <= done_at)
      else fail Refusal.before_any_forecast
    tick = Tick {
      ..tick,
      earlier_at: done_at,
      forecast_index,
      forecast: watch.forecasts[forecast_index],
    }
  }

  if watch.standing(duty_id) is some(last) and last.forecast_index >= tick.forecast_index {
    fail Refusal.no_later_forecast
  }

  tick
}

fn is_done(watch: Watch, duty_id: Int, now: Minute) -> Bool {
  claim result
    == (watch.forecasts.last() is some(shown)
      and any item in checklist.in_section(checklist.items(watch, shown, now), :done) {
        item.id == duty_id
      })

  latest = watch.forecasts.last() else return false
  checklist.items(watch, latest, now).any(item => item.id == duty_id and item.status == :done)
}

// If the drill has been restarted, another forecast may have this one's place. The tick is dropped.
pub fn Tick.record(self, edit watch: Watch) {
  claim keeps_record(old watch, watch)
  claim every added in watch.completions[old watch.completions.size..] {
    added.duty_id == @duty_id
      and added.logged_at == @logged_at
      and added.earlier_at == @earlier_at
      and watch.forecasts[added.forecast_index] == @forecast
  }

  if watch.forecasts.get(@forecast_index) == @forecast {
    watch.complete(@duty_id, @forecast_index, @logged_at, earlier_at: @earlier_at)
  }
}
