// A tick as it was pressed. It may wait for a yes, while the clock moves and other tabs work.
import ./checklist { Item, waits_for_level }
import ./duty { Duty }
import ./forecast { Forecast }
import ./units { Minute, day }
import ./watch { Watch, is_none_or_before, keeps_record }

pub type Tick {
  duty_id: Int,
  pub readonly logged_at: Minute,
  earlier_at: Minute? = none,
  pub readonly forecast_index: Size,
  forecast: Forecast,
  // The bulletins under Next that it would supersede.
  pub readonly overtaken: List<Item>,
}
  claim is_none_or_before(@earlier_at, @logged_at)

pub fn Tick.new(watch: Watch, duty_id: Int, now: Minute) -> Tick {
  require not watch.forecasts.is_empty()
  claim result.duty_id == duty_id and result.logged_at == now and result.earlier_at is none
  claim result.forecast_index == watch.forecasts.size - 1
    and watch.forecasts.last() == result.forecast
  claim every item in checklist.items(watch, watch.forecasts[watch.forecasts.size - 1], now) {
    result.overtaken.has(item)
      == (item.status == :upcoming
        and watch.duties.get(duty_id) is some(duty)
        and duty.follows(item.duty))
  }

  forecast_index = watch.forecasts.size - 1
  forecast = watch.forecasts[forecast_index]
  overtaken = checklist.items(watch, forecast, now).filter(item => {
    item.status == :upcoming and watch.duties.get(duty_id) is some(duty) and duty.follows(item.duty)
  })

  Tick { duty_id, logged_at: now, forecast_index, forecast, overtaken }
}

pub type Refusal = not_yet | too_long_ago | before_any_forecast | already_done | no_later_forecast

// A tick that's saved `now`, for a duty that was done at `done_at`. It goes under the forecast that
// the work was done with, so that a briefing which has gone stale since is reopened.
pub fn Tick.earlier(watch: Watch, duty_id: Int, now: Minute, done_at: Minute) -> Tick {
  require not watch.forecasts.is_empty()

  spec plain = Tick(watch, duty_id, now)
  claim succeeds
    == (now - 24 * 60 <= done_at <= now
      and not is_done(watch, duty_id, now)
      and any i in 0..watch.forecasts.size {
        was_current(watch, i, now, done_at)
          and if watch.standing(duty_id) is some(last) { last.forecast_index < i }
      })

  claim if succeeds {
    result.duty_id == duty_id
      and result.logged_at == now
      and (result.earlier_at else now) == done_at
      and result.overtaken == plain.overtaken
      and watch.forecasts.get(result.forecast_index) == result.forecast
      and was_current(watch, result.forecast_index, now, done_at)
  }

  if done_at > now { fail Refusal.not_yet }
  if done_at < now - day { fail Refusal.too_long_ago }
  if is_done(watch, duty_id, now) { fail Refusal.already_done }
  var tick = Tick(watch, duty_id, now)
  if done_at < now {
    forecast_index = watch.forecasts.find_last_where(it => it.entered_at <= done_at)
      else fail Refusal.before_any_forecast
    tick = Tick {
      ..tick,
      earlier_at: done_at,
      forecast_index,
      forecast: watch.forecasts[forecast_index],
    }
  }

  if watch.standing(duty_id) is some(last) and last.forecast_index >= tick.forecast_index {
    fail Refusal.no_later_forecast
  }

  tick
}

fn is_done(watch: Watch, duty_id: Int, now: Minute) -> Bool {
  claim result
    == (watch.forecasts.last() is some(shown)
      and any item in checklist.in_section(checklist.items(watch, shown, now), :done) {
        item.id == duty_id
      })

  latest = watch.forecasts.last() else return false
  checklist.items(watch, latest, now).any(item => item.id == duty_id and item.status == :done)
}

// In the present minute that's the forecast on the screen, whatever the clock that entered it said.
spec fn was_current(watch: Watch, index: Int, now: Minute, done_at: Minute) -> Bool {
  if done_at == now { return index == watch.forecasts.size - 1 }
  watch.forecasts[index].entered_at <= done_at and every later in index + 1..watch.forecasts.size {
    watch.forecasts[later].entered_at > done_at
  }
}

// If the drill has been restarted, another forecast may have this one's place. The tick is dropped.
pub fn Tick.record(self, edit watch: Watch) {
  claim keeps_record(old watch, watch)
  claim every added in watch.completions[old watch.completions.size..] {
    added.duty_id == @duty_id
      and added.logged_at == @logged_at
      and added.earlier_at == @earlier_at
      and watch.forecasts[added.forecast_index] == @forecast
  }

  if watch.forecasts.get(@forecast_index) == @forecast {
    watch.complete(@duty_id, @forecast_index, @logged_at, earlier_at: @earlier_at)
  }
}

// The harm to rule out is a bulletin that leaves Next unasked. A tick names each one that it would
// supersede there, and nothing else, whatever its time of doing.
pub proof fn a_tick_names_what_it_takes_from_next(
  watch: Watch,
  duty_id: Int,
  now: Minute,
  done_at: Minute,
  pressed: Tick,
  before: Item,
  after: Item,
) {
  require not watch.forecasts.is_empty()
  require pressed == Tick(watch, duty_id, now) or accepted(watch, duty_id, now, done_at) == pressed

  spec forecast = watch.forecasts[watch.forecasts.size - 1]
  spec shown = checklist.items(watch, forecast, now)
  spec afterward = checklist.items(recorded(pressed, watch), forecast, now)

  require shown.has(before)
  require afterward.has(after) and after.id == before.id

  claim pressed.overtaken.has(before)
    == (before.status == :upcoming and after.status is :superseded(_))

  prove every duty: Duty {
    waits_for_level(duty, recorded(pressed, watch), forecast)
      == waits_for_level(duty, watch, forecast)
  }

  if pressed.overtaken.has(before) {
    prove recorded(pressed, watch).standing(before.id) is none
    prove recorded(pressed, watch).standing(duty_id) is not none
    prove watch.duties.get(duty_id) is some(duty) and duty.follows(after.duty)
    prove any ticked in afterward { ticked.id == duty_id }
    prove any ticked in afterward {
      ticked.id == duty_id
        and ticked.duty.follows(after.duty)
        and ticked.status is :reopened | :done
    }
  } else if before.status == :upcoming {
    prove every id: Int {
      id == duty_id or recorded(pressed, watch).standing(id) == watch.standing(id)
    }

    prove every later in shown {
      if later.duty.follows(before.duty) {
        (later.deadline > now or waits_for_level(later.duty, watch, forecast))
          and watch.standing(later.id) is none
      }
    }

    prove every id, duty in watch.duties {
      if duty.follows(before.duty) { id != duty_id and watch.standing(id) is none }
    }

    prove every later in afterward {
      if later.duty.follows(before.duty) {
        (later.deadline > now or later.status == :standby) and later.completion is none
      }
    }
  }
}

// The harms to rule out are a time that hasn't come, a late entry that looks prompt, work that's
// credited to numbers that came in after it, and a save that's accepted and then lost.
pub proof fn an_earlier_tick_is_logged_truly(
  watch: Watch,
  duty_id: Int,
  now: Minute,
  done_at: Minute,
) {
  require not watch.forecasts.is_empty() and watch.duties.has(duty_id)

  claim if accepted(watch, duty_id, now, done_at) is some(pressed) {
    after = recorded(pressed, watch)
    after.standing(duty_id) is some(entry)
      and after.completions == watch.completions + [entry]
      and entry.done_at() == done_at <= now
      and if done_at == now {
        entry.logged_later_at() is none
      } else {
        entry.logged_later_at() == now
          and after.forecasts[entry.forecast_index].entered_at <= done_at
      }
  }
}

// Only the claims above use these two.
fn accepted(watch: Watch, duty_id: Int, now: Minute, done_at: Minute) -> Tick? {
  Tick.earlier(watch, duty_id, now, done_at) catch _ { return none }
}

fn recorded(pressed: Tick, watch: Watch) -> Watch {
  var after = watch
  pressed.record(edit after)
  after
}
