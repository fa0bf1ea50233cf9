// A tick as it was pressed. It may wait for a yes, while the clock moves and other tabs work.
import ./checklist { Item, waits_for_level }
import ./duty { Duty }
import ./forecast { Forecast }
import ./units { Minute }
import ./watch { Watch, keeps_record }

pub type Tick {
  duty_id: Int,
  at: Minute,
  forecast_index: Size,
  forecast: Forecast,
  // The bulletins under Next that it would supersede.
  pub readonly overtaken: List<Item>,
}

pub fn Tick.new(watch: Watch, duty_id: Int, now: Minute) -> Tick {
  require not watch.forecasts.is_empty()
  claim result.duty_id == duty_id and result.at == now
  claim result.forecast_index == watch.forecasts.size - 1
    and watch.forecasts.last() == result.forecast
  claim every item in checklist.items(watch, watch.forecasts[watch.forecasts.size - 1], now) {
    result.overtaken.has(item)
      == (item.status == :upcoming
        and watch.duties.get(duty_id) is some(duty)
        and duty.follows(item.duty))
  }

  forecast_index = watch.forecasts.size - 1
  forecast = watch.forecasts[forecast_index]
  overtaken = checklist.items(watch, forecast, now).filter(item => {
    item.status == :upcoming and watch.duties.get(duty_id) is some(duty) and duty.follows(item.duty)
  })

  Tick { duty_id, at: now, forecast_index, forecast, overtaken }
}

// If the drill has been restarted, another forecast may have this one's place. The tick is dropped.
pub fn Tick.record(self, edit watch: Watch) {
  claim keeps_record(old watch, watch)
  claim every added in watch.completions[old watch.completions.size..] {
    added.duty_id == @duty_id
      and added.at == @at
      and watch.forecasts[added.forecast_index] == @forecast
  }

  if watch.forecasts.get(@forecast_index) == @forecast {
    watch.complete(@duty_id, @forecast_index, @at)
  }
}

// The harm to rule out is a bulletin that leaves Next unasked. A tick names each one that it would
// supersede there, and nothing else.
pub proof fn a_tick_names_what_it_takes_from_next(
  watch: Watch,
  duty_id: Int,
  now: Minute,
  before: Item,
  after: Item,
) {
  require not watch.forecasts.is_empty()

  spec forecast = watch.forecasts[watch.forecasts.size - 1]
  spec pressed = Tick(watch, duty_id, now)
  spec shown = checklist.items(watch, forecast, now)
  spec afterward = checklist.items(recorded(pressed, watch), forecast, now)

  require shown.has(before)
  require afterward.has(after) and after.id == before.id

  claim pressed.overtaken.has(before)
    == (before.status == :upcoming and after.status is :superseded(_))

  prove every duty: Duty {
    waits_for_level(duty, recorded(pressed, watch), forecast)
      == waits_for_level(duty, watch, forecast)
  }

  if pressed.overtaken.has(before) {
    prove recorded(pressed, watch).standing(before.id) is none
    prove recorded(pressed, watch).standing(duty_id) is not none
    prove watch.duties.get(duty_id) is some(duty) and duty.follows(after.duty)
    prove any ticked in afterward { ticked.id == duty_id }
    prove any ticked in afterward {
      ticked.id == duty_id
        and ticked.duty.follows(after.duty)
        and ticked.status is :reopened | :done
    }
  } else if before.status == :upcoming {
    prove every id: Int {
      id == duty_id or recorded(pressed, watch).standing(id) == watch.standing(id)
    }

    prove every later in shown {
      if later.duty.follows(before.duty) {
        (later.deadline > now or waits_for_level(later.duty, watch, forecast))
          and watch.standing(later.id) is none
      }
    }

    prove every id, duty in watch.duties {
      if duty.follows(before.duty) { id != duty_id and watch.standing(id) is none }
    }

    prove every later in afterward {
      if later.duty.follows(before.duty) {
        (later.deadline > now or later.status == :standby) and later.completion is none
      }
    }
  }
}

// Only the claim above uses this.
fn recorded(pressed: Tick, watch: Watch) -> Watch {
  var after = watch
  pressed.record(edit after)
  after
}
