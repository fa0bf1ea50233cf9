// A tick as it was pressed. It may wait for a yes, while the clock moves and other tabs work.
import ./checklist { Item }
import ./forecast { Forecast }
import ./units { Minute }
import ./watch { Watch }

pub type Tick {
  duty_id: Int,
  at: Minute,
  forecast_index: Size,
  forecast: Forecast,
  // The bulletins under Next that it would supersede.
  pub readonly overtaken: List<Item>,
}

pub fn Tick.new(watch: Watch, duty_id: Int, now: Minute) -> Tick {
  require not watch.forecasts.is_empty()

  forecast_index = watch.forecasts.size - 1
  forecast = watch.forecasts[forecast_index]
  overtaken = checklist.items(watch, forecast, now).filter(item => {
    item.status == :upcoming and watch.duties.get(duty_id) is some(duty) and duty.follows(item.duty)
  })

  Tick { duty_id, at: now, forecast_index, forecast, overtaken }
}

// If the drill has been restarted, another forecast may have this one's place. The tick is dropped.
pub fn Tick.record(self, edit watch: Watch) {
  if watch.forecasts.get(@forecast_index) == @forecast {
    watch.complete(@duty_id, @forecast_index, @at)
  }
}
