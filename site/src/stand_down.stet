// A stand-down as it was pressed. It waits for a yes, while the clock moves and other tabs work.
import ./checklist { Item }
import ./forecast { Forecast }
import ./units { Minute }
import ./watch { Watch, keeps_record }

pub type PendingStandDown {
  at: Minute,
  forecast_index: Size,
  forecast: Forecast,
  // The duties that it would put on standby.
  pub readonly released: List<Item>,
}

pub fn PendingStandDown.new(watch: Watch, now: Minute) -> PendingStandDown {
  require not watch.forecasts.is_empty()
  claim result.at == now and result.forecast_index == watch.forecasts.size - 1
  claim watch.forecasts.last() == result.forecast

  forecast_index = watch.forecasts.size - 1
  forecast = watch.forecasts[forecast_index]
  released = checklist.items(watch, forecast, now).filter(item => {
    item.status != :standby
      and item.completion is none
      and watch.level_for(item.duty) is some(level)
      and level.height > forecast.highest_water()
  })

  PendingStandDown { at: now, forecast_index, forecast, released }
}

// If the drill has been restarted, another forecast may have this one's place. Nothing is recorded.
pub fn PendingStandDown.record(self, edit watch: Watch) {
  claim keeps_record(old watch, watch)
  claim watch.forecasts == old watch.forecasts and watch.completions == old watch.completions
  claim every added in watch.stand_downs[old watch.stand_downs.size..] {
    added.at == @at
      and added.forecast_index == @forecast_index
      and watch.forecasts[added.forecast_index] == @forecast
  }

  if watch.forecasts.get(@forecast_index) == @forecast { watch.stand_down(@forecast_index, @at) }
}

// The harm to rule out is a duty that's called off unasked. A stand-down names each one that it
// would put on standby, and nothing else.
pub proof fn a_stand_down_names_what_goes_on_standby(
  watch: Watch,
  now: Minute,
  before: Item,
  after: Item,
) {
  require not watch.forecasts.is_empty()

  spec forecast = watch.forecasts[watch.forecasts.size - 1]
  spec pressed = PendingStandDown(watch, now)

  require checklist.items(watch, forecast, now).has(before)
  require checklist.items(recorded(pressed, watch), forecast, now).has(after)
  require after.id == before.id

  claim pressed.released.has(before) == (before.status != :standby and after.status == :standby)
}

// Only the claim above uses this.
fn recorded(pressed: PendingStandDown, watch: Watch) -> Watch {
  var after = watch
  pressed.record(edit after)
  after
}
