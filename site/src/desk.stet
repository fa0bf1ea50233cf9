// What the page knows: the watch that's open and the time. Every change to a watch goes through
// here.
import storage
import ./checklist { Item }
import ./drill { Drill }
import ./forecast { Forecast }
import ./local_time
import ./units { Minute, hour }

live saved_drill = storage.slot("drill", Drill())

pub live watch = @saved_drill.value.watch
pub live now: Minute = @saved_drill.value.now
pub live forecast = @watch.forecasts.last()
pub live previous_forecast = @watch.forecasts.get(@watch.forecasts.size - 2)

pub live items: List<Item> = if @forecast is some(latest) {
  checklist.items(@watch, latest, @now)
} else {
  []
}

pub live next_drill_advisory = @saved_drill.value.next_advisory_at()

pub fn short_time(at: Int) -> Text { local_time.short(at, @watch.zone) }
pub fn long_time(at: Int) -> Text { local_time.long(at, @watch.zone) }

pub fn add_forecast(entered: Forecast) { @saved_drill.change(it => it.watch.add_forecast(entered)) }

pub fn complete(duty_id: Int) {
  (on_screen, at) = (@watch.forecasts.size - 1, @now)
  @saved_drill.change(it => it.watch.complete(duty_id, on_screen, at))
}

pub fn withdraw(duty_id: Int) {
  at = @now
  @saved_drill.change(it => it.watch.withdraw(duty_id, at))
}

pub fn skip_an_hour() { @saved_drill.change(it => it.advance_to(it.now + hour)) }

pub fn skip_to_next_advisory() {
  at = @next_drill_advisory else return
  @saved_drill.change(it => it.advance_to(at))
}

pub fn restart_drill() { @saved_drill.set(Drill()) }
