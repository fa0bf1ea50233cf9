// What the page knows: the watches, which one is open, and the time. Every change goes through
// here.
import page
import storage
import ./checklist { Item }
import ./drill { Drill }
import ./duty { Duty }
import ./flood { Level }
import ./forecast { Forecast }
import ./local_time
import ./saved_text
import ./shelf { Entry }
import ./stand_down { PendingStandDown }
import ./tick { Tick }
import ./units { Minute, hour }
import ./watch { Watch }

// The drill is kept apart, so that nothing that's done in it can reach a real watch.
live saved_drill = storage.slot("drill", Drill(), from_text: saved_text.read_drill)

live saved_watches = storage.slot(
  "watches",
  Map<Text, Entry>(),
  from_text: saved_text.read_shelf,
  to_text: saved_text.write_shelf,
  area: :unsent,
)

pub const drill_id = "drill"

pub live watches = @saved_watches.value
live sound_ids = @watches.keys().filter(id => @watches.get(id) is some(:sound(_)))
pub live is_unreadable = @saved_watches.is_unreadable
pub live has_failed_to_save = @saved_watches.has_failed

// Each tab has its own choice. A new one opens on the newest sound watch, or else on the drill, and
// then stays with it.
live chosen = storage.slot("open", "", area: :session)
live wanted_id: Text = @chosen.found else @sound_ids.last() else drill_id

task stay_with_first_watch {
  run while @chosen.found is none

  open(@open_id)
}

pub live open_id: Text = if @sound_ids.has(@wanted_id) { @wanted_id } else { drill_id }
pub live is_drill = @open_id == drill_id

pub live watch = if @watches.get(@open_id) is some(:sound(found)) {
  found
} else {
  @saved_drill.value.watch
}

var clock = read_clock()
pub live now: Minute = if @is_drill { @saved_drill.value.now } else { @clock }

pub live forecast = @watch.forecasts.last()
pub live previous_forecast = @watch.forecasts.get(@watch.forecasts.size - 2)
pub live next_drill_advisory = @saved_drill.value.next_advisory_at()
pub live items: List<Item> = @forecast.map(latest => checklist.items(@watch, latest, @now)) else []

task keep_time {
  loop {
    await sleep(1s)
    @clock = read_clock()
  }
}

fn read_clock() -> Minute {
  local_time.minute_of(Clock.now()) else panic("this device's clock is outside the calendar")
}

// "America/New York"
pub live zone_label = @watch.zone.replace("_", " ")

pub fn short_time(at: Int) -> Text { local_time.short(at, @watch.zone) }
pub fn long_time(at: Int) -> Text { local_time.long(at, @watch.zone) }

pub fn open(id: Str) { @chosen.set(id) }

pub fn add_watch(added: Watch) {
  id = page.uuid()
  @saved_watches.change(it => shelf.add(edit it, id, added))
  open(id)
}

pub fn delete_watch(id: Str) { @saved_watches.change(it => shelf.delete(edit it, id)) }

fn change(id: Str, make_change: pure fn(edit Watch)) {
  if id == drill_id {
    @saved_drill.change(it => it.change(make_change))
  } else {
    @saved_watches.change(it => shelf.change(edit it, id, make_change))
  }
}

// Returns false if the latest forecast is no longer the one that was seen.
pub fn add_forecast(seen: Forecast?, entered: Forecast) -> Bool {
  change(@open_id, it => it.add_forecast_after(seen, entered))
  @forecast == entered
}

// Returns false if the watch has no id left to give it, or no longer has the level that it needs.
pub fn add_duty(added: Duty) -> Bool {
  change(@open_id, it => if it.has_spare_id() and added.fits(it.levels) { it.add_duty(added) })
  @watch.duties.values().last() == added
}

// Returns false if another tab has changed the duty since it was seen, or removed its level.
pub fn change_duty(id: Int, seen: Duty, changed: Duty) -> Bool {
  change(@open_id, it => it.change_duty(id, seen, changed))
  @watch.duties.get(id) == changed
}

// Returns false if the level is refused, or another tab has changed it since it was seen.
pub fn set_level(id: Str, seen: Level?, level: Level) -> Bool {
  change(@open_id, it => it.set_level(id, seen, level))
  @watch.levels.get(id) == level
}

// These can wait for a yes, by which time another watch may be open. So they're told which was
// meant.
pub fn remove_duty(watch_id: Str, id: Int) { change(watch_id, it => it.remove_duty(id)) }
pub fn remove_level(watch_id: Str, id: Str) { change(watch_id, it => it.remove_level(id)) }

pub fn complete(watch_id: Str, pressed: Tick) {
  if watch_id == drill_id and is_ahead_of_drill(pressed.logged_at) { return }
  change(watch_id, it => pressed.record(edit it))
}

// A restart puts the drill's clock back, and this tab may not have heard of that yet.
fn is_ahead_of_drill(at: Minute) -> Bool {
  @saved_drill.read_again()
  at > @saved_drill.value.now
}

pub fn record_stand_down(watch_id: Str, pressed: PendingStandDown) {
  change(watch_id, it => pressed.record(edit it))
}

pub fn withdraw(duty_id: Int) {
  on_screen = @watch.standing(duty_id) else return
  at = @now
  change(@open_id, it => it.withdraw(on_screen, at))
}

pub fn skip_an_hour() { @saved_drill.change(it => it.advance_to(it.now + hour)) }

pub fn skip_to_next_advisory() {
  at = @next_drill_advisory else return
  @saved_drill.change(it => it.advance_to(at))
}

pub fn restart_drill() { @saved_drill.set(Drill()) }
