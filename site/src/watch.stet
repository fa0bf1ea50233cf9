// The record of one storm: its duties, each forecast that came in, and what was done under which.
import json { Json }
import ./duty { Duty }
import ./flood { Level, Levels }
import ./forecast { Forecast }
import ./units { Meters, Minute }

// A completion has its own copy of the title, since its duty may be renamed or removed later.
pub data Completion {
  duty_id: Int,
  title: Text,
  logged_at: Minute,
  forecast_index: Size,
  withdrawn_at: Minute? = none,
  // When the duty was done, if that was before. An older page that drops this field leaves a plain
  // tick, and not an entry that passes for having been made at the time.
  earlier_at: Minute? = none,
} where is_none_or_before(earlier_at, logged_at)

// Saved text keeps the name that it has always had.
pub Completion is Json { logged_at as "at" }

pub fn is_none_or_before(earlier_at: Minute?, logged_at: Minute) -> Bool {
  if earlier_at is some(earlier) { earlier < logged_at } else { true }
}

pub fn Completion.done_at(self) -> Minute {
  // No duty is done at a time that hadn't come when it was logged.
  claim result <= @logged_at

  @earlier_at else @logged_at
}

// The minute of saving, for the log to show beside the time of doing.
pub fn Completion.logged_later_at(self) -> Minute? {
  claim if @done_at() == @logged_at { result is none } else { result == @logged_at }

  if @earlier_at is none { none } else { @logged_at }
}

// The count of completions gives it its place in the log, since entries can share a minute.
pub data StandDownRecord { at: Minute, forecast_index: Size, completions_before: Size }

pub type Watch {
  pub readonly storm: Text,
  pub readonly zone: Text,
  pub readonly duties: Map<Int, Duty> = Map(),
  pub readonly forecasts: List<Forecast> = [],
  pub readonly completions: List<Completion> = [],
  next_id: Int = 1,
  pub readonly levels: Levels = Map(),
  pub readonly stand_downs: List<StandDownRecord> = [],
}
  claim flood.are_sound(@levels)
  claim every _, duty in @duties { duty.fits(@levels) }
  claim every completion in @completions { completion.forecast_index < @forecasts.size }
  claim every stood in @stand_downs { stood.forecast_index < @forecasts.size }
  // An id is never used twice, so a new duty can't inherit a removed one's completions.
  claim every id, _ in @duties { id < @next_id }
  claim every completion in @completions { completion.duty_id < @next_id }
  claim every method { keeps_record(old self, self) }
  // Each part changes only in the methods that are meant for it, whose own claims say how.
  claim every method { @storm == old @storm and @zone == old @zone }
  claim every method except [add_forecast, add_forecast_after] { @forecasts == old @forecasts }
  claim every method except [complete, withdraw] { @completions == old @completions }
  claim every method except [stand_down] { @stand_downs == old @stand_downs }
  claim every method except [add_duty, change_duty, remove_duty] { identical(@duties, old @duties) }
  claim every method except [set_level, remove_level] { identical(@levels, old @levels) }

pub Watch is Json

// Every forecast, completion and stand-down is still as it was entered, and a withdrawal is final.
pub spec fn keeps_record(before: Watch, after: Watch) -> Bool {
  after.forecasts.size >= before.forecasts.size
    and after.forecasts[..before.forecasts.size] == before.forecasts
    and after.stand_downs.size >= before.stand_downs.size
    and after.stand_downs[..before.stand_downs.size] == before.stand_downs
    and after.completions.size >= before.completions.size
    and every i in 0..before.completions.size {
      (was, now) = (before.completions[i], after.completions[i])
      now == was or Completion { ..now, withdrawn_at: none } == was
    }
}

pub fn Watch.new(storm: Str, zone: Str, duties: [Duty], levels: Levels = Map()) -> Watch {
  require flood.are_sound(levels)
  require every duty in duties { duty.fits(levels) }
  claim result.storm == storm and result.zone == zone
  claim result.duties.values() == duties and result.levels == levels
  claim result.forecasts.is_empty() and result.completions.is_empty()

  var watch = Watch { storm, zone, levels }
  for duty in duties { watch.add_duty(duty) }
  watch
}

pub fn Watch.add_forecast(edit self, take forecast: Forecast) {
  claim @forecasts == old @forecasts + [forecast]

  @forecasts.push(forecast)
}

// Nobody replaces a latest forecast that they haven't seen.
pub fn Watch.add_forecast_after(edit self, seen: Forecast?, take forecast: Forecast) {
  claim if (old @forecasts).last() == seen {
    @forecasts == old @forecasts + [forecast]
  } else {
    identical(self, old self)
  }

  if @forecasts.last() == seen { @add_forecast(forecast) }
}

// Only a watch whose text has been edited can run out.
pub fn Watch.has_spare_id(self) -> Bool { @next_id < Int.max_value() }

pub fn Watch.add_duty(edit self, take duty: Duty) {
  proved require @has_spare_id() and duty.fits(@levels)
  claim never panics
  claim @duties.values() == (old @duties).values() + [duty]
  claim every id, kept in old @duties { @duties.get(id) == kept }

  // A new duty starts undone.
  claim every it in @completions { @duties.has(it.duty_id) == (old @duties).has(it.duty_id) }

  @duties[@next_id] = duty
  @next_id += 1
}

// Nobody overwrites a change that they haven't seen.
pub fn Watch.change_duty(edit self, id: Int, seen: Duty, take duty: Duty) {
  claim if (old @duties).get(id) == seen and duty.fits(@levels) {
    @duties.get(id) == duty
  } else {
    identical(self, old self)
  }

  claim keeps_other_duties(old self, self, id)

  if @duties.get(id) == seen and duty.fits(@levels) { @duties[id] = duty }
}

pub fn Watch.remove_duty(edit self, id: Int) {
  claim not @duties.has(id)
  claim keeps_other_duties(old self, self, id)

  @duties.retain((other, _) => other != id)
}

spec fn keeps_other_duties(before: Watch, after: Watch, id: Int) -> Bool {
  every other: Int {
    other == id or after.duties.get(other) == before.duties.get(other)
  }
}

// Adds a level, if none was seen under this id, or else changes the one that was.
pub fn Watch.set_level(edit self, id: Str, seen: Level?, level: Level) {
  spec is_distinct = every other_id, other in old @levels {
    other_id == id or (other.name != level.name and other.height != level.height)
  }

  spec has_room = seen is not none or old @levels.size < 5
  claim if (old @levels).get(id) == seen and is_distinct and has_room {
    @levels.get(id) == level
  } else {
    identical(self, old self)
  }

  claim keeps_other_levels(old self, self, id)

  if @levels.get(id) == seen and flood.refusal(@levels, id, level) is none { @levels[id] = level }
}

pub fn Watch.remove_level(edit self, id: Str) {
  spec is_needed = any _, duty in old @duties { duty.needs == id }
  claim if is_needed { identical(self, old self) } else { not @levels.has(id) }
  claim keeps_other_levels(old self, self, id)

  if @duties_needing(id).is_empty() { @levels.retain((other, _) => other != id) }
}

pub fn Watch.level_for(self, duty: Duty) -> Level? { @levels.get(try duty.needs) }

pub fn Watch.duties_needing(self, level_id: Str) -> List<Duty> {
  @duties.values().filter(duty => duty.needs == level_id)
}

spec fn keeps_other_levels(before: Watch, after: Watch, id: Str) -> Bool {
  every other: Text {
    other == id or after.levels.get(other) == before.levels.get(other)
  }
}

// Each level at or below this is in force. `latest` counts even if it's only being previewed.
pub fn Watch.high_mark(self, latest: Forecast) -> Meters {
  claim every level: Level { (level.height <= result) == is_in_force(level, self, latest) }

  first_counted = @stand_downs.map(it => it.forecast_index).max() else 0
  var mark = latest.highest_water()
  for forecast in @forecasts[first_counted..] { mark = max(mark, forecast.highest_water()) }
  mark
}

pub spec fn is_in_force(level: Level, watch: Watch, latest: Forecast) -> Bool {
  latest.highest_water() >= level.height or any i in 0..watch.forecasts.size {
    watch.forecasts[i].highest_water() >= level.height
      and every stood in watch.stand_downs { stood.forecast_index <= i }
  }
}

// The highest level that's in force, if that's above the latest water.
pub fn Watch.still_in_force(self, latest: Forecast) -> Level? {
  claim if result is some(shown) {
    @levels.values().has(shown)
      and is_in_force(shown, self, latest)
      and shown.height > latest.highest_water()
  }

  claim every _, level in @levels {
    if is_in_force(level, self, latest) and level.height > latest.highest_water() {
      result is some(shown) and shown.height >= level.height
    }
  }

  highest = try flood.reached(@levels, @high_mark(latest))
  if highest.height > latest.highest_water() { highest } else { none }
}

// From now on, forecasts older than this one put no level in force. As with a tick, a second
// stand-down under the same forecast is ignored.
pub fn Watch.stand_down(edit self, forecast_index: Size, at: Minute) {
  require forecast_index < @forecasts.size
  spec is_repeat = any it in old @stand_downs { it.forecast_index == forecast_index }
  claim if is_repeat {
    identical(self, old self)
  } else {
    added = StandDownRecord { at, forecast_index, completions_before: @completions.size }
    @stand_downs == old @stand_downs + [added]
  }

  if @stand_downs.any(it => it.forecast_index == forecast_index) { return }
  @stand_downs.push(StandDownRecord { at, forecast_index, completions_before: @completions.size })
}

pub fn Watch.forecast_of(self, completion: Completion) -> read Forecast {
  claim @forecasts.get(completion.forecast_index) == result

  @forecasts[completion.forecast_index]
}

// The latest time of a forecast, a tick, an Undo or a stand-down.
pub fn Watch.last_entry_at(self) -> Minute? {
  entered = @forecasts.map(it => it.entered_at)
  ticked = @completions.map(it => it.logged_at)
  undone = @completions.filter_map(it => it.withdrawn_at)
  stood_down = @stand_downs.map(it => it.at)
  (entered + ticked + undone + stood_down).max()
}

// A duty's latest completion that hasn't been withdrawn.
pub fn Watch.standing(self, duty_id: Int) -> Completion? {
  claim result == @completions.last_where(it => it.duty_id == duty_id and it.withdrawn_at is none)

  @completions[try @find_standing(duty_id)]
}

fn Watch.find_standing(self, duty_id: Int) -> Size? {
  @completions.find_last_where(it => it.duty_id == duty_id and it.withdrawn_at is none)
}

// Records a duty as done under the forecast that was on the person's screen, even if another tab
// has just added a newer one. A second completion under the same forecast is ignored.
pub fn Watch.complete(
  edit self,
  duty_id: Int,
  forecast_index: Size,
  logged_at: Minute,
  earlier_at: Minute? = none,
) {
  proved require is_none_or_before(earlier_at, logged_at)
  spec is_repeat = old @standing(duty_id) is some(last) and last.forecast_index >= forecast_index
  claim if @duties.get(duty_id) is some(duty)
      and forecast_index < @forecasts.size
      and not is_repeat {
    added = Completion { duty_id, title: duty.title, logged_at, forecast_index, earlier_at }
    @completions == old @completions + [added] and @standing(duty_id) == added
  } else {
    identical(self, old self)
  }

  duty = @duties.get(duty_id) else return
  if forecast_index >= @forecasts.size { return }
  if @standing(duty_id) is some(last) and last.forecast_index >= forecast_index { return }
  @completions.push(Completion {
    duty_id,
    title: duty.title,
    logged_at,
    forecast_index,
    earlier_at,
  })
}

// Takes back a completion that was ticked by mistake. It stays in the record, marked as withdrawn.
// If another tab has just withdrawn it or added a later one, nothing changes.
pub fn Watch.withdraw(edit self, mistaken: Completion, at: Minute) {
  claim @completions.size == old @completions.size
  claim if old @standing(mistaken.duty_id) == mistaken {
    any i in 0..@completions.size {
      (old @completions)[i] == mistaken
        and @completions[i] == Completion { ..mistaken, withdrawn_at: at }
        and every other in 0..@completions.size {
          other == i or @completions[other] == (old @completions)[other]
        }
    }
  } else {
    identical(self, old self)
  }

  position = @find_standing(mistaken.duty_id) else return
  if @completions[position] == mistaken { @completions[position].withdrawn_at = at }
}
