// A forecast's sunrise and sunset as they're being typed.
import time { TimeOfDay }
import ./forecast { Sun }
import ./local_time
import ./problem { Problem }
import ./units { Minute, day }

// Each time is none until it's typed. Until then it's the sun that was carried over from the
// forecast before, which repeats every 24 hours.
pub data SunDraft { sunrise: Text? = none, sunset: Text? = none, carried: Sun? = none }

// What the form's two fields hold.
pub data SunFields { sunrise: Text, sunset: Text }

// A field that's left alone follows the wind, so it shows another time once that has crossed a
// change of the clocks.
pub fn SunDraft.fields(self, wind_at: Minute?, zone_name: Str) -> SunFields {
  (rise, set) = if wind_at is some(at) { @instants_before(at, zone_name) } else { (none, none) }
  SunFields {
    sunrise: @sunrise else clock_or_blank(rise else @carried?.rise, zone_name),
    sunset: @sunset else clock_or_blank(set else @carried?.set, zone_name),
  }
}

fn clock_or_blank(at: Minute?, zone_name: Str) -> Text {
  local_time.clock(at else return "", zone_name)
}

// The sun to save. With it, the last daylight before this wind is just what the fields show.
pub fn SunDraft.finish(self, wind_at: Minute, zone_name: Str) -> Sun {
  shown = @fields(wind_at, zone_name)
  is_typed = @sunrise is not none or @sunset is not none
  if is_typed and not is_possible_day(shown) { fail no_day() }
  (some(rise), some(set)) = @instants_before(wind_at, zone_name) else fail no_day()
  sun = Sun { rise, set }

  // As the clocks change, they may not show a typed time at all in the 24 hours before the wind.
  if local_time.clock(rise, zone_name) != shown.sunrise
      or local_time.clock(sun.last_set_by(wind_at), zone_name) != shown.sunset {
    fail ruled_out_by_clocks(shown)
  }

  sun
}

// The last sunset before the wind, and the sunrise of that sunset's day, since the clocks may
// change in the night before the wind. The sunrise is given first.
fn SunDraft.instants_before(self, wind_at: Minute, zone_name: Str) -> (Minute?, Minute?) {
  set = last_by(wind_at, @sunset, @carried?.set, zone_name) else return (none, none)
  (last_by(set, @sunrise, @carried?.rise, zone_name), set)
}

// The last time up to `end` that the clocks show what was typed, or else that the carried one
// comes round.
fn last_by(end: Minute, typed: Text?, carried: Minute?, zone_name: Str) -> Minute? {
  text = typed else return Minute.of(end - (end - try carried).floor_mod(day))
  clock = try TimeOfDay.parse(text)
  wall = local_time.on_wall(end, zone_name)
  date = if clock <= wall.time { wall.date } else { try wall.date.plus_days(-1) }
  local_time.instant(date, clock, zone_name)
}

// A sunset that's earlier on the clock than the sunrise is a slip, unless it's a far northern
// summer's, whose short night can lie wholly to one side of midnight.
fn is_possible_day(shown: SunFields) -> Bool {
  rise = TimeOfDay.parse(shown.sunrise) else return false
  set = TimeOfDay.parse(shown.sunset) else return false
  middle =
    TimeOfDay.from_ms_since_midnight((set.ms_since_midnight() + rise.ms_since_midnight()) / 2)
  rise < set or (set < rise and middle.hour is 0..=3 | 22..=23)
}

fn no_day() -> Problem {
  Problem("Enter a sunrise, and a sunset that's later that day or soon after midnight.")
}

fn ruled_out_by_clocks(shown: SunFields) -> Problem {
  Problem(
    "The clocks change before this wind, so its last daylight can't be from {shown.sunrise} to {shown.sunset}. "
      + "Enter the last sunset before the wind, and its sunrise, as the clocks show them that day."
  )
}
