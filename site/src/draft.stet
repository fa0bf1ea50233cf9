// A forecast as it's being typed, and the checks that turn it into a real one.
import time { TimeOfDay }
import ./forecast { Forecast, Sun, is_one_storm }
import ./local_time
import ./tide_text { Problem }
import ./units { Minute, Rise, Window, day }

pub data DraftWindow { earliest: Text = "", latest: Text = "" }

pub data Draft {
  name: Text = "Advisory 1",
  wind: DraftWindow = DraftWindow {},
  surge_peak: DraftWindow = DraftWindow {},
  surge: Rise? = none,
  tides: Text = "",
  // Each of these is none until it's typed, and until then the carried sun repeats every 24 hours.
  sunrise: Text? = none,
  sunset: Text? = none,
  carried_sun: Sun? = none,
}

// Most of a forecast is as it was in the one before, so that's what a draft starts from.
pub fn Draft.after(previous: Forecast?, zone_name: Str) -> Draft {
  last = previous else return Draft {}
  Draft {
    name: next_name(last.name),
    wind: write_window(last.wind, zone_name),
    surge_peak: write_window(last.surge_peak, zone_name),
    surge: last.surge,
    tides: tide_text.write(last.tide_table, zone_name),
    carried_sun: last.sun,
  }
}

fn next_name(name: Str) -> Text {
  (start, some(ending)) = name.cut_last(' ') else return ""
  number = ending.parse_digits(10) else return ""
  "{start} {number.checked_add(1) else return ""}"
}

fn write_window(window: Window, zone_name: Str) -> DraftWindow {
  DraftWindow {
    earliest: local_time.write_field(window.earliest, zone_name),
    latest: local_time.write_field(window.latest, zone_name),
  }
}

pub fn Draft.finish(self, earlier: [Forecast], zone_name: Str, now: Minute) -> Forecast {
  name = @name.trim()
  if name.is_empty() { fail problem("Give the forecast a name.") }
  if earlier.any(it => it.name == name) {
    fail problem("There's already a forecast named {name}. The log needs to tell them apart.")
  }

  surge = @surge else fail problem("Enter the height of the surge.")
  wind = read_window(@wind, "the wind", zone_name)
  surge_peak = read_window(@surge_peak, "the surge's peak", zone_name)
  if not is_one_storm(wind, surge_peak) {
    fail problem("These times are more than a week apart. Check their dates.")
  }

  tide_table = tide_text.parse(@tides, zone_name)
  if not tide_table.covers(surge_peak) {
    from = local_time.long(surge_peak.earliest, zone_name)
    to = local_time.long(surge_peak.latest, zone_name)
    fail problem("The tide table has to start by {from} and go on past {to}.")
  }

  sun = @read_sun(zone_name)
    else fail problem("Enter a sunrise, and a sunset that's later that day or soon after midnight.")
  forecast = Forecast { name, entered_at: now, wind, surge_peak, surge, tide_table, sun }

  // As the clocks change, they may not show a typed time at all in the 24 hours before the wind.
  (sunrise, sunset) = @shown_sun(zone_name)
  if local_time.clock(sun.rise, zone_name) != sunrise
      or local_time.clock(forecast.time_of(:daylight), zone_name) != sunset {
    fail problem(
      "The clocks change before this wind, so its last daylight can't be from {sunrise} to {sunset}. "
        + "Enter the last sunset before the wind, and its sunrise, as the clocks show them that day."
    )
  }

  forecast
}

fn read_window(typed: DraftWindow, subject: Str, zone_name: Str) -> Window {
  (some(earliest), some(latest)) = (
    local_time.read_field(typed.earliest, zone_name),
    local_time.read_field(typed.latest, zone_name),
  ) else fail problem("Enter the earliest and the latest time for {subject}.")
  if earliest > latest {
    fail problem("The earliest time for {subject} is after the latest.")
  }

  Window { earliest, latest }
}

// What the fields for sunrise and sunset hold. One that's left alone follows the wind, so it shows
// another time once that has crossed a change of the clocks.
pub fn Draft.shown_sun(self, zone_name: Str) -> (Text, Text) {
  rise = @sunrise_at(zone_name) else @carried_sun?.rise
  set = @sunset_at(zone_name) else @carried_sun?.set
  (
    @sunrise else rise.map(at => local_time.clock(at, zone_name)) else "",
    @sunset else set.map(at => local_time.clock(at, zone_name)) else "",
  )
}

// Two drafts that look the same in the form are equal after this.
pub fn Draft.as_shown(self, zone_name: Str) -> Draft {
  (sunrise, sunset) = @shown_sun(zone_name)
  Draft { ..self, sunrise, sunset }
}

fn Draft.read_sun(self, zone_name: Str) -> Sun? {
  (sunrise, sunset) = @shown_sun(zone_name)
  is_typed = @sunrise is not none or @sunset is not none
  if is_typed and not is_possible_sun(try TimeOfDay.parse(sunrise), try TimeOfDay.parse(sunset)) {
    return none
  }

  Sun { rise: try @sunrise_at(zone_name), set: try @sunset_at(zone_name) }
}

// The sun's times are for the day of the last sunset before the wind, since the clocks may change
// in the night between the two.
fn Draft.sunset_at(self, zone_name: Str) -> Minute? {
  wind_at = try local_time.read_field(@wind.earliest, zone_name)
  last_by(wind_at, @sunset, @carried_sun?.set, zone_name)
}

fn Draft.sunrise_at(self, zone_name: Str) -> Minute? {
  last_by(try @sunset_at(zone_name), @sunrise, @carried_sun?.rise, zone_name)
}

// The last time up to `end` that the clocks show what was typed, or else that the carried one
// comes round.
fn last_by(end: Minute, typed: Text?, carried: Minute?, zone_name: Str) -> Minute? {
  text = typed else return Minute.of(end - (end - try carried).floor_mod(day))
  clock = try TimeOfDay.parse(text)
  wall = local_time.on_wall(end, zone_name)
  date = if clock <= wall.time { wall.date } else { try wall.date.plus_days(-1) }
  local_time.instant(date, clock, zone_name)
}

// A sunset that's earlier on the clock than the sunrise is a slip, unless it's a far northern
// summer's, whose short night can lie wholly to one side of midnight.
fn is_possible_sun(rise: TimeOfDay, set: TimeOfDay) -> Bool {
  middle =
    TimeOfDay.from_ms_since_midnight((set.ms_since_midnight() + rise.ms_since_midnight()) / 2)
  rise < set or (set < rise and middle.hour is 0..=3 | 22..=23)
}

fn problem(message: Str) -> Problem { Problem { message } }

expect ["Advisory 9", "Advisory 12A", "Noon"].map(name => next_name(name))
  == ["Advisory 10", "", ""]
