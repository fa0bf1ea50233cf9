// A forecast as it's being typed, and the checks that turn it into a real one.
import time { Date, TimeOfDay }
import ./forecast { Forecast, Sun, is_one_storm }
import ./local_time
import ./tide_text { Problem }
import ./units { Minute, Rise, Window }

pub data DraftWindow { earliest: Text = "", latest: Text = "" }

pub data Draft {
  name: Text = "Advisory 1",
  wind: DraftWindow = DraftWindow {},
  surge_peak: DraftWindow = DraftWindow {},
  surge: Rise? = none,
  tides: Text = "",
  sunrise: Text = "",
  sunset: Text = "",
}

// Most of a forecast is as it was in the one before, so that's what a draft starts from.
pub fn Draft.after(previous: Forecast?, zone_name: Str) -> Draft {
  last = previous else return Draft {}
  Draft {
    name: next_name(last.name),
    wind: write_window(last.wind, zone_name),
    surge_peak: write_window(last.surge_peak, zone_name),
    surge: last.surge,
    tides: tide_text.write(last.tide_table, zone_name),
    sunrise: local_time.format("%H:%M", last.sun.rise, zone_name),
    sunset: local_time.format("%H:%M", last.sun.set, zone_name),
  }
}

fn next_name(name: Str) -> Text {
  (start, some(ending)) = name.cut_last(' ') else return ""
  number = ending.parse_digits(10) else return ""
  "{start} {number.checked_add(1) else return ""}"
}

fn write_window(window: Window, zone_name: Str) -> DraftWindow {
  DraftWindow {
    earliest: local_time.write_field(window.earliest, zone_name),
    latest: local_time.write_field(window.latest, zone_name),
  }
}

pub fn Draft.finish(self, earlier: [Forecast], zone_name: Str, now: Minute) -> Forecast {
  name = @name.trim()
  if name.is_empty() { fail problem("Give the forecast a name.") }
  if earlier.any(it => it.name == name) {
    fail problem("There's already a forecast named {name}. The log needs to tell them apart.")
  }

  surge = @surge else fail problem("Enter the height of the surge.")
  wind = read_window(@wind, "the wind", zone_name)
  surge_peak = read_window(@surge_peak, "the surge's peak", zone_name)
  if not is_one_storm(wind, surge_peak) {
    fail problem("These times are more than a week apart. Check their dates.")
  }

  tide_table = tide_text.parse(@tides, zone_name)
  if not tide_table.covers(surge_peak) {
    from = local_time.long(surge_peak.earliest, zone_name)
    to = local_time.long(surge_peak.latest, zone_name)
    fail problem("The tide table has to start by {from} and go on past {to}.")
  }

  sun = @read_sun(wind.earliest, earlier.last()?.sun, zone_name)
    else fail problem("Enter a sunrise, and a sunset that's later that day or soon after midnight.")
  Forecast { name, entered_at: now, wind, surge_peak, surge, tide_table, sun }
}

fn read_window(typed: DraftWindow, subject: Str, zone_name: Str) -> Window {
  (some(earliest), some(latest)) = (
    local_time.read_field(typed.earliest, zone_name),
    local_time.read_field(typed.latest, zone_name),
  ) else fail problem("Enter the earliest and the latest time for {subject}.")
  if earliest > latest {
    fail problem("The earliest time for {subject} is after the latest.")
  }

  Window { earliest, latest }
}

// The sun's times are for the day of the last sunset before the wind, since the clocks may change
// in the night between the two.
fn Draft.read_sun(self, wind_at: Minute, previous: Sun?, zone_name: Str) -> Sun? {
  (rise, set) = (try TimeOfDay.parse(@sunrise), try TimeOfDay.parse(@sunset))
  if not is_possible_sun(rise, set) { return none }
  wind = local_time.on_wall(wind_at, zone_name)
  date = if set <= wind.time { wind.date } else { try wind.date.plus_days(-1) }
  Sun {
    rise: try read_sun_time(rise, date, previous?.rise, zone_name),
    set: try read_sun_time(set, date, previous?.set, zone_name),
  }
}

// A sunset that's earlier on the clock than the sunrise is a slip, unless it's a far northern
// summer's, whose short night can lie wholly to one side of midnight.
fn is_possible_sun(rise: TimeOfDay, set: TimeOfDay) -> Bool {
  middle =
    TimeOfDay.from_ms_since_midnight((set.ms_since_midnight() + rise.ms_since_midnight()) / 2)
  rise < set or (set < rise and middle.hour is 0..=3 | 22..=23)
}

// A time that was carried over keeps its instant. Reading it on a new day would move the sun by an
// hour, if the storm had crossed a change of the clocks.
fn read_sun_time(typed: TimeOfDay, date: Date, previous: Minute?, zone_name: Str) -> Minute? {
  if previous is some(carried) and local_time.on_wall(carried, zone_name).time == typed {
    return carried
  }

  local_time.instant(date, typed, zone_name)
}

fn problem(message: Str) -> Problem { Problem { message } }

expect ["Advisory 9", "Advisory 12A", "Noon"].map(name => next_name(name))
  == ["Advisory 10", "", ""]
