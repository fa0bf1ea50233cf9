// A forecast as it's being typed, and the checks that turn it into a real one.
import ./forecast { Forecast, is_one_storm }
import ./local_time
import ./problem { Problem }
import ./sun_draft { SunDraft, SunFields }
import ./tide_text
import ./units { Minute, Rise, Window }

pub data DraftWindow { earliest: Text = "", latest: Text = "" }

pub data Draft {
  name: Text = "Advisory 1",
  wind: DraftWindow = DraftWindow {},
  surge_peak: DraftWindow = DraftWindow {},
  surge: Rise? = none,
  tides: Text = "",
  sun: SunDraft = SunDraft {},
}

// Most of a forecast is as it was in the one before, so that's what a draft starts from.
pub fn Draft.after(previous: Forecast?, zone_name: Str) -> Draft {
  last = previous else return Draft {}
  Draft {
    name: next_name(last.name),
    wind: write_window(last.wind, zone_name),
    surge_peak: write_window(last.surge_peak, zone_name),
    surge: last.surge,
    tides: tide_text.write(last.tide_table, zone_name),
    sun: SunDraft { carried: last.sun },
  }
}

fn next_name(name: Str) -> Text {
  (start, some(ending)) = name.cut_last(' ') else return ""
  number = ending.parse_digits(10) else return ""
  "{start} {number.checked_add(1) else return ""}"
}

fn write_window(window: Window, zone_name: Str) -> DraftWindow {
  DraftWindow {
    earliest: local_time.write_field(window.earliest, zone_name),
    latest: local_time.write_field(window.latest, zone_name),
  }
}

pub fn Draft.finish(self, earlier: [Forecast], zone_name: Str, now: Minute) -> Forecast {
  name = @name.trim()
  if name.is_empty() { fail Problem("Give the forecast a name.") }
  if earlier.any(it => it.name == name) {
    fail Problem("There's already a forecast named {name}. The log needs to tell them apart.")
  }

  surge = @surge else fail Problem("Enter the height of the surge.")
  wind = read_window(@wind, "the wind", zone_name)
  surge_peak = read_window(@surge_peak, "the surge's peak", zone_name)
  if not is_one_storm(wind, surge_peak) {
    fail Problem("These times are more than a week apart. Check their dates.")
  }

  tide_table = tide_text.parse(@tides, zone_name)
  if not tide_table.covers(surge_peak) {
    from = local_time.long(surge_peak.earliest, zone_name)
    to = local_time.long(surge_peak.latest, zone_name)
    fail Problem("The tide table has to start by {from} and go on past {to}.")
  }

  sun = @sun.finish(wind.earliest, zone_name)
  Forecast { name, entered_at: now, wind, surge_peak, surge, tide_table, sun }
}

fn read_window(typed: DraftWindow, subject: Str, zone_name: Str) -> Window {
  (some(earliest), some(latest)) = (
    local_time.read_field(typed.earliest, zone_name),
    local_time.read_field(typed.latest, zone_name),
  ) else fail Problem("Enter the earliest and the latest time for {subject}.")
  if earliest > latest {
    fail Problem("The earliest time for {subject} is after the latest.")
  }

  Window { earliest, latest }
}

pub fn Draft.sun_fields(self, zone_name: Str) -> SunFields {
  @sun.fields(local_time.read_field(@wind.earliest, zone_name), zone_name)
}

// Whether the form shows the same for both, which it does if a sun is typed over with its own
// times.
pub fn Draft.looks_like(self, other: Draft, zone_name: Str) -> Bool {
  Draft { ..self, sun: other.sun } == other
    and @sun_fields(zone_name) == other.sun_fields(zone_name)
}

expect ["Advisory 9", "Advisory 12A", "Noon"].map(name => next_name(name))
  == ["Advisory 10", "", ""]
