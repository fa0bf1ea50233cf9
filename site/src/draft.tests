import messages
import ./forecast { Sun }
import ./samples { at, storm }
import ./tides { Tide, TideTable }
import ./units { Height, day }

with Intl = messages.English {}

type InDay = Int where 0 <= it < 24 * 60

fn window_of(one: InDay, other: InDay) -> Window {
  Window { earliest: at(48) + min(one, other), latest: at(48) + max(one, other) }
}

test "a draft that's saved untouched keeps every minute and centimeter of the forecast before" (
  wind: (InDay, InDay),
  peak: (InDay, InDay),
  sun: (InDay, InDay),
  surge: Rise,
  heights: (Height, Height),
) {
  surge_peak = window_of(peak.0, peak.1)
  (low, high) = (min(heights.0, heights.1), max(heights.0, heights.1))
  var tide_table = TideTable()
  expect tide_table.add(Tide { at: surge_peak.earliest, height: low, turn: :low })
  expect tide_table.add(Tide { at: surge_peak.latest + 1, height: high, turn: :high })
  before = Forecast {
    name: "Advisory 1",
    entered_at: at(0),
    wind: window_of(wind.0, wind.1),
    surge_peak,
    surge,
    tide_table,
    sun: Sun { rise: at(0) + sun.0 / 2, set: at(12) + sun.1 / 2 },
  }

  // The sun is kept for the day of the last daylight.
  days_on = if before.sun.set + 2 * day <= before.wind.earliest { 2 * day } else { day }
  moved = Sun { rise: before.sun.rise + days_on, set: before.sun.set + days_on }
  expect Draft.after(before, "UTC").finish([before], "UTC", at(6))
    == Forecast { ..before, name: "Advisory 2", entered_at: at(6), sun: moved }
}

test "each typed time lands in its own field, and the sun's are read on the last daylight's day" {
  // The samples' hour 48 is the start of September 29, 1972.
  typed = Draft {
    ..Draft.after(storm(), "UTC"),
    wind: DraftWindow { earliest: "1972-09-29T23:01", latest: "1972-09-30T02:02" },
    surge_peak: DraftWindow { earliest: "1972-09-30T03:03", latest: "1972-09-30T04:04" },
    sun: SunDraft { sunrise: "05:05", sunset: "18:06", carried: storm().sun },
  }

  forecast = typed.finish([storm()], "UTC", at(6))
  expect forecast.wind == Window { earliest: at(71) + 1, latest: at(74) + 2 }
  expect forecast.surge_peak == Window { earliest: at(75) + 3, latest: at(76) + 4 }
  expect forecast.sun == Sun { rise: at(53) + 5, set: at(66) + 6 }
}

test "a forecast's times may span a week, and not a minute more" {
  var typed = Draft.after(storm(), "UTC")
  typed.wind = DraftWindow { earliest: "1972-09-29T12:00", latest: "1972-10-06T12:00" }
  expect typed.finish([], "UTC", at(6)).wind.latest == at(60) + 7 * day
  typed.wind.latest = "1972-10-06T12:01"
  expect typed.finish([], "UTC", at(6)) fails Problem { .. }
}

// By a station's clocks, the middle of the night is from about 22:30 in the east of a zone to 03:30
// in the west of Alaska. These are minutes from midnight.
type NightsMiddle = Int where -90 <= it <= 210
type HalfNight = Int where 1 <= it < 12 * 60

fn with_sun(rise: Int, set: Int) -> Draft {
  var draft = Draft.after(storm(), "UTC")
  draft.sun.sunrise = local_time.format("%H:%M", rise, "UTC")
  draft.sun.sunset = local_time.format("%H:%M", set, "UTC")
  draft
}

test "any night that a station can have is accepted, and the last daylight is when it begins" (
  middle: NightsMiddle,
  half: HalfNight,
) {
  (set, rise) = (at(48) + middle - half, at(48) + middle + half)
  forecast = with_sun(rise, set).finish([], "UTC", at(6))
  expect forecast.time_of(:daylight) == if set + day <= at(60) { set + day } else { set }
  expect (forecast.sun.rise - rise) % day == 0
}

test "a sun that's swapped, or sets at 3 a.m. for 3 p.m., or has no day at all, is refused" {
  (rise, set) = each((19, 6), (15, 9), (22, 4), (9, 3), (7, 5), (2, 2))
  expect with_sun(at(rise), at(set)).finish([], "UTC", at(6)) fails Problem { .. }
}

// A station whose clocks move by `shift` minutes at the samples' hour 50, which is 02:00 by them.
data ChangingClocks { shift: Int }

ChangingClocks is messages.Intl {
  fn utc_offset_seconds(self, moment: Moment, _zone: messages.Zone) -> Int? {
    if moment.ms() < at(50) * 60_000 { 0 } else { @shift * 60 }
  }

  forward format, format_parts, translate, format_number, format_moment, format_relative_time
  forward format_list, zone_name, first_weekday, decimal_mark, date_order, ranks
  forward language_tag, language_prefix
}

type NearChange = Int where -2 * 24 * 60 <= it <= 2 * 24 * 60

// These make a possible sun on either side of the change.
type Morning = Int where 4 * 60 <= it < 11 * 60
type Evening = Int where 13 * 60 <= it < 23 * 60

// This looks at each minute of the 24 hours up to `end`, for the typed time or else the carried
// one.
fn last_match(typed: Text?, carried: Int, end: Int) -> Int? {
  for minute in reverse end - day + 1..=end {
    if typed is none and (minute - carried) % day == 0 { return minute }
    if typed == local_time.clock(minute, "Station") { return minute }
  }

  none
}

test "the sun is the form's, and is refused just if the 24 hours before the wind lack its sunset" (
  wind: NearChange,
  carried: (Morning, Evening),
  typed: (Morning?, Evening?),
) {
  with Intl = ChangingClocks { shift: each(-60, -30, 60) } {
    before = Forecast { ..storm(), sun: Sun { rise: at(0) + carried.0, set: at(0) + carried.1 } }
    var draft = Draft.after(before, "Station")
    field = local_time.write_field(at(50) + wind, "Station")
    draft.wind = DraftWindow { earliest: field, latest: field }
    draft.sun.sunrise = typed.0.map(it => local_time.clock(it, "Station"))
    draft.sun.sunset = typed.1.map(it => local_time.clock(it, "Station"))
    wind_at = local_time.read_field(field, "Station") else panic("that's a time")
    set = last_match(draft.sun.sunset, before.sun.set, wind_at) else {
      expect draft.finish([], "Station", at(6)) fails Problem { .. }
      return
    }

    forecast = draft.finish([], "Station", at(6))
    expect forecast.time_of(:daylight) == set and forecast.sun.set == set
    expect last_match(draft.sun.sunrise, before.sun.rise, set) == forecast.sun.rise
    expect draft.sun_fields("Station") == SunFields {
      sunrise: local_time.clock(forecast.sun.rise, "Station"),
      sunset: local_time.clock(set, "Station"),
    }
  }
}

fn with_sun_and_wind(sunrise: Str, sunset: Str, wind: Str) -> Forecast? {
  field = "1972-09-29T{wind}"
  draft = Draft {
    ..Draft.after(storm(), "Station"),
    wind: DraftWindow { earliest: field, latest: field },
    sun: SunDraft { sunrise, sunset, carried: storm().sun },
  }

  draft.finish([], "Station", at(6)) catch _ { return none }
}

test "on the day that has 25 hours, a typed sunset is refused for just the hour before it" {
  with Intl = ChangingClocks { shift: -60 } {
    expect ["16:59", "17:00", "17:59", "18:00"].map(
      wind => with_sun_and_wind("07:00", "18:00", wind)?.time_of(:daylight)
    ) == [some(at(42)), none, none, some(at(67))]
  }
}

test "a sunrise or a sunset that the clocks skip is refused" {
  with Intl = ChangingClocks { shift: 60 } {
    expect with_sun_and_wind("02:30", "22:00", "23:00") is none
    expect with_sun_and_wind("04:00", "02:30", "23:00") is none
    expect with_sun_and_wind("03:00", "22:00", "23:00")?.sun == Sun { rise: at(50), set: at(69) }
  }
}
