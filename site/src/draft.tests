import messages
import ./samples { at, storm }
import ./tides { Tide, TideTable }
import ./units { Height, day }

with Intl = messages.English {}

type InDay = Int where 0 <= it < 24 * 60

fn window_of(one: InDay, other: InDay) -> Window {
  Window { earliest: at(48) + min(one, other), latest: at(48) + max(one, other) }
}

test "a draft that's saved untouched keeps every minute and centimeter of the forecast before" (
  wind: (InDay, InDay),
  peak: (InDay, InDay),
  sun: (InDay, InDay),
  surge: Rise,
  heights: (Height, Height),
) {
  surge_peak = window_of(peak.0, peak.1)
  (low, high) = (min(heights.0, heights.1), max(heights.0, heights.1))
  var tide_table = TideTable()
  expect tide_table.add(Tide { at: surge_peak.earliest, height: low, turn: :low })
  expect tide_table.add(Tide { at: surge_peak.latest + 1, height: high, turn: :high })
  before = Forecast {
    name: "Advisory 1",
    entered_at: at(0),
    wind: window_of(wind.0, wind.1),
    surge_peak,
    surge,
    tide_table,
    sun: Sun { rise: at(0) + sun.0 / 2, set: at(12) + sun.1 / 2 },
  }

  expect Draft.after(before, "UTC").finish([before], "UTC", at(6))
    == Forecast { ..before, name: "Advisory 2", entered_at: at(6) }
}

test "each typed time lands in its own field, and the sun's are read on the last daylight's day" {
  // The samples' hour 48 is the start of September 29, 1972.
  typed = Draft {
    ..Draft.after(storm(), "UTC"),
    wind: DraftWindow { earliest: "1972-09-29T23:01", latest: "1972-09-30T02:02" },
    surge_peak: DraftWindow { earliest: "1972-09-30T03:03", latest: "1972-09-30T04:04" },
    sunrise: "05:05",
    sunset: "18:06",
  }

  forecast = typed.finish([storm()], "UTC", at(6))
  expect forecast.wind == Window { earliest: at(71) + 1, latest: at(74) + 2 }
  expect forecast.surge_peak == Window { earliest: at(75) + 3, latest: at(76) + 4 }
  expect forecast.sun == Sun { rise: at(53) + 5, set: at(66) + 6 }
}

test "a forecast's times may span a week, and not a minute more" {
  var typed = Draft.after(storm(), "UTC")
  typed.wind = DraftWindow { earliest: "1972-09-29T12:00", latest: "1972-10-06T12:00" }
  expect typed.finish([], "UTC", at(6)).wind.latest == at(60) + 7 * day
  typed.wind.latest = "1972-10-06T12:01"
  expect typed.finish([], "UTC", at(6)) fails Problem { .. }
}

// By a station's clocks, the middle of the night is from about 22:30 in the east of a zone to 03:30
// in the west of Alaska. These are minutes from midnight.
type NightsMiddle = Int where -90 <= it <= 210
type HalfNight = Int where 1 <= it < 12 * 60

fn with_sun(rise: Int, set: Int) -> Draft {
  Draft {
    ..Draft.after(storm(), "UTC"),
    sunrise: local_time.format("%H:%M", rise, "UTC"),
    sunset: local_time.format("%H:%M", set, "UTC"),
  }
}

test "any night that a station can have is accepted, and the last daylight is when it begins" (
  middle: NightsMiddle,
  half: HalfNight,
) {
  (set, rise) = (at(48) + middle - half, at(48) + middle + half)
  forecast = with_sun(rise, set).finish([], "UTC", at(6))
  expect forecast.time_of(:daylight) == if set + day <= at(60) { set + day } else { set }
  expect (forecast.sun.rise - rise) % day == 0
}

test "a sun that's swapped, or sets at 3 a.m. for 3 p.m., or has no day at all, is refused" {
  (rise, set) = each((19, 6), (15, 9), (22, 4), (9, 3), (7, 5), (2, 2))
  expect with_sun(at(rise), at(set)).finish([], "UTC", at(6)) fails Problem { .. }
}
