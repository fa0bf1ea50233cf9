// The sun in the forecast's form, around a change of the clocks.
import json
import messages
import test_tabs { BrowserTab, css, open_tab, role }
import ../drill { Drill }
import ../forecast { Forecast, Sun }
import ../local_time
import ../steps {
  TypedForecast, enter_forecast, open_with_storm_at, plant_drill, start_watch, type_forecast,
  type_range,
}
import ../tides { Tide, TideTable }
import ../units { Minute, Window, day, hour }
import ../watch { Watch }

with test_tabs, Intl = messages.English {}

fn type_sun(tab: BrowserTab) {
  tab.type("Sunrise", "07:25")
  tab.type("Sunset", "17:55")
}

fn shown_sun(tab: BrowserTab) -> Text { "{tab.value("Sunrise")} to {tab.value("Sunset")}" }
fn last_daylight(tab: BrowserTab) -> Text { tab.texts(css(".outlook .anchor-daylight .note"))[0] }

fn sun_on_sheet(tab: BrowserTab, name: Str) -> Text {
  tab.click(role(:tab, "Forecasts"))
  tab.click(name)
  sun = tab.texts(css(".facts dd"))[4]
  tab.click("Close")
  tab.click(role(:tab, "Checklist"))
  sun
}

fn shutters(tab: BrowserTab) -> Text { tab.texts(css(".about", showing: "Shutter the station"))[0] }

// New York's clocks go back early on Sunday, November 1, 2026.
fn open_with_wind_on_sunday() -> BrowserTab {
  tab = open_tab("/")
  start_watch(tab, "Ines", zone: "America/New_York")
  enter_forecast(tab, TypedForecast {
    wind: "2026-11-01T22:00",
    surge_peak: "2026-11-01T02:00",
    tides: "2026-10-31 22:00 0.10 L\n2026-11-01 04:00 1.50 H",
    surge: "1.50",
    sunrise: "07:25",
    sunset: "17:55",
  })

  tab
}

fn correct_wind_to_saturday(tab: BrowserTab) {
  tab.click("New forecast")
  type_range(tab, "wind", "2026-10-31T22:00")
  type_sun(tab)
  tab.click("Save forecast")
}

test "a sunset that's typed again is the last daylight, though the wind has crossed the change" {
  tab = open_with_wind_on_sunday()
  expect last_daylight(tab) == "Sunset Sun 17:55"
  correct_wind_to_saturday(tab)
  expect last_daylight(tab) == "Sunset Sat 17:55" and shutters(tab).contains("Due Sat 14:55")
}

test "a sun that's left alone repeats every 24 hours, and the form and the sheet show its new times" {
  tab = open_with_wind_on_sunday()
  correct_wind_to_saturday(tab)
  tab.click("New forecast")
  type_range(tab, "wind", "2026-11-01T22:00")
  expect shown_sun(tab) == "06:25 to 16:55"
  tab.click("Save forecast")
  expect last_daylight(tab) == "Sunset Sun 16:55" and shutters(tab).contains("Due Sun 13:55")
  expect sun_on_sheet(tab, "Advisory 3") == "06:25 to 16:55"
  expect sun_on_sheet(tab, "Advisory 2") == "07:25 to 17:55"
  tab.click("New forecast")
  expect shown_sun(tab) == "06:25 to 16:55"
}

// Each is in the small hours of a Sunday. Lord Howe's clocks move by half an hour.
table Change   | zone: Str             | sunday: Str  | in_utc: Str {
  back         | "America/New_York"    | "2026-11-01" | "2026-11-01T06:00"
  forward      | "America/New_York"    | "2027-03-14" | "2027-03-14T07:00"
  back_by_half | "Australia/Lord_Howe" | "2027-04-04" | "2027-04-03T15:00"
}

fn utc(typed: Str) -> Minute {
  local_time.read_field(typed, "UTC") else panic("that's a time")
}

// Its sun is from before the change and its wind is after it, as an older page could have saved.
fn open_with_saved_storm(change: Change) -> BrowserTab {
  at = utc(change.in_utc)
  var tide_table = TideTable()
  expect tide_table.add(Tide { at, height: 0.10, turn: :low })
  expect tide_table.add(Tide { at: at + 6 * hour, height: 1.50, turn: :high })
  var watch = Watch("Ines", change.zone, [])
  watch.add_forecast(Forecast {
    name: "Advisory 1",
    entered_at: at - 3 * day,
    wind: Window { earliest: at + 2 * day, latest: at + 4 * day },
    surge_peak: Window { earliest: at + 5 * hour, latest: at + 5 * hour },
    surge: 1.50,
    tide_table,
    sun: Sun { rise: at - 19 * hour, set: at - 8 * hour },
  })

  tab = open_tab("/")
  plant_drill(tab, Drill { watch, now: at - 3 * day })
  tab
}

type Typing = left_alone | before_the_wind | after_the_wind

test "wherever the wind moves, a forecast has the sun that its form showed, typed or not" {
  set_time_limit(120s)
  (change, typing) = (each(Change.all), each(Typing.all))
  tab = open_with_saved_storm(change)
  for i, hours in [48, -3, 20, 9, 30, -30] {
    tab.click("New forecast")
    if typing == :before_the_wind { type_sun(tab) }
    tab.type(
      "Earliest wind",
      local_time.write_field(utc("{change.sunday}T02:00") + hours * hour, "UTC"),
    )
    if typing == :after_the_wind { type_sun(tab) }
    (sunset, sun) = (tab.value("Sunset"), shown_sun(tab))
    tab.click("Save forecast")
    expect last_daylight(tab).ends_with(sunset) and sun_on_sheet(tab, "Advisory {i + 2}") == sun
    if typing == :left_alone {
      moved = tab.texts(css(".outlook .anchor-daylight .shift")).join("")
      expect moved.cut(' ').0 is "" | "24" | "48" | "72" and not moved.contains("min")
    } else {
      expect sun == "07:25 to 17:55"
    }
  }
}

test "on the day that has 25 hours, no forecast is saved with another sunset than its form's" {
  tab = open_with_saved_storm(:back)
  tab.click("New forecast")
  tab.type("Earliest wind", "2026-11-01T17:30")
  type_sun(tab)
  tab.click("Save forecast")
  expect tab.texts(css("h1")) == ["Ines · Advisory 1"]
  expect tab.has_text(css("form .alert"), "its last daylight can't be from 07:25 to 17:55.")
  tab.type("Sunset", "18:55")
  tab.click("Save forecast")
  expect last_daylight(tab) == "Sunset Sat 18:55"
}

test "a forecast that an older page saved keeps its sheet and its last daylight" {
  tab = open_with_saved_storm(:back)
  expect last_daylight(tab) == "Sunset Mon 17:00"
  expect sun_on_sheet(tab, "Advisory 1") == "07:00 to 18:00"
  tab.click("New forecast")
  expect shown_sun(tab) == "06:00 to 17:00"
  tab.click("Save forecast")
  expect last_daylight(tab) == "Sunset Mon 17:00"
}

test "a sunset can be rubbed out and typed again by keys, and then there's nothing to discard" {
  tab = open_tab("/")
  _ = tab.bounding_box(css(".board"))  // This moves the test to a real browser.
  tab.click("New forecast")
  tab.press_in("Sunset", "backspace")
  expect shown_sun(tab) == "06:50 to "
  tab.press("7")
  expect shown_sun(tab) == "06:50 to 19:20"
  tab.click("Cancel")
  expect tab.count(css("dialog")) == 0
}

test "leads are real hours, and the sun stays put, across a change of the clocks" {
  tab = open_tab("/")
  start_watch(tab, "Ines", zone: "America/New_York")
  tab.click("New forecast")
  type_forecast(tab, TypedForecast {
    wind: "2026-11-01T12:00",
    surge_peak: "2026-11-01T12:00",
    tides: "2026-11-01 08:00 0.10 L\n2026-11-01 14:00 1.00 H",
  })

  tab.type("Earliest wind", "2026-10-31T20:00")
  tab.click("Save forecast")
  tab.click("New forecast")
  tab.type("Earliest wind", "2026-11-01T06:00")
  tab.click("Save forecast")
  expect tab.is_visible("Sunset Sat 18:00")
  expect tab.is_visible("Due Sat 19:00 · 12 h before the wind · moved 11 h later")
}

test "the last daylight is the sunset that was typed, though the clocks go back before the wind" {
  tab = open_with_storm_at("2027-11-07", "06:00", "America/New_York")
  expect tab.texts(css(".outlook .anchor-daylight .note")) == ["Sunset Sat 18:00"]
}

test "around either change of the clocks, the last daylight is the typed sunset before the wind" {
  set_time_limit(120s)
  (month, sunday) = each(("2027-03", 14), ("2027-11", 7))
  (days_after, wind, evening) = each(
    (-1, "20:00", "Sat"),
    (0, "00:30", "Sat"),
    (0, "12:00", "Sat"),
    (0, "18:00", "Sun"),
    (1, "17:59", "Sun"),
  )
  tab = open_with_storm_at("{month}-{(sunday + days_after).zero_pad(2)}", wind, "America/New_York")
  expect tab.texts(css(".outlook .anchor-daylight .note")) == ["Sunset {evening} 18:00"]
}
