// The sun in the forecast's form, around a change of the clocks.
import test_tabs { BrowserTab, css, open_tab, role }
import ../reading { start_watch }

with test_tabs

fn type_wind(tab: BrowserTab, time: Str) {
  for field in ["Earliest wind", "Latest wind"] { tab.type(field, time) }
}

fn type_sun(tab: BrowserTab) {
  tab.type("Sunrise", "07:25")
  tab.type("Sunset", "17:55")
}

fn shown_sun(tab: BrowserTab) -> Text { "{tab.value("Sunrise")} to {tab.value("Sunset")}" }
fn last_daylight(tab: BrowserTab) -> Text { tab.texts(css(".outlook .anchor-daylight .note"))[0] }

fn sun_on_sheet(tab: BrowserTab, name: Str) -> Text {
  tab.click(role(:tab, "Forecasts"))
  tab.click(name)
  sun = tab.texts(css(".facts dd"))[4]
  tab.click("Close")
  tab.click(role(:tab, "Checklist"))
  sun
}

fn shutters(tab: BrowserTab) -> Text { tab.texts(css(".about", showing: "Shutter the station"))[0] }

// New York's clocks go back early on Sunday, November 1, 2026.
fn open_with_wind_on_sunday() -> BrowserTab {
  tab = open_tab("/")
  start_watch(tab, "Ines", zone: "America/New_York")
  tab.click("New forecast")
  type_wind(tab, "2026-11-01T22:00")
  for field in ["Earliest surge peak", "Latest surge peak"] { tab.type(field, "2026-11-01T02:00") }
  tab.type("Surge above the tide, in meters", "1.50")
  tab.type("Tide table", "2026-10-31 22:00 0.10 L\n2026-11-01 04:00 1.50 H")
  type_sun(tab)
  tab.click("Save forecast")
  tab
}

fn correct_wind_to_saturday(tab: BrowserTab) {
  tab.click("New forecast")
  type_wind(tab, "2026-10-31T22:00")
  type_sun(tab)
  tab.click("Save forecast")
}

test "a sunset that's typed again is the last daylight, though the wind has crossed the change" {
  tab = open_with_wind_on_sunday()
  expect last_daylight(tab) == "Sunset Sun 17:55"
  correct_wind_to_saturday(tab)
  expect last_daylight(tab) == "Sunset Sat 17:55" and shutters(tab).contains("Due Sat 14:55")
}

test "a sun that's left alone repeats every 24 hours, and the form and the sheet show its new times" {
  tab = open_with_wind_on_sunday()
  correct_wind_to_saturday(tab)
  tab.click("New forecast")
  type_wind(tab, "2026-11-01T22:00")
  expect shown_sun(tab) == "06:25 to 16:55"
  tab.click("Save forecast")
  expect last_daylight(tab) == "Sunset Sun 16:55" and shutters(tab).contains("Due Sun 13:55")
  expect sun_on_sheet(tab, "Advisory 3") == "06:25 to 16:55"
  expect sun_on_sheet(tab, "Advisory 2") == "07:25 to 17:55"
  tab.click("New forecast")
  expect shown_sun(tab) == "06:25 to 16:55"
}
