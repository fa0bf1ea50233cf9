// The steps that the page's tests share. What they read back is in reading.tests.
import json
import test_tabs { BrowserTab, css, open_tab, role }
import ./drill { Drill }
import ./local_time
import ./units { Minute, hour }
import ./watch { Watch }

pub fn open_duties() -> BrowserTab {
  tab = open_tab("/")
  tab.click(role(:tab, "Duties"))
  tab
}

pub fn open_new_forecast() -> BrowserTab {
  tab = open_tab("/")
  tab.click("New forecast")
  tab
}

// The drill on Monday at 23:00, under Advisory 14. Its surge may peak from Wednesday at 00:00, on
// the ebb, so the highest water may come at the high tide before, on Tuesday at 22:51. In the
// earlier advisories those two times are the same, and a test can't tell which is shown.
pub fn open_on_falling_tide() -> BrowserTab {
  tab = open_tab("/")
  for _ in 0..2 { tab.click("Next advisory") }
  tab
}

// A new watch whose wind and surge both come at this time, which has to be before 22:00.
pub fn open_with_storm_at(date: Str, clock: Str, zone: Str) -> BrowserTab {
  tab = open_tab("/")
  start_watch(tab, "Ines", zone: zone)
  at = "{date}T{clock}"
  enter_forecast(tab, TypedForecast {
    wind: at,
    surge_peak: at,
    tides: "{date} 00:00 0.10 L\n{date} 22:00 1.00 H",
  })

  // One rising tide spans the day, to cover any such time. That's a long gap, so the form asks.
  tab.click("Save anyway")
  tab
}

pub const surge_field = "Surge above the tide, in meters"

// Each of its two ranges starts and ends at the one time.
pub data TypedForecast {
  wind: Text,
  surge_peak: Text,
  tides: Text,
  surge: Text = "1",
  sunrise: Text = "07:00",
  sunset: Text = "18:00",
}

// This fills in all but the name, in a form that's open.
pub fn type_forecast(tab: BrowserTab, typed: TypedForecast) {
  type_range(tab, "wind", typed.wind)
  type_range(tab, "surge peak", typed.surge_peak)
  tab.type(surge_field, typed.surge)
  tab.type("Tide table", typed.tides)
  tab.type("Sunrise", typed.sunrise)
  tab.type("Sunset", typed.sunset)
}

pub fn type_range(tab: BrowserTab, subject: Str, time: Str) {
  for end in ["Earliest", "Latest"] { tab.type("{end} {subject}", time) }
}

pub fn enter_forecast(tab: BrowserTab, typed: TypedForecast) {
  tab.click("New forecast")
  type_forecast(tab, typed)
  tab.click("Save forecast")
}

pub fn present_minute() -> Minute {
  local_time.minute_of(Clock.now()) else panic("the tests' clock is in 2027")
}

// The wind is due this many minutes from now in UTC, and the surge an hour later, on a rising tide.
pub fn storm_in(minutes: Int) -> TypedForecast {
  wind = minutes + present_minute()
  low = local_time.format("%Y-%m-%d %H:%M 0.10 L", wind, "UTC")
  high = local_time.format("%Y-%m-%d %H:%M 1.00 H", wind + 6 * hour, "UTC")
  TypedForecast {
    wind: local_time.write_field(wind, "UTC"),
    surge_peak: local_time.write_field(wind + hour, "UTC"),
    tides: "{low}\n{high}",
  }
}

// This keeps the rest of the latest forecast.
pub fn enter_surge(tab: BrowserTab, meters: Str) {
  tab.click("New forecast")
  tab.type(surge_field, meters)
  tab.click("Save forecast")
}

// These two need the Duties pane to be showing.
pub fn save_level(tab: BrowserTab, button: Str, name: Str, height: Str) {
  tab.click(button)
  tab.type("Name", name)
  tab.type("Height, in meters", height)
  tab.click("Save level")
}

pub fn set_need(tab: BrowserTab, title: Str, level: Str) {
  tab.click("Change {title}")
  tab.type("Needs", level)
  tab.click("Save duty")
}

pub fn restart_drill(tab: BrowserTab) {
  tab.click("Restart")
  tab.click("Restart the drill")
}

pub fn choose_from_menu(tab: BrowserTab, item: Str) {
  tab.click("Watches")
  tab.click(item)
}

pub fn start_watch(tab: BrowserTab, storm: Str, zone: Str = "UTC") {
  choose_from_menu(tab, "Start or load a watch…")
  tab.type("The station's time zone", zone)
  tab.type("Storm", storm)
  tab.click("Start")
}

pub fn copy_note(tab: BrowserTab) -> Text {
  choose_from_menu(tab, "Copy a handover note")
  tab.copied() else panic("the note wasn't copied")
}

pub fn download_watch(tab: BrowserTab) -> List<u8> {
  choose_from_menu(tab, "Download this watch")
  tab.downloads().last()?.body else panic("nothing was downloaded")
}

// This needs the drill to be open.
pub fn load_watch(tab: BrowserTab, contents: [u8]) {
  tab.click("Start a real watch")
  choose_file(tab, "watch.json", "application/json", contents)
}

pub fn load_tides(tab: BrowserTab, contents: [u8]) {
  choose_file(tab, "tides.csv", "text/csv", contents)
}

fn choose_file(tab: BrowserTab, name: Str, media_type: Str, contents: [u8]) {
  tab.add_file(name, media_type, contents)
  tab.type(css("input[type=file]"), name)
}

// The page hears of what these plant as another tab's saves.
pub fn plant_drill(tab: BrowserTab, drill: Drill) { tab.store(:local, "drill", json.encode(drill)) }

pub fn plant_watch(tab: BrowserTab, watch: Watch) {
  tab.store(:unsent, "watches", "\{\"real\":{json.encode(watch)}}")
}

// The tabs are in different browsers, so that the news of a save can be held back.
pub fn pass_on_drill(from: BrowserTab, to: BrowserTab, is_heard: Bool = true) {
  to.store(:local, "drill", from.stored(:local, "drill"), is_heard: is_heard)
}
