// The steps that the page's tests share. What they read back is in reading.tests.
import json
import test_tabs { BrowserTab, css, open_tab, role }
import ./drill { Drill }
import ./watch { Watch }

pub fn open_duties() -> BrowserTab {
  tab = open_tab("/")
  tab.click(role(:tab, "Duties"))
  tab
}

// The drill on Monday at 23:00, under Advisory 14. Its surge may peak from Wednesday at 00:00, on
// the ebb, so the highest water may come at the high tide before, on Tuesday at 22:51. In the
// earlier advisories those two times are the same, and a test can't tell which is shown.
pub fn open_on_falling_tide() -> BrowserTab {
  tab = open_tab("/")
  for _ in 0..2 { tab.click("Next advisory") }
  tab
}

pub fn enter_surge(tab: BrowserTab, meters: Str) {
  tab.click("New forecast")
  tab.type("Surge above the tide, in meters", meters)
  tab.click("Save forecast")
}

// These two need the Duties pane to be showing.
pub fn save_level(tab: BrowserTab, button: Str, name: Str, height: Str) {
  tab.click(button)
  tab.type("Name", name)
  tab.type("Height, in meters", height)
  tab.click("Save level")
}

pub fn set_need(tab: BrowserTab, title: Str, level: Str) {
  tab.click("Change {title}")
  tab.type("Needs", level)
  tab.click("Save duty")
}

pub fn restart_drill(tab: BrowserTab) {
  tab.click("Restart")
  tab.click("Restart the drill")
}

pub fn choose_from_menu(tab: BrowserTab, item: Str) {
  tab.click("Watches")
  tab.click(item)
}

pub fn start_watch(tab: BrowserTab, storm: Str, zone: Str = "UTC") {
  choose_from_menu(tab, "Start or load a watch…")
  tab.type("The station's time zone", zone)
  tab.type("Storm", storm)
  tab.click("Start")
}

pub fn copy_note(tab: BrowserTab) -> Text {
  choose_from_menu(tab, "Copy a handover note")
  tab.copied() else panic("the note wasn't copied")
}

pub fn download_watch(tab: BrowserTab) -> List<u8> {
  choose_from_menu(tab, "Download this watch")
  tab.downloads().last()?.body else panic("nothing was downloaded")
}

// This needs the drill to be open.
pub fn load_watch(tab: BrowserTab, contents: [u8]) {
  tab.click("Start a real watch")
  choose_file(tab, "watch.json", "application/json", contents)
}

pub fn load_tides(tab: BrowserTab, contents: [u8]) {
  choose_file(tab, "tides.csv", "text/csv", contents)
}

fn choose_file(tab: BrowserTab, name: Str, media_type: Str, contents: [u8]) {
  tab.add_file(name, media_type, contents)
  tab.type(css("input[type=file]"), name)
}

// The page hears of what these plant as another tab's saves.
pub fn plant_drill(tab: BrowserTab, drill: Drill) { tab.store(:local, "drill", json.encode(drill)) }

pub fn plant_watch(tab: BrowserTab, watch: Watch) {
  tab.store(:unsent, "watches", "\{\"real\":{json.encode(watch)}}")
}

// The tabs are in different browsers, so that the news of a save can be held back.
pub fn pass_on_drill(from: BrowserTab, to: BrowserTab, is_heard: Bool = true) {
  to.store(:local, "drill", from.stored(:local, "drill"), is_heard: is_heard)
}
