// Steps and readings that the page's tests share.
import test_tabs { BrowserTab, css, open_tab, role }

pub fn now_titles(tab: BrowserTab) -> List<Text> { tab.texts(css(".section-now h3")) }
pub fn next_titles(tab: BrowserTab) -> List<Text> { tab.texts(css(".section-next h3")) }
pub fn standby_titles(tab: BrowserTab) -> List<Text> { tab.texts(css(".section-standby h3")) }
pub fn done_titles(tab: BrowserTab) -> List<Text> { tab.texts(css(".section-done h3")) }

// A duty's section and its badges, as in "Now: Overdue by 2 h".
pub fn place_of(tab: BrowserTab, title: Str) -> Text {
  for section in ["Now", "Next", "Standby", "Done"] {
    for header in tab.texts(css("section[aria-label={section}] .duty header")) {
      if header.strip_prefix(title) is some(badges) {
        return if badges.is_empty() { section } else { "{section}:{badges}" }
      }
    }
  }

  "in no section"
}

// Each entry's duty, time and forecast, with the newest first. This leaves the checklist showing.
pub fn log_entries(tab: BrowserTab) -> List<Text> {
  tab.click(role(:tab, "Log"))
  entries = tab.texts(css("tbody td")).chunks(6).map(cells => cells[..3].join(" | "))
  tab.click(role(:tab, "Checklist"))
  entries
}

pub fn open_duties() -> BrowserTab {
  tab = open_tab("/")
  tab.click(role(:tab, "Duties"))
  tab
}

// These three need the Duties pane to be showing.
pub fn listed_levels(tab: BrowserTab) -> List<Text> {
  tab.texts(css(".levels tbody td")).chunks(3).map(cells => cells[..2].join(" "))
}

pub fn save_level(tab: BrowserTab, button: Str, name: Str, height: Str) {
  tab.click(button)
  tab.type("Name", name)
  tab.type("Height, in meters", height)
  tab.click("Save level")
}

pub fn set_need(tab: BrowserTab, title: Str, level: Str) {
  tab.click("Change {title}")
  tab.type("Needs", level)
  tab.click("Save duty")
}

pub fn enter_surge(tab: BrowserTab, meters: Str) {
  tab.click("New forecast")
  tab.type("Surge above the tide, in meters", meters)
  tab.click("Save forecast")
}

pub fn start_watch(tab: BrowserTab, storm: Str, zone: Str = "UTC") {
  tab.click("Watches")
  tab.click("Start or load a watch…")
  tab.type("The station's time zone", zone)
  tab.type("Storm", storm)
  tab.click("Start")
}

// The drill on Monday at 23:00, under Advisory 14. Its surge may peak from Wednesday at 00:00, on
// the ebb, so the highest water may come at the high tide before, on Tuesday at 22:51. In the
// earlier advisories those two times are the same, and a test can't tell which is shown.
pub fn open_on_falling_tide() -> BrowserTab {
  tab = open_tab("/")
  for _ in 0..2 { tab.click("Next advisory") }
  tab
}
