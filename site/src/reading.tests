// What the page's tests read from it. The steps that they take are in steps.tests.
import json
import test_tabs { BrowserTab, css, role }
import ./drill { Drill }
import ./watch { Watch }

pub fn now_titles(tab: BrowserTab) -> List<Text> { tab.texts(css(".section-now h3")) }
pub fn next_titles(tab: BrowserTab) -> List<Text> { tab.texts(css(".section-next h3")) }
pub fn standby_titles(tab: BrowserTab) -> List<Text> { tab.texts(css(".section-standby h3")) }
pub fn done_titles(tab: BrowserTab) -> List<Text> { tab.texts(css(".section-done h3")) }

// A duty's section and its badges, as in "Now: Overdue by 2 h".
pub fn place_of(tab: BrowserTab, title: Str) -> Text {
  for section in ["Now", "Next", "Standby", "Done"] {
    for header in tab.texts(css("section[aria-label={section}] .duty header")) {
      if header.strip_prefix(title) is some(badges) {
        return if badges.is_empty() { section } else { "{section}:{badges}" }
      }
    }
  }

  "in no section"
}

pub fn water(tab: BrowserTab) -> Text { tab.texts(css(".outlook .figure"))[3] }

// Why the open form has refused, or "" if it hasn't.
pub fn complaint(tab: BrowserTab) -> Text { tab.texts(css("form [role=alert]")).join("") }

// Each entry's duty, time and forecast, with the newest first. This leaves the checklist showing.
pub fn log_entries(tab: BrowserTab) -> List<Text> {
  tab.click(role(:tab, "Log"))
  entries = tab.texts(css("tbody td")).chunks(6).map(cells => cells[..3].join(" | "))
  tab.click(role(:tab, "Checklist"))
  entries
}

// This needs the Duties pane to be showing.
pub fn listed_levels(tab: BrowserTab) -> List<Text> {
  tab.texts(css(".levels tbody td")).chunks(3).map(cells => cells[..2].join(" "))
}

pub fn stored_drill(tab: BrowserTab) -> Drill {
  json.decode<Drill>(tab.stored(:local, "drill") else panic("the drill hasn't been saved"))
}

pub fn stored_watches(tab: BrowserTab) -> List<Watch> {
  saved = tab.stored(:unsent, "watches") else panic("no watch has been saved")
  json.decode<Map<Text, Watch>>(saved).values()
}
