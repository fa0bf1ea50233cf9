import clock { FakeClock }
import messages
import test_tabs { BrowserTab, css, open_tab, role, wait }
import time
import ../drill { Drill }
import ../reading { done_titles, log_entries, place_of, stored_drill }
import ../samples { chore, storm }
import ../steps {
  copy_note, download_watch, enter_forecast, load_watch, open_duties, pass_on_drill, plant_drill,
  restart_drill, start_watch, storm_in,
}
import ../units { hour }
import ../watch { Watch }

with test_tabs, Intl = messages.English {}

const ensemble = "Run the surge model ensemble"
const managers = "Brief emergency managers"

// The drill on Monday at 14:00. Advisory 11 came in at 05:00, and Advisory 12 at 11:00.
fn open_at_14() -> BrowserTab {
  tab = open_tab("/")
  for _ in 0..3 { tab.click("+1 hour") }
  tab
}

fn save(tab: BrowserTab, time: Str) {
  tab.type("Done at", time)
  tab.click("Save")
}

fn save_monday(tab: BrowserTab, title: Str, clock: Str) {
  tab.click("Done earlier: {title}")
  save(tab, "2026-09-14T{clock}")
}

// This is a complaint, or else the note about an older forecast.
fn message(tab: BrowserTab) -> Text { tab.texts(css("dialog form .alert")).join("") }
fn row(tab: BrowserTab, title: Str) -> Text { tab.texts(css(".about", showing: title)).join("") }

test "the row, the log and the handover note give the time of doing" {
  tab = open_at_14()
  expect place_of(tab, ensemble) == "Now: Overdue by 1 h"
  tab.click("Done earlier: {ensemble}")
  expect tab.value("Done at") == "2026-09-14T14:00"
  save(tab, "2026-09-14T12:40")
  expect tab.count(css("dialog")) == 0 and place_of(tab, ensemble) == "Done"
  expect row(tab, ensemble) == "{ensemble} Done Mon 12:40 under Advisory 12"
  expect log_entries(tab)[0] == "{ensemble} Logged Mon 14:00 | Mon 14 Sep, 12:40 | Advisory 12"
  expect copy_note(tab).contains("- {ensemble}: done Mon 12:40 under Advisory 12\n")
}

test "a time to come and a blank are refused, Cancel records nothing, and now is a plain tick" {
  tab = open_at_14()
  save_monday(tab, ensemble, "14:01")
  expect message(tab) == "That time hasn't come yet. It's now Mon 14 Sep, 14:00."
  save(tab, "")
  expect message(tab) == "Enter the date and the time at which it was done."
  tab.click("Cancel")
  expect tab.count(css("dialog")) == 0 and log_entries(tab).size == 4
  for button in ["Done earlier: {ensemble}", "Save"] { tab.click(button) }
  expect place_of(tab, ensemble) == "Done"
  expect log_entries(tab)[0] == "{ensemble} | Mon 14 Sep, 14:00 | Advisory 12"
}

test "a reopened briefing can be done earlier, and Undo reopens it" {
  tab = open_at_14()
  save_monday(tab, managers, "11:20")
  expect place_of(tab, managers) == "Done"
  expect row(tab, managers).contains("Done Mon 11:20 under Advisory 12")
  expect log_entries(tab).filter(it => it.starts_with(managers)) == [
    "{managers} Logged Mon 14:00 | Mon 14 Sep, 11:20 | Advisory 12",
    "{managers} | Mon 14 Sep, 08:30 | Advisory 11",
  ]
  tab.click("Undo: {managers}")
  expect place_of(tab, managers).starts_with("Now: Reopened")
  expect row(tab, managers).contains("Done Mon 08:30 under Advisory 11")
  expect log_entries(tab)[0]
    == "{managers} Logged Mon 14:00 Withdrawn Mon 14:00 | Mon 14 Sep, 11:20 | Advisory 12"
}

test "it asks about the same bulletins as a tick, and a no records nothing" {
  tab = open_at_14()
  saved = tab.stored(:local, "drill")
  save_monday(tab, "Public bulletin 5", "13:30")
  expect tab.is_visible("This will supersede what isn't due yet: Public bulletin 4.")
  tab.press("escape")
  expect tab.stored(:local, "drill") == saved and tab.value("Done at") == "2026-09-14T13:30"
  for button in ["Save", "Mark done and supersede"] { tab.click(button) }
  expect tab.count(css("dialog")) == 0 and place_of(tab, "Public bulletin 5") == "Done"
  expect row(tab, "Public bulletin 5").contains("Done Mon 13:30 under Advisory 12")
  expect tab.texts(css(".section-done .folded s")) == [2, 3, 4].map(it => "Public bulletin {it}")
}

test "the log stays in the order in which its entries were made" {
  tab = open_at_14()
  (road, crews, station) = ("Close the coast road", "Recall field crews", "Shutter the station")
  expect place_of(tab, road) == "Standby"
  save_monday(tab, road, "13:15")
  tab.click("Mark done: {crews}")
  save_monday(tab, station, "12:00")
  for title in [road, crews, station] { expect place_of(tab, title) == "Done" }
  expect log_entries(tab)[..3] == [
    "{station} Logged Mon 14:00 | Mon 14 Sep, 12:00 | Advisory 12",
    "{crews} | Mon 14 Sep, 14:00 | Advisory 12",
    "{road} Logged Mon 14:00 | Mon 14 Sep, 13:15 | Advisory 12",
  ]
}

test "a download keeps both times, and its last entry goes by the minute of saving" {
  tab = open_at_14()
  save_monday(tab, ensemble, "12:40")
  load_watch(tab, download_watch(tab))
  expect tab.count(css(".drill-bar")) == 0
  expect log_entries(tab)[0] == "{ensemble} Logged Mon 14:00 | Mon 14 Sep, 12:40 | Advisory 12"
  tab.click("Watches")
  expect tab.texts(css("[role=menuitemradio]"))[0]
    == "Exercise Marlow Advisory 12 · last entry Mon 14 Sep, 14:00"
}

test "24 hours ago is saved, and a minute more is refused" {
  set_time_limit(120s)
  tab = open_tab("/")
  for _ in 0..3 { tab.click("Next advisory") }
  for _ in 0..25 { tab.click("+1 hour") }
  crews = "Recall field crews"
  tab.click("Done earlier: {crews}")
  save(tab, "2026-09-15T05:59")
  expect message(tab) == "That's more than 24 hours ago. It's now Wed 16 Sep, 06:00."
  save(tab, "2026-09-15T06:00")
  expect row(tab, crews) == "{crews} Done Tue 06:00 under Advisory 15"
  expect log_entries(tab)[0] == "{crews} Logged Wed 06:00 | Tue 15 Sep, 06:00 | Advisory 15"
}

test "a briefing from before the latest forecast keeps its own, and is reopened if that's stale" {
  tab = open_at_14()
  barrier = "Brief barrier and pump crews"
  tab.click("Done earlier: {barrier}")
  tab.type("Done at", "2026-09-14T11:00")
  expect message(tab) == ""
  tab.type("Done at", "2026-09-14T10:59")
  expect message(tab)
    == "This will be recorded under Advisory 11, which was the latest forecast at that time."
  tab.click("Save")
  expect place_of(tab, barrier) == "Now: Reopened"
  expect log_entries(tab)[0] == "{barrier} Logged Mon 14:00 | Mon 14 Sep, 10:59 | Advisory 11"
}

test "a time with no forecast, or none newer than a reopened briefing's, is refused with its reason" {
  tab = open_at_14()
  save_monday(tab, managers, "04:59")
  expect message(tab).starts_with("That's before this watch's first forecast was entered")
  save(tab, "2026-09-14T10:59")
  expect message(tab).starts_with("It was already done under the forecast of that time")
  tab.click("Cancel")
  expect log_entries(tab).size == 4
}

test "a time that's half rubbed out gets the same sentence as a blank" {
  tab = open_tab("/")
  _ = tab.bounding_box(css(".board"))  // This moves the test to a real browser.
  tab.click("Done earlier: {ensemble}")
  tab.press_in("Done at", "backspace")
  tab.click("Save")
  expect message(tab) == "Enter the date and the time at which it was done."
}

test "on a phone, a row's buttons don't squeeze its words" {
  tab = open_tab("/")
  tab.resize(each(320, 390), 740)
  for title in [managers, ensemble, "Close the coast road"] {
    expect tab.texts("Done earlier: {title}") == ["Done earlier…"]
    expect tab.bounding_box(css(".about", showing: title)).width > 240.0
  }
}

test "a yes records nothing at a time to come, if another tab has put the drill's clock back" {
  (tab, other) = (open_at_14(), open_tab("/", browser: "other"))
  if each("tick", "earlier") == "tick" {
    tab.click("Mark done: Public bulletin 5")
  } else {
    save_monday(tab, "Public bulletin 5", "13:30")
  }

  restart_drill(other)
  pass_on_drill(other, tab, is_heard: each(true, false))
  tab.click("Mark done and supersede")
  expect log_entries(tab).size == 4
}

test "the form outlasts its row's move, and goes by the minute and the forecasts at saving" {
  (tab, other) = (open_at_14(), open_tab("/"))
  hospitals = "Brief hospitals and care homes"
  expect place_of(tab, hospitals).starts_with("Next")
  tab.click("Done earlier: {hospitals}")
  other.click("Next advisory")
  expect place_of(other, hospitals).starts_with("Now")
    and tab.value("Done at") == "2026-09-14T14:00"
  tab.click("Save")
  expect log_entries(tab)[0] == "{hospitals} Logged Mon 17:00 | Mon 14 Sep, 14:00 | Advisory 12"
}

test "a late yes keeps the minute at which Save was pressed" {
  (tab, other) = (open_at_14(), open_tab("/"))
  save_monday(tab, "Public bulletin 5", "13:30")
  other.click("Next advisory")
  tab.click("Mark done and supersede")
  expect log_entries(tab)[0]
    == "Public bulletin 5 Logged Mon 14:00 | Mon 14 Sep, 13:30 | Advisory 12"
}

test "the form says so if another tab has just ticked its duty" {
  (tab, other) = (open_at_14(), open_tab("/"))
  tab.click("Done earlier: {ensemble}")
  for button in ["Mark done: {ensemble}", "Next advisory"] { other.click(button) }
  save(tab, "2026-09-14T17:00")
  expect message(tab) == "This duty is already under Done."
  expect log_entries(other).size == 5
}

test "the form closes for good if another tab removes its duty" {
  (tab, other) = (open_at_14(), open_duties())
  tab.click("Done earlier: {ensemble}")
  expect tab.count(css("dialog")) == 1
  for button in ["Change {ensemble}", "Remove", "Remove it"] { other.click(button) }
  expect tab.count(css("dialog")) == 0
  restart_drill(other)
  expect tab.count(css("dialog")) == 0
}

// Lord Howe's clocks move by half an hour, Troll's by two, and Havana's at midnight.
test "around any change of the clocks, the time that the form starts with is when it opened" {
  set_time_limit(120s)
  (zone, change) = each(
    ("America/New_York", "2026-11-01T06:00:00Z"),
    ("America/New_York", "2027-03-14T07:00:00Z"),
    ("America/Havana", "2026-11-01T05:00:00Z"),
    ("Australia/Lord_Howe", "2027-04-03T15:00:00Z"),
    ("Antarctica/Troll", "2026-10-25T01:00:00Z"),
  )
  changed_at = local_time.minute_of(time.parse(change) else panic("that's a time"))
    else panic("it's in the calendar")
  var watch = Watch("Ines", zone, [chore(4)])
  watch.add_forecast(storm())
  tab = open_tab("/")
  for minutes in [-61, -30, -1, 0, 29, 30, 59, 60, 119] {
    for waited in [0, 60] {
      opened_at = changed_at + minutes
      plant_drill(tab, Drill { watch, now: opened_at })
      tab.click("Done earlier: Chore")
      plant_drill(tab, Drill { watch, now: opened_at + waited })
      tab.click("Save")
      saved = stored_drill(tab)
      expect saved.watch.completions.map(it => (it.done_at(), it.logged_at))
        == [(opened_at, opened_at + waited)]
    }
  }
}

test "in a real watch, a duty that was done earlier is logged by the real clock, over a reload" {
  tab = open_tab("/")
  start_watch(tab, "Ines")
  enter_forecast(tab, storm_in(70 * hour))
  wait(61s)
  tab.click("Done earlier: Recall field crews")
  wait(2m)
  tab.click("Save")
  tab.reload()
  expect log_entries(tab) == ["Recall field crews Logged Mon 09:03 | Mon 1 Mar, 09:01 | Advisory 1"]
}

test "the form for an earlier time closes if its watch is deleted, and can't tick the drill" {
  tab = open_tab("/")
  start_watch(tab, "Ines")
  enter_forecast(tab, storm_in(70 * hour))
  tab.click("Done earlier: Recall field crews")
  expect tab.is_visible("Save")
  tab.store(:unsent, "watches", "\{}")
  expect tab.count(css(".drill-bar")) == 1 and not tab.is_visible("Save")
}

// The clock is at 16:00 UTC on April 3, 2027, which is the second 02:00 of the 4th in Sydney.
test "in the second of the hours that the clocks repeat, the form for an earlier time starts at now" {
  set_time_limit(120s)
  with Clock = FakeClock { ms: 1_806_768_000_000 } {
    tab = open_tab("/")
    start_watch(tab, "Ines", zone: "Australia/Sydney")
    enter_forecast(tab, storm_in(70 * hour))
    wait(30m + 1s)
    tab.click("Done earlier: Recall field crews")
    expect tab.value("Done at") == "2027-04-04T02:30"
    tab.click("Save")
    expect done_titles(tab) == ["Recall field crews"]
    tab.click("Done earlier: Shutter the station")
    wait(1m)
    tab.click("Save")
    expect log_entries(tab) == [
      "Shutter the station Logged Sun 02:31 | Sun 4 Apr, 02:30 | Advisory 1",
      "Recall field crews | Sun 4 Apr, 02:30 | Advisory 1",
    ]
    tab.click("Done earlier: Call in the storm roster")
    tab.type("Done at", "2027-04-04T02:15")
    tab.click("Save")
    expect tab.has_text(css("form .alert"), "That's before this watch's first forecast")
  }
}
