import clock { FakeClock }
import json
import messages
import test_tabs { BrowserTab, css, open_tab, role, wait }
import ./reading { done_titles, log_entries, now_titles, stored_watches }
import ./steps {
  TypedForecast, choose_from_menu, download_watch, enter_forecast, open_with_storm_at,
  pass_on_drill, plant_drill, start_watch, storm_in, type_forecast,
}

with test_tabs, Intl = messages.English {}

test "a real watch starts empty, and its duties fall due by the real clock" {
  tab = open_tab("/")
  start_watch(tab, "Ines")
  expect tab.is_visible("No forecast yet") and tab.count(css(".drill-bar")) == 0
  enter_forecast(tab, storm_in(57 * hour + 2))
  expect now_titles(tab) == [] and done_titles(tab) == []
  wait(121s)
  expect now_titles(tab) == ["Call in the storm roster"]
}

test "the clock keeps up with each minute" {
  tab = open_tab("/")
  start_watch(tab, "Ines")
  wait(2s)
  for minute in 1..=3 {
    wait(1m)
    expect tab.texts(css(".clock strong")) == ["Mon 1 Mar, 09:0{minute}"]
  }
}

test "a watch needs a name and a known zone" {
  tab = open_tab("/")
  start_watch(tab, " ", zone: "Atlantis")
  expect tab.is_visible("Give the storm a name.")
  tab.type("Storm", "Ines")
  tab.click("Start")
  expect tab.has_text(css("form .alert"), "pick its zone")
  tab.type("The station's time zone", "hong kong")
  tab.click("Asia/Hong_Kong")
  tab.click("Start")
  expect tab.texts(css(".clock small")) == ["Asia/Hong Kong"]
}

test "leads are real hours, and the sun stays put, across a change of the clocks" {
  tab = open_tab("/")
  start_watch(tab, "Ines", zone: "America/New_York")
  tab.click("New forecast")
  type_forecast(tab, TypedForecast {
    wind: "2026-11-01T12:00",
    surge_peak: "2026-11-01T12:00",
    tides: "2026-11-01 08:00 0.10 L\n2026-11-01 14:00 1.00 H",
  })

  tab.type("Earliest wind", "2026-10-31T20:00")
  tab.click("Save forecast")
  tab.click("New forecast")
  tab.type("Earliest wind", "2026-11-01T06:00")
  tab.click("Save forecast")
  expect tab.is_visible("Sunset Sat 18:00")
  expect tab.is_visible("Due Sat 19:00 · 12 h before the wind · moved 11 h later")
}

test "a wind in the hour that the clocks repeat is taken at its first time round" {
  tab = open_with_storm_at("2027-11-07", "01:30", "America/New_York")
  expect tab.is_visible("Due Sat 21:30 · 4 h before the wind")
}

test "a storm at either end of the calendar still has its checklist and its timeline" {
  (date, headings) = each(
    ("1970-01-01", "Now 12, Next 0, Standby 2, Done 0"),
    ("9999-12-31", "Now 0, Next 18, Standby 2, Done 0"),
  )
  tab = open_with_storm_at(date, "20:00", "UTC")
  expect tab.texts(css(".board h2")).join(", ") == headings
  expect tab.count(css(".lane .dot")) == 20
}

test "two tabs work on one watch without losing each other's ticks" {
  first = open_tab("/")
  start_watch(first, "Ines")
  enter_forecast(first, storm_in(70 * hour))
  second = open_tab("/")
  second.click("New forecast")
  first.click("Mark done: Call in the storm roster")
  second.click("Save forecast")
  second.click("Mark done: Public bulletin 1")
  for tab in [first, second] {
    details = tab.texts(css(".section-done .detail"))
    expect details.size == 2
      and details[0].ends_with("Advisory 1")
      and details[1].ends_with("Advisory 2")
  }
}

test "a tab stays with its watch while another starts one, and over a reload" {
  first = open_tab("/")
  start_watch(first, "Ines")
  second = open_tab("/")
  start_watch(first, "Jonas")
  expect second.texts(css("h1")) == ["Ines"]
  second.reload()
  expect second.texts(css("h1")) == ["Ines"]
  choose_from_menu(first, "The drill")
  first.reload()
  expect first.count(css(".drill-bar")) == 1
}

test "a form closes if its watch is deleted, so that it can't be saved to another" {
  first = open_tab("/")
  start_watch(first, "Ines")
  second = open_tab("/")
  second.click("New forecast")
  choose_from_menu(first, "Delete this watch…")
  expect second.is_visible("Save forecast")
  first.click("Delete")
  expect not second.is_visible("Save forecast")
  expect second.count(css(".drill-bar")) == 1
}

// The one that's open is neither the first nor the last.
fn open_second_of_three() -> BrowserTab {
  tab = open_tab("/")
  for storm in ["Ines", "Jonas", "Katia"] { start_watch(tab, storm) }
  choose_from_menu(tab, "Jonas no entries")
  tab
}

test "a new tab opens on the newest watch" {
  _ = open_second_of_three()
  expect open_tab("/").texts(css("h1")) == ["Katia"]
}

test "deleting a watch erases just that one, and only after a yes" {
  tab = open_second_of_three()
  before = stored_watches(tab)
  choose_from_menu(tab, "Delete this watch…")
  expect tab.is_visible("Delete Jonas?")
  expect tab.has_text(css("dialog"), "Its duties, its forecasts and its log will be erased")
  tab.click("Cancel")
  expect stored_watches(tab) == before
  choose_from_menu(tab, "Delete this watch…")
  tab.click("Delete")
  expect stored_watches(tab) == [before[0], before[2]]
}

test "work on one watch reaches neither the others nor the drill" {
  tab = open_second_of_three()
  before = stored_watches(tab)
  enter_forecast(tab, storm_in(70 * hour))
  tab.click("Mark done: Public bulletin 1")
  after = stored_watches(tab)
  expect after == [before[0], after[1], before[2]]
  expect after[1].completions.map(it => (it.title, it.at)) == [("Public bulletin 1", read_clock())]
  expect tab.stored(:local, "drill") is none
}

test "nothing that's done in the drill reaches a real watch" {
  tab = open_second_of_three()
  enter_forecast(tab, storm_in(70 * hour))
  before = stored_watches(tab)
  choose_from_menu(tab, "The drill")
  tab.click("Mark done: Public bulletin 3")
  for button in ["New forecast", "Save forecast", "+1 hour", "Next advisory"] { tab.click(button) }
  steps.restart_drill(tab)
  expect stored_watches(tab) == before
}

test "the page says so if its saved watches can't be read" {
  tab = open_tab("/")
  tab.store(:unsent, "watches", "[oops")
  expect tab.has_text(css("main > .alert"), "couldn't be read")
}

test "a tick keeps the forecast that was on the screen, though another tab has just saved a newer" {
  (tab, other) = (open_tab("/"), open_tab("/", browser: "other"))
  other.click("Next advisory")
  pass_on_drill(other, tab, is_heard: false)
  tab.click("Mark done: Brief barrier and pump crews")
  expect tab.texts(css("h1")) == ["Exercise Marlow · Advisory 13"]
  expect tab.texts(css(".duty.reopened .detail"))
    .has("Done Mon 11:00 under Advisory 12 · tolerance 0.20 m or 2 h")
}

test "two tabs that undo a second briefing at once leave the first one standing" {
  (tab, other) = (open_tab("/"), open_tab("/", browser: "other"))
  for either in [tab, other] { either.click("Briefed again: Brief emergency managers") }
  other.click("Undo: Brief emergency managers")
  pass_on_drill(other, tab, is_heard: false)
  tab.click("Undo: Brief emergency managers")
  expect tab.texts(css(".duty.reopened .detail"))
    == ["Done Mon 08:30 under Advisory 11 · tolerance 0.30 m or 4 h"]
}

test "a tick that's meant for the drill doesn't land on a watch that another tab has started" {
  (trainee, forecaster) = (open_tab("/"), open_tab("/"))
  start_watch(forecaster, "Ines")
  enter_forecast(forecaster, storm_in(70 * hour))
  trainee.click("Mark done: Recall field crews")
  expect done_titles(forecaster) == []
  expect done_titles(trainee).has("Recall field crews")
}

test "whatever a tab opened on, nothing that another tab does to other watches moves it" {
  set_time_limit(120s)
  other = open_tab("/")
  for number in 0..each(0..3) { start_watch(other, "Storm {number}") }
  tab = open_tab("/")
  opened_on = tab.texts(css("h1"))
  always(
    () => tab.texts(css("h1")) == opened_on,
    () => {
      for storm in ["Ines", "Jonas"] { start_watch(other, storm) }
      choose_from_menu(other, "Delete this watch…")
      other.click("Delete")
      choose_from_menu(other, "Ines no entries")
    },
  )

  tab.reload()
  expect tab.texts(css("h1")) == opened_on
}

test "the last daylight is the sunset that was typed, though the clocks go back before the wind" {
  tab = open_with_storm_at("2027-11-07", "06:00", "America/New_York")
  expect tab.texts(css(".outlook .anchor-daylight .note")) == ["Sunset Sat 18:00"]
}

test "around either change of the clocks, the last daylight is the typed sunset before the wind" {
  set_time_limit(120s)
  (month, sunday) = each(("2027-03", 14), ("2027-11", 7))
  (days_after, wind, evening) = each(
    (-1, "20:00", "Sat"),
    (0, "00:30", "Sat"),
    (0, "12:00", "Sat"),
    (0, "18:00", "Sun"),
    (1, "17:59", "Sun"),
  )
  tab = open_with_storm_at("{month}-{(sunday + days_after).zero_pad(2)}", wind, "America/New_York")
  expect tab.texts(css(".outlook .anchor-daylight .note")) == ["Sunset {evening} 18:00"]
}

test "once the browser is full, a tick doesn't pass for saved" {
  tab = open_tab("/")
  start_watch(tab, "Ines")
  tab.set_storage_full(true)
  enter_forecast(tab, storm_in(70 * hour))
  tab.click("Dismiss")
  tab.click("Mark done: Recall field crews")
  expect tab.texts(role(:alert)).any(it => it.contains("aren't saved"))
  tab.reload()
  expect tab.browser_messages() == ["Leave site?"]
}

test "the page warns just while a watch differs from what's saved, and a download has it all" {
  set_time_limit(120s)
  tab = open_tab("/")
  start_watch(tab, "Ines")
  enter_forecast(tab, storm_in(70 * hour))
  is_shared = each(false, true)
  changes: List<List<Text>> = [
    ["Mark done: Recall field crews"],
    ["Undo: Recall field crews"],
    ["New forecast", "Save forecast"],
  ]

  for is_full in [true, false] {
    tab.set_storage_full(is_full)
    if is_shared and not is_full { open_tab("/").click("Mark done: Shutter the station") }
    for buttons in changes {
      for button in buttons { tab.click(button) }
      shown = json.decode<Watch>(download_watch(tab))
      is_warned = tab.texts(role(:alert)).any(it => it.contains("aren't saved"))
      expect is_warned == (stored_watches(tab) != [shown])
      expect is_shared or is_warned == is_full
    }
  }
}

test "a tick that waits for its yes keeps the time at which it was pressed" {
  tab = open_tab("/")
  start_watch(tab, "Ines")
  enter_forecast(tab, storm_in(70 * hour))
  tab.click("Mark done: Public bulletin 2")
  wait(2m)
  tab.click("Mark done and supersede")
  expect log_entries(tab) == ["Public bulletin 2 | Mon 1 Mar, 09:00 | Advisory 1"]
}

test "a yes doesn't tick the drill, if the tick's own watch has been deleted and the drill is like it" {
  tab = open_tab("/")
  start_watch(tab, "Ines")
  enter_forecast(tab, storm_in(70 * hour))
  twin = Drill { watch: stored_watches(tab)[0], now: read_clock() }
  plant_drill(tab, twin)
  tab.click("Mark done: Public bulletin 2")
  tab.store(:unsent, "watches", "\{}")
  tab.click("Mark done and supersede")
  expect tab.stored(:local, "drill") == json.encode(twin) and stored_watches(tab) == []
}

test "a real watch keeps twelve forecasts, and a tick under the last, over a reload" {
  tab = open_tab("/")
  start_watch(tab, "Ines")
  enter_forecast(tab, storm_in(70 * hour))
  for _ in 2..=12 {
    for button in ["New forecast", "Save forecast"] { tab.click(button) }
  }

  tab.click("Mark done: Recall field crews")
  tab.reload()
  expect stored_watches(tab)[0].forecasts.map(it => it.name)
    == List.filled_by(12, i => "Advisory {i + 1}")
  expect tab.texts(css(".section-done .about"))
    == ["Recall field crews Done Mon 09:00 under Advisory 12"]
}

test "the drill keeps its record through its last advisory" {
  tab = open_tab("/")
  before = log_entries(tab)
  for _ in 0..3 { tab.click("Next advisory") }
  tab.click("Mark done: Recall field crews")
  after = log_entries(tab)
  expect after.size == 5 and after[1..] == before
  expect after[0] == "Recall field crews | Tue 15 Sep, 05:00 | Advisory 15"
  expect tab.texts(css(".about", showing: "Public bulletin 1"))
    == ["Public bulletin 1 Done Mon 05:45 under Advisory 11"]
}

test "in a real watch, a duty that was done earlier is logged by the real clock, over a reload" {
  tab = open_tab("/")
  start_watch(tab, "Ines")
  enter_forecast(tab, storm_in(70 * hour))
  wait(61s)
  tab.click("Done earlier: Recall field crews")
  wait(2m)
  tab.click("Save")
  tab.reload()
  expect log_entries(tab) == ["Recall field crews Logged Mon 09:03 | Mon 1 Mar, 09:01 | Advisory 1"]
}

test "the form for an earlier time closes if its watch is deleted, and can't tick the drill" {
  tab = open_tab("/")
  start_watch(tab, "Ines")
  enter_forecast(tab, storm_in(70 * hour))
  tab.click("Done earlier: Recall field crews")
  expect tab.is_visible("Save")
  tab.store(:unsent, "watches", "\{}")
  expect tab.count(css(".drill-bar")) == 1 and not tab.is_visible("Save")
}

// The clock is at 16:00 UTC on April 3, 2027, which is the second 02:00 of the 4th in Sydney.
test "in the second of the hours that the clocks repeat, the form for an earlier time starts at now" {
  set_time_limit(120s)
  with Clock = FakeClock { ms: 1_806_768_000_000 } {
    tab = open_tab("/")
    start_watch(tab, "Ines", zone: "Australia/Sydney")
    enter_forecast(tab, storm_in(70 * hour))
    wait(30m + 1s)
    tab.click("Done earlier: Recall field crews")
    expect tab.value("Done at") == "2027-04-04T02:30"
    tab.click("Save")
    expect done_titles(tab) == ["Recall field crews"]
    tab.click("Done earlier: Shutter the station")
    wait(1m)
    tab.click("Save")
    expect log_entries(tab) == [
      "Shutter the station Logged Sun 02:31 | Sun 4 Apr, 02:30 | Advisory 1",
      "Recall field crews | Sun 4 Apr, 02:30 | Advisory 1",
    ]
    tab.click("Done earlier: Call in the storm roster")
    tab.type("Done at", "2027-04-04T02:15")
    tab.click("Save")
    expect tab.has_text(css("form .alert"), "That's before this watch's first forecast")
  }
}
