// The clock, which watch a tab is on, and keeping every tab's work in the right watch.
import messages
import test_tabs { BrowserTab, css, open_tab, role, wait }
import ./reading { done_titles, log_entries, now_titles, stored_watches }
import ./steps { choose_from_menu, enter_forecast, pass_on_drill, start_watch, storm_in }

with test_tabs, Intl = messages.English {}

test "a real watch starts empty, and its duties fall due by the real clock" {
  tab = open_tab("/")
  start_watch(tab, "Ines")
  expect tab.is_visible("No forecast yet") and tab.count(css(".drill-bar")) == 0
  enter_forecast(tab, storm_in(57 * hour + 2))
  expect now_titles(tab) == [] and done_titles(tab) == []
  wait(121s)
  expect now_titles(tab) == ["Call in the storm roster"]
}

test "the clock keeps up with each minute" {
  tab = open_tab("/")
  start_watch(tab, "Ines")
  wait(2s)
  for minute in 1..=3 {
    wait(1m)
    expect tab.texts(css(".clock strong")) == ["Mon 1 Mar, 09:0{minute}"]
  }
}

test "two tabs work on one watch without losing each other's ticks" {
  first = open_tab("/")
  start_watch(first, "Ines")
  enter_forecast(first, storm_in(70 * hour))
  second = open_tab("/")
  second.click("New forecast")
  first.click("Mark done: Call in the storm roster")
  second.click("Save forecast")
  second.click("Mark done: Public bulletin 1")
  for tab in [first, second] {
    details = tab.texts(css(".section-done .detail"))
    expect details.size == 2
      and details[0].ends_with("Advisory 1")
      and details[1].ends_with("Advisory 2")
  }
}

test "a tab stays with its watch while another starts one, and over a reload" {
  first = open_tab("/")
  start_watch(first, "Ines")
  second = open_tab("/")
  start_watch(first, "Jonas")
  expect second.texts(css("h1")) == ["Ines"]
  second.reload()
  expect second.texts(css("h1")) == ["Ines"]
  choose_from_menu(first, "The drill")
  first.reload()
  expect first.count(css(".drill-bar")) == 1
}

// The one that's open is neither the first nor the last.
fn open_second_of_three() -> BrowserTab {
  tab = open_tab("/")
  for storm in ["Ines", "Jonas", "Katia"] { start_watch(tab, storm) }
  choose_from_menu(tab, "Jonas no entries")
  tab
}

test "a new tab opens on the newest watch" {
  _ = open_second_of_three()
  expect open_tab("/").texts(css("h1")) == ["Katia"]
}

test "deleting a watch erases just that one, and only after a yes" {
  tab = open_second_of_three()
  before = stored_watches(tab)
  choose_from_menu(tab, "Delete this watch…")
  expect tab.is_visible("Delete Jonas?")
  expect tab.has_text(css("dialog"), "Its duties, its forecasts and its log will be erased")
  tab.click("Cancel")
  expect stored_watches(tab) == before
  choose_from_menu(tab, "Delete this watch…")
  tab.click("Delete")
  expect stored_watches(tab) == [before[0], before[2]]
}

test "work on one watch reaches neither the others nor the drill" {
  tab = open_second_of_three()
  before = stored_watches(tab)
  enter_forecast(tab, storm_in(70 * hour))
  tab.click("Mark done: Public bulletin 1")
  after = stored_watches(tab)
  expect after == [before[0], after[1], before[2]]
  expect after[1].completions.map(it => (it.title, it.logged_at))
    == [("Public bulletin 1", read_clock())]
  expect tab.stored(:local, "drill") is none
}

test "nothing that's done in the drill reaches a real watch" {
  tab = open_second_of_three()
  enter_forecast(tab, storm_in(70 * hour))
  before = stored_watches(tab)
  choose_from_menu(tab, "The drill")
  tab.click("Mark done: Public bulletin 3")
  for button in ["New forecast", "Save forecast", "+1 hour", "Next advisory"] { tab.click(button) }
  steps.restart_drill(tab)
  expect stored_watches(tab) == before
}

test "a tick keeps the forecast that was on the screen, though another tab has just saved a newer" {
  (tab, other) = (open_tab("/"), open_tab("/", browser: "other"))
  other.click("Next advisory")
  pass_on_drill(other, tab, is_heard: false)
  tab.click("Mark done: Brief barrier and pump crews")
  expect tab.texts(css("h1")) == ["Exercise Marlow · Advisory 13"]
  expect tab.texts(css(".duty.reopened .detail"))
    .has("Done Mon 11:00 under Advisory 12 · tolerance 0.20 m or 2 h")
}

test "two tabs that undo a second briefing at once leave the first one standing" {
  (tab, other) = (open_tab("/"), open_tab("/", browser: "other"))
  for either in [tab, other] { either.click("Briefed again: Brief emergency managers") }
  other.click("Undo: Brief emergency managers")
  pass_on_drill(other, tab, is_heard: false)
  tab.click("Undo: Brief emergency managers")
  expect tab.texts(css(".duty.reopened .detail"))
    == ["Done Mon 08:30 under Advisory 11 · tolerance 0.30 m or 4 h"]
}

test "a tick that's meant for the drill doesn't land on a watch that another tab has started" {
  (trainee, forecaster) = (open_tab("/"), open_tab("/"))
  start_watch(forecaster, "Ines")
  enter_forecast(forecaster, storm_in(70 * hour))
  trainee.click("Mark done: Recall field crews")
  expect done_titles(forecaster) == []
  expect done_titles(trainee).has("Recall field crews")
}

test "whatever a tab opened on, nothing that another tab does to other watches moves it" {
  set_time_limit(120s)
  other = open_tab("/")
  for number in 0..each(0..3) { start_watch(other, "Storm {number}") }
  tab = open_tab("/")
  opened_on = tab.texts(css("h1"))
  always(
    () => tab.texts(css("h1")) == opened_on,
    () => {
      for storm in ["Ines", "Jonas"] { start_watch(other, storm) }
      choose_from_menu(other, "Delete this watch…")
      other.click("Delete")
      choose_from_menu(other, "Ines no entries")
    },
  )

  tab.reload()
  expect tab.texts(css("h1")) == opened_on
}

test "a real watch keeps twelve forecasts, and a tick under the last, over a reload" {
  tab = open_tab("/")
  start_watch(tab, "Ines")
  enter_forecast(tab, storm_in(70 * hour))
  for _ in 2..=12 {
    for button in ["New forecast", "Save forecast"] { tab.click(button) }
  }

  tab.click("Mark done: Recall field crews")
  tab.reload()
  expect stored_watches(tab)[0].forecasts.map(it => it.name)
    == List.filled_by(12, i => "Advisory {i + 1}")
  expect tab.texts(css(".section-done .about"))
    == ["Recall field crews Done Mon 09:00 under Advisory 12"]
}

test "the drill keeps its record through its last advisory" {
  tab = open_tab("/")
  before = log_entries(tab)
  for _ in 0..3 { tab.click("Next advisory") }
  tab.click("Mark done: Recall field crews")
  after = log_entries(tab)
  expect after.size == 5 and after[1..] == before
  expect after[0] == "Recall field crews | Tue 15 Sep, 05:00 | Advisory 15"
  expect tab.texts(css(".about", showing: "Public bulletin 1"))
    == ["Public bulletin 1 Done Mon 05:45 under Advisory 11"]
}
