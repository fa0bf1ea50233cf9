import test_tabs { css, open_blank_tab, open_tab, role }
import ./drill { Drill }
import ./duty { Duty }
import ./forecast { Forecast }
import ./reading { complaint, done_titles, place_of, water }
import ./samples { at, chore, storm }
import ./steps { open_new_forecast, plant_drill, restart_drill, start_watch, surge_field }
import ./watch { Watch }

with test_tabs

test "the README's example runs as shown" {
  (crews, ensemble) = ("Brief barrier and pump crews", "Run the surge model ensemble")
  tab = open_new_forecast()
  tab.type(surge_field, "1.70")
  tab.type(
    "Tide table",
    """
      2026-09-16 05:04 0.12 L
      2026-09-16 11:17 1.62 H
      2026-09-16 17:30 0.18 L
      2026-09-16 23:43 1.47 H
      """,
  )
  tab.click("Save forecast")
  expect water(tab) == "3.32 m" and place_of(tab, crews).starts_with("Next")
  tab.click("Mark done: {crews}")
  expect place_of(tab, crews) == "Done" and place_of(tab, ensemble) == "Next: in 2 h"

  tab.click("New forecast")
  tab.type("Earliest wind", "2026-09-15T22:00")
  tab.type("Earliest surge peak", "2026-09-16T07:00")
  tab.click("Save forecast")
  expect tab.texts(css(".outlook .shift")) == ["6 h earlier", "4 h earlier"]
  expect place_of(tab, crews) == "Now: Reopened"
  expect tab.texts(css(".about", showing: crews))[0].ends_with(
    "or 2 h Wind arrives 6 h earlier: Wed 04:00 → Tue 22:00 Highest water 4 h earlier: Wed 11:00 → Wed 07:00"
  )
  expect place_of(tab, "Brief the harbor master").starts_with("Now: Reopened")
  expect place_of(tab, ensemble) == "Now: Overdue by 2 h"
  expect place_of(tab, "Public bulletin 4") == "Now: Overdue by 1 h"
  expect tab.texts(css(".section-now .folded s")) == ["Public bulletin 2", "Public bulletin 3"]
}

test "the drill keeps the station's time, wherever the device is" {
  tab = open_blank_tab()
  tab.set_time_zone("Asia/Tokyo")
  tab.visit("/")
  tab.click("+1 hour")
  expect tab.texts(css(".clock strong")) == ["Mon 14 Sep, 12:00"]
}

test "the drill outlasts a reload, runs out of advisories, and restarts only when that's confirmed" {
  tab = open_tab("/")
  tab.click("Mark done: Public bulletin 3")
  for _ in 0..3 { tab.click("Next advisory") }
  tab.reload()
  expect tab.is_disabled("Next advisory")
  tab.click("Restart")
  tab.click("Cancel")
  expect tab.texts(css(".clock strong")) == ["Tue 15 Sep, 05:00"]
  restart_drill(tab)
  expect tab.texts(css(".clock strong")) == ["Mon 14 Sep, 11:00"]
  expect not done_titles(tab).has("Public bulletin 3")
}

test "the browser's tab counts what's due now" {
  tab = open_tab("/")
  expect tab.title() == "2 due now · Exercise Marlow"
  tab.click("Mark done: Public bulletin 3")
  expect tab.title() == "1 due now · Exercise Marlow"
}

test "a new watch has nothing due, nothing to hand over, and a blank first forecast" {
  tab = open_tab("/")
  start_watch(tab, "Ines")
  expect tab.title() == "0 due now · Ines"
  tab.click("Enter the first forecast")
  expect tab.value("Name") == "Advisory 1"
  for field in ["Tide table", "Sunrise", "Sunset"] { expect tab.value(field) == "" }
  tab.click("Save forecast")
  expect complaint(tab) == "Enter the height of the surge."
  tab.click("Cancel")
  expect tab.count(css("dialog")) == 0

  tab.click(role(:tab, "Forecasts"))
  expect tab.is_visible("No forecast has been entered.")
  tab.click("Watches")
  expect tab.is_disabled("Copy a handover note")
}

test "in a long watch, the rows that don't fit on a table's first page can be reached" {
  var long = Watch("Ines", "UTC", [])
  for number in 1..=26 {
    long.add_duty(Duty { ..chore(number), title: "Chore {number}" })
    long.add_forecast(Forecast { ..storm(), name: "Advisory {number}" })
    long.complete(number, number - 1, at(number))
  }

  tab = open_tab("/")
  plant_drill(tab, Drill { watch: long, now: at(26) })
  for (title, oldest) in [("Log", "Chore 1"), ("Forecasts", "Advisory 1"), ("Duties", "Chore 1")] {
    tab.click(role(:tab, title))
    tab.click("Next page")
    expect tab.texts(css("tbody td")).first() == oldest
  }
}

test "every pane fits a phone" {
  tab = open_tab("/")
  tab.resize(360, 740)
  for choice in Pane.all {
    tab.click(role(:tab, choice.title))
    expect not tab.overflows_horizontally(css("html"))
  }
}

test "random clicks and keys never break the page" {
  set_time_limit(120s)
  open_tab("/").run_random_steps(80)
}
