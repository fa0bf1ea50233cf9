import test_tabs { css, open_tab, role }
import ../reading { log_entries, place_of, standby_titles }
import ../steps { copy_note, enter_surge, open_duties, set_need, surge_field }

with test_tabs

const road = "Close the coast road"
const evacuation = "Advise evacuation"

test "duties wait on standby until the water reaches their levels, and get no extra time" {
  tab = open_tab("/")
  expect tab.texts(css(".section-standby .about")) == [
    "{road} Due Mon 19:00 · 40 h before highest water · moved 9 h earlier Needs Moderate, 3.50 m",
    "{evacuation} Due Mon 21:00 · 31 h before the wind · moved 8 h earlier Needs Major, 4.30 m",
  ]
  tab.click("Next advisory")
  expect tab.texts(css(".flooding")) == ["Moderate · 0.38 m below Major"]
  expect place_of(tab, road) == "Now: Overdue by 2 h"
  expect place_of(tab, evacuation) == "Standby: Overdue by 2 h if needed"
  expect tab.title() == "7 due now · Exercise Marlow"
  tab.click("Next advisory")
  expect tab.texts(css(".flooding")) == ["Major"]
  expect place_of(tab, evacuation) == "Now: Overdue by 13 h"
  expect tab.count(css(".section-standby")) == 0
}

test "a duty on standby is overdue if needed from the minute of its deadline" {
  tab = open_tab("/")
  tab.click("New forecast")
  tab.type("Earliest wind", "2026-09-15T18:00")
  tab.click("Save forecast")
  expect place_of(tab, evacuation) == "Standby: Overdue as of now if needed"
}

test "a level stays in force when the water drops" {
  tab = open_tab("/")
  for (surge, place) in [("1.87", "Standby"), ("1.88", "Next: in 8 h"), ("0", "Next: in 8 h")] {
    enter_surge(tab, surge)
    expect place_of(tab, road) == place
  }
}

test "a tick takes a duty from Standby to Done, and Undo puts it back" {
  tab = open_tab("/")
  tab.click("Mark done: {evacuation}")
  expect place_of(tab, evacuation) == "Done"
  expect log_entries(tab)[0] == "{evacuation} | Mon 14 Sep, 11:00 | Advisory 12"
  tab.click("Undo: {evacuation}")
  expect place_of(tab, evacuation) == "Standby"
}

test "a bulletin on standby neither supersedes nor is superseded" {
  tab = open_duties()
  set_need(tab, "Public bulletin 3", "Major, 4.30 m")
  tab.click(role(:tab, "Checklist"))
  expect place_of(tab, "Public bulletin 3") == "Standby: Overdue by 1 h if needed"
  expect place_of(tab, "Public bulletin 2") == "Now: Overdue by 7 h"
  tab.click("Next advisory")
  expect tab.texts(css(".about:has(.folded) h3")) == ["Public bulletin 5"]
  expect tab.texts(css(".folded s")) == ["Public bulletin 2", "Public bulletin 4"]
  expect standby_titles(tab) == ["Public bulletin 3", evacuation]
  tab.click("Next advisory")
  expect tab.texts(css(".about:has(.folded) h3")) == ["Public bulletin 6"]
  expect tab.texts(css(".folded s")) == [2, 3, 4, 5].map(number => "Public bulletin {number}")
}

test "a forecast's preview counts what its water would take off standby" {
  tab = open_tab("/")
  for button in ["Next advisory", "New forecast"] { tab.click(button) }
  tab.type(surge_field, "2.67")
  expect tab.has_text(css(".preview"), "leaves 5 overdue")
  tab.type(surge_field, "2.68")
  expect tab.has_text(css(".preview"), "leaves 6 overdue")
}

test "the handover note has the Standby section, unless that's empty" {
  tab = open_tab("/")
  for section in [
    "STANDBY (2)\n- {road}: Needs Moderate, 3.50 m; due Mon 19:00\n- {evacuation}: Needs Major, 4.30 m; due Mon 21:00",
    "STANDBY (1)\n- {evacuation}: Needs Major, 4.30 m; OVERDUE if needed, was due Mon 15:00",
    "",
  ] {
    note = copy_note(tab)
    tab.click("Next advisory")
    expect note.split_text("\n\n").list().filter(it => it.starts_with("STANDBY")).join("")
      == section
  }
}
