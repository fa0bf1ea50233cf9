import test_tabs { css, role }
import ../reading { done_titles, now_titles, place_of, stored_drill }
import ../steps { open_duties, save_level, set_need, start_watch }

with test_tabs

test "a new duty needs a title, and is overdue at once if its time has passed" {
  tab = open_duties()
  tab.click("Add a duty")
  tab.click("Save duty")
  expect tab.is_visible("Fill in every field.")
  tab.type("Title", "Fill sandbags")
  tab.type("Hours before", "34")
  tab.type("Counts down to", "Last daylight")
  tab.click("Save duty")
  expect tab.is_visible("34 h before last daylight")
  tab.click(role(:tab, "Checklist"))
  expect now_titles(tab) == ["Brief emergency managers", "Fill sandbags", "Public bulletin 3"]
  expect tab.is_visible("Overdue by 1 h 40 min")
}

test "a tighter tolerance reopens a briefing" {
  tab = open_duties()
  tab.click("Change Brief the harbor master")
  tab.type("Height tolerance, in meters", "0.54")
  tab.click("Save duty")
  expect tab.is_visible("Reopens beyond 0.54 m or 12 h")
  tab.click(role(:tab, "Checklist"))
  expect now_titles(tab).has("Brief the harbor master")
}

test "a bulletin that's moved to another series is no longer superseded" {
  tab = open_duties()
  tab.click("Change Public bulletin 2")
  tab.type("Series", "Marine")
  tab.click("Save duty")
  tab.click(role(:tab, "Checklist"))
  expect now_titles(tab) == ["Brief emergency managers", "Public bulletin 2", "Public bulletin 3"]
}

test "a removed duty stays in the log, and isn't copied to the next watch" {
  tab = open_duties()
  tab.click("Change Call in the storm roster")
  tab.click("Remove")
  tab.click("Remove it")
  tab.click(role(:tab, "Checklist"))
  expect done_titles(tab) == ["Public bulletin 1", "Brief the harbor master"]
  tab.click(role(:tab, "Log"))
  expect tab.is_visible("Call in the storm roster")
  start_watch(tab, "Ines")
  expect tab.is_visible("Nothing has been ticked off.")
  tab.click(role(:tab, "Duties"))
  expect tab.count(css(".duties tbody button")) == 19
}

test "saving a duty untouched changes nothing" {
  tab = open_duties()
  before = tab.texts(css("tbody td"))
  tab.click("Change Brief barrier and pump crews")
  tab.click("Save duty")
  expect tab.texts(css("tbody td")) == before
}

test "a yes to removing a duty doesn't reach the drill, if its own watch has been deleted since" {
  tab = open_duties()
  start_watch(tab, "Ines")
  tab.click("Change Call in the storm roster")
  tab.click("Remove")
  tab.store(:unsent, "watches", none)
  tab.click("Remove it")
  expect tab.texts(css("h1")) == ["Exercise Marlow · Advisory 12"]
  expect tab.count(css(".duties tbody button")) == 20
}

test "a bulletin keeps its series when it's saved again, and stray spaces don't make a new one" {
  tab = open_duties()
  for (number, series) in [(2, "Marine"), (3, " Marine ")] {
    tab.click("Change Public bulletin {number}")
    tab.type("Series", series)
    tab.click("Save duty")
  }

  tab.click("Change Public bulletin 2")
  tab.click("Save duty")
  tab.click(role(:tab, "Checklist"))
  expect tab.texts(css(".folded s")) == ["Public bulletin 2"]
}

test "a form that was left open doesn't quietly put back a tolerance that another tab tightened" {
  (slow, quick) = (open_duties(), open_duties())
  for tab in [slow, quick] { tab.click("Change Brief the harbor master") }
  quick.type("Height tolerance, in meters", "0.10")
  quick.click("Save duty")
  slow.type("Title", "Brief the port")
  slow.click("Save duty")
  expect quick.is_visible("Reopens beyond 0.10 m or 12 h")
  expect slow.has_text(css("form .alert"), "Another tab has changed this duty")

  slow.click("Save duty")
  expect quick.is_visible("Brief the port") and slow.count(css("dialog form")) == 0
}

test "a duty keeps its need when it's saved again, and when the level is changed" {
  tab = open_duties()
  set_need(tab, "Recall field crews", "Minor, 2.50 m")
  save_level(tab, "Change Minor", "Quay", "5")
  for button in ["Change Recall field crews", "Save duty"] { tab.click(button) }
  expect tab.texts(css(".duties tr", showing: "Quay"))
    == ["Recall field crews 4 h before the wind Task Stays done Quay"]
}

test "a duty can't come to need a level that another tab has removed" {
  (tab, other) = (open_duties(), open_duties())
  tab.click(each("Add a duty", "Change Recall field crews"))
  tab.type("Title", "Fill sandbags")
  tab.type("Needs", "Minor, 2.50 m")
  for button in ["Change Minor", "Remove", "Remove it"] { other.click(button) }
  save_level(other, "Add a level", "Quay", "9")
  tab.click("Save duty")
  expect tab.has_text(css("form .alert"), "Another tab has removed that level.")
  expect not other.is_visible("Fill sandbags")
  tab.click("Save duty")
  expect other.texts(css(".duties tr", showing: "Fill sandbags"))[0].ends_with("Stays done")
}

test "a lead may be from 0 to 168 hours" {
  tab = open_duties()
  for (title, hours) in [("Earliest", "168"), ("Latest", "0"), ("Too early", "169")] {
    tab.click("Add a duty")
    tab.type("Title", title)
    tab.type("Hours before", hours)
    tab.click("Save duty")
  }

  expect tab.value("Title") == "Too early" and stored_drill(tab).watch.duties.size == 22
  for button in ["Cancel", "Discard"] { tab.click(button) }
  tab.click(role(:tab, "Checklist"))
  expect place_of(tab, "Earliest") == "Now: Overdue by 127 h"
  expect place_of(tab, "Latest") == "Next: in 41 h"
  expect tab.has_text(css(".about", showing: "Latest"), "Due Wed 04:00 · 0 h before the wind")
}

test "Needs offers the levels lowest first" {
  tab = open_duties()
  save_level(tab, "Add a level", "Quay", "1.00")
  save_level(tab, "Change Minor", "Minor", "10.00")
  tab.click("Change Recall field crews")
  expect tab.texts(css("select[aria-label=Needs] option"))
    == ["No level", "Quay, 1.00 m", "Moderate, 3.50 m", "Major, 4.30 m", "Minor, 10.00 m"]
}

test "each watch's duties start in order of lead, however the last one's were sorted" {
  tab = open_duties()
  tab.click(css(".duties th button", showing: "Duty"))
  expect tab.texts(css(".duties tbody td"))[0] == "Advise evacuation"
  start_watch(tab, "Ines")
  expect tab.texts(css(".duties tbody td"))[0] == "Call in the storm roster"
}
