import test_tabs { BrowserTab, css, open_tab, role, wait }
import ../reading { log_entries, place_of, stored_drill }
import ../steps { enter_surge, plant_watch, restart_drill, save_level }

with test_tabs

const road = "Close the coast road"
const evacuation = "Advise evacuation"

// The water has been up to Moderate under Advisory 14, and is back at Minor under Advisory 15.
fn open_after_a_drop() -> BrowserTab {
  tab = open_tab("/")
  for surge in ["1.87", "1.88", "1.80"] { enter_surge(tab, surge) }
  tab
}

fn notices(tab: BrowserTab) -> List<Text> { tab.texts(css(".in-force strong")) }

test "standing down asks first, is logged, and holds until a forecast reaches the level again" {
  tab = open_tab("/")
  for _ in 0..3 {
    expect notices(tab) == []
    tab.click("Next advisory")
  }

  expect notices(tab) == ["Major still in force"]
  expect place_of(tab, evacuation) == "Now: Overdue by 16 h"
  saved = tab.stored(:local, "drill")
  tab.click("Stand down")
  expect tab.texts(css("dialog p")) == [
    "This will put on standby: Advise evacuation. Forecasts before Advisory 15 will no longer put a level in force. This can't be undone.",
  ]
  tab.click("Cancel")
  expect tab.stored(:local, "drill") == saved

  for button in ["Stand down", "Yes, stand down"] { tab.click(button) }
  expect place_of(tab, evacuation) == "Standby: Overdue by 16 h if needed"
  expect not tab.is_visible("Stand down")
  expect log_entries(tab)[0] == "Stood down | Tue 15 Sep, 05:00 | Advisory 15"
  enter_surge(tab, "2.68")
  expect tab.texts(css(".outlook .figure")).last() == "4.30 m"
  expect place_of(tab, evacuation) == "Now: Overdue by 16 h"
}

test "a yes records the stand-down as it was pressed, and a newer forecast still counts" {
  (tab, other) = (open_after_a_drop(), open_tab("/"))
  expect notices(tab) == ["Moderate still in force"]
  tab.click("Stand down")
  other.click("Next advisory")
  has_dropped_again = each(false, true)
  if has_dropped_again { enter_surge(other, "1.80") }
  tab.click("Yes, stand down")
  expect log_entries(tab)[0] == "Stood down | Mon 14 Sep, 11:00 | Advisory 15"
  expect place_of(tab, road) == "Now: Overdue by 2 h"
}

test "a late yes doesn't undo a newer stand-down, and two under one forecast count once" {
  (tab, other) = (open_after_a_drop(), open_tab("/"))
  tab.click("Stand down")
  is_newer = each(false, true)
  if is_newer {
    for surge in ["1.88", "1.80"] { enter_surge(other, surge) }
  }

  for button in ["Stand down", "Yes, stand down"] { other.click(button) }
  tab.click("Yes, stand down")
  expect notices(tab) == [] and place_of(tab, road) == "Standby"
  expect log_entries(tab).count(it => it.starts_with("Stood down")) == if is_newer { 2 } else { 1 }
}

test "a yes records nothing if a restart has put another forecast in the stand-down's place" {
  (tab, other) = (open_after_a_drop(), open_tab("/"))
  tab.click("Stand down")
  restart_drill(other)
  for _ in 0..3 { other.click("Next advisory") }
  tab.click("Yes, stand down")
  expect log_entries(tab).size == 4 and notices(tab) == ["Major still in force"]
}

test "a yes keeps its time and its watch, and doesn't reach a drill that's like a deleted watch" {
  first = open_after_a_drop()
  plant_watch(first, stored_drill(first).watch)
  tab = open_tab("/")
  tab.click("Stand down")
  wait(2m)
  is_deleted = each(false, true)
  if is_deleted { tab.store(:unsent, "watches", "\{}") }
  tab.click("Yes, stand down")
  expect log_entries(tab).has("Stood down | Mon 1 Mar, 04:00 | Advisory 15") != is_deleted
  expect notices(first) == ["Moderate still in force"]
}

test "the question leaves out what's done, and the log keeps the order of one minute's entries" {
  tab = open_after_a_drop()
  for button in ["Mark done: {road}", "Stand down"] { tab.click(button) }
  expect tab.has_text(css("dialog p"), "No duty will go on standby.")
  tab.click("Yes, stand down")
  tab.click("Mark done: {evacuation}")
  expect log_entries(tab)[..3]
    == [evacuation, "Stood down", road].map(it => "{it} | Mon 14 Sep, 11:00 | Advisory 15")
  expect place_of(tab, road) == "Done"
}

test "a new level is put in force by an older forecast, unless that's from before a stand-down" {
  tab = open_after_a_drop()
  tab.click(role(:tab, "Duties"))
  save_level(tab, "Change Moderate", "Moderate", "3.51")
  expect notices(tab) == []
  save_level(tab, "Add a level", "Quay", "3.45")
  expect notices(tab) == ["Quay still in force"]
  for button in ["Stand down", "Yes, stand down"] { tab.click(button) }
  save_level(tab, "Add a level", "Slipway", "3.44")
  expect notices(tab) == []
}
