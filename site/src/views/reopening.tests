import test_tabs { BrowserTab, css, open_tab, role }
import ../reading { log_entries, place_of }
import ../steps { enter_surge, open_duties, save_level, set_need }

with test_tabs

const harbor = "Brief the harbor master"

// These find a duty's row by one of its buttons.
fn changes(tab: BrowserTab, title: Str) -> List<Text> {
  tab.texts(css(".duty:has([aria-label='Undo: {title}']) .drift li"))
}

fn folded_beside(tab: BrowserTab, button: Str) -> List<Text> {
  tab.texts(css(".duty:has([aria-label='{button}']) .folded s"))
}

test "a drop of a level reopens a briefing, though it's within tolerance" {
  tab = open_tab("/")
  for button in ["Next advisory", "Next advisory", "Briefed again: {harbor}", "Next advisory"] {
    tab.click(button)
  }

  expect changes(tab, harbor) == ["Flood level: Major → Moderate"]
  expect place_of(tab, "Call in the storm roster") == "Done"
}

test "a briefing is reopened just while the level differs" {
  tab = open_tab("/")
  enter_surge(tab, "1.87")
  expect place_of(tab, harbor) == "Done"
  enter_surge(tab, "1.88")
  expect changes(tab, harbor) == ["Flood level: Minor → Moderate"]
  enter_surge(tab, "1.80")
  expect place_of(tab, harbor) == "Done" and place_of(tab, "Close the coast road") == "Next: in 8 h"
}

test "a sent bulletin reopens with the level and still supersedes, until a later one is due" {
  (sixth, earlier) = ("Public bulletin 6", [2, 3, 4, 5].map(number => "Public bulletin {number}"))
  tab = open_tab("/")
  for button in ["Next advisory", "Mark done: {sixth}", "Next advisory"] { tab.click(button) }
  expect place_of(tab, sixth) == "Now: Reopened Overdue by 6 h"
  expect changes(tab, sixth) == ["Flood level: Moderate → Major"]
  expect folded_beside(tab, "Sent again: {sixth}") == earlier
  expect place_of(tab, "Public bulletin 1") == "Done"

  tab.click("Sent again: {sixth}")
  expect place_of(tab, sixth) == "Done" and tab.is_visible("Done Mon 23:00 under Advisory 14")
  expect log_entries(tab)[..2]
    == ["{sixth} | Mon 14 Sep, 23:00 | Advisory 14", "{sixth} | Mon 14 Sep, 17:00 | Advisory 13"]

  for button in ["Next advisory", "+1 hour", "+1 hour"] { tab.click(button) }
  expect changes(tab, sixth) == ["Flood level: Major → Moderate"]
  tab.click("+1 hour")
  expect place_of(tab, "Public bulletin 7") == "Now: Overdue as of now"
  expect folded_beside(tab, "Mark done: Public bulletin 7") == earlier
  expect place_of(tab, sixth) == "Done"
}

test "later bulletins that are on standby don't keep a sent one from reopening, until one is sent" {
  tab = open_duties()
  for number in [2, 3] { set_need(tab, "Public bulletin {number}", "Major, 4.30 m") }
  tab.click(role(:tab, "Checklist"))
  enter_surge(tab, "0")
  expect changes(tab, "Public bulletin 1") == ["Flood level: Minor → none"]
  tab.click("Mark done: Public bulletin 3")
  expect place_of(tab, "Public bulletin 1") == "Done"
  expect place_of(tab, "Public bulletin 2") == "Standby: Overdue by 7 h if needed"
}

test "old forecasts are judged by the levels as they now stand" {
  tab = open_duties()
  for button in ["Change Major", "Remove"] { tab.click(button) }
  expect tab.texts(css("form .alert"))
    == ["This level can't be removed while duties need it: Advise evacuation."]
  tab.click("Cancel")
  save_level(tab, "Change Moderate", "Quay", "3.40")
  tab.click(role(:tab, "Checklist"))
  expect place_of(tab, "Close the coast road") == "Next: in 8 h"
  expect changes(tab, harbor) == ["Flood level: Minor → Quay"]

  tab.click(role(:tab, "Duties"))
  for button in ["Change Minor", "Remove", "Remove it"] { tab.click(button) }
  tab.click(role(:tab, "Checklist"))
  expect changes(tab, harbor) == ["Flood level: none → Quay"]
}
