import json
import messages
import test_tabs { css, open_tab, role }
import ../reading { log_entries, stored_watches }
import ../steps {
  choose_from_menu, download_watch, enter_forecast, open_duties, open_new_forecast, start_watch,
  storm_in,
}
import ../units { hour }
import ../watch { Watch }

with test_tabs, Intl = messages.English {}

test "a tide table that's being typed isn't lost to a reload without a question" {
  tab = open_new_forecast()
  tab.type("Tide table", "2026-09-16 09:00 2.00 H")
  tab.reload()
  expect tab.browser_messages() == ["Leave site?"]
}

test "Escape, Cancel and a reload ask first just when a forecast, duty or level has been edited" {
  set_time_limit(120s)
  (button, field) = each(
    ("New forecast", "Name"),
    ("Add a duty", "Title"),
    ("Change Brief the harbor master", "Timing tolerance, in hours"),
    ("Add a level", "Name"),
    ("Change Minor", "Height, in meters"),
  )
  is_edited = each(false, true)
  tab = open_duties()
  tab.click(button)
  if is_edited { tab.type(field, "7") }
  way_out = each("escape", "Cancel", "reload")
  if way_out == "reload" {
    tab.reload()
    expect tab.browser_messages().has("Leave site?") == is_edited
    return
  }

  if way_out == "escape" { tab.press(way_out) } else { tab.click(way_out) }
  if is_edited {
    tab.click("Keep editing")
    expect tab.value(field) == "7"
    tab.click("Cancel")
    tab.click("Discard")
  }

  expect tab.count(css("dialog form")) == 0
  tab.reload()
  expect tab.browser_messages() == []
}

test "once the browser is full, a tick doesn't pass for saved" {
  tab = open_tab("/")
  start_watch(tab, "Ines")
  tab.set_storage_full(true)
  enter_forecast(tab, storm_in(70 * hour))
  tab.click("Dismiss")
  tab.click("Mark done: Recall field crews")
  expect tab.texts(role(:alert)).any(it => it.contains("aren't saved"))
  tab.reload()
  expect tab.browser_messages() == ["Leave site?"]
}

test "the page warns just while a watch differs from what's saved, and a download has it all" {
  set_time_limit(120s)
  tab = open_tab("/")
  start_watch(tab, "Ines")
  enter_forecast(tab, storm_in(70 * hour))
  is_shared = each(false, true)
  changes: List<List<Text>> = [
    ["Mark done: Recall field crews"],
    ["Undo: Recall field crews"],
    ["New forecast", "Save forecast"],
  ]

  for is_full in [true, false] {
    tab.set_storage_full(is_full)
    if is_shared and not is_full { open_tab("/").click("Mark done: Shutter the station") }
    for buttons in changes {
      for button in buttons { tab.click(button) }
      shown = json.decode<Watch>(download_watch(tab))
      is_warned = tab.texts(role(:alert)).any(it => it.contains("aren't saved"))
      expect is_warned == (stored_watches(tab) != [shown])
      expect is_shared or is_warned == is_full
    }
  }
}

test "the question names what would be discarded" {
  set_time_limit(120s)
  (button, field, noun) = each(
    ("New forecast", "Name", "forecast"),
    ("Add a duty", "Title", "duty"),
    ("Add a level", "Name", "level"),
    ("Change Recall field crews", "Title", "change"),
    ("Change Minor", "Name", "change"),
  )
  tab = open_duties()
  tab.click(button)
  tab.type(field, "Edited")
  tab.click("Cancel")
  expect tab.is_visible("Discard this {noun}?")
}

test "the forms for a watch and for an earlier time close with no question, though they're edited" {
  tab = open_tab("/")
  choose_from_menu(tab, "Start or load a watch…")
  tab.type("Storm", "Ines")
  tab.click("Cancel")
  expect tab.count(css("dialog")) == 0

  tab.click("Done earlier: Recall field crews")
  tab.type("Done at", "2026-09-14T10:00")
  tab.press("escape")
  expect tab.count(css("dialog")) == 0 and log_entries(tab).size == 4
}

test "in a full browser, the drill still takes a tick at a time that it couldn't save" {
  tab = open_tab("/")
  tab.click("+1 hour")
  tab.set_storage_full(true)
  for button in ["+1 hour", "Dismiss", "Mark done: Recall field crews"] { tab.click(button) }
  expect log_entries(tab)[0] == "Recall field crews | Mon 14 Sep, 13:00 | Advisory 12"
}
