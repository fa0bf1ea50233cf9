import test_tabs { css }
import ../steps { open_duties, open_new_forecast }

with test_tabs

test "a tide table that's being typed isn't lost to a reload without a question" {
  tab = open_new_forecast()
  tab.type("Tide table", "2026-09-16 09:00 2.00 H")
  tab.reload()
  expect tab.browser_messages() == ["Leave site?"]
}

test "Escape, Cancel and a reload ask first just when a forecast, duty or level has been edited" {
  set_time_limit(120s)
  (button, field) = each(
    ("New forecast", "Name"),
    ("Add a duty", "Title"),
    ("Change Brief the harbor master", "Timing tolerance, in hours"),
    ("Add a level", "Name"),
    ("Change Minor", "Height, in meters"),
  )
  is_edited = each(false, true)
  tab = open_duties()
  tab.click(button)
  if is_edited { tab.type(field, "7") }
  way_out = each("escape", "Cancel", "reload")
  if way_out == "reload" {
    tab.reload()
    expect tab.browser_messages().has("Leave site?") == is_edited
    return
  }

  if way_out == "escape" { tab.press(way_out) } else { tab.click(way_out) }
  if is_edited {
    tab.click("Keep editing")
    expect tab.value(field) == "7"
    tab.click("Cancel")
    tab.click("Discard")
  }

  expect tab.count(css("dialog form")) == 0
  tab.reload()
  expect tab.browser_messages() == []
}
