// A form or a sheet that has closed stays closed until it's asked for.
import test_tabs { BrowserTab, css, open_tab, role }
import ../reading { open_duties }

with test_tabs

fn restart_drill(tab: BrowserTab) {
  for button in ["Restart", "Restart the drill"] { tab.click(button) }
}

test "a removed duty comes back with the drill, and its form doesn't" {
  tab = open_duties()
  for button in ["Change Shutter the station", "Remove", "Remove it"] { tab.click(button) }
  restart_drill(tab)
  expect tab.count(css("dialog")) == 0 and tab.is_visible("Change Shutter the station")
}

test "a sheet that another tab's restart has closed doesn't come back with its advisory" {
  (tab, other) = (open_tab("/"), open_tab("/"))
  tab.click("Next advisory")
  tab.click(role(:tab, "Forecasts"))
  tab.click("Advisory 13")
  expect tab.count(css("dialog")) == 1
  restart_drill(other)
  tab.click("Next advisory")
  expect tab.texts(css("h1")) == ["Exercise Marlow · Advisory 13"] and tab.count(css("dialog")) == 0
}
