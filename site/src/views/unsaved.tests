import test_tabs { open_tab }

with test_tabs

test "a tide table that's being typed isn't lost to a reload without a question" {
  tab = open_tab("/")
  tab.click("New forecast")
  tab.type("Tide table", "2026-09-16 09:00 2.00 H")
  tab.reload()
  expect tab.browser_messages() == ["Leave site?"]
}
