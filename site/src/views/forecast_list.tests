import test_tabs { css, open_tab, role }
import ../steps { open_on_falling_tide }

test "the forecasts are listed newest first" with test_tabs {
  tab = open_tab("/")
  tab.click(role(:tab, "Forecasts"))
  expect tab.texts(css("tbody td")).chunks(7).map(cells => cells.join(" | ")) == [
    "Advisory 12 | Mon 14 Sep, 11:00 | Tue 19:20 | Wed 04:00 | Wed 11:00 | 1.80 m | 3.42 m",
    "Advisory 11 | Mon 14 Sep, 05:00 | Tue 19:20 | Wed 12:00 | Wed 20:00 | 1.40 m | 2.87 m",
  ]
}

test "a typed forecast is stamped with the time that it was saved" with test_tabs {
  tab = open_tab("/")
  tab.click("+1 hour")
  tab.click("New forecast")
  tab.click("Save forecast")
  tab.click(role(:tab, "Forecasts"))
  expect tab.texts(css("tbody td"))[..2] == ["Advisory 13", "Mon 14 Sep, 12:00"]
}

test "on a falling tide, the highest water is listed at the high tide" with test_tabs {
  tab = open_on_falling_tide()
  tab.click(role(:tab, "Forecasts"))
  expect tab.texts(css("tbody td"))[..7].join(" | ")
    == "Advisory 14 | Mon 14 Sep, 23:00 | Mon 19:20 | Tue 17:00 | Tue 22:51 | 2.70 m | 4.32 m"
}
