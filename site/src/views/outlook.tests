import test_tabs { css, open_tab }
import ../drill { Drill }
import ../steps { enter_surge, open_on_falling_tide, plant_drill }

test "the countdowns run to the early end of each range, and say how it moved" with test_tabs {
  tab = open_tab("/")
  expect tab.texts(css(".outlook .figure")) == ["in 32 h 20 min", "in 41 h", "in 48 h", "3.42 m"]
  expect tab.texts(css(".outlook .note")) == [
    "Sunset Tue 19:20",
    "Wed 04:00 to Wed 14:00",
    "Wed 11:00 at the earliest",
    "1.62 tide + 1.80 surge",
  ]
  expect tab.texts(css(".outlook .worse")) == ["8 h earlier", "9 h earlier", "0.55 m higher"]

  // The last two advisories both peak on the ebb after Tuesday's 22:51 high, so that time stays
  // put.
  for _ in 0..3 { tab.click("Next advisory") }
  expect tab.texts(css(".outlook .figure"))
    == ["in 14 h 20 min", "in 15 h", "in 17 h 51 min", "4.22 m"]
  expect tab.texts(css(".outlook .shift")) == ["24 h later", "3 h later", "0.10 m lower"]
  expect tab.count(css(".outlook .worse")) == 0
}

test "the water isn't said to have passed while it may still come" with test_tabs {
  tab = open_tab("/")
  for _ in 0..3 { tab.click("Next advisory") }
  for _ in 0..20 { tab.click("+1 hour") }
  expect tab.texts(css(".outlook .figure"))[..3] == ["5 h 40 min ago", "5 h ago", "any time now"]
}

test "on a falling tide, the water's note and its shift go by the high tide" with test_tabs {
  tab = open_on_falling_tide()
  expect tab.texts(css(".outlook .note"))[2] == "Tue 22:51 at the earliest"
  expect tab.texts(css(".outlook .shift"))[2] == "8 h 9 min earlier"
}

// Counted from the drill's opening, the last advisory's wind comes in 33 to 37 hours. Its surge
// peaks within 43, on a rising tide that turns at 48 hours and 17 minutes.
test "each danger may come at any time until its own range ends" with test_tabs {
  tab = open_tab("/")
  for (hours, wind, water) in [
    (33, "any time now", "in 2 h 51 min"),
    (37, "4 h ago", "any time now"),
    (48, "15 h ago", "any time now"),
    (49, "16 h ago", "13 h 9 min ago"),
  ] {
    var moved = Drill()
    moved.advance_to(moved.now + hours * 60)
    plant_drill(tab, moved)
    expect tab.texts(css(".outlook .figure"))[1..3].join(", ") == "{wind}, {water}"
  }
}

// The drill's tide adds 1.62 m.
test "the water's level is the highest that it's at or above, beside the next" with test_tabs {
  tab = open_tab("/")
  expect tab.texts(css(".flooding")) == ["Minor · 0.08 m below Moderate"]
  for (surge, line) in [
    ("0.87", "0.01 m below Minor"),
    ("1.87", "Minor · 0.01 m below Moderate"),
    ("1.88", "Moderate · 0.80 m below Major"),
    ("2.68", "Major"),
  ] {
    enter_surge(tab, surge)
    expect tab.texts(css(".flooding")) == [line]
  }
}
