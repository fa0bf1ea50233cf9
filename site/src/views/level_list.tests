import test_tabs { css, open_tab, role }
import ../reading { listed_levels }
import ../steps { open_duties, pass_on_drill, restart_drill, save_level, set_need, start_watch }

with test_tabs

const drill_levels: List<Text> = ["Minor 2.50 m", "Moderate 3.50 m", "Major 4.30 m"]

test "levels are listed lowest first, and there are at most five, even from two tabs" {
  (tab, late) = (open_duties(), open_duties())
  late.click("Add a level")
  save_level(tab, "Add a level", "é".repeat(30), "30")
  save_level(tab, "Add a level", " Quay\u{a0}", "0")
  expect tab.is_disabled("Add a level")
  save_level(late, "Name", "Sixth", "6")
  expect late.texts(css("form .alert")) == ["A watch can't have more than five levels."]
  save_level(tab, "Change Minor", "Minor", "10")
  tab.reload()
  tab.click(role(:tab, "Duties"))
  expect listed_levels(tab) == [
    "Quay 0.00 m",
    "Moderate 3.50 m",
    "Major 4.30 m",
    "Minor 10.00 m",
    "{"é".repeat(30)} 30.00 m",
  ]
}

test "a repeated height or name is refused, and so is a blank or a long name" {
  set_time_limit(120s)
  incomplete = "Enter a name of 1 to 30 characters, and a height."
  (name, height, expected) = each(
    ("Quay", "3.50", "Another level has that height."),
    (" Minor ", "1", "Another level has that name."),
    (" ", "1", incomplete),
    ("Thirty-one characters, no fewer", "1", incomplete),
    ("Quay", "", incomplete),
  )
  tab = open_duties()
  save_level(tab, each("Add a level", "Change Major"), name, height)
  expect tab.texts(css("form .alert")) == [expected]
  for button in ["Cancel", "Discard"] { tab.click(button) }
  expect listed_levels(tab) == drill_levels
}

test "a height that's out of range, or finer than a centimeter, isn't saved" {
  tab = open_duties()
  save_level(tab, "Change Major", "Quay", each("-0.01", "30.01", "3.499", "high"))
  expect tab.count(css("dialog form")) == 1 and tab.stored(:local, "drill") is none
}

test "a level is removed only after a yes" {
  tab = open_duties()
  for button in ["Change Minor", "Remove"] { tab.click(button) }
  tab.press("escape")
  expect tab.stored(:local, "drill") is none
  for button in ["Remove", "Remove it"] { tab.click(button) }
  expect listed_levels(tab) == drill_levels[1..] and tab.count(css("dialog")) == 0

  // The level comes back with the drill, and its form doesn't.
  restart_drill(tab)
  expect listed_levels(tab) == drill_levels and tab.count(css("dialog")) == 0
}

test "a yes to removing a level doesn't reach the drill, if its own watch has been deleted since" {
  tab = open_duties()
  start_watch(tab, "Ines")
  for button in ["Change Minor", "Remove"] { tab.click(button) }
  tab.store(:unsent, "watches", none)
  tab.click("Remove it")
  expect tab.count(css(".drill-bar")) == 1 and listed_levels(tab) == drill_levels
}

test "a level's form warns before it replaces another tab's change, heard of or not" {
  (slow, quick) = (open_duties(), open_tab("/", browser: "other"))
  quick.click(role(:tab, "Duties"))
  save_level(quick, "Change Minor", "Minor", "2.00")
  slow.click("Change Minor")
  slow.type("Name", "Quay")
  pass_on_drill(quick, slow, is_heard: each(true, false))
  slow.click("Save level")
  expect slow.has_text(css("form .alert"), "Another tab has changed this level")
  expect slow.stored(:local, "drill") == quick.stored(:local, "drill")
  slow.click("Save level")
  expect listed_levels(slow)[0] == "Quay 2.50 m"
}

test "a new watch's form lists the levels that it copies" {
  tab = open_duties()
  save_level(tab, "Add a level", "Quay", "1")
  tab.click("Start a real watch")
  expect tab.texts(css(".copied-levels li"))
    == ["Quay, 1.00 m", "Minor, 2.50 m", "Moderate, 3.50 m", "Major, 4.30 m"]
  tab.click("Cancel")
  start_watch(tab, "Ines")
  expect tab.texts(css("h1")) == ["Ines"] and listed_levels(tab) == ["Quay 1.00 m"] + drill_levels
}

test "a level that duties need isn't removed, even if they come to need it during the question" {
  (tab, other) = (open_duties(), open_duties())
  for button in ["Change Minor", "Remove"] { tab.click(button) }
  set_need(other, "Recall field crews", "Minor, 2.50 m")
  tab.click("Remove it")
  expect tab.texts(css("form .alert"))
    == ["This level can't be removed while duties need it: Recall field crews."]
  set_need(other, "Public bulletin 1", "Minor, 2.50 m")
  tab.click("Remove")
  expect tab.has_text(css("form .alert"), ": Recall field crews, Public bulletin 1.")
  expect not tab.is_visible("Remove it") and listed_levels(other) == drill_levels

  for title in ["Recall field crews", "Public bulletin 1"] { set_need(other, title, "No level") }
  for button in ["Remove", "Remove it"] { tab.click(button) }
  expect listed_levels(other) == drill_levels[1..]
}

test "the longest names fit a phone's checklist" {
  tab = open_duties()
  save_level(tab, "Change Major", "W".repeat(30), "4.30")
  save_level(tab, "Change Moderate", "M".repeat(30), "3.40")
  tab.click(role(:tab, "Checklist"))
  tab.resize(320, 740)
  expect not tab.overflows_horizontally(css("html"))
}
