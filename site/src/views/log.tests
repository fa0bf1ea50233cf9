import test_tabs { css, in_row, open_tab, role }
import ../drill { Drill }
import ../duty { Duty }
import ../reading { log_entries }
import ../steps { choose_from_menu, open_on_falling_tide, plant_drill, plant_watch }

with test_tabs

test "a briefing that's given twice is logged twice, each with its own numbers" {
  tab = open_tab("/")
  tab.click("Briefed again: Brief emergency managers")
  tab.click("Next advisory")
  tab.click("Undo: Public bulletin 1")
  tab.click(role(:tab, "Log"))
  expect tab.texts(css("tbody td")).chunks(6).map(cells => cells.join(" | ")) == [
    "Brief emergency managers | Mon 14 Sep, 11:00 | Advisory 12 | Wed 04:00 | Wed 11:00 | 3.42 m",
    "Brief the harbor master | Mon 14 Sep, 10:15 | Advisory 11 | Wed 12:00 | Wed 20:00 | 2.87 m",
    "Brief emergency managers | Mon 14 Sep, 08:30 | Advisory 11 | Wed 12:00 | Wed 20:00 | 2.87 m",
    "Public bulletin 1 Withdrawn Mon 17:00 | Mon 14 Sep, 05:45 | Advisory 11 | Wed 12:00 | Wed 20:00 | 2.87 m",
    "Call in the storm roster | Mon 14 Sep, 05:10 | Advisory 11 | Wed 12:00 | Wed 20:00 | 2.87 m",
  ]
}

test "a completed duty opens the whole forecast that it was done under" {
  tab = open_tab("/")
  tab.click("Next advisory")
  tab.click(in_row("Call in the storm roster", "Advisory 11"))
  expect tab.texts(css(".facts dd")) == [
    "Mon 14 Sep, 05:00",
    "Wed 16 Sep, 12:00 to Thu 17 Sep, 00:00",
    "Wed 16 Sep, 20:00 to Thu 17 Sep, 04:00",
    "1.40 m above the tide",
    "06:50 to 19:20",
    "2.87 m, from Wed 16 Sep, 20:00",
  ]
  expect tab.texts(css("dialog tbody td"))[..3] == ["Sun 13 Sep, 02:28", "low", "0.28"]
}

test "a forecast's tide table isn't cut off" {
  tab = open_tab("/")
  tab.click(in_row("Call in the storm roster", "Advisory 11"))
  expect tab.bounding_box(css("dialog table")).width < tab.bounding_box(css("dialog")).width - 24.0
}

test "on a falling tide, an entry and its forecast give the high tide as the highest water" {
  tab = open_on_falling_tide()
  tab.click("Mark done: Shutter the station")
  tab.click(role(:tab, "Log"))
  expect tab.texts(css("tbody td"))[..6].join(" | ")
    == "Shutter the station | Mon 14 Sep, 23:00 | Advisory 14 | Tue 17:00 | Tue 22:51 | 4.32 m"
  tab.click("Advisory 14")
  facts = tab.texts(css(".facts dd"))
  expect facts[2] == "Wed 16 Sep, 00:00 to Wed 16 Sep, 06:00"
  expect facts[5] == "4.32 m, from Tue 15 Sep, 22:51"
}

test "an entry keeps its title and its tides, though the duty is renamed and the table replaced" {
  tab = open_tab("/")
  tab.click("New forecast")
  tab.type("Tide table", "2026-09-16 09:00 2.00 H\n2026-09-16 21:00 0.10 L")
  tab.click("Save forecast")
  tab.click(role(:tab, "Duties"))
  tab.click("Change Brief the harbor master")
  tab.type("Title", "Brief the port")
  tab.click("Save duty")

  tab.click(role(:tab, "Log"))
  expect tab.texts(css("tbody td"))[..6].join(" | ")
    == "Brief the harbor master | Mon 14 Sep, 10:15 | Advisory 11 | Wed 12:00 | Wed 20:00 | 2.87 m"
  tab.click(in_row("Brief the harbor master", "Advisory 11"))
  expect tab.texts(css("dialog tbody td"))[..6]
    == ["Sun 13 Sep, 02:28", "low", "0.28", "Sun 13 Sep, 08:41", "high", "1.41"]
}

test "an open forecast closes if the drill takes its watch's place" {
  tab = open_tab("/")
  plant_watch(tab, Drill().watch)
  choose_from_menu(tab, "Exercise Marlow Advisory 12 · last entry Mon 14 Sep, 11:00")
  tab.click(in_row("Call in the storm roster", "Advisory 11"))
  expect tab.count(css(".facts")) == 1
  tab.store(:unsent, "watches", none)
  expect tab.count(css(".drill-bar")) == 1 and tab.count(css(".facts")) == 0
}

test "an entry that was made after the fact gives both times, even once it's withdrawn" {
  var drill = Drill()
  drill.advance_to(drill.now + 180)
  drill.watch.complete(5, 1, drill.now, earlier_at: drill.now - 80)
  tab = open_tab("/")
  plant_drill(tab, drill)
  title = "Run the surge model ensemble"
  expect tab.texts(css(".about", showing: title)) == ["{title} Done Mon 12:40 under Advisory 12"]
  expect log_entries(tab)[0] == "{title} Logged Mon 14:00 | Mon 14 Sep, 12:40 | Advisory 12"
  for button in ["+1 hour", "Undo: {title}"] { tab.click(button) }
  expect log_entries(tab)[0]
    == "{title} Logged Mon 14:00 Withdrawn Mon 15:00 | Mon 14 Sep, 12:40 | Advisory 12"
}

test "however long its title, an entry's Logged and Withdrawn aren't cut off" {
  var drill = Drill()
  seen = copy drill.watch.duties[5]
  drill.watch.change_duty(5, seen, Duty {
    ..seen,
    title: "Run the whole surge ensemble ".repeat(3),
  })

  drill.watch.complete(5, 1, drill.now, earlier_at: drill.now - 1)
  drill.watch.withdraw(copy drill.watch.completions[4], copy drill.now)
  tab = open_tab("/")
  plant_drill(tab, drill)
  tab.resize(each(360, 800, 1280), 800)
  tab.click(role(:tab, "Log"))
  cell = tab.bounding_box(css("td", showing: "Logged"))
  for words in ["Logged Mon 11:00", "Withdrawn Mon 11:00"] {
    badge = tab.bounding_box(css(".badge", text: words))
    expect badge.x + badge.width <= cell.x + cell.width
    expect badge.y + badge.height <= cell.y + cell.height
  }
}
