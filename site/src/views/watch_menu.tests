import json
import test_tabs { BrowserTab, css, open_tab, role }
import ../drill { Drill }
import ../forecast { Forecast }
import ../reading { log_entries, place_of, stored_drill, stored_watches }
import ../samples { at, chore, storm }
import ../steps {
  choose_from_menu, copy_note, download_watch, enter_surge, load_watch, open_on_falling_tide,
  plant_watch, start_watch,
}
import ../watch { Watch }

with test_tabs

fn downloaded_drill() -> List<u8> { download_watch(open_tab("/", browser: "day shift")) }

test "the handover note says what's open, what's folded and what's done" {
  tab = open_tab("/")
  note = copy_note(tab)
  expect note.lines()[..16] == [
    "Exercise Marlow, Advisory 12",
    "As of Mon 14 Sep, 11:00 (America/New_York)",
    "",
    "Last daylight: Tue 15 Sep, 19:20 at the earliest",
    "Wind arrives: Wed 16 Sep, 04:00 at the earliest",
    "Highest water: Wed 16 Sep, 11:00 at the earliest",
    "Water may reach 3.42 m",
    "Minor · 0.08 m below Moderate",
    "",
    "NOW (2)",
    "- Brief emergency managers: REOPENED, last done Mon 08:30 under Advisory 11; OVERDUE, was due Mon 01:00",
    "- Public bulletin 3: OVERDUE, was due Mon 10:00",
    "  supersedes Public bulletin 2",
    "",
    "NEXT (12)",
    "- Run the surge model ensemble: due Mon 13:00",
  ]
  expect note.ends_with("- Brief the harbor master: done Mon 10:15 under Advisory 11\n")
}

test "on a falling tide, the note gives the high tide, and names each superseded bulletin" {
  tab = open_on_falling_tide()
  lines = copy_note(tab).lines()
  expect lines[5] == "Highest water: Tue 15 Sep, 22:51 at the earliest"
  expect lines.filter(line => line.contains("supersedes")).map(line => copy line)
    == [2, 3, 4, 5].map(number => "  supersedes Public bulletin {number}")
}

test "a downloaded watch opens in another browser with its record" {
  tab = open_tab("/")
  load_watch(tab, downloaded_drill())
  expect tab.count(css(".drill-bar")) == 0
  expect tab.texts(css(".section-done .detail"))[0] == "Done Mon 05:10 under Advisory 11"
  expect tab.texts(css(".duty.reopened h3")) == ["Brief emergency managers"]
}

test "a file carries the whole watch, and loading it again leaves newer work alone" {
  day_shift = open_tab("/", browser: "day shift")
  day_shift.click("Undo: Public bulletin 1")
  file = download_watch(day_shift)
  handed_over = stored_drill(day_shift).watch

  tab = open_tab("/")
  load_watch(tab, file)
  tab.click("Mark done: Recall field crews")
  choose_from_menu(tab, "The drill")
  load_watch(tab, file)
  saved = stored_watches(tab)
  expect saved.size == 2 and saved[1] == handed_over
  expect saved[0].completions.last()?.title == "Recall field crews"
}

test "a damaged file is refused" {
  (good, bad) = each(("America/New_York", "Atlantis"), (`"low"`, `"high"`), ("storm", "strom"))
  tab = open_tab("/")
  load_watch(tab, downloaded_drill().replace(good, bad))
  expect tab.is_visible("That file isn't a watch that was downloaded from this page.")
}

test "a file is refused just when its levels break the rules" {
  set_time_limit(120s)
  extra = `"levels":{"a":{"name":"A","height":0.00},"b":{"name":"B","height":30.00},`
  (good, edited, is_sound) = each(
    (`"Minor"`, `"Major"`, false),
    (`"Minor"`, `" Minor"`, false),
    (`"Minor"`, `""`, false),
    (`"needs":"major"`, `"needs":"gone"`, false),
    (`"Minor"`, `"Überflutung der Uferstraße Süd"`, true),
    (`"Minor"`, `"Überflutung der Uferstraße Nord"`, false),
    (`"height":2.50`, `"height":3.5`, false),
    (`"height":2.50`, `"height":-0.01`, false),
    (`"height":2.50`, `"height":30.01`, false),
    (`"height":2.50}`, `"height":2.50},"sixth":{"name":"C","height":9.00}`, false),
  )
  tab = open_tab("/")
  load_watch(tab, downloaded_drill().replace(`"levels":{`, extra).replace(good, edited))
  expect tab.is_visible("That file isn't a watch that was downloaded from this page.") != is_sound
}

test "the note and a file carry what's in force, and a new watch takes just levels and duties" {
  tab = open_tab("/")
  for surge in ["1.87", "1.88", "1.80"] { enter_surge(tab, surge) }
  load_watch(tab, download_watch(tab))
  expect tab.count(css(".drill-bar")) == 0 and tab.is_visible("Moderate still in force")
  expect copy_note(tab).lines()[6..10]
    == ["Water may reach 3.42 m", "Minor · 0.08 m below Moderate", "Moderate still in force", ""]

  for button in ["Stand down", "Yes, stand down"] { tab.click(button) }
  file = download_watch(tab)
  choose_from_menu(tab, "The drill")
  load_watch(tab, file)
  expect place_of(tab, "Close the coast road").starts_with("Standby")
  expect log_entries(tab)[0] == "Stood down | Mon 1 Mar, 04:00 | Advisory 15"

  start_watch(tab, "Ines")
  started = stored_watches(tab)[2]
  expect started.levels == Drill().watch.levels and started.duties.size == 20
  expect started.duties.values().filter_map(it => started.level_for(it)?.name)
    == ["Moderate", "Major"]
  tab.click(role(:tab, "Log"))
  expect tab.is_visible("Nothing has been ticked off.")
}

fn offered(tab: BrowserTab) -> List<Text> { tab.texts(css("[role=menuitemradio]")) }

test "two copies of a watch are told apart by their last entries, in the menu and before a deletion" {
  tab = open_tab("/")
  file = downloaded_drill()
  load_watch(tab, file)
  tab.click("Mark done: Recall field crews")
  choose_from_menu(tab, "The drill")
  load_watch(tab, file)
  tab.click("Watches")
  expect offered(tab) == [
    "Exercise Marlow Advisory 12 · last entry Mon 1 Mar, 04:00",
    "Exercise Marlow Advisory 12 · last entry Mon 14 Sep, 11:00",
    "The drill",
  ]
  tab.click("Delete this watch…")
  expect tab.has_text(css("dialog"), "last entry Mon 14 Sep, 11:00")
}

test "a new watch has no entries" {
  tab = open_tab("/")
  start_watch(tab, "Ines")
  tab.click("Watches")
  expect offered(tab) == ["Ines no entries", "The drill"]
  tab.click("Delete this watch…")
  expect tab.has_text(css("dialog"), "no entries")
}

// The tab stays on the drill, whose zone is New York's.
fn menu_line_for(watch: Watch) -> Text {
  tab = open_tab("/")
  plant_watch(tab, watch)
  tab.click("Watches")
  offered(tab)[0]
}

test "whichever entry has the latest time is the last, wherever it is in the record" {
  // Devices' clocks differ, so the record needn't be in order of time.
  var hours = [1, 2, 3, 4, 5, 0]
  hours[each(0..6)] = 6
  var watch = Watch("Ines", "Asia/Tokyo", [chore(1), chore(2)])
  for i in 0..2 {
    watch.add_forecast(Forecast { ..storm(), entered_at: at(hours[i]) })
  }

  watch.complete(1, 0, at(hours[2]))
  watch.complete(2, 1, at(hours[3]))
  watch.withdraw(copy watch.completions[0], at(hours[4]))
  watch.stand_down(1, at(hours[5]))
  watch.remove_duty(2)
  expect menu_line_for(watch) == "Ines Wind at 60 · last entry Wed 27 Sep, 15:00"
}

test "an entry at either end of the calendar doesn't break the menu" {
  (entered_at, zone, shown) = each(
    (0, "America/New_York", "Wed 31 Dec, 19:00"),
    (4_223_371_679, "Asia/Tokyo", "Fri 31 Dec, 23:59"),  // There is no year 10000.
  )
  var watch = Watch("Ines", zone, [])
  watch.add_forecast(Forecast { ..storm(), entered_at })
  expect menu_line_for(watch) == "Ines Wind at 60 · last entry {shown}"
}

test "a file that has no id left for a new duty is refused, and adds no watch" {
  tab = open_tab("/")
  load_watch(tab, downloaded_drill().replace(`"next_id":21`, `"next_id":9223372036854775807`))
  expect tab.is_visible("That file isn't a watch that was downloaded from this page.")
  expect tab.stored(:unsent, "watches") is none
}

test "a saved watch that's at or near its last id opens, and each new duty is added or refused" {
  spare = each(0..=2)
  text = json.encode(Drill().watch).replace(`"next_id":21`, "\"next_id\":{Int.max_value() - spare}")
  open_tab("/").store(:unsent, "watches", "\{\"real\":{text}}")
  tab = open_tab("/")
  tab.click(role(:tab, "Duties"))
  for number in 0..=spare {
    tab.click("Add a duty")
    tab.type("Title", "Extra {number}")
    tab.click("Save duty")
  }

  expect tab.texts(css("form .alert"))
    == ["This watch can't take any more duties. Start another from it."]
  saved = json.decode<Map<Text, Watch>>(tab.stored(:unsent, "watches") else "")
  expect saved["real"].duties.size == 20 + spare
}
