// A form or a sheet that has closed stays closed until it's asked for.
import json
import test_tabs { BrowserTab, css, open_tab, role }
import ../drill { Drill }
import ../steps { choose_from_menu, open_duties, restart_drill, start_watch }
import ../watch { Watch }

with test_tabs

test "a removed duty comes back with the drill, and its form doesn't" {
  tab = open_duties()
  for button in ["Change Shutter the station", "Remove", "Remove it"] { tab.click(button) }
  restart_drill(tab)
  expect tab.count(css("dialog")) == 0 and tab.is_visible("Change Shutter the station")
}

test "a sheet that another tab's restart has closed doesn't come back with its advisory" {
  (tab, other) = (open_tab("/"), open_tab("/"))
  tab.click("Next advisory")
  tab.click(role(:tab, "Forecasts"))
  tab.click("Advisory 13")
  expect tab.count(css("dialog")) == 1
  restart_drill(other)
  tab.click("Next advisory")
  expect tab.texts(css("h1")) == ["Exercise Marlow · Advisory 13"] and tab.count(css("dialog")) == 0
}

// Each button that opens a form or a sheet on a watch. Some are about just one part of that.
table Opener    | pane: Str   | button: Str                        | is_about_part: Bool {
  forecast      | "Checklist" | "New forecast"                     | false
  earlier       | "Checklist" | "Done earlier: Recall field crews" | true
  sheet         | "Forecasts" | "Advisory 12"                      | true
  new_duty      | "Duties"    | "Add a duty"                       | false
  changed_duty  | "Duties"    | "Change Recall field crews"        | true
  new_level     | "Duties"    | "Add a level"                      | false
  changed_level | "Duties"    | "Change Minor"                     | true
}

fn shelf_with(saved: Str) -> Text { "\{\"ines\":{saved}}" }

test "whatever has closed a form or a sheet, it stays closed when that's put back, until asked for" {
  set_time_limit(120s)
  opener = each(Opener.all)
  whole = shelf_with(json.encode(Drill().watch))
  (deleted, damaged) = ("\{}", shelf_with("7"))
  emptied = shelf_with(json.encode(Watch("Ines", "UTC", [])))
  tab = open_tab("/")
  tab.store(:unsent, "watches", whole)
  tab.store(:session, "open", `"ines"`)
  tab.reload()
  tab.click(role(:tab, opener.pane))
  for is_hidden in [false, true] {
    for erased in [deleted, damaged, emptied] {
      if erased == emptied and not opener.is_about_part { continue }
      tab.click(opener.button)
      expect tab.count(css("dialog")) == 1 and tab.count(css(".drill-bar")) == 0
      if is_hidden { tab.hide() }
      for saved in [erased, whole] {
        tab.store(:unsent, "watches", saved)
        expect tab.count(css("dialog")) == 0
      }

      if is_hidden { tab.show() }
    }
  }
}

test "a form closes if its watch is deleted, so that it can't be saved to another" {
  first = open_tab("/")
  start_watch(first, "Ines")
  second = open_tab("/")
  second.click("New forecast")
  choose_from_menu(first, "Delete this watch…")
  expect second.is_visible("Save forecast")
  first.click("Delete")
  expect not second.is_visible("Save forecast")
  expect second.count(css(".drill-bar")) == 1
}
