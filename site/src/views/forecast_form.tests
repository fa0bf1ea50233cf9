import test_tabs { BrowserTab, css, open_tab, role }
import ../reading { complaint, now_titles, place_of, stored_drill, water }
import ../steps {
  TypedForecast, download_watch, enter_surge, load_tides, load_watch, open_new_forecast,
  open_on_falling_tide, open_with_storm_at, pass_on_drill, restart_drill, start_watch, surge_field,
  type_forecast,
}

with test_tabs

test "a new forecast starts from the last one, and saved as it is moves nothing" {
  tab = open_new_forecast()
  expect tab.value("Earliest wind") == "2026-09-16T04:00" and tab.value("Sunset") == "19:20"
  tab.click("Save forecast")
  expect tab.texts(css("h1")) == ["Exercise Marlow · Advisory 13"]
  expect tab.texts(css(".outlook .figure")) == ["in 32 h 20 min", "in 41 h", "in 48 h", "3.42 m"]
}

test "the early end of a range moves deadlines, and the late end doesn't" {
  tab = open_new_forecast()
  tab.type("Latest wind", "2026-09-17T14:00")
  tab.click("Save forecast")
  expect now_titles(tab) == ["Brief emergency managers", "Public bulletin 3"]

  tab.click("New forecast")
  tab.type("Earliest wind", "2026-09-15T20:00")
  tab.type("Sunset", "19:00")
  tab.type(surge_field, "2.5")
  tab.click("Save forecast")
  expect tab.texts(css(".outlook .figure")) == ["in 32 h", "in 33 h", "in 48 h", "4.12 m"]
  expect now_titles(tab)
    == ["Brief emergency managers", "Brief the harbor master", "Public bulletin 4"]
  expect tab.texts(css(".folded s")) == ["Public bulletin 2", "Public bulletin 3"]
}

test "a tide table from a file changes the time and height of the water" {
  tab = open_new_forecast()
  load_tides(tab, "2026-09-16 09:00,2.00,H\n2026-09-16 21:00,0.10,L".bytes)
  tab.click("Save forecast")
  expect tab.texts(css(".outlook .figure"))[2..] == ["in 46 h", "3.80 m"]
}

test "a mistake is explained, and nothing is saved" {
  (field, typed, expected) = each(
    ("Name", " ", "Give the forecast a name."),
    (
      "Name",
      "Advisory 11",
      "There's already a forecast named Advisory 11. The log needs to tell them apart.",
    ),
    (surge_field, "", "Enter the height of the surge."),
    ("Earliest wind", "", "Enter the earliest and the latest time for the wind."),
    (
      "Latest surge peak",
      "2026-09-16T10:59",
      "The earliest time for the surge's peak is after the latest.",
    ),
    (
      "Earliest wind",
      "2026-08-16T04:00",
      "These times are more than a week apart. Check their dates.",
    ),
    (
      "Tide table",
      "",
      "The tide table has to start by Wed 16 Sep, 11:00 and go on past Wed 16 Sep, 19:00.",
    ),
    (
      "Sunset",
      "06:00",
      "Enter a sunrise, and a sunset that's later that day or soon after midnight.",
    ),
  )
  tab = open_new_forecast()
  tab.type(field, typed)
  tab.click("Save forecast")
  expect tab.texts(css("form .alert")) == [expected]
  expect tab.texts(css("h1")) == ["Exercise Marlow · Advisory 12"]
}

test "complaints come one at a time, in a set order, and all before the question about the tides" {
  tab = open_new_forecast()
  tab.type("Name", "")
  tab.type(surge_field, "")
  tab.type("Latest wind", "2026-09-16T03:00")
  tab.type("Tide table", "oops 1")
  tab.type("Sunset", "06:00")
  for (expected, field, mended) in [
    ("Give the forecast a name.", "Name", "Special"),
    ("Enter the height of the surge.", surge_field, "1.90"),
    ("The earliest time for the wind is after the latest.", "Latest wind", "2026-09-16T14:00"),
    (
      "Line 1 of the tide table should look like 2026-09-14 09:33 1.48 H.",
      "Tide table",
      "2026-09-16 05:00 0.10 L\n2026-09-16 20:01 1.50 H",
    ),
    (
      "Enter a sunrise, and a sunset that's later that day or soon after midnight.",
      "Sunset",
      "19:20",
    ),
  ] {
    tab.click("Save forecast")
    expect complaint(tab) == expected and not tab.is_visible("Is the tide table complete?")
    tab.type(field, mended)
  }

  tab.click("Save forecast")
  expect tab.is_visible("Is the tide table complete?")
  tab.click("Save anyway")
  expect water(tab) == "3.40 m"
}

test "a file that isn't text leaves the tide table alone, and its complaint gives way to typing" {
  tab = open_new_forecast()
  before = tab.value("Tide table")
  load_tides(tab, [255, 254, 0, 200])
  expect tab.texts(css("form .alert"))
    == ["That file isn't plain text. Save the table as CSV, and try again."]
  expect tab.value("Tide table") == before
  tab.type(surge_field, "1.90")
  expect tab.texts(css("form .alert")) == [
    "The water may reach 3.52 m from Wed 16 Sep, 11:00. Saving leaves 1 overdue, 2 reopened and 1 superseded.",
  ]
}

test "a name is trimmed, and one that doesn't end in a number leaves the next form's blank" {
  tab = open_new_forecast()
  tab.type("Name", " Advisory 12A ")
  tab.click("Save forecast")
  expect tab.texts(css("h1")) == ["Exercise Marlow · Advisory 12A"]
  expect stored_drill(tab).watch.forecasts.last()?.name == "Advisory 12A"
  tab.click("New forecast")
  expect tab.value("Name") == ""
  tab.click("Save forecast")
  expect complaint(tab) == "Give the forecast a name."
  tab.click("Cancel")
  expect tab.count(css("dialog")) == 0
  tab.click("Next advisory")
  expect tab.texts(css("h1")) == ["Exercise Marlow · Advisory 14"]
}

test "a half-typed forecast isn't lost to a stray Escape" {
  tab = open_new_forecast()
  tab.type("Name", "Special")
  tab.press("escape")
  tab.click("Keep editing")
  expect tab.value("Name") == "Special"
  tab.click("Cancel")
  tab.click("Discard")
  tab.click("New forecast")
  expect tab.value("Name") == "Advisory 13"
}

test "the form shows what a forecast will do before it's saved" {
  tab = open_new_forecast()
  tab.type("Earliest wind", "2026-09-15T11:00")
  expect tab.texts(css(".preview")) == [
    "The water may reach 3.42 m from Wed 16 Sep, 11:00. Saving leaves 2 overdue, 2 reopened and 4 superseded.",
  ]
  tab.type("Earliest surge peak", "2026-09-16T08:00")
  expect tab.has_text(css(".preview"), "08:00. Saving leaves 3 overdue, 2 reopened and 4")
}

test "on a falling tide, the form keeps the surge's peak and previews the high tide" {
  tab = open_on_falling_tide()
  tab.click("New forecast")
  expect tab.value("Earliest surge peak") == "2026-09-16T00:00"
  expect tab.has_text(css(".preview"), "The water may reach 4.32 m from Tue 15 Sep, 22:51.")
}

test "a sunset after midnight, as in Nome in July, is the last daylight" {
  tab = open_new_forecast()
  tab.type("Sunrise", "05:20")
  tab.type("Sunset", "00:55")
  tab.click("Save forecast")
  expect tab.texts(css(".outlook .anchor-daylight .note")) == ["Sunset Wed 00:55"]
}

test "a tide table that's headed feet or GMT is refused, typed or loaded, and the form keeps it" {
  (heading, word) = each(("Date Time Pred(FT) High/Low", "FT"), ("Time (GMT)", "GMT"))
  tab = open_new_forecast()
  headed = "{heading}\n{tab.value("Tide table")}"
  if each("typed", "loaded") == "typed" {
    tab.type("Tide table", headed)
  } else {
    load_tides(tab, headed.bytes)
  }

  tab.click("Save forecast")
  expect tab.texts(css("form .alert")) == [
    "Line 1 of the tide table says \"{word}\". Enter a table that's in meters and station time.",
  ]
  expect tab.value("Tide table") == headed
  expect tab.texts(css("h1")) == ["Exercise Marlow · Advisory 12"]
}

test "a heading that only has those letters inside a word is skipped" {
  tab = open_new_forecast()
  tab.type("Tide table", "Lowestoft tides, meters\n{tab.value("Tide table")}")
  tab.click("Save forecast")
  expect tab.texts(css("h1")) == ["Exercise Marlow · Advisory 13"]
  expect tab.texts(css(".outlook .figure")).last() == "3.42 m"
}

fn wind(tab: BrowserTab) -> Text { tab.texts(css(".outlook .anchor-wind .note"))[0] }

fn warning_of(name: Str) -> Text {
  "{name} has come in since this form was opened. Cancel to see it, or save again to replace it with this one."
}

test "a form that was left open names another tab's forecast before it puts the wind back" {
  (tab, other) = (open_new_forecast(), open_new_forecast())
  tab.type(surge_field, "2.00")
  other.type("Earliest wind", "2026-09-15T16:00")
  other.click("Save forecast")
  tab.click("Save forecast")
  expect complaint(tab) == warning_of("Advisory 13") and tab.value(surge_field) == "2.00"
  for either in [tab, other] { expect wind(either) == "Tue 16:00 to Wed 14:00" }

  tab.type("Name", "Advisory 14")
  tab.click("Save forecast")
  expect water(tab) == "3.62 m" and wind(tab) == "Wed 04:00 to Wed 14:00"
}

test "each forecast that comes in is named once, and then the form is entered as it stands" {
  (tab, other) = (open_new_forecast(), open_tab("/"))
  tab.type("Name", "Special")
  for name in ["Advisory 13", "Advisory 14"] {
    other.click("Next advisory")
    tab.click("Save forecast")
    expect complaint(tab) == warning_of(name)
    expect other.texts(css("h1")) == ["Exercise Marlow · {name}"]
  }

  tab.click("Save forecast")
  expect other.texts(css("h1")) == ["Exercise Marlow · Special"] and water(other) == "3.42 m"
}

test "a newer forecast is named even if it has the name of the one that the form started from" {
  (tab, other) = (open_tab("/"), open_tab("/"))
  enter_surge(tab, "2.00")
  expect tab.texts(css("h1")) == ["Exercise Marlow · Advisory 13"]
  tab.click("New forecast")
  restart_drill(other)
  other.click("Next advisory")
  tab.click("Save forecast")
  expect complaint(tab) == warning_of("Advisory 13") and water(tab) == "3.92 m"
  tab.click("Save forecast")
  expect tab.texts(css("h1")) == ["Exercise Marlow · Advisory 14"] and water(tab) == "3.62 m"
}

test "another tab's tick doesn't hold up a forecast" {
  (tab, other) = (open_new_forecast(), open_tab("/"))
  tab.type("Name", "Special")
  other.click("Mark done: Recall field crews")
  tab.click("Save forecast")
  expect other.texts(css("h1")) == ["Exercise Marlow · Special"]
}

const noon_storm = TypedForecast {
  wind: "2026-09-16T12:00",
  surge_peak: "2026-09-16T12:00",
  tides: "2026-09-16 09:00 0.10 L\n2026-09-16 15:00 1.50 H",
}

fn begin_forecast(tab: BrowserTab, name: Str) {
  tab.click("New forecast")
  tab.type("Name", name)
  type_forecast(tab, noon_storm)
}

fn save_forecast(tab: BrowserTab, name: Str) {
  begin_forecast(tab, name)
  tab.click("Save forecast")
}

fn saved_text(tab: BrowserTab) -> (Text?, Text?) {
  (tab.stored(:local, "drill"), tab.stored(:unsent, "watches"))
}

fn pass_on(from: BrowserTab, to: BrowserTab, is_heard: Bool = true) {
  pass_on_drill(from, to, is_heard: is_heard)
  to.store(:unsent, "watches", from.stored(:unsent, "watches"), is_heard: is_heard)
}

type Meanwhile = first_of_watch | next_of_watch | next_advisory | restart | restart_and_enter

test "however the latest forecast has changed, Save names it first and saves nothing" {
  set_time_limit(120s)
  meanwhile = each(Meanwhile.all)
  (is_heard, has_mistake, is_double_click) =
    each((true, true, false), (true, false, true), (false, false, false))
  other = open_tab("/", browser: "other")
  if meanwhile is :first_of_watch | :next_of_watch { start_watch(other, "Ines") }
  if meanwhile != :first_of_watch { save_forecast(other, "Older") }
  tab = open_tab("/")
  pass_on(other, tab)
  tab.store(:session, "open", other.stored(:session, "open"))
  tab.reload()
  begin_forecast(tab, if has_mistake { "" } else { "Mine" })

  if meanwhile is :restart | :restart_and_enter { restart_drill(other) }
  match meanwhile {
    :restart => {}
    :next_advisory => other.click("Next advisory")
    else => save_forecast(other, "Newer")
  }

  pass_on(other, tab, is_heard: is_heard)
  if is_double_click { tab.double_click("Save forecast") } else { tab.click("Save forecast") }
  expect saved_text(tab) == saved_text(other)
  expect complaint(tab) == warning_of(other.texts(css("h1 span"))[0].replace("· ", ""))
  if has_mistake { tab.type("Name", "Mine") }
  tab.click("Save forecast")
  expect tab.texts(css("h1 span")) == ["· Mine"] and water(tab) == "2.50 m"
}

test "on a phone, Enter brings the newer forecast into view, ahead of the browser's own complaints" {
  (tab, other) = (open_new_forecast(), open_tab("/"))
  tab.resize(360, 640)
  _ = tab.bounding_box(css("dialog"))  // This moves the test to a real browser.
  if each("surge", "time") == "surge" {
    tab.type(surge_field, "99")
  } else {
    tab.press_in("Earliest wind", "backspace")
  }

  other.click("Next advisory")
  tab.press_in("Name", "enter")
  expect complaint(tab) == warning_of("Advisory 13")
  shown = tab.bounding_box(css("form [role=alert]"))
  expect shown.y >= 0.0 and shown.y + shown.height <= 640.0
}

fn delete_tides(tab: BrowserTab, times: [Str]) {
  rows = tab.value("Tide table").lines().filter(row => not times.any(it => row.starts_with(it)))
  tab.type("Tide table", rows.join("\n"))
}

// This is empty if nothing is being asked.
fn gap_question(tab: BrowserTab) -> Text { tab.texts(css("dialog p", showing: "no tide")).join("") }

fn asking_about(gaps: Str) -> Text {
  "The table has no tide {gaps}. That's more than 15 hours, so rows may be missing, and the water may be higher than it says."
}

test "a table that lacks the tides of the surge is saved only after a yes" {
  tab = open_new_forecast()
  tab.type(surge_field, "1.90")
  delete_tides(tab, ["2026-09-16 11:17", "2026-09-16 17:30"])
  typed = tab.value("Tide table")
  tab.click("Save forecast")
  expect gap_question(tab) == asking_about("between Wed 05:04 and Wed 23:43")
  tab.click("Keep editing")
  expect tab.value("Tide table") == typed and tab.value(surge_field) == "1.90"
  expect tab.texts(css("h1")) == ["Exercise Marlow · Advisory 12"]
  for button in ["Save forecast", "Save anyway"] { tab.click(button) }
  expect water(tab) == "3.37 m" and tab.count(css("dialog")) == 0
}

test "tides that are missing days before the surge aren't asked about" {
  tab = open_new_forecast()
  tab.type(surge_field, "1.90")
  delete_tides(tab, ["2026-09-13 08:41", "2026-09-13 14:54"])
  tab.click("Save forecast")
  expect water(tab) == "3.52 m" and tab.count(css("dialog")) == 0
  expect place_of(tab, "Close the coast road").starts_with("Next")
}

test "tides that are 15 hours apart are saved unasked" {
  tab = open_new_forecast()
  tab.type("Tide table", "2026-09-16 05:00 0.10 L\n2026-09-16 20:00 1.50 H")
  tab.click("Save forecast")
  expect water(tab) == "3.30 m" and tab.count(css("dialog")) == 0
}

test "a minute more is asked about in the form, and not when the watch's file is loaded" {
  tab = open_new_forecast()
  tab.type("Tide table", "2026-09-16 05:00 0.10 L\n2026-09-16 20:01 1.50 H")
  tab.click("Save forecast")
  expect gap_question(tab) == asking_about("between Wed 05:00 and Wed 20:01")
  tab.click("Save anyway")
  load_watch(tab, download_watch(tab))
  expect tab.count(css(".drill-bar")) == 0 and tab.count(css("dialog")) == 0
  expect water(tab) == "3.30 m"
}

fn ask_about_two_gaps(tab: BrowserTab) {
  begin_forecast(tab, "Mine")
  tab.type("Tide table", "2026-09-15 20:00 0 L\n2026-09-16 12:00 1 H\n2026-09-17 05:00 0 L")
  tab.click("Save forecast")
}

test "the question names each gap, and a late yes enters the forecast at the time of the yes" {
  (tab, other) = (open_tab("/"), open_tab("/"))
  ask_about_two_gaps(tab)
  expect gap_question(tab)
    == asking_about("between Tue 20:00 and Wed 12:00, or between Wed 12:00 and Thu 05:00")
  other.click("+1 hour")
  tab.click("Save anyway")
  tab.click(role(:tab, "Forecasts"))
  expect tab.texts(css("tbody td"))[..2] == ["Mine", "Mon 14 Sep, 12:00"]
}

test "a yes doesn't replace a forecast that came in during the question" {
  (tab, other) = (open_tab("/"), open_tab("/"))
  ask_about_two_gaps(tab)
  other.click("Next advisory")
  tab.click("Save anyway")
  expect complaint(tab) == warning_of("Advisory 13")
  expect other.texts(css("h1")) == ["Exercise Marlow · Advisory 13"]
}

test "a yes doesn't reach the drill, if the forecast's watch has been deleted and the drill is like it" {
  tab = open_tab("/")
  load_watch(tab, download_watch(tab))
  ask_about_two_gaps(tab)
  tab.store(:unsent, "watches", "\{}")
  tab.click("Save anyway")
  expect tab.stored(:local, "drill") is none and tab.stored(:unsent, "watches") == "\{}"
}

test "a wind in the hour that the clocks repeat is taken at its first time round" {
  tab = open_with_storm_at("2027-11-07", "01:30", "America/New_York")
  expect tab.is_visible("Due Sat 21:30 · 4 h before the wind")
}
