// The drill opens on Monday at 11:00. The wind is then due on Wednesday at 04:00, the highest water
// at 11:00 that day, and the last sunset is Tuesday's, at 19:20.
import json
import messages
import test_tabs { css, open_tab, wait }
import ../drill { Drill }
import ../duty { Duty, Kind }
import ../forecast { Anchor }
import ../local_time
import ../reading {
  done_titles, log_entries, next_titles, now_titles, stored_drill, stored_watches,
}
import ../samples { at, storm }
import ../steps {
  copy_note, enter_forecast, open_on_falling_tide, plant_drill, present_minute, restart_drill,
  start_watch, storm_in, surge_field,
}
import ../watch { Watch }

with test_tabs, Intl = messages.English {}

test "a faster storm has reopened a briefing, and folded one overdue bulletin into another" {
  tab = open_tab("/")
  expect now_titles(tab) == ["Brief emergency managers", "Public bulletin 3"]
  expect tab.texts(css(".section-now .badge")) == ["Reopened", "Overdue by 10 h", "Overdue by 1 h"]
  expect tab.texts(css(".folded li")) == ["Supersedes Public bulletin 2, due Mon 04:00"]
  expect tab.texts(css(".drift li")) == [
    "Water 0.55 m higher: 2.87 m → 3.42 m",
    "Wind arrives 8 h earlier: Wed 12:00 → Wed 04:00",
    "Highest water 9 h earlier: Wed 20:00 → Wed 11:00",
  ]
  expect done_titles(tab)
    == ["Call in the storm roster", "Public bulletin 1", "Brief the harbor master"]
  expect tab.texts(css(".board h2")) == ["Now 2", "Next 12", "Standby 2", "Done 3"]
}

test "what's next is in order, each counted from its own moment" {
  tab = open_tab("/")
  expect tab.texts(css(".section-next .deadline"))[..3] == [
    "Due Mon 13:00 · 46 h before highest water · moved 9 h earlier",
    "Due Mon 15:20 · 28 h before last daylight",
    "Due Mon 16:00 · 36 h before the wind · moved 8 h earlier",
  ]
  expect tab.texts(css(".section-next .badge"))[..3] == ["in 2 h", "in 4 h 20 min", "in 5 h"]
  for _ in 0..2 { tab.click("+1 hour") }
  expect now_titles(tab).last() == "Run the surge model ensemble"
  expect next_titles(tab).first() == "Brief hospitals and care homes"
}

test "a superseded bulletin stays in sight once its successor has gone out, and Undo brings both back" {
  tab = open_tab("/")
  tab.click("Mark done: Public bulletin 3")
  expect tab.texts(css(".section-done .folded s")) == ["Public bulletin 2"]
  tab.click("Undo: Public bulletin 3")
  expect tab.texts(css(".section-now .folded s")) == ["Public bulletin 2"]
}

test "briefing again closes a briefing, until the storm moves once more" {
  tab = open_tab("/")
  tab.click("Briefed again: Brief emergency managers")
  tab.click("Mark done: Public bulletin 3")
  expect tab.is_visible("Nothing is overdue, and no briefing has reopened.")
  tab.click("Next advisory")
  expect tab.texts(css(".duty.reopened .detail")) == [
    "Done Mon 11:00 under Advisory 12 · tolerance 0.30 m or 4 h",
    "Done Mon 10:15 under Advisory 11 · tolerance 0.75 m or 12 h",
  ]
}

test "when the wind beats Tuesday's sunset, the daylight work jumps a day into the past" {
  tab = open_tab("/")
  for _ in 0..2 { tab.click("Next advisory") }
  expect now_titles(tab).has("Shutter the station")
  expect tab.is_visible("Due Mon 16:20 · 3 h before last daylight · moved 24 h earlier")
}

test "a double click ticks one duty, and not the one that slides under the pointer" {
  tab = open_tab("/")

  // Asking for the layout moves the test to a real browser, where rows do slide.
  _ = tab.bounding_box(css(".board"))
  tab.double_click("Mark done: Run the surge model ensemble")
  expect done_titles(tab).size == 4
}

test "on a falling tide, a reopened briefing quotes the high tide, beside its own old numbers" {
  tab = open_on_falling_tide()
  expect tab.texts(css(".drift li"))[..4] == [
    "Flood level: Minor → Major",
    "Water 1.45 m higher: 2.87 m → 4.32 m",
    "Wind arrives 19 h earlier: Wed 12:00 → Tue 17:00",
    "Highest water 21 h 9 min earlier: Wed 20:00 → Tue 22:51",
  ]
}

test "a reopened briefing whose deadline has jumped into the past is shown as overdue" {
  tab = open_tab("/")
  expect tab.texts(css(".duty.reopened .badge")) == ["Reopened", "Overdue by 10 h"]
  expect tab.is_visible("Due Mon 01:00 · 51 h before the wind · moved 8 h earlier")
}

test "just what isn't done has a deadline, and the checklist and note call just the missed overdue" {
  set_time_limit(120s)
  tab = open_tab("/")
  for title in ["Brief barrier and pump crews", "Brief hospitals and care homes"] {
    tab.click("Mark done: {title}")
  }

  // A higher surge reopens those two before they're due, and the advisories then overtake them.
  tab.click("New forecast")
  tab.type(surge_field, "3")
  for button in ["Save forecast", "Next advisory", "Next advisory", "Next advisory"] {
    tab.click(button)
    (note, rows) = (copy_note(tab), tab.texts(css(".duty")))
    Drill { watch, now } = stored_drill(tab)
    for item in checklist.items(watch, watch.forecasts[watch.forecasts.size - 1], now) {
      row = rows.first_where(it => it.contains(item.duty.title)) else ""
      due = local_time.short(item.deadline - 4 * hour, "UTC")  // That's the drill's zone.
      if item.status is :superseded(_) {
        expect row.contains("{item.duty.title}, due {due}")
        continue
      }

      expect if item.status == :done { not row.contains("Due") } else { row.contains("Due {due}") }
      line = note.lines().first_where(it => it.contains(item.duty.title)) else ""
      is_missed = item.status != :done and item.deadline <= now
      expect row.contains("Overdue") == is_missed and line.contains("OVERDUE") == is_missed
      expect item.status == :done or line.contains(due)
    }
  }
}

test "a tick that would supersede bulletins under Next names them, and waits for a yes" {
  tab = open_tab("/")
  tab.click("Mark done: Public bulletin 7")
  expect tab.texts(css("dialog p")) == [
    "This will supersede what isn't due yet: Public bulletin 4, Public bulletin 5, Public bulletin 6.",
  ]
  tab.click("Cancel")
  expect log_entries(tab).size == 4 and tab.stored(:local, "drill") is none
  tab.click("Mark done: Public bulletin 7")
  tab.click("Mark done and supersede")
  expect log_entries(tab)[0] == "Public bulletin 7 | Mon 14 Sep, 11:00 | Advisory 12"
  expect tab.texts(css(".section-done .folded s"))
    == [2, 3, 4, 5, 6].map(number => "Public bulletin {number}")
}

test "a tick that supersedes only overdue bulletins asks nothing" {
  tab = open_tab("/")
  tab.click("Mark done: Public bulletin 4")
  expect tab.count(css("dialog")) == 0
  expect tab.texts(css(".section-done .folded s")) == ["Public bulletin 2", "Public bulletin 3"]
}

// Their deadlines lie on both sides of hour 40, and some of them tie.
fn watch_of_mixed_duties() -> Watch {
  var watch = Watch("Ines", "UTC", [])
  (public, marine) = (Kind.bulletin("Public"), Kind.bulletin("Marine"))
  for (kind, anchor, hours_before) in [
    (public, Anchor.wind, 24),
    (public, Anchor.wind, 18),
    (public, Anchor.wind, 12),
    (public, Anchor.wind, 12),
    (public, Anchor.wind, 6),
    (public, Anchor.water, 26),
    (public, Anchor.water, 3),
    (marine, Anchor.wind, 15),
    (:task, :wind, 9),
  ] {
    watch.add_duty(Duty { title: "Duty {watch.duties.size + 1}", kind, anchor, hours_before })
  }

  watch.add_forecast(storm(wind: 60, peak: 68))
  watch
}

type DutyNumber = Int where 1 <= it <= 9
type FewHours = Int where 0 <= it <= 16

test "in any order of ticks, what else leaves Next is just what a question named, after its yes" (
  presses: [DutyNumber; 6],
  hours: FewHours,
) {
  set_time_limit(120s)
  tab = open_tab("/")
  plant_drill(tab, Drill { watch: watch_of_mixed_duties(), now: at(32 + hours) })
  for number in presses {
    title = "Duty {number}"
    if tab.texts(css(".folded s")).has(title) { continue }  // It has no button.
    if done_titles(tab).has(title) {
      tab.click("Undo: {title}")
      continue
    }

    (others, saved) = (next_titles(tab).filter(it => it != title), tab.stored(:local, "drill"))
    tab.click("Mark done: {title}")
    question = tab.texts(css("dialog p")).join("")
    if not question.is_empty() {
      tab.press("escape")
      expect tab.stored(:local, "drill") == saved
      tab.click("Mark done: {title}")
      tab.click("Mark done and supersede")
    }

    left = next_titles(tab)
    gone = others.filter(it => not left.has(it)).join(", ")
    expect question
      == if gone.is_empty() { "" } else { "This will supersede what isn't due yet: {gone}." }
    expect done_titles(tab).has(title)
  }
}

test "a yes records the tick as it was pressed, though another tab has moved the drill on" {
  (tab, other) = (open_tab("/"), open_tab("/"))
  tab.click("Mark done: Public bulletin 7")

  // After the last advisory and three more hours, the bulletin's row has moved to Now.
  (advisories, hours) = each((1, 0), (3, 3))
  for _ in 0..advisories { other.click("Next advisory") }
  for _ in 0..hours { other.click("+1 hour") }
  tab.click("Mark done and supersede")
  expect log_entries(tab)[0] == "Public bulletin 7 | Mon 14 Sep, 11:00 | Advisory 12"
}

test "a yes records nothing if a restart has put another forecast in the place of the tick's" {
  (tab, other) = (open_tab("/"), open_tab("/"))
  for button in ["New forecast", "Save forecast", "Mark done: Public bulletin 7"] {
    tab.click(button)
  }

  restart_drill(other)
  other.click("Next advisory")
  tab.click("Mark done and supersede")
  expect log_entries(tab).size == 4
}

test "Enter pressed twice on a tick isn't a yes" {
  tab = open_tab("/")
  tab.press_in("Mark done: Public bulletin 7", "enter")
  expect tab.is_visible("Mark Public bulletin 7 done?")
  tab.press("enter")
  expect tab.stored(:local, "drill") is none
}

test "Undo on a reopened briefing withdraws it, and leaves it overdue" {
  tab = open_tab("/")
  tab.click("Undo: Brief emergency managers")
  expect log_entries(tab).filter(it => it.contains("Withdrawn"))
    == ["Brief emergency managers Withdrawn Mon 11:00 | Mon 14 Sep, 08:30 | Advisory 11"]
  expect now_titles(tab) == ["Brief emergency managers", "Public bulletin 3"]
  expect tab.texts(css(".section-now .badge")) == ["Overdue by 10 h", "Overdue by 1 h"]
}

test "Undo on a briefing that has reopened twice withdraws only the later, even at a double click" {
  tab = open_tab("/")
  tab.click("Briefed again: Brief emergency managers")
  tab.click("Next advisory")
  undo = "Undo: Brief emergency managers"
  if each("single", "double") == "single" {
    tab.click(undo)
  } else {
    _ = tab.bounding_box(css(".board"))  // This moves the test to a real browser.
    tab.double_click(undo)
  }

  expect tab.texts(css(".duty.reopened .detail"))[0].starts_with("Done Mon 08:30 under Advisory 11")
  expect tab.texts(css(".drift li"))[..2]
    == ["Flood level: Minor → Moderate", "Water 1.05 m higher: 2.87 m → 3.92 m"]
  expect log_entries(tab).filter(it => it.contains("Withdrawn"))
    == ["Brief emergency managers Withdrawn Mon 17:00 | Mon 14 Sep, 11:00 | Advisory 12"]
}

test "at any advisory, the checklist's Undos can withdraw the whole log, one entry to a press" {
  set_time_limit(120s)
  tab = open_tab("/")
  for _ in 0..each(0..=3) {
    for title in tab.texts(css(".duty.reopened h3")) { tab.click("Briefed again: {title}") }
    tab.click("Next advisory")
  }

  for newer, entry in log_entries(tab) {
    tab.click("Undo: {entry.cut_text(" | ").0}")
    entries = log_entries(tab)
    expect entries.map(it => it.contains("Withdrawn"))
      == List.filled_by(entries.size, i => i <= newer)
  }
}

test "a bulletin that went out on time doesn't look late once its deadline has moved" {
  tab = open_tab("/")
  expect tab.texts(css(".duty", showing: "Public bulletin 1"))
    == ["Public bulletin 1 Done Mon 05:45 under Advisory 11 Undo"]
}

test "on a phone, an open duty's button isn't a bare tick" {
  tab = open_tab("/")
  tab.resize(360, 740)
  expect tab.texts("Mark done: Public bulletin 3") == ["Mark done"]
}

test "at any width, every duty's buttons show their words, and fit the screen" {
  tab = open_tab("/")
  tab.resize(each(320, 600, 900, 1280), 740)
  expect tab.texts(css(".section-now .buttons button"))
    == ["Briefed again", "Done earlier…", "Undo", "Mark done", "Done earlier…"]
  expect tab.texts(css(".section-next .buttons button")).chunks(2).map(pair => pair.join(", "))
    == List.filled(12, "Mark done, Done earlier…")
  expect tab.texts(css(".section-done .buttons button")) == List.filled(3, "Undo")
  expect not tab.overflows_horizontally(css(".board"))
}

test "a tick that waits for its yes keeps the time at which it was pressed" {
  tab = open_tab("/")
  start_watch(tab, "Ines")
  enter_forecast(tab, storm_in(70 * hour))
  tab.click("Mark done: Public bulletin 2")
  wait(2m)
  tab.click("Mark done and supersede")
  expect log_entries(tab) == ["Public bulletin 2 | Mon 1 Mar, 09:00 | Advisory 1"]
}

test "a yes doesn't tick the drill, if the tick's own watch has been deleted and the drill is like it" {
  tab = open_tab("/")
  start_watch(tab, "Ines")
  enter_forecast(tab, storm_in(70 * hour))
  twin = Drill { watch: stored_watches(tab)[0], now: present_minute() }
  plant_drill(tab, twin)
  tab.click("Mark done: Public bulletin 2")
  tab.store(:unsent, "watches", "\{}")
  tab.click("Mark done and supersede")
  expect tab.stored(:local, "drill") == json.encode(twin) and stored_watches(tab) == []
}
