import test_tabs { css, open_tab, role }
import tzdata
import ../steps { start_watch }

with test_tabs

// A browser takes these for Alaska and Bangladesh.
test "a station in Puerto Rico or Britain can't start on another country's clock" {
  tab = open_tab("/")
  start_watch(tab, "Ines", zone: each("AST", "BST"))
  expect tab.texts(css(".clock strong")) == ["Mon 14 Sep, 11:00"]
  expect tab.has_text(css("form .alert"), "pick its zone")
}

// Only a place says when the clocks change. EST and GMT have no summer time, and Etc/GMT-5 is five
// hours ahead of UTC.
test "apart from UTC, no zone is offered or accepted unless it's named for a region and a place" {
  set_time_limit(120s)
  tab = open_tab("/")
  start_watch(tab, "Ines", zone: "")
  placeless = tzdata.names().filter(name => not name.has('/') or name.starts_with("Etc/"))
  only_in_browsers: List<Text> = ["CST", "IST", "NST", "PST", "-05:00", "SystemV/AST4", "etc/gmt-5"]
  for name in placeless + only_in_browsers {
    if name == "UTC" { continue }
    tab.type("The station's time zone", name)
    expect not tab.texts(role(:option)).has(name)
    tab.press_in("Storm", "enter")
    expect tab.stored(:unsent, "watches") is none
  }
}

test "a place's zone gives its clock, however it's capitalized or spaced" {
  (typed, clock) = each(
    ("America/Puerto_Rico", "05:00"),
    (" america/new york ", "04:00"),
    ("America/Argentina/Ushuaia", "06:00"),
    ("Asia/Calcutta", "14:30"),
    ("US/Central", "03:00"),
    ("utc", "09:00"),
  )
  tab = open_tab("/")
  start_watch(tab, "Ines", zone: typed)
  expect tab.texts(css(".clock strong")) == ["Mon 1 Mar, {clock}"]
}

test "a watch needs a name and a known zone" {
  tab = open_tab("/")
  start_watch(tab, " ", zone: "Atlantis")
  expect tab.is_visible("Give the storm a name.")
  tab.type("Storm", "Ines")
  tab.click("Start")
  expect tab.has_text(css("form .alert"), "pick its zone")
  tab.type("The station's time zone", "hong kong")
  tab.click("Asia/Hong_Kong")
  tab.click("Start")
  expect tab.texts(css(".clock small")) == ["Asia/Hong Kong"]
}
