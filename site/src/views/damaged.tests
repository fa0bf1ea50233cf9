import json
import test_tabs { BrowserTab, css, open_tab }
import ../drill { Drill }
import ../reading { done_titles }
import ../steps { present_minute, start_watch }
import ../watch { Watch }

with test_tabs

fn watch_text(storm: Str) -> Text { json.encode(Drill().watch).replace("Exercise Marlow", storm) }

fn open_on_saved(text: Str) -> BrowserTab {
  earlier = open_tab("/")
  earlier.store(:unsent, "watches", text)
  earlier.close()
  open_tab("/")
}

fn saved(tab: BrowserTab) -> Text { tab.stored(:unsent, "watches") else "" }
fn warnings(tab: BrowserTab) -> List<Text> { tab.texts(css("main > .alert p")) }

test "a damaged watch is kept and warned of until it's deleted, and the others work as usual" {
  (good, bad) = each(("New_York", "Atlantis"), (`"forecast_index":0`, `"forecast_index":2`))
  jude = `"jude":` + watch_text("Jude").replace(good, bad)
  tab = open_on_saved("\{\"ines\":{watch_text("Ines")},{jude}}")
  expect tab.texts(css("h1")) == ["Ines · Advisory 12"]
  warned = warnings(tab)
  expect warned
    == ["The saved watch Jude is damaged, and can't be opened. It's kept until you delete it."]

  tab.click("Mark done: Recall field crews")
  start_watch(tab, "Katia")
  tab.reload()
  expect tab.texts(css("h1")) == ["Katia"]
  tab.click("Watches")
  tab.click(css("[role=menuitemradio]", showing: "Ines"))
  expect done_titles(tab).has("Recall field crews")
  before = saved(tab)
  expect warnings(tab) == warned and before.contains(jude)

  tab.click("Delete the damaged watch Jude")
  tab.click("Cancel")
  expect warnings(tab) == warned and saved(tab) == before
  tab.click("Delete the damaged watch Jude")
  tab.click("Delete")
  expect warnings(tab) == [] and saved(tab) == before.replace("{jude},", "")
  for backup in ["watches.unread", "watches.replaced"] {
    expect tab.stored(:unsent, backup) is none
  }
}

// Each is an edit of a sound watch's text.
table Fault       | good: Str            | bad: Str {
  unknown_zone    | `New_York"`          | `Atlantis","note":[1.50,"\u00e9"]`
  no_zone         | "America/New_York"   | ""
  lost_forecast   | `"forecast_index":0` | `"forecast_index":2`
  two_highs       | `"low"`              | `"high"`
  twin_levels     | `"Minor"`            | `"Major"`
  lost_level      | `"needs":"major"`    | `"needs":"gone"`
  lost_stand_down | `"stand_downs":[`    | `"stand_downs":[{"at":0,"forecast_index":2,"completions_before":0}`
  no_name         | `"storm":`           | `"strom":`
  repeated_field  | `"next_id":`         | `"next_id":21,"next_id":`
  huge_number     | `"next_id":21`       | `"next_id":1e999`
  half_a_letter   | `"zone":"`           | `"zone":"\ud800`
}

table Scrap | text: Str {
  null      | "null"
  number    | "7"
  list      | "[]"
  empty     | "\{}"
}

type Planted = sound | faulty(Fault) | scrap(Scrap)
type FewPlanted = List<Planted> where it.size <= 4

fn entry_text(number: Int, planted: Planted) -> Text {
  whole = watch_text("Storm {number}")
  "\"id{number}\":" + match planted {
    :sound => whole
    :faulty(fault) => whole.replace(fault.good, fault.bad)
    :scrap(scrap) => scrap.text
  }
}

test "in any mix of saved watches, each sound one is offered, and a tick alters only its own" (
  planted: FewPlanted,
) {
  set_time_limit(120s)
  var entries = List.filled_by(planted.size, i => entry_text(i, planted[i]))
  sound = List.filled_by(planted.size, i => i).filter(i => planted[i] == :sound)
  tab = open_on_saved("\{{entries.join(",")}}")
  expect warnings(tab).size == planted.size - sound.size
  tab.click("Mark done: Recall field crews")
  if sound.last() is some(newest) {
    var ticked = json.decode<Watch>(watch_text("Storm {newest}"))
    ticked.complete(4, 1, present_minute())
    entries[newest] = "\"id{newest}\":{json.encode(ticked)}"
  }

  expect saved(tab) == "\{{entries.join(",")}}"
  tab.click("Watches")
  offered = tab.texts(css("[role=menuitemradio]"))
  expect offered.size == sound.size + 1
  for i, number in sound { expect offered[i].starts_with("Storm {number}") }
}

test "text that can't be split into watches is set aside whole, once a watch is started" {
  text = each("[]", "\{\"ines\":{watch_text("Ines")},\"jude\":\{\"storm\":")
  tab = open_on_saved(text)
  expect tab.texts(css("main > .alert"))
    == ["The watches that were saved in this browser couldn't be read."]
  start_watch(tab, "Katia")
  expect tab.count(css("main > .alert")) == 0 and tab.stored(:unsent, "watches.unread") == text
}

test "a saved drill whose zone is unknown starts afresh, like any that can't be read" {
  tab = open_tab("/")
  tab.click("+1 hour")
  tab.store(:local, "drill", tab.stored(:local, "drill")?.replace("New_York", "Atlantis"))
  tab.reload()
  expect tab.texts(css(".clock strong")) == ["Mon 14 Sep, 11:00"]
}

test "a tab that hasn't yet heard of a damaged watch doesn't erase it" {
  ines = `"ines":` + watch_text("Ines")
  jude = `"jude":` + watch_text("Jude").replace("New_York", "Atlantis")
  tab = open_on_saved("\{{ines}}")
  tab.store(:unsent, "watches", json.pretty("\{{jude},{ines}}"), is_heard: false)
  tab.click("Mark done: Recall field crews")
  expect done_titles(tab).has("Recall field crews") and saved(tab).starts_with("\{{jude},")
  other = open_tab("/")
  other.click("Delete the damaged watch Jude")
  other.click("Delete")
  expect warnings(tab) == [] and not saved(tab).contains("Jude")
}

test "the page says so if its saved watches can't be read" {
  tab = open_tab("/")
  tab.store(:unsent, "watches", "[oops")
  expect tab.has_text(css("main > .alert"), "couldn't be read")
}
