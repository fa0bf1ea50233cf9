import json
import test_tabs { BrowserTab, css, open_tab }
import ../drill { Drill }
import ../reading { done_titles, start_watch }

with test_tabs

fn watch_text(storm: Str) -> Text { json.encode(Drill().watch).replace("Exercise Marlow", storm) }

fn open_on_saved(text: Str) -> BrowserTab {
  earlier = open_tab("/")
  earlier.store(:unsent, "watches", text)
  earlier.close()
  open_tab("/")
}

fn saved(tab: BrowserTab) -> Text { tab.stored(:unsent, "watches") else "" }
fn warnings(tab: BrowserTab) -> List<Text> { tab.texts(css("main > .alert p")) }

test "a damaged watch is kept and warned of until it's deleted, and the others work as usual" {
  (good, bad) = each(("New_York", "Atlantis"), (`"forecast_index":0`, `"forecast_index":2`))
  jude = `"jude":` + watch_text("Jude").replace(good, bad)
  tab = open_on_saved("\{\"ines\":{watch_text("Ines")},{jude}}")
  expect tab.texts(css("h1")) == ["Ines · Advisory 12"]
  warned = warnings(tab)
  expect warned
    == ["The saved watch \"Jude\" is damaged, and can't be opened. It's kept until you delete it."]

  tab.click("Mark done: Recall field crews")
  start_watch(tab, "Katia")
  tab.reload()
  expect tab.texts(css("h1")) == ["Katia"]
  tab.click("Watches")
  tab.click(css("[role=menuitemradio]", showing: "Ines"))
  expect done_titles(tab).has("Recall field crews")
  before = saved(tab)
  expect warnings(tab) == warned and before.contains(jude)

  tab.click("Delete the damaged watch Jude")
  tab.click("Cancel")
  expect warnings(tab) == warned and saved(tab) == before
  tab.click("Delete the damaged watch Jude")
  tab.click("Delete")
  expect warnings(tab) == [] and saved(tab) == before.replace("{jude},", "")
}
