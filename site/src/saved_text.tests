import test_tabs { css, open_tab }
import ./reading { done_titles, log_entries, now_titles }
import ./steps { start_watch }

// This is how the page wrote a watch before there were levels. Its surge has doubled.
fn older_watch() -> Text {
  forecasts = [1, 2].map(number => {
    "\{\"name\":\"Advisory {number}\","
      + `"entered_at":29822940,"wind":{"earliest":29826240,"latest":29826960},`
      + `"surge_peak":{"earliest":29826720,"latest":29826780},`
      + "\"surge\":{2 * number}.00,"
      + `"tide_table":{"tides":[{"at":29826570,"height":0.18,"turn":"low"},`
      + `{"at":29826943,"height":1.47,"turn":"high"}]},"sun":{"rise":29823050,"set":29823800}}`
  })

  `{"storm":"Ines","zone":"UTC","duties":[`
    + `[1,{"title":"Roster","kind":"task","anchor":"wind","hours_before":57}],`
    + `[2,{"title":"Bulletin","kind":{"bulletin":"Public"},"anchor":"wind","hours_before":54}]],`
    + "\"forecasts\":[{forecasts.join(",")}],"
    + `"completions":[{"duty_id":2,"title":"Bulletin","at":29822985,"forecast_index":0}],`
    + `"next_id":3}`
}

test "a watch from before there were levels opens with none, and needs no backup" with test_tabs {
  expect json.decode<Watch>(older_watch()).levels.is_empty()
  open_tab("/").store(:unsent, "watches", "\{\"old\":{older_watch()}}")
  tab = open_tab("/")
  expect tab.texts(css("h1")) == ["Ines · Advisory 2"] and tab.count(css(".alert")) == 0
  expect now_titles(tab) == ["Roster"] and done_titles(tab) == ["Bulletin"]
  expect tab.texts(css(".board h2")) == ["Now 1", "Next 0", "Done 1"]
  expect tab.count(css(".flooding")) == 0

  // A backup would take as much room again, and would outlast the watch's deletion.
  start_watch(tab, "Jonas")
  expect tab.stored(:unsent, "watches.replaced") is none
}

test "a watch from before duties could be done earlier has no entry that was logged later"
    with test_tabs {
  open_tab("/").store(:unsent, "watches", "\{\"old\":{older_watch()}}")
  tab = open_tab("/")
  expect tab.count(css(".alert")) == 0
  expect log_entries(tab) == ["Bulletin | Mon 14 Sep, 09:45 | Advisory 1"]
}
