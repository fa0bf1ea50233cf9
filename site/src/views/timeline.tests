import test_tabs { BrowserTab, css, open_tab }
import ../steps { open_on_falling_tide, open_with_storm_at }

with test_tabs

// The drill's first axis is 86 hours and 43 minutes long. It starts two hours before the roster is
// due, on Sunday at 17:00, and ends eight hours after the high tide of Wednesday at 23:43.
fn hours_after_monday(tab: BrowserTab, x: F64) -> F64 {
  plot = tab.bounding_box(css(".plot"))
  ((x - plot.x) / plot.width * 86.72 - 7.0).round()
}

test "the present, the three moments and the duties are drawn at their times" {
  tab = open_tab("/")
  expect hours_after_monday(tab, tab.bounding_box(css(".present")).x) == 11.0
  expect left_edges(tab, ".midnight") == [0.0, 24.0, 48.0, 72.0]
  expect left_edges(tab, ".moment") == [43.0, 52.0, 59.0]
  expect left_edges(tab, ".lane .before") == [60.0, 68.0]
  dots = tab.bounding_boxes(css(".lane.anchor-water .dot"))
  expect dots.map(dot => hours_after_monday(tab, dot.x + dot.width / 2.0))
    == [13.0, 17.0, 19.0, 49.0, 56.0]

  surge = tab.bounding_box(css(".surge"))
  expect [surge.x, surge.x + surge.width].map(x => hours_after_monday(tab, x)) == [59.0, 72.0]
}

fn left_edges(tab: BrowserTab, selector: Str) -> List<F64> {
  tab.bounding_boxes(css(selector)).map(box => hours_after_monday(tab, box.x))
}

test "each duty has a marker that shows how it stands" {
  tab = open_tab("/")
  expect legend.map(name => tab.count(css(".lane .{name}"))) == [12, 1, 1, 1, 2, 3]
  expect tab.attribute(css(".lane .superseded"), "data-tip")
    == "Public bulletin 2, Mon 04:00: superseded"
  expect tab.texts(css(".midnight")) == ["Mon 14", "Tue 15", "Wed 16", "Thu 17"]
  expect tab.texts(css(".crest")) == ["Tide and surge, up to 3.42 m"]
}

test "the nights, the ranges and the surge are drawn to their full extent" {
  tab = open_tab("/")
  expect left_edges(tab, ".night")[1..5] == [-5.0, 19.0, 43.0, 67.0]
  wind = tab.bounding_box(css(".anchor-wind .range"))
  expect hours_after_monday(tab, wind.x + wind.width) == 62.0

  // The lane runs from -0.21 m to 3.52 m, so 3.42 m is 3% of the way down it.
  points = (tab.attribute(css(".surge"), "points") else "").split(' ').list()
  top = points.filter_map(point => point.cut(',').1?.to_float()).min()
  expect top?.round() == 3.0
}

test "on a falling tide, the highest water and the surge are drawn from the high tide" {
  tab = open_on_falling_tide()
  tuesday = tab.bounding_box(css(".midnight", text: "Tue 15")).x
  day_width = tab.bounding_box(css(".midnight", text: "Wed 16")).x - tuesday
  for selector in [".anchor-water .moment", ".surge"] {
    expect ((tab.bounding_box(css(selector)).x - tuesday) / day_width * 24.0).round() == 23.0
  }
}

test "a storm at either end of the calendar still has its checklist and its timeline" {
  (date, headings) = each(
    ("1970-01-01", "Now 12, Next 0, Standby 2, Done 0"),
    ("9999-12-31", "Now 0, Next 18, Standby 2, Done 0"),
  )
  tab = open_with_storm_at(date, "20:00", "UTC")
  expect tab.texts(css(".board h2")).join(", ") == headings
  expect tab.count(css(".lane .dot")) == 20
}
