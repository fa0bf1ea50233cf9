// A made-up storm to practice on. Its clock stands still until the forecaster moves it.
import json { Json }
import ./forecast { Forecast, Sun }
import ./standard_duties { made_up_levels, standard_duties }
import ./tides { Tide, TideTable }
import ./units { Height, Minute, Rise, Window, day, hour }
import ./watch { Watch, keeps_record }

pub data Drill { watch: Watch, now: Minute }
Drill is Json

const zone = "America/New_York"

// The start of Monday, September 14, 2026, in that zone.
const monday = 20_710 * day + 4 * hour

// The storm speeds up three times, which costs it Tuesday's daylight, and then it eases.
const advisories: List<Forecast> = [
  advisory(issued: 5, wind: between(60, 72), surge_peak: between(68, 76), surge: 1.40),
  advisory(issued: 11, wind: between(52, 62), surge_peak: between(59, 67), surge: 1.80),
  advisory(issued: 17, wind: between(46, 54), surge_peak: between(55, 61), surge: 2.30),
  advisory(issued: 23, wind: between(41, 47), surge_peak: between(48, 54), surge: 2.70),
  advisory(issued: 29, wind: between(44, 48), surge_peak: between(50, 54), surge: 2.60),
]

// It opens just after the second advisory, with the morning's work done under the first.
pub fn Drill.new() -> Drill {
  watch = Watch("Exercise Marlow", zone, standard_duties(), levels: made_up_levels())
  var drill = Drill { watch, now: at(0) }
  drill.work("Call in the storm roster", at(5, 10))
  drill.work("Public bulletin 1", at(5, 45))
  drill.work("Brief emergency managers", at(8, 30))
  drill.work("Brief the harbor master", at(10, 15))
  drill.advance_to(at(11))
  drill
}

pub fn Drill.change(edit self, make_change: pure fn(edit Watch)) {
  claim keeps_record(old @watch, @watch) and @now == old @now

  make_change(edit @watch)
}

// Each advisory that's issued on the way is entered.
pub fn Drill.advance_to(edit self, later: Minute) {
  claim @now == max(old @now, later)
  claim keeps_record(old @watch, @watch) and @watch.completions == old @watch.completions

  if later <= @now { return }
  for forecast in advisories {
    if @now < forecast.entered_at <= later {
      @watch.add_forecast(Forecast { ..forecast, name: @unused_name() })
    }
  }

  @now = later
}

// An advisory is numbered as it comes in, since the forecaster may have entered some of their own.
fn Drill.unused_name(self) -> Text {
  var number = 11 + @watch.forecasts.size
  while @watch.forecasts.any(it => it.name == "Advisory {number}") { number += 1 }
  "Advisory {number}"
}

pub fn Drill.next_advisory_at(self) -> Minute? {
  advisories.first_where(forecast => forecast.entered_at > @now)?.entered_at
}

fn Drill.work(edit self, title: Str, time: Minute) {
  @advance_to(time)
  id = @watch.duties.keys().first_where(id => @watch.duties.get(id)?.title == title)
    else panic("that's a standard duty")
  @watch.complete(id, @watch.forecasts.size - 1, time)
}

fn advisory(issued: Int, wind: Window, surge_peak: Window, surge: Rise) -> Forecast {
  Forecast {
    name: "Advisory",
    entered_at: at(issued),
    wind,
    surge_peak,
    surge,
    tide_table: tide_table(),
    sun: Sun { rise: at(6, 50), set: at(19, 20) },
  }
}

fn tide_table() -> TideTable {
  heights: List<Height> = [
    0.28, 1.41, 0.33, 1.31, 0.22, 1.48, 0.28, 1.36, 0.17, 1.55, 0.22, 1.42, 0.12, 1.62, 0.18, 1.47,
    0.09, 1.66, 0.15, 1.50,
  ]

  var built = TideTable()
  for i, height in heights {
    tide = Tide {
      at: at(3, 20 + 373 * (i - 4)),
      height,
      turn: if i % 2 == 0 { :low } else { :high },
    }

    if not built.add(tide) { panic("the drill's tides take turns") }
  }

  built
}

fn at(hours: Int, minutes: Int = 0) -> Minute { monday + hours * hour + minutes }

fn between(earliest: Int, latest: Int) -> Window {
  Window { earliest: at(earliest), latest: at(latest) }
}
