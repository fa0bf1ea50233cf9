// Small values for the rules' tests. Times are in hours, counted from a midnight.
import ./duty { Duty, Hours, Tolerance }
import ./forecast { Forecast, Sun }
import ./tides { Tide, TideTable }
import ./units { Height, Minute, Rise, Window, day, hour }

pub fn at(hours: Int) -> Minute { 1000 * day + hours * hour }

pub fn between(earliest: Int, latest: Int) -> Window {
  Window { earliest: at(earliest), latest: at(latest) }
}

// The highs are at hours 48, 60, 72, 84 and 96, and a low of 0.20 m follows each by six hours.
pub fn tide_table() -> TideTable {
  highs: List<Height> = [1.50, 1.80, 1.40, 1.90, 1.60]
  var built = TideTable()
  for i, height in highs {
    expect built.add(Tide { at: at(48 + 12 * i), height, turn: :high })
    expect built.add(Tide { at: at(54 + 12 * i), height: 0.20, turn: :low })
  }

  built
}

// The wind's window is eight hours long and the surge's is two. The sun is up from 06:00 to 19:00.
pub fn storm(wind: Int = 60, peak: Int = 68, surge: Rise = 2.00) -> Forecast {
  Forecast {
    name: "Wind at {wind}",
    entered_at: at(0),
    wind: between(wind, wind + 8),
    surge_peak: between(peak, peak + 2),
    surge,
    tide_table: tide_table(),
    sun: Sun { rise: at(6), set: at(19) },
  }
}

pub fn chore(hours_before: Hours) -> Duty {
  Duty { title: "Chore", kind: :task, anchor: :wind, hours_before }
}

pub fn bulletin(hours_before: Hours, series: Str = "Public") -> Duty {
  Duty { title: "Bulletin", kind: :bulletin(series), anchor: :wind, hours_before }
}

pub fn briefing(hours_before: Hours) -> Duty {
  Duty {
    title: "Briefing",
    kind: :briefing(Tolerance { height: 0.30, hours: 3 }),
    anchor: :wind,
    hours_before,
  }
}
