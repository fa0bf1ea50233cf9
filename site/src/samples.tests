// Small values for the rules' tests. Times are in hours, counted from a midnight.
import ./tides { Tide, TideTable }
import ./units { Height, Minute, Window, day, hour }

pub fn at(hours: Int) -> Minute { 1000 * day + hours * hour }

pub fn between(earliest: Int, latest: Int) -> Window {
  Window { earliest: at(earliest), latest: at(latest) }
}

// The highs are at hours 48, 60, 72, 84 and 96, and a low of 0.20 m follows each by six hours.
pub fn tide_table() -> TideTable {
  highs: List<Height> = [1.50, 1.80, 1.40, 1.90, 1.60]
  var built = TideTable()
  for i, height in highs {
    expect built.add(Tide { at: at(48 + 12 * i), height, turn: :high })
    expect built.add(Tide { at: at(54 + 12 * i), height: 0.20, turn: :low })
  }

  built
}
