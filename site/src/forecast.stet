// A forecast, and the three moments in it that duties count down to.
import json { Json }
import ./flood { Level, Levels }
import ./tides { TideTable }
import ./units { Meters, Minute, Rise, Window, day }

pub table Anchor | label: Str      | phrase: Str {
  daylight       | "Last daylight" | "last daylight"
  wind           | "Wind arrives"  | "the wind"
  water          | "Highest water" | "highest water"
}

// Any one sunrise and sunset near the storm. They're taken to repeat every 24 hours.
pub data Sun { rise: Minute, set: Minute }

pub data Forecast {
  name: Text,
  entered_at: Minute,
  wind: Window,
  surge_peak: Window,
  surge: Rise,
  tide_table: TideTable,
  sun: Sun,
} where tide_table.covers(surge_peak) and is_one_storm(wind, surge_peak)

Forecast is Json

// Times that are over a week apart have a slip in a date.
pub fn is_one_storm(wind: Window, surge_peak: Window) -> Bool {
  max(wind.latest, surge_peak.latest) - min(wind.earliest, surge_peak.earliest) <= 7 * day
}

pub fn Forecast.time_of(self, anchor: Anchor) -> Int {
  claim match anchor {
    :daylight => (result - @sun.set) % (24 * 60) == 0 and 0 <= @wind.earliest - result < 24 * 60
    :wind => result == @wind.earliest
    :water => result == @tide_table.soonest_crest(@surge_peak)
  }

  match anchor {
    :daylight => @sun.last_set_by(@wind.earliest)
    :wind => @wind.earliest
    :water => @tide_table.soonest_crest(@surge_peak)
  }
}

// The end of the range in which a moment may come. It's shown, but no deadline goes by it.
pub fn Forecast.latest_time_of(self, anchor: Anchor) -> Int {
  // The danger is never over before its range is.
  claim result >= @time_of(anchor)
  claim if anchor == :wind { result == @wind.latest }
  claim if anchor == :water { result == @tide_table.latest_crest(@surge_peak) }

  match anchor {
    :daylight => @sun.last_set_by(@wind.earliest)
    :wind => @wind.latest
    :water => @tide_table.latest_crest(@surge_peak)
  }
}

// The last sunset that's sure to come before the wind. The part of a day that's left before a
// morning's wind doesn't count, or work that needs light would fall due in the night before it.
pub fn Sun.last_set_by(self, wind_at: Minute) -> Int {
  claim wind_at - day < result <= wind_at
  claim (result - @set) % day == 0

  wind_at - (wind_at - @set).floor_mod(day)
}

pub fn Forecast.highest_tide(self) -> Meters { @tide_table.highest_around(@surge_peak) }

// The worst case, in which the surge peaks at high tide.
pub fn Forecast.highest_water(self) -> Meters {
  claim result == @tide_table.highest_around(@surge_peak) + @surge

  @highest_tide() + @surge
}

pub fn Forecast.level(self, levels: Levels) -> Level? {
  claim result == flood.reached(levels, @tide_table.highest_around(@surge_peak) + @surge)

  flood.reached(levels, @highest_water())
}
