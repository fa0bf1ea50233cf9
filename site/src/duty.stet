// A duty: when it's due, which bulletins take its place, and when its numbers have gone stale.
import json { Json }
import ./flood { Levels }
import ./forecast { Anchor, Forecast }
import ./units { Rise, hour }

// A week is as far ahead as storms are forecast.
pub type Hours = Int where 0 <= it <= 168, "Enter whole hours, from 0 to 168."

pub data Tolerance { height: Rise, hours: Hours }
pub type Kind = task | bulletin(series: Text) | briefing(Tolerance)

pub data Duty {
  title: Text,
  kind: Kind,
  anchor: Anchor,
  hours_before: Hours,
  // The id of the flood level that calls for this duty, if it isn't demanded in every storm.
  needs: Text? = none,
}

Duty is Json

pub fn Duty.fits(self, levels: Levels) -> Bool {
  if @needs is some(id) { levels.has(id) } else { true }
}

pub fn Duty.deadline(self, forecast: Forecast) -> Int {
  claim result == forecast.time_of(@anchor) - @hours_before * 60
  claim if @anchor == :wind { result == forecast.wind.earliest - @hours_before * 60 }

  // However early in its range the storm comes, a duty that's done on time has all of its lead.
  claim result + @hours_before * 60
    <= if @anchor == :water { forecast.surge_peak.earliest } else { forecast.wind.earliest }

  forecast.time_of(@anchor) - @hours_before * hour
}

// The late ends of the ranges aren't mentioned, so it follows that they can't move a deadline.
pub proof fn a_faster_storm_never_puts_a_duty_off(duty: Duty, faster: Forecast, slower: Forecast) {
  require faster.tide_table == slower.tide_table and faster.sun == slower.sun
  require faster.wind.earliest <= slower.wind.earliest
  require faster.surge_peak.earliest <= slower.surge_peak.earliest
  claim duty.deadline(faster) <= duty.deadline(slower)
}

// Whether this is a later bulletin in the other's series. Both have to count down to the same
// moment, or a new forecast could swap them, and an old bulletin would stand in for a newer one.
pub fn Duty.follows(self, other: Duty) -> Bool {
  claim if result { @kind is :bulletin(_) and @kind == other.kind }

  @kind is :bulletin(_)
    and @kind == other.kind
    and @anchor == other.anchor
    and @hours_before < other.hours_before
}

// However close their deadlines are, the later of two such bulletins follows the earlier.
pub proof fn a_series_goes_by_deadline(one: Duty, other: Duty, forecast: Forecast) {
  spec is_one_series = one.kind is :bulletin(series) and other.kind == :bulletin(series)
  spec is_later = one.deadline(forecast) > other.deadline(forecast)
  claim one.follows(other) == (is_one_series and one.anchor == other.anchor and is_later)
}

// What a briefing goes out with. A bulletin is judged by the level alone.
pub type Figure = level | height | time(Anchor)

const figures: List<Figure> = [:level, :height, :time(:wind), :time(:water), :time(:daylight)]

fn Duty.has_drifted(
  self,
  figure: Figure,
  levels: Levels,
  briefed: Forecast,
  current: Forecast,
) -> Bool {
  match (@kind, figure) {
    (:task, _) => false
    (_, :level) => briefed.level(levels) != current.level(levels)
    (:bulletin(_), _) => false
    (:briefing(tolerance), :height) =>
      (current.highest_water() - briefed.highest_water()).abs() > tolerance.height
    // The last daylight jumps by a whole day, which only matters to those who count down to it.
    (_, :time(:daylight)) if @anchor != :daylight => false
    (:briefing(tolerance), :time(anchor)) =>
      (current.time_of(anchor) - briefed.time_of(anchor)).abs() > tolerance.hours * hour
  }
}

// What has changed too much since this duty was done.
pub fn Duty.stale_figures(
  self,
  levels: Levels,
  briefed: Forecast,
  current: Forecast,
) -> List<Figure> {
  claim result.is_empty() == still_stands(self, levels, briefed, current)

  figures.filter(figure => @has_drifted(figure, levels, briefed, current))
}

pub spec fn still_stands(duty: Duty, levels: Levels, briefed: Forecast, current: Forecast) -> Bool {
  (duty.kind == :task or briefed.level(levels) == current.level(levels))
    and is_within_tolerance(duty, briefed, current)
}

spec fn is_within_tolerance(duty: Duty, briefed: Forecast, current: Forecast) -> Bool {
  :briefing(tolerance) = duty.kind else return true
  slack = tolerance.hours * 60
  current.highest_water() <= briefed.highest_water() + tolerance.height
    and briefed.highest_water() <= current.highest_water() + tolerance.height
    and -slack <= current.wind.earliest - briefed.wind.earliest <= slack
    and -slack <= current.time_of(:water) - briefed.time_of(:water) <= slack
    and -slack <= duty.deadline(current) - duty.deadline(briefed) <= slack
}
