// The timeline's geometry. Positions are percentages of its width and height.
import math
import ./forecast { Anchor, Forecast, Sun }
import ./tides { Tide }
import ./units { Meters, day, hour }

pub data Span { from: Int, to: Int }

// The time that the chart shows. It leaves out the present if that's days from any of the rest.
pub fn axis_for(forecast: Forecast, deadlines: [Int], now: Int) -> Span {
  first = (Anchor.all.map(anchor => forecast.time_of(anchor)) + deadlines).min()
    else panic("there are anchors")
  last = max(forecast.wind.latest, flood_span(forecast).to)
  present = if first - 4 * day <= now <= last + 2 * day { now } else { first }
  Span { from: min(first, present) - 2 * hour, to: max(last, present) + 8 * hour }
}

pub fn Span.has(self, at: Int) -> Bool { @from <= at <= @to }

pub fn Span.percent(self, at: Int) -> F64 {
  100.0 * F64(at.clamp(@from, @to) - @from) / F64(@to - @from)
}

pub fn nights(axis: Span, sun: Sun) -> List<Span> {
  length = (sun.rise - sun.set).floor_mod(day)
  first_sunset = axis.from - (axis.from - sun.set).floor_mod(day)
  var found = List<Span>()
  for sunset in first_sunset..axis.to by day {
    found.push(Span { from: sunset, to: sunset + length })
  }

  found
}

// When the highest water may come.
pub fn flood_span(forecast: Forecast) -> Span {
  Span { from: forecast.time_of(:water), to: forecast.latest_time_of(:water) }
}

// The heights at the bottom and the top of the water's lane, in meters.
pub data Gauge { bottom: F64, top: F64 }

pub fn gauge_for(forecast: Forecast) -> Gauge {
  var lowest = forecast.highest_water(), highest = forecast.highest_water()
  for tide in forecast.tide_table.tides {
    (lowest, highest) = (min(lowest, tide.height), max(highest, tide.height))
  }

  Gauge { bottom: to_float(lowest) - 0.3, top: to_float(highest) + 0.1 }
}

pub fn Gauge.percent(self, height: Meters) -> F64 { @from_top(to_float(height)) }

fn Gauge.from_top(self, level: F64) -> F64 { 100.0 * (@top - level) / (@top - @bottom) }

// The outline of the water during a span, with the tide lifted by a surge, as SVG points.
pub fn water_outline(tides: [Tide], span: Span, surge: Meters, axis: Span, gauge: Gauge) -> Text {
  steps = 160
  (from, to) = (max(span.from, tides[0].at), min(span.to, tides[tides.size - 1].at))
  surface = List.filled_by(steps + 1, step => {
    at = from + (to - from) * step / steps
    point(axis.percent(at), gauge.from_top(level_at(tides, at) + to_float(surge)))
  })

  "{point(axis.percent(from), 100.0)} {surface.join(" ")} {point(axis.percent(to), 100.0)}"
}

// Between two turns the tide is drawn as half of a cosine wave. No deadline depends on that.
fn level_at(tides: [Tide], at: Int) -> F64 {
  next = max(1, tides.partition_point(tide => tide.at < at))
  (before, after) = (tides[next - 1], tides[next])
  angle = math.pi * F64(at - before.at) / F64(after.at - before.at)
  to_float(before.height) + to_float(after.height - before.height) * (1.0 - angle.cos()) / 2.0
}

fn point(x: F64, y: F64) -> Text { "{x.to_fixed(2)},{y.to_fixed(2)}" }

fn to_float(height: Meters) -> F64 { F64(height.units) / 100.0 }
