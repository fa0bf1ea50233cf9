// How the page words spans of time, heights and rules.
import ./checklist { Item }
import ./duty { Duty, Figure, Kind, Tolerance }
import ./flood { Level, Levels }
import ./forecast { Forecast }
import ./units { Meters, hour }

// Long spans stay in hours, which is how forecasters count.
pub fn span(minutes: Int) -> Text {
  match (minutes.abs() / hour, minutes.abs() % hour) {
    (0, rest) => "{rest} min"
    (hours, 0) => "{hours} h"
    (hours, rest) => "{hours} h {rest} min"
  }
}

pub fn countdown(minutes: Int) -> Text {
  if minutes == 0 { return "now" }
  if minutes > 0 { "in {span(minutes)}" } else { "{span(minutes)} ago" }
}

pub fn overdue(minutes: Int) -> Text {
  if minutes == 0 { "Overdue as of now" } else { "Overdue by {span(minutes)}" }
}

pub fn time_shift(minutes: Int) -> Text {
  "{span(minutes)} {if minutes < 0 { "earlier" } else { "later" }}"
}

pub fn height_shift(change: Meters) -> Text {
  "{change.abs()} m {if change < 0 { "lower" } else { "higher" }}"
}

pub fn drift(figure: Figure, briefed: Forecast, current: Forecast) -> Text {
  match figure {
    :level => "Flood level"
    :height => "Water {height_shift(current.highest_water() - briefed.highest_water())}"
    :time(anchor) =>
      "{anchor.label} {time_shift(current.time_of(anchor) - briefed.time_of(anchor))}"
  }
}

pub fn tally(items: [Item]) -> Text {
  overdue = items.count(item => item.status == :overdue)
  reopened = items.count(item => item.status == :reopened)
  superseded = items.count(item => item.status is :superseded(_))
  "{overdue} overdue, {reopened} reopened and {superseded} superseded"
}

pub fn lead(duty: Duty) -> Text { "{duty.hours_before} h before {duty.anchor.phrase}" }

pub fn name_and_height(level: Level) -> Text { "{level.name}, {level.height} m" }

// "Minor · 0.08 m below Moderate", or none if there are no levels.
pub fn flooding(levels: Levels, water: Meters) -> Text? {
  var halves = List<Text>()
  if flood.reached(levels, water) is some(level) { halves.push(level.name) }
  if flood.next_above(levels, water) is some(next) {
    halves.push("{next.height - water} m below {next.name}")
  }

  if halves.is_empty() { none } else { halves.join(" · ") }
}

pub fn still_in_force(level: Level) -> Text { "{level.name} still in force" }

pub fn limits(tolerance: Tolerance) -> Text { "{tolerance.height} m or {tolerance.hours} h" }

pub table kind_name(kind: Kind) -> Str {
  :task        => "Task"
  :bulletin(_) => "Bulletin"
  :briefing(_) => "Briefing"
}

expect [-61, 0, 59, 3000].map(countdown) == ["1 h 1 min ago", "now", "in 59 min", "in 50 h"]
expect time_shift(-90) == "1 h 30 min earlier" and time_shift(60) == "1 h later"
expect height_shift(-0.05) == "0.05 m lower" and height_shift(1.20) == "1.20 m higher"
