// Instants as the station's clocks show them, whatever zone this device is in.
import locale
import time { Date, TimeOfDay }
import zone { LocalTime }
import ./units { Minute }

pub fn is_known(zone_name: Str) -> Bool {
  not zone_name.is_empty() and locale.utc_offset(Moment.from_ms(0), zone: zone_name) is not none
}

pub fn minute_of(moment: Moment) -> Minute? { Minute.of(moment.ms().floor_div(60_000)) }

// A time that the clocks repeat in autumn is taken the first time, which is the safer for a
// deadline.
pub fn instant(date: Date, of_day: TimeOfDay, zone_name: Str) -> Minute? {
  minute_of(try locale.moment_at(date, of_day, zone: zone_name))
}

// These two are for a date and time as a form's field holds it.
pub fn read_field(typed: Str, zone_name: Str) -> Minute? {
  wall = try LocalTime.read(typed)
  instant(wall.date, wall.time, zone_name)
}

pub fn write_field(at: Int, zone_name: Str) -> Text { format("%Y-%m-%dT%H:%M", at, zone_name) }

pub fn on_wall(at: Int, zone_name: Str) -> LocalTime {
  moment = shifted(at, zone_name)
  LocalTime { date: time.date(moment), time: time.time_of_day(moment) }
}

// The start of each day after the one that `from` is in, up to `to`.
pub fn midnights(from: Int, to: Int, zone_name: Str) -> List<Minute> {
  midnight = TimeOfDay { hour: 0, minute: 0, second: 0, ms: 0 }
  days = on_wall(from, zone_name).date.through(on_wall(to, zone_name).date)
  days[1..].filter_map(date => instant(date, midnight, zone_name))
}

// "14:05"
pub fn clock(at: Int, zone_name: Str) -> Text { format("%H:%M", at, zone_name) }

// "Mon 14:05"
pub fn short(at: Int, zone_name: Str) -> Text { format("%a %H:%M", at, zone_name) }

// "Mon 14 Sep, 14:05"
pub fn long(at: Int, zone_name: Str) -> Text { format("%a %-d %b, %H:%M", at, zone_name) }

pub fn format(pattern: Str, at: Int, zone_name: Str) -> Text {
  zone.format(pattern, shifted(at, zone_name))
}

// The moment at which UTC shows what the station's clocks do at this one.
fn shifted(at: Int, zone_name: Str) -> Moment {
  moment = Moment.checked_from_ms(at * 60_000) else panic("a deadline is near a forecast's times")
  moment + (locale.utc_offset(moment, zone: zone_name) else panic("a watch's zone is a known one"))
}
