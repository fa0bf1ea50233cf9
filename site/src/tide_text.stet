// A tide table as text, with a row such as "2026-09-14 09:33 1.48 H" for each high and low.
import time { Date, TimeOfDay }
import unicode
import ./local_time
import ./problem { Problem }
import ./tides { Tide, TideTable, Turn, max_tides }
import ./units { Height, Meters }

type FineMeters = Decimal(6)

pub fn write(tide_table: TideTable, zone: Str) -> Text {
  rows = tide_table.tides.map(tide => {
    letter = if tide.turn == :high { "H" } else { "L" }
    "{local_time.format("%Y-%m-%d %H:%M", tide.at, zone)} {tide.height} {letter}"
  })

  rows.join("\n")
}

pub fn parse(text: Str, zone: Str) -> TideTable {
  var tide_table = TideTable()
  for index, line in text.lines() {
    if wrong_word_in_heading(line, zone) is some(word) {
      fail at_line(index, "says \"{word}\". Enter a table that's in meters and station time.")
    }

    // A line with no digits is blank, or a heading.
    if not line.bytes.any(byte => byte.is_digit()) { continue }
    tide =
      parse_row(line, zone) else fail at_line(index, "should look like 2026-09-14 09:33 1.48 H.")
    if not tide_table.add(tide) { fail at_line(index, why_refused(tide_table.tides, tide)) }
  }

  tide_table
}

// The first word that says that the table isn't in meters, or isn't in the station's time.
fn wrong_word_in_heading(line: Str, zone: Str) -> Text? {
  is_row = line.trim().bytes.first() is some(first) and first.is_digit()
  if is_row { return none }
  unicode
    .split_where(line, char => not unicode.is_letter(char))
    .first_where(word => is_wrong_word(word.lower_ascii(), zone))
}

table is_wrong_word(word: Str, zone: Str) -> Bool {
  "ft" or "feet" or "foot" or "cm" | _                  => true
  "gmt" or "utc"                   | "UTC" or "Etc/UTC" => false
  "gmt" or "utc"                   | _                  => true
  _                                | _                  => false
}

fn at_line(index: Int, complaint: Str) -> Problem {
  Problem("Line {index + 1} of the tide table {complaint}")
}

fn why_refused(tides: [Tide], tide: Tide) -> Text {
  last = tides[tides.size - 1]
  if tides.size == max_tides {
    return "is past the limit of {max_tides} tides. Keep the days around the storm."
  }

  if tide.at <= last.at { return "isn't later than the tide before it." }
  if tide.turn == last.turn {
    return "is a second {tide.turn.name} in a row. List both highs and lows."
  }

  "doesn't fit the tide before it. Check its height, and that no day is missing."
}

fn parse_row(line: Str, zone: Str) -> Tide? {
  spaced = line.replace(",", " ").replace("/", "-").lower_ascii()
  [date, clock, height, turn] = spaced.words().list() else return none
  Tide {
    at: try local_time.instant(
      try Date.parse(date),
      try TimeOfDay.parse(clock.pad_start(5, fill: '0')),
      zone,
    ),
    height: try parse_height(height),
    turn: try parse_turn(turn),
  }
}

// Agencies publish millimeters, which are rounded up so that the water is never understated.
fn parse_height(text: Str) -> Height? {
  Height.of(try Meters.from_decimal(try FineMeters.read(text), :ceiling))
}

table parse_turn(word: Str) -> Turn? {
  "h" or "high" => :high
  "l" or "low"  => :low
  else          => none
}
