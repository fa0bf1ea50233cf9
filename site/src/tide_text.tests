import messages
import ./samples { at, tide_table }

with Intl = messages.English {}

fn complaint_about(second_row: Str) -> Text {
  _ = parse("2026-09-14 09:33 1.48 H\n{second_row}", "UTC") catch problem { return problem.message }
  "none"
}

test "a table reads back as it was written" {
  expect parse(write(tide_table(), "UTC"), "UTC") == tide_table()
}

test "a table may have a heading, commas, tabs, slashes and millimeters" {
  pasted = "Date Time, Prediction, Type\r\n2026-09-14 03:20,-0.126,L\r\n\r\n2026/09/14\t9:33\t1.481\tHigh\r\n"
  expect write(parse(pasted, "UTC"), "UTC") == "2026-09-14 03:20 -0.12 L\n2026-09-14 09:33 1.49 H"
}

test "a bad row is named, with what's wrong with it" {
  for row in [
    "2026-09-14 15:46 0.28",
    "2026-09-31 15:46 0.28 L",
    "2026-09-14 03:46 PM 0.28 L",
    "2026-09-14 15:46 128 L",
    "2026-09-14 15:46 0.92 ft",
  ] {
    expect complaint_about(row)
      == "Line 2 of the tide table should look like 2026-09-14 09:33 1.48 H."
  }

  expect complaint_about("2026-09-14 03:20 0.22 L").contains("isn't later")
  expect complaint_about("2026-09-14 21:59 1.36 H").contains("a second high in a row")
  expect complaint_about("2026-09-15 15:46 0.28 L").contains("no day is missing")
}

test "a table that's too long is refused, and not cut short" {
  rows = List.filled_by(251, i => {
    "{local_time.format("%Y-%m-%d %H:%M", at(6 * i), "UTC")} {if i % 2 == 0 { "1 H" } else { "0 L" }}"
  })

  expect parse(rows[..250].join("\n"), "UTC").tides.size == 250
  expect parse(rows.join("\n"), "UTC") fails Problem { .. }
}

fn refusal_of(text: Str, zone: Str) -> Text? {
  _ = parse(text, zone) catch problem { return problem.message }
  none
}

fn naming(line: Int, word: Str) -> Text {
  "Line {line} of the tide table says \"{word}\". Enter a table that's in meters and station time."
}

type Meaning = other_unit | universal_time | harmless

table Word  | spelling: Str | meaning: Meaning {
  ft        | "ft"          | :other_unit
  feet      | "Feet"        | :other_unit
  foot      | "foot"        | :other_unit
  cm        | "cm"          | :other_unit
  gmt       | "gmt"         | :universal_time
  utc       | "Utc"         | :universal_time
  meters    | "meters"      | :harmless
  lowestoft | "Lowestoft"   | :harmless
  footdee   | "Footdee"     | :harmless
  dutch     | "Dutch"       | :harmless
  acme      | "Acme"        | :harmless
  falshoft  | "Falshöft"    | :harmless
}

const gaps: List<Text> = [" ", "\t", ",", "(", ") ", "_", "/", ".", "-", "\"", "\u{a0}", "–"]
type Gap = Int where 0 <= it < gaps.size
data HeadingWord { word: Word, is_in_capitals: Bool, gap: Gap }

fn HeadingWord.typed(self) -> Text {
  if @is_in_capitals { @word.spelling.upper_ascii() } else { @word.spelling }
}

test "a heading is refused just when one of its words names another unit or another clock" (
  words: List<HeadingWord>,
  is_in_utc: Bool,
) {
  heading = words.map(it => "{gaps[it.gap]}{it.typed()}").join("")
  wrong = words.first_where(it => match it.word.meaning {
    :other_unit => true
    :universal_time => not is_in_utc
    :harmless => false
  })

  expect refusal_of("Tides\n\n{heading}", if is_in_utc { "UTC" } else { "Europe/London" })
    == wrong.map(it => naming(3, it.typed()))
}

test "a watch in UTC accepts GMT, but not feet" {
  rows = write(tide_table(), "UTC")
  expect parse("Time (GMT)\n{rows}", "UTC") == tide_table()
  expect refusal_of("Time (GMT)", "Etc/UTC") is none
  expect refusal_of("Time (GMT), feet\n{rows}", "UTC") == naming(1, "feet")
}

test "the word is named below the rows too, and in a heading that has a number" {
  rows = write(tide_table(), "UTC")
  expect refusal_of("{rows}\nHeights are in cm", "UTC") == naming(11, "cm")
  expect refusal_of("Station 8518750, ft\n{rows}", "UTC") == naming(1, "ft")
}
