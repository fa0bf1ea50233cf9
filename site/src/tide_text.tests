import messages
import ./samples { at, tide_table }

with Intl = messages.English {}

fn complaint_about(second_row: Str) -> Text {
  _ = parse("2026-09-14 09:33 1.48 H\n{second_row}", "UTC") catch problem { return problem.message }
  "none"
}

test "a table reads back as it was written" {
  expect parse(write(tide_table(), "UTC"), "UTC") == tide_table()
}

test "a table may have a heading, commas, tabs, slashes and millimeters" {
  pasted = "Date Time, Prediction, Type\r\n2026-09-14 03:20,-0.126,L\r\n\r\n2026/09/14\t9:33\t1.481\tHigh\r\n"
  expect write(parse(pasted, "UTC"), "UTC") == "2026-09-14 03:20 -0.12 L\n2026-09-14 09:33 1.49 H"
}

test "a bad row is named, with what's wrong with it" {
  for row in [
    "2026-09-14 15:46 0.28",
    "2026-09-31 15:46 0.28 L",
    "2026-09-14 03:46 PM 0.28 L",
    "2026-09-14 15:46 128 L",
    "2026-09-14 15:46 0.92 ft",
  ] {
    expect complaint_about(row)
      == "Line 2 of the tide table should look like 2026-09-14 09:33 1.48 H."
  }

  expect complaint_about("2026-09-14 03:20 0.22 L").contains("isn't later")
  expect complaint_about("2026-09-14 21:59 1.36 H").contains("a second high in a row")
  expect complaint_about("2026-09-15 15:46 0.28 L").contains("no day is missing")
}

test "a table that's too long is refused, and not cut short" {
  rows = List.filled_by(251, i => {
    "{local_time.format("%Y-%m-%d %H:%M", at(6 * i), "UTC")} {if i % 2 == 0 { "1 H" } else { "0 L" }}"
  })

  expect parse(rows[..250].join("\n"), "UTC").tides.size == 250
  expect parse(rows.join("\n"), "UTC") fails Problem { .. }
}
