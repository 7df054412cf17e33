import system { FakeLog, FakeStdout }

test "the demo offers neither a homonym nor a variant as a second wrong answer" {
  var stdout = FakeStdout.new()
  code = with Console = edit stdout, Log = FakeLog.new() { main() }
  printed = stdout.out.utf8_lossy()
  expect code == 0
  expect printed.contains("APRENDER and OUVIR, in place: forehead or right ear")
  expect printed.count("that's SÁBADO") + printed.count("that's LARANJA") == 1
  expect printed.contains("that's SABER") and not printed.contains("that's MÃE")
  expect printed.contains("AMAR: 2 confirmed, 1 unrecorded, 0 wrong")
}

data Outcome { printed: Text, refusal: Text }

fn outcome_of(text: Str) -> Outcome {
  var stdout = FakeStdout.new(), refusal = ""
  with Console = edit stdout {
    report_on(text) catch e { refusal = "{e}" }
  }

  Outcome { printed: stdout.out.utf8_lossy(), refusal }
}

test "a mistyped heading refuses the sheet, and is quoted" {
  (meant, typed) =
    each(("right place", "Right place"), ("right place", "rigth place"), ("region", "Region"))
  outcome = outcome_of(sheet.replace(meant, typed))
  expect outcome.refusal.contains("\"{typed}\"") and outcome.printed == ""
}

// The sheet with a column of notes, and then one that has no heading and `stray` in one cell.
fn with_two_more_columns(stray: Str) -> Text {
  var text = ""
  for at, line in sheet.lines() {
    note = if at == 0 { "notes" } else { "check the video" }
    text.add("{line},{note},{if at == 5 { stray } else { "" }}\n")
  }

  text
}

test "notes and an empty column change nothing" {
  outcome = outcome_of(with_two_more_columns(""))
  expect outcome == outcome_of(sheet) and outcome.refusal == ""
}

test "a cell under no heading refuses the sheet, with its column's number" {
  outcome = outcome_of(with_two_more_columns("tap"))
  expect outcome.refusal.contains("column 12 ") and outcome.printed == ""
}

test "a sheet with any number of signs gets a report, even with none" {
  outcome = outcome_of(sheet.lines()[..each(0..=sheet.lines().size)].join("\n"))
  expect outcome.refusal == "" and outcome.printed.contains("A learner saw")
}
