import signpairs { Codes, Hand }
import system { FakeLog, FakeStdout }

test "the demo offers neither a homonym nor a variant as a second wrong answer" {
  var stdout = FakeStdout.new()
  code = with Console = edit stdout, Log = FakeLog.new() { main() }
  printed = stdout.out.utf8_lossy()
  expect code == 0
  expect printed.contains("APRENDER and OUVIR, in place: forehead or right ear")
  expect printed.count("that's SÁBADO") + printed.count("that's LARANJA") == 1
  expect printed.contains("that's SABER") and not printed.contains("that's MÃE")
  expect printed.contains("AMAR: 2 confirmed, 1 unrecorded, 0 wrong")
}

fn demo_dictionary() -> Dictionary { Dictionary.new(scheme(), spreadsheet.read_signs(sheet)) }

test "an L in both hands finds the two signs that have it" {
  dictionary = demo_dictionary()
  hand: Hand = :active([("handshape", "L")])
  found = dictionary.find([Phase { right: hand, left: hand }])
  expect found.map(each => (label(dictionary, each.sign), each.confirmed))
    == [("TRABALHAR", 2), ("TELEVISÃO", 2)]
}

// What a learner sees each hand do in a two-handed sign: its handshape, place and movement.
const two_handed: [(Str, [Str], [Str])] = [
  ("TRABALHAR", ["L", "in front", "back and forth"], ["L", "in front", "back and forth"]),
  ("TELEVISÃO", ["L", "in front", "up and down"], ["L", "in front", "up and down"]),
]

// The test runs for each choice of the features that are remembered.
fn remembered(seen: [Str]) -> Codes {
  var codes: Codes = []
  for at, feature in ["handshape", "place", "movement"] {
    if each(true, false) { codes.push((feature, seen[at])) }
  }

  codes
}

test "whatever a learner rightly remembers of a two-handed sign finds it, and is confirmed" {
  dictionary = demo_dictionary()
  signs = dictionary.signs.filter(sign => {
    sign.phases.any(phase => phase.right is :active(_) and phase.left is :active(_))
  })

  expect signs.map(sign => sign.entry[..]) == two_handed.map(seen => seen.0)

  (entry, right_seen, left_seen) = each(two_handed)
  (right, left) = (remembered(right_seen), remembered(left_seen))
  expect dictionary.find([Phase { right: :active(right), left: :active(left) }]).any(found => {
    label(dictionary, found.sign) == entry and found.confirmed == right.size + left.size
  })
}

test "a hand can't be coded as the same as the other" {
  row =
    "CASA,,1,L,in front,tap,{each("same,in front,tap", "L,same,tap", "L,in front,same")},neutral"
  outcome = outcome_of("{sheet}{row}\n")
  expect outcome.refusal.contains("\"same\"") and outcome.printed == ""
}

test "a change in both hands is in the lesson on movement, and isn't a single difference" {
  expect outcome_of(sheet).printed == """
    Pairs with a single difference:
      APRENDER and SÁBADO, in place: forehead or mouth
      APRENDER and LARANJA, in place: forehead or mouth
      APRENDER and OUVIR, in place: forehead or right ear
      SÁBADO and OUVIR, in place: mouth or right ear
      LARANJA and OUVIR, in place: mouth or right ear
      QUEIJO and PEDRA, in handshape: L or P
      TRISTE and DESCULPA, in expression: sad or pleading
      MÃE (RJ) and SABER, in place: nose or forehead
      MÃE (RS) and SABER, in place: right cheek or forehead
    Perhaps pairs with APRENDER, once they're recorded in full:
      AMAR
    Which of these videos shows APRENDER?
      1 is wrong: that's SÁBADO, with another place
      2 is right
      3 is wrong: that's OUVIR, with another place
    Which of these videos shows MÃE (RJ)?
      1 is right
      2 is wrong: that's SABER, with another place
    A learner saw an S hand at the chest, and a neutral face:
      AMAR: 2 confirmed, 1 unrecorded, 0 wrong
      APRENDER: 2 confirmed, 0 unrecorded, 1 wrong
      SÁBADO: 2 confirmed, 0 unrecorded, 1 wrong
    Minimal pairs in a lesson on movement:
      TRABALHAR and TELEVISÃO: back and forth or up and down

    """
}

data Outcome { printed: Text, refusal: Text }

fn outcome_of(text: Str) -> Outcome {
  var stdout = FakeStdout.new(), refusal = ""
  with Console = edit stdout {
    report_on(text) catch e { refusal = "{e}" }
  }

  Outcome { printed: stdout.out.utf8_lossy(), refusal }
}

test "a mistyped heading refuses the sheet, and is quoted" {
  (meant, typed) =
    each(("right place", "Right place"), ("right place", "rigth place"), ("region", "Region"))
  outcome = outcome_of(sheet.replace(meant, typed))
  expect outcome.refusal.contains("\"{typed}\"") and outcome.printed == ""
}

// The sheet with a column of notes, and then one that has no heading and `stray` in one cell.
fn with_two_more_columns(stray: Str) -> Text {
  var text = ""
  for at, line in sheet.lines() {
    note = if at == 0 { "notes" } else { "check the video" }
    text.add("{line},{note},{if at == 5 { stray } else { "" }}\n")
  }

  text
}

test "notes and an empty column change nothing" {
  outcome = outcome_of(with_two_more_columns(""))
  expect outcome == outcome_of(sheet) and outcome.refusal == ""
}

test "a cell under no heading refuses the sheet, with its column's number" {
  outcome = outcome_of(with_two_more_columns("tap"))
  expect outcome.refusal.contains("column 12 ") and outcome.printed == ""
}

test "a sheet with any number of signs gets a report, even with none" {
  outcome = outcome_of(sheet.lines()[..each(0..=sheet.lines().size)].join("\n"))
  expect outcome.refusal == "" and outcome.printed.contains("A learner saw")
}
