// Reads signs from a spreadsheet that has a row for each phase, and columns such as "right place".
// An empty cell is unrecorded, and a hand whose cells are all "-" is resting. Any other "-" is a
// code, which `Dictionary.new` refuses unless the scheme has it.
import csv
import signpairs { Codes, Hand, Phase, Sign }

pub data BadRow { line: Size }

BadRow is Shown {
  fn text(self) -> Text {
    "line {@line} needs an entry, and either phase 1 or the next phase of the sign above"
  }
}

pub fn read_signs(text: Str) -> List<Sign> {
  var signs = List<Sign>(), rows = csv.named_reader(text, ',')
  while rows.next() {
    entry = rows.get("entry") else fail BadRow { line: rows.line }
    region = rows.get("region") else ""
    number = rows.get("phase")?.to_int() else fail BadRow { line: rows.line }
    if number == 1 { signs.push(Sign { entry, region, phases: [] }) }

    edit sign = signs.last() else fail BadRow { line: rows.line }
    if sign.entry != entry or sign.region != region or number != sign.phases.size + 1 {
      fail BadRow { line: rows.line }
    }

    sign.phases.push(Phase {
      right: hand(rows, "right "),
      left: hand(rows, "left "),
      face: recorded(cells(rows, "face ")),
    })
  }

  signs
}

fn hand(rows: csv.Reader, prefix: Str) -> Hand {
  own = cells(rows, prefix)
  if not own.is_empty() and own.all(((_, cell)) => cell == "-") {
    :resting
  } else {
    :active(recorded(own))
  }
}

// Each of one part's cells, empty or not, with its feature's name.
fn cells(rows: csv.Reader, prefix: Str) -> Codes {
  var own: Codes = []
  for at, column in rows.names {
    feature = column.strip_prefix(prefix) else continue
    own.push((feature, rows.row[at].trim()))
  }

  own
}

fn recorded(own: Codes) -> Codes { own.filter(((_, cell)) => not cell.is_empty()) }
