// Reads signs from a spreadsheet that has a row for each phase, and columns such as "right place".
// An empty cell is unrecorded, and a hand whose cells are all "-" is resting. Any other "-" is a
// code, which `Dictionary.new` refuses unless the scheme has it. Only columns of notes are
// ignored, so any other that can't be read refuses the sheet.
import csv
import signpairs { Codes, Hand, Phase, Sign }

pub data BadRow { line: Size }

BadRow is Shown {
  fn text(self) -> Text {
    "line {@line} needs an entry, and either phase 1 or the next phase of the sign above"
  }
}

// Columns are numbered from 1.
pub type BadColumn = unknown_heading(number: Size, heading: Text) | no_heading(number: Size)

BadColumn is Shown {
  fn text(self) -> Text {
    match self {
      :unknown_heading(number, heading) =>
        "column {number} is headed \"{heading}\", but {heading_rule}"
      :no_heading(number) => "column {number} has no heading, but isn't empty"
    }
  }
}

const heading_rule = `a heading has to be "entry", "region" or "phase", `
  + `or begin with "right ", "left ", "face " or "note"`

// Each of a row's cells, after its heading.
type Row = List<(Text, Text)>

pub fn read_signs(text: Str) -> List<Sign> {
  // `csv.named_reader` would refuse two columns of notes that have one heading.
  var signs = List<Sign>(), rows = csv.reader(text, ',')
  headings = read_headings(edit rows)
  while rows.next() {
    row = headed_row(rows, headings)
    entry = cell_under(row, "entry") else fail BadRow { line: rows.line }
    region = cell_under(row, "region") else ""
    number = cell_under(row, "phase")?.to_int() else fail BadRow { line: rows.line }
    if number == 1 { signs.push(Sign { entry, region, phases: [] }) }

    edit sign = signs.last() else fail BadRow { line: rows.line }
    if sign.entry != entry or sign.region != region or number != sign.phases.size + 1 {
      fail BadRow { line: rows.line }
    }

    sign.phases.push(Phase {
      right: hand(row, "right "),
      left: hand(row, "left "),
      face: recorded(cells(row, "face ")),
    })
  }

  signs
}

fn read_headings(edit rows: csv.Reader) -> List<Text> {
  if not rows.next() { return [] }
  for at, heading in rows.row {
    if heading.is_empty() or heading.starts_with("note") { continue }
    if not is_known(heading) { fail BadColumn.unknown_heading(at + 1, heading) }
    if rows.row[..at].has(heading) {
      fail csv.ParseError { line: rows.line, kind: :duplicate_column }
    }
  }

  rows.row
}

fn is_known(heading: Str) -> Bool {
  heading is "entry" | "region" | "phase"
    or ["right ", "left ", "face "].any(prefix => heading.starts_with(prefix))
}

fn headed_row(rows: csv.Reader, headings: [Text]) -> Row {
  var row: Row = []
  for at, cell in rows.row {
    heading = headings.get(at) else ""
    if heading.is_empty() and not cell.is_blank() { fail BadColumn.no_heading(at + 1) }
    row.push((heading, cell))
  }

  if row.size != headings.size {
    fail csv.ParseError { line: rows.line, kind: :wrong_cell_count }
  }

  row
}

fn cell_under(row: Row, heading: Str) -> Str? {
  (_, cell) = try row.first_where(((each, _)) => each == heading)
  cell
}

fn hand(row: Row, prefix: Str) -> Hand {
  own = cells(row, prefix)
  if not own.is_empty() and own.all(((_, cell)) => cell == "-") {
    :resting
  } else {
    :active(recorded(own))
  }
}

// Each of one part's cells, empty or not, with its feature's name.
fn cells(row: Row, prefix: Str) -> Codes {
  var own: Codes = []
  for (heading, cell) in row {
    feature = heading.strip_prefix(prefix) else continue
    own.push((feature, cell.trim()))
  }

  own
}

fn recorded(own: Codes) -> Codes { own.filter(((_, cell)) => not cell.is_empty()) }
