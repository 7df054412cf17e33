import random

const header = "entry,phase,right place,left place,face brows\n"

test "later phases join the sign above" {
  phases: List<Phase> = [
    Phase { right: :active([("place", "chin")]), left: :resting },
    Phase { face: [("brows", "up")] },
  ]

  expect read_signs("{header}ONE,1,chin,-,\nONE,2,,,up\n") == [Sign { entry: "ONE", phases }]
}

test "a phase that's out of order isn't given to the wrong sign" {
  expect read_signs("{header}ONE,2,,,\n") fails BadRow { line: 2 }
  expect read_signs("{header}ONE,1,,,\n{each("TWO,2", "ONE,3", "ONE,x")},,,\n") fails BadRow {
    line: 3,
  }
}

test "a later phase belongs to the row above it, so the rows' order matters" {
  for (phases, lengths) in [(["1", "2", "1"], [2, 1]), (["1", "1", "2"], [1, 2])] {
    rows = phases.map(phase => "MÃE,SP,{phase}\n").join("")
    expect read_signs("entry,region,phase\n{rows}").map(sign => sign.phases.size) == lengths
  }
}

test "a sign's rows have to spell its entry and its region alike" {
  second = each("mãe,SP,2", "MÃE,sp,2")
  expect read_signs("entry,region,phase\nMÃE,SP,1\n{second}\n") fails BadRow { line: 3 }
}

test "a dash in one of a hand's cells doesn't fill in the empty ones" {
  signs = read_signs("entry,phase,left place,left movement\nONE,1,,-\n")
  expect signs[0].phases[0].left == :active([("movement", "-")])
}

test "a hand says just what its own cells do, however they're filled in" {
  features: List<Text> = ["shape", "place", "movement"]
  typed: List<Text> = features.map(_ => each("", " ", "-", " - ", "A"))
  side = each("right", "left")
  columns = features.map(feature => "{side} {feature}").join(",")
  signs = read_signs("entry,phase,{columns}\nONE,1,{typed.join(",")}\n")
  phase = signs[0].phases[0]
  read = if side == "right" { phase.right } else { phase.left }

  expect (read is :resting) == typed.all(cell => cell.contains("-"))
  for at, feature in features {
    says = if read is :active(codes) {
      codes.first_where(((name, _)) => name == feature)?.1 else ""
    } else {
      "-"
    }

    expect says == typed[at].trim()
  }
}

const usable_headings: [Str] = [
  "region", "right place", "right hand", "left place", "face brows", "note", "notes", "notebook",
  "",
]

const mistyped_headings: [Str] = [
  "Entry", "entry ", "regions", " phase", "Right place", "right", "left_place", "facebrows",
  "Notes", "a note", " ",
]

// A sheet's rows, headings first. It has an entry, a phase and a few other columns, in any order.
fn any_grid(edit rng: random.Rng) -> List<List<Text>> {
  var headings: List<Text> = ["entry", "phase"]
  for _ in 0..rng.below(6) {
    choices = if rng.chance(0.1) { mistyped_headings } else { usable_headings }
    headings.push(choices[rng.below(choices.size)])
  }

  rng.shuffle(edit headings)
  var grid: List<List<Text>> = [headings]
  for phase in ["1", "2", "1"] {
    grid.push(headings.map(heading => {
      match heading {
        "entry" | "region" => "ONE"
        "phase" => phase
        else => ["", "", "", " ", " ", "-", "A"][rng.below(7)]
      }
    }))
  }

  grid
}

fn text_of(grid: [List<Text>]) -> Text { grid.map(row => row.join(",")).join("\n") }

fn signs_in(grid: [List<Text>]) -> List<Sign>? {
  read_signs(text_of(grid)) catch _ { return none }
}

test "whatever is typed outside the notes changes the signs, or refuses the sheet" (seed: u32) {
  var rng = random.new(seed)
  grid = any_grid(edit rng)
  before = signs_in(grid) else return
  for row in 1..grid.size {
    for column, heading in grid[0] {
      var edited = copy grid
      edited[row][column] = "typed"
      expect (signs_in(edited) == before) == heading.starts_with("note")
    }
  }
}

test "a sheet is refused just for a mistyped or repeated heading, or a cell under none" (
  seed: u32,
) {
  var rng = random.new(seed)
  grid = any_grid(edit rng)
  var is_readable = true
  for column, heading in grid[0] {
    if mistyped_headings.has(heading) { is_readable = false }
    if heading == "" {
      if grid.any(row => not row[column].is_blank()) { is_readable = false }
    } else if not heading.starts_with("note") and grid[0][..column].has(heading) {
      is_readable = false
    }
  }

  expect (signs_in(grid) is not none) == is_readable
}

test "two columns of notes can have one heading" {
  expect read_signs("entry,notes,phase,notes\nONE,blurry,1,film again\n")
    == [Sign { entry: "ONE", phases: [Phase {}] }]
}

test "a row has to have a cell for each column, or its cells could have slid into others" {
  expect read_signs("{header}{each("ONE,1,chin,", "ONE,1,chin,,,")}\n") fails csv.ParseError {
    line: 2,
    kind: :wrong_cell_count,
  }
}

test "a cell after the last heading is in a column with none" {
  expect read_signs("{header}ONE,1,chin,,,tap\n") fails BadColumn.no_heading(6)
}

test "a heading is checked even if there's nothing under it" {
  expect read_signs("entry,phase,Region\n{each("", "ONE,1,\n")}") fails BadColumn.unknown_heading(
    3,
    "Region",
  )
}
