const header = "entry,phase,right place,left place,face brows\n"

test "later phases join the sign above" {
  phases: List<Phase> = [
    Phase { right: :active([("place", "chin")]), left: :resting },
    Phase { face: [("brows", "up")] },
  ]

  expect read_signs("{header}ONE,1,chin,-,\nONE,2,,,up\n") == [Sign { entry: "ONE", phases }]
}

test "a phase that's out of order isn't given to the wrong sign" {
  expect read_signs("{header}ONE,2,,,\n") fails BadRow { line: 2 }
  expect read_signs("{header}ONE,1,,,\n{each("TWO,2", "ONE,3", "ONE,x")},,,\n") fails BadRow {
    line: 3,
  }
}

test "a dash in one of a hand's cells doesn't fill in the empty ones" {
  signs = read_signs("entry,phase,left place,left movement\nONE,1,,-\n")
  expect signs[0].phases[0].left == :active([("movement", "-")])
}

test "a hand says just what its own cells do, however they're filled in" {
  features: List<Text> = ["shape", "place", "movement"]
  typed: List<Text> = features.map(_ => each("", " ", "-", " - ", "A"))
  side = each("right", "left")
  columns = features.map(feature => "{side} {feature}").join(",")
  signs = read_signs("entry,phase,{columns}\nONE,1,{typed.join(",")}\n")
  phase = signs[0].phases[0]
  read = if side == "right" { phase.right } else { phase.left }

  expect (read is :resting) == typed.all(cell => cell.contains("-"))
  for at, feature in features {
    says = if read is :active(codes) {
      codes.first_where(((name, _)) => name == feature)?.1 else ""
    } else {
      "-"
    }

    expect says == typed[at].trim()
  }
}
