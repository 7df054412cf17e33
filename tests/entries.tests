import signpairs { Difference, Neighbors, Pair, Sign, SignError }
import ./samples { faceless_dictionary, faceless_phase }

fn sign(entry: Str, handshape: Str, place: Str = "chin") -> Sign {
  Sign { entry, phases: [faceless_phase(handshape, place)] }
}

fn pair(first: Size, second: Size, feature: Str, ours: Str, theirs: Str) -> Pair {
  difference = Difference {
    phase: 0,
    part: :right_hand,
    feature,
    first: :code(ours),
    second: :code(theirs),
  }

  Pair { first, second, difference, is_mirrored: false }
}

test "a name is the same with other spaces, hyphens or invisible characters" {
  name = each(
    "BOM-DIA",
    "bom  dia",
    "BOM_DIA",
    "BOM \u{2013} DIA",
    "BOM\u{a0}DIA",
    "BOM DIA\u{200b}",
    "\u{feff}BOM DI\u{ad}A",
    "-BOM \u{200b} DIA_",
  )

  dictionary = faceless_dictionary([sign("BOM DIA", "A"), sign(name, "B")])
  expect dictionary.are_variants(0, 1) and dictionary.pairs() == []
  for at in 0..2 {
    expect dictionary.neighbors(at) == Neighbors {} and dictionary.exercise(at, 1) is none
  }
}

test "nothing else about a name is guessed" {
  name = each("BOMDIA", "BOM\u{200b}DIA", "BOM DÍA", "BOM DIA 2")
  dictionary = faceless_dictionary([sign("BOM DIA", "A"), sign(name, "B")])
  expect not dictionary.are_variants(0, 1)
  expect dictionary.pairs() == [pair(0, 1, "handshape", "A", "B")]
}

test "a variant that's typed another way isn't a wrong answer, and nor is its homonym" (seed: u64) {
  dictionary = faceless_dictionary([
    sign("BOM DIA", "A"),
    sign("BOM-DIA", "B"),
    sign("TARDE", "B"),
    sign("NOITE", "A", "chest"),
  ])

  expect dictionary.pairs()
    == [pair(0, 2, "handshape", "A", "B"), pair(0, 3, "place", "chin", "chest")]
  expect dictionary.exercise(0, seed)?.choices.sorted() == [0, 3]
  expect dictionary.signs[1].entry == "BOM-DIA"
}

test "a name with nothing left is blank" {
  name = each("\u{200b}", " - ", "_\u{a0}")
  expect faceless_dictionary([sign("NOITE", "A"), sign(name, "B")]) fails SignError {
    position: 1,
    problem: :blank_entry,
    ..,
  }
}
