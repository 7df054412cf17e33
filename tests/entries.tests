import random
import signpairs { Difference, Neighbors, SignError }
import ./drawn { typed_any_way }
import ./plain
import ./samples { dictionary_of, differs, one_handed, pair }

fn a_to_b() -> Difference { differs(:right_hand, 0, "handshape", "A", "B") }

test "an entry's variants are grouped however its name was typed" {
  names = ["MÃE", " mãe\u{a0}", "MA\u{303}E", "MAE"]
  dictionary = dictionary_of(names.map(name => one_handed(name, "A", "chin")))
  expect dictionary.are_variants(0, 1) and dictionary.are_variants(0, 2)
  expect not dictionary.are_variants(0, 3)
}

test "a name is the same with other spaces, hyphens or invisible characters" {
  name = each(
    "BOM-DIA",
    "bom  dia",
    "BOM_DIA",
    "BOM \u{2013} DIA",
    "BOM\u{a0}DIA",
    "BOM DIA\u{200b}",
    "\u{feff}BOM DI\u{ad}A",
    "-BOM \u{200b} DIA_",
  )

  dictionary = dictionary_of([one_handed("BOM DIA", "A"), one_handed(name, "B")])
  expect dictionary.are_variants(0, 1) and dictionary.pairs() == []
  for at in 0..2 {
    expect dictionary.neighbors(at) == Neighbors {} and dictionary.exercise(at, 1) is none
  }
}

test "nothing else about a name is guessed" {
  name = each("BOMDIA", "BOM\u{200b}DIA", "BOM DÍA", "BOM DIA 2")
  dictionary = dictionary_of([one_handed("BOM DIA", "A"), one_handed(name, "B")])
  expect not dictionary.are_variants(0, 1)
  expect dictionary.pairs() == [pair(0, 1, a_to_b())]
}

test "a straight and a curly apostrophe make two names" (seed: u64) {
  dictionary =
    dictionary_of([one_handed("COPO D'ÁGUA", "A"), one_handed("COPO D\u{2019}ÁGUA", "B")])
  expect not dictionary.are_variants(0, 1)
  expect dictionary.pairs() == [pair(0, 1, a_to_b())]
  expect dictionary.exercise(0, seed)?.choices.sorted() == [0, 1]
}

test "a variant that's typed another way isn't a wrong answer, and nor is its homonym" (seed: u64) {
  dictionary = dictionary_of([
    one_handed("BOM DIA", "A"),
    one_handed("BOM-DIA", "B"),
    one_handed("TARDE", "B"),
    one_handed("NOITE", "A", "chest"),
  ])

  expect dictionary.pairs()
    == [pair(0, 2, a_to_b()), pair(0, 3, differs(:right_hand, 0, "place", "chin", "chest"))]
  expect dictionary.exercise(0, seed)?.choices.sorted() == [0, 3]
  expect dictionary.signs[1].entry == "BOM-DIA"
}

test "a name with nothing left is blank" {
  name = each("\u{200b}", " - ", "_\u{a0}")
  expect dictionary_of([one_handed("NOITE", "A"), one_handed(name, "B")]) fails SignError {
    position: 1,
    problem: :blank_entry,
    ..,
  }
}

// Some of these are others run together, and the last three only look like separators.
const vocabulary: [Str] = ["a", "á", "aá", "aa", "2", ".", "\u{2016}", "\u{2212}"]

fn any_words(edit rng: random.Rng) -> List<Text> {
  List.filled_by(1 + rng.below(3), _ => vocabulary[rng.below(vocabulary.size)])
}

test "signs are of one entry exactly when the same words were meant" (seed: u32) {
  var rng = random.new(seed)
  meant = List.filled_by(30, _ => any_words(edit rng))
  signs = meant.map(words => one_handed(typed_any_way(edit rng, words), ["A", "B"][rng.below(2)]))
  dictionary = dictionary_of(signs)
  expect dictionary.signs == signs
  for a in 0..signs.size {
    for b in 0..signs.size {
      expect dictionary.are_variants(a, b) == (meant[a] == meant[b])
    }
  }
}

test "a name with no words is blank, however it's typed" (seed: u32) {
  var rng = random.new(seed)
  expect dictionary_of([one_handed(typed_any_way(edit rng, []), "A")]) fails SignError {
    problem: :blank_entry,
    ..,
  }
}

test "any other name is accepted, and matches just the names with its words" (name: Text, c: Char) {
  names = ["{name}", "{name}{c}", "{c}{name}", "{name}{c}a", "{name} a", "{name}a"].filter(
    each => not plain.words_of(each).is_empty()
  )
  dictionary = dictionary_of(names.map(each => one_handed(each, "A")))
  for i, a in names {
    for j, b in names {
      expect dictionary.are_variants(i, j) == plain.is_one_entry(a, b)
    }
  }
}
