// A small scheme, and signs that are written in it, by hand or at random.
import random
import signpairs { Codes, Dictionary, Feature, Hand, Phase, Scheme, Sign }
import unicode

pub fn hand_features() -> List<Feature> {
  [
    Feature { name: "shape", codes: ["A", "B", "C"] },
    Feature { name: "place", codes: ["chin", "chest"], mirror_pairs: [("left ear", "right ear")] },
  ]
}

pub fn face_features() -> List<Feature> {
  [Feature { name: "head", codes: ["level"], mirror_pairs: [("tilted left", "tilted right")] }]
}

pub fn dictionary_of(take signs: List<Sign>) -> Dictionary {
  Dictionary.new(Scheme.new(hand_features(), face_features()), signs)
}

// A code of "?" is left unrecorded.
pub fn hand(shape: Str, place: Str) -> Hand {
  codes: Codes = [("shape", shape), ("place", place)]
  :active(codes.filter(((_, code)) => code != "?"))
}

pub fn phase(take right: Hand, take left: Hand = :resting, head: Str = "level") -> Phase {
  Phase { right, left, face: [("head", head)] }
}

pub fn one_handed(entry: Str, shape: Str, place: Str) -> Sign {
  Sign { entry, phases: [phase(hand(shape, place))] }
}

// An even smaller scheme, with nothing for the face.
pub fn faceless_dictionary(take signs: List<Sign>) -> Dictionary {
  handshape = Feature { name: "handshape", codes: ["A", "B", "C"] }
  place = Feature { name: "place", codes: ["chin", "chest", "forehead"] }
  Dictionary.new(Scheme.new([handshape, place]), signs)
}

pub fn faceless_phase(handshape: Str, place: Str) -> Phase {
  Phase { right: :active([("handshape", handshape), ("place", place)]), left: :resting }
}

// The smallest: the hands have only a handshape. Each sign is of its own entry.
pub fn handshape_dictionary(signs: [List<Phase>], face: [Feature] = []) -> Dictionary {
  scheme = Scheme.new([Feature { name: "handshape", codes: ["A", "B", "C"] }], face)
  Dictionary.new(scheme, List.filled_by(signs.size, at => Sign {
    entry: "{at}",
    phases: signs[at],
  }))
}

pub fn shaped(handshape: Str) -> Hand { :active([("handshape", handshape)]) }

// There are so few codes and entries that near misses, homonyms and variants are all common.
pub fn random_signs(
  edit rng: random.Rng,
  count: Size,
  hands: [Feature] = hand_features(),
  face: [Feature] = face_features(),
) -> List<Sign> {
  gap_chance = [0.0, 0.03, 0.3][rng.below(3)]
  var signs = List<Sign>()
  for _ in 0..count {
    // Long signs would seldom be near each other by chance, so some begin as an earlier one does.
    var phases = List<Phase>()
    if rng.chance(0.3) and rng.choice(signs) is some(earlier) {
      phases = earlier.phases.first_items(1 + rng.below(2)).map(each => each)
    }

    if phases.is_empty() or rng.chance(0.8) {
      phases.push(random_phase(edit rng, gap_chance, hands, face))
    }

    number = "{rng.below(count)}"
    signs.push(Sign { entry: typed_any_way(edit rng, ["sábado", number]), phases })
  }

  signs
}

const separators: [Str] = [
  " ",
  "\t",
  "\n",
  "\u{a0}",
  "\u{2003}",
  "\u{3000}",
  "-",
  "_",
  "\u{2010}",
  "\u{2013}",
  "\u{2015}",
]

const invisibles: [Str] = ["\u{ad}", "\u{34f}", "\u{200b}", "\u{200f}", "\u{feff}", "\u{e0100}"]

// One of the many ways to type a name that has these words.
pub fn typed_any_way(edit rng: random.Rng, words: [Text]) -> Text {
  var spaced = separator_run(edit rng, 0)
  for at, word in words {
    if at > 0 { spaced.add(separator_run(edit rng, 1)) }
    cased = if rng.chance(0.5) { unicode.upper(word) } else { word }
    spaced.add(if rng.chance(0.5) { unicode.nfd(cased) } else { cased })
  }

  spaced.add(separator_run(edit rng, 0))

  // An invisible character can be anywhere, even between a letter and its accent.
  var typed = some_invisibles(edit rng)
  for c in spaced.chars { typed.add("{c}{some_invisibles(edit rng)}") }
  typed
}

fn separator_run(edit rng: random.Rng, fewest: Size) -> Text {
  List.filled_by(fewest + rng.below(3), _ => separators[rng.below(separators.size)]).join("")
}

fn some_invisibles(edit rng: random.Rng) -> Text {
  var run = ""
  while rng.chance(0.2) { run.add(invisibles[rng.below(invisibles.size)]) }
  run
}

pub fn random_phase(
  edit rng: random.Rng,
  gap_chance: F64,
  hands: [Feature] = hand_features(),
  face: [Feature] = face_features(),
) -> Phase {
  right = random_hand(edit rng, hands, gap_chance)
  left = random_hand(edit rng, hands, gap_chance)
  Phase { right, left, face: random_codes(edit rng, face, gap_chance) }
}

fn random_hand(edit rng: random.Rng, features: [Feature], gap_chance: F64) -> Hand {
  if rng.chance(0.4) { return :resting }
  :active(random_codes(edit rng, features, gap_chance))
}

pub fn random_codes(edit rng: random.Rng, features: [Feature], gap_chance: F64) -> Codes {
  var codes: Codes = []
  for feature in features {
    var all = feature.codes
    for (one, other) in feature.mirror_pairs { all.extend([one, other]) }
    if not rng.chance(gap_chance) { codes.push((feature.name, all[rng.below(all.size)])) }
  }

  codes
}
