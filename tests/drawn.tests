// Schemes and signs that are drawn at random.
import random
import signpairs { Codes, Dictionary, Feature, Hand, Phase, Scheme, Sign }
import unicode
import ./plain { Names }

// A scheme's features, and some signs that are written in it.
pub data Sample { hands: List<Feature>, face: List<Feature>, signs: List<Sign> }

pub fn Sample.dictionary(self) -> Dictionary { Dictionary.new(Scheme.new(@hands, @face), @signs) }

pub fn Sample.names(self) -> Names {
  Names { hand: @hands.map(each => each.name), face: @face.map(each => each.name) }
}

pub fn Sample.any_phase(self, edit rng: random.Rng, gap_chance: F64) -> Phase {
  any_phase(edit rng, gap_chance, @hands, @face)
}

// Records about half of the signs from `start` on with the other hand dominant.
pub fn Sample.turn_some(edit self, edit rng: random.Rng, start: Size = 0) {
  for edit sign in @signs[start..] {
    if rng.chance(0.5) { sign.phases = plain.left_handed(sign.phases) }
  }
}

// These have fewer codes than samples.tests' features, or drawn signs would seldom be near.
pub fn hand_features() -> List<Feature> {
  [
    Feature { name: "shape", codes: ["A", "B", "C"] },
    Feature { name: "place", codes: ["chin", "chest"], mirror_pairs: [("left ear", "right ear")] },
  ]
}

pub fn face_features() -> List<Feature> {
  [Feature { name: "head", codes: ["level"], mirror_pairs: [("tilted left", "tilted right")] }]
}

pub fn sample(
  edit rng: random.Rng,
  sign_count: Size,
  take hands: List<Feature> = hand_features(),
  take face: List<Feature> = face_features(),
) -> Sample {
  Sample { signs: any_signs(edit rng, sign_count, hands, face), hands, face }
}

// With few features, even signs of different lengths, or with different hands at rest, are near.
pub fn sample_of_any_shape(edit rng: random.Rng, sign_count: Size) -> Sample {
  palm = Feature { name: "palm", codes: ["up"], mirror_pairs: [("to the left", "to the right")] }
  brows = Feature { name: "brows", codes: ["up", "down"] }
  hands = copy (hand_features() + [palm])[..rng.below(4)]
  face = copy (face_features() + [brows])[..rng.below(3)]
  sample(edit rng, sign_count, hands, face)
}

// Ties are only common if signs are nearly their own mirror images. So these begin as one that is,
// and have a few parts changed.
pub fn nearly_symmetric_sample(edit rng: random.Rng) -> Sample {
  mouth = Feature {
    name: "mouth",
    codes: [],
    mirror_pairs: [("left", "right"), ("far left", "far right")],
  }

  hands = copy hand_features()[rng.below(3)..]
  face = copy (face_features() + [mouth])[rng.below(3)..]
  var base = List.filled_by(1 + rng.below(2), _ => any_phase(edit rng, 0.0, hands, face))
  for at, turned in plain.left_handed(base) { base[at].left = turned.left }

  signs = List.filled_by(12, _ => {
    var phases = copy base.first_items(1 + rng.below(4))
    for _ in 0..rng.below(3) {
      other = any_phase(edit rng, 0.0, hands, face)
      edit phase = phases[rng.below(phases.size)]
      match rng.below(3) {
        0 => phase.right = other.right
        1 => phase.left = other.left
        else => phase.face = other.face
      }
    }

    Sign { entry: "{rng.below(30)}", phases }
  })

  Sample { hands, face, signs }
}

// There are so few codes and entries that near misses, homonyms and variants are all common.
fn any_signs(edit rng: random.Rng, count: Size, hands: [Feature], face: [Feature]) -> List<Sign> {
  gap_chance = [0.0, 0.03, 0.3][rng.below(3)]
  var signs = List<Sign>()
  for _ in 0..count {
    // Long signs would seldom be near each other by chance, so some begin as an earlier one does.
    var phases = List<Phase>()
    if rng.chance(0.3) and rng.choice(signs) is some(earlier) {
      phases = earlier.phases.first_items(1 + rng.below(2)).map(each => each)
    }

    if phases.is_empty() or rng.chance(0.8) {
      phases.push(any_phase(edit rng, gap_chance, hands, face))
    }

    number = "{rng.below(count)}"
    signs.push(Sign { entry: typed_any_way(edit rng, ["sábado", number]), phases })
  }

  signs
}

const separators: [Str] = [
  " ",
  "\t",
  "\n",
  "\u{a0}",
  "\u{2003}",
  "\u{3000}",
  "-",
  "_",
  "\u{2010}",
  "\u{2013}",
  "\u{2015}",
]

const invisibles: [Str] = ["\u{ad}", "\u{34f}", "\u{200b}", "\u{200f}", "\u{feff}", "\u{e0100}"]

// One of the many ways to type a name that has these words.
pub fn typed_any_way(edit rng: random.Rng, words: [Text]) -> Text {
  var spaced = separator_run(edit rng, 0)
  for at, word in words {
    if at > 0 { spaced.add(separator_run(edit rng, 1)) }
    cased = if rng.chance(0.5) { unicode.upper(word) } else { word }
    spaced.add(if rng.chance(0.5) { unicode.nfd(cased) } else { cased })
  }

  spaced.add(separator_run(edit rng, 0))

  // An invisible character can be anywhere, even between a letter and its accent.
  var typed = some_invisibles(edit rng)
  for c in spaced.chars { typed.add("{c}{some_invisibles(edit rng)}") }
  typed
}

fn separator_run(edit rng: random.Rng, fewest: Size) -> Text {
  List.filled_by(fewest + rng.below(3), _ => separators[rng.below(separators.size)]).join("")
}

fn some_invisibles(edit rng: random.Rng) -> Text {
  var run = ""
  while rng.chance(0.2) { run.add(invisibles[rng.below(invisibles.size)]) }
  run
}

fn any_phase(edit rng: random.Rng, gap_chance: F64, hands: [Feature], face: [Feature]) -> Phase {
  right = any_hand(edit rng, hands, gap_chance)
  left = any_hand(edit rng, hands, gap_chance)
  Phase { right, left, face: any_codes(edit rng, face, gap_chance) }
}

fn any_hand(edit rng: random.Rng, features: [Feature], gap_chance: F64) -> Hand {
  if rng.chance(0.4) { return :resting }
  :active(any_codes(edit rng, features, gap_chance))
}

pub fn any_codes(edit rng: random.Rng, features: [Feature], gap_chance: F64) -> Codes {
  var codes: Codes = []
  for feature in features {
    var all = feature.codes
    for (one, other) in feature.mirror_pairs { all.extend([one, other]) }
    if not rng.chance(gap_chance) { codes.push((feature.name, all[rng.below(all.size)])) }
  }

  codes
}
