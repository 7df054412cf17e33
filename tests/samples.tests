// The small scheme that the tests' examples are written in, and short ways to write its signs and
// the answers that are expected.
import signpairs {
  Codes, Dictionary, Difference, Feature, FeatureName, Hand, MinimalPair, Pair, Part, Phase, Scheme,
  Sign,
}

pub const handshape: FeatureName = :hand("handshape")
pub const place: FeatureName = :hand("place")
pub const expression: FeatureName = :face("expression")

fn scheme(without: [FeatureName]) -> Scheme {
  sides: List<(Text, Text)> = [("left cheek", "right cheek"), ("left ear", "right ear")]
  hands = [
    Feature { name: "handshape", codes: ["A", "B", "C", "D"] },
    Feature { name: "place", codes: ["forehead", "chin", "chest"], mirror_pairs: sides },
  ]

  winks: List<(Text, Text)> = [("left wink", "right wink")]
  face = [Feature { name: "expression", codes: ["neutral", "sad"], mirror_pairs: winks }]
  Scheme.new(
    hands.filter(each => not without.has(:hand(each.name))),
    face.filter(each => not without.has(:face(each.name))),
  )
}

// The features in `without` are taken out of the scheme, and out of the signs.
pub fn dictionary_of(take signs: List<Sign>, without: [FeatureName] = []) -> Dictionary {
  var kept = signs
  for edit sign in kept {
    for edit each in sign.phases {
      take_out(edit each.right, without)
      take_out(edit each.left, without)
      each.face.retain(((name, _)) => not without.has(:face(name)))
    }
  }

  Dictionary.new(scheme(without), kept)
}

fn take_out(edit from: Hand, features: [FeatureName]) {
  if edit from is :active(codes) { codes.retain(((name, _)) => not features.has(:hand(name))) }
}

// The same, where each sign has its own entry.
pub fn numbered(signs: [List<Phase>], without: [FeatureName] = []) -> Dictionary {
  dictionary_of(
    List.filled_by(signs.size, at => Sign { entry: "{at}", phases: signs[at] }),
    without,
  )
}

// A code of "?" is left unrecorded, here and below.
pub fn hand(shape: Str, at: Str = "chin") -> Hand {
  :active(recorded([("handshape", shape), ("place", at)]))
}

pub fn phase(take right: Hand, take left: Hand = :resting, face: Str = "neutral") -> Phase {
  Phase { right, left, face: recorded([("expression", face)]) }
}

pub fn one_handed(
  entry: Str,
  shape: Str,
  at: Str = "chin",
  face: Str = "neutral",
  region: Str = "",
) -> Sign {
  Sign { entry, region, phases: [phase(hand(shape, at), :resting, face)] }
}

fn recorded(codes: Codes) -> Codes { codes.filter(((_, code)) => code != "?") }

// The answers.

pub fn differs(part: Part, at: Size, feature: Str, first: Str, second: Str) -> Difference {
  Difference { phase: at, part, feature, first: :code(first), second: :code(second) }
}

pub fn pair(
  first: Size,
  second: Size,
  take difference: Difference,
  is_mirrored: Bool = false,
) -> Pair {
  Pair { first, second, difference, is_mirrored }
}

pub fn minimal_pair(
  first: Size,
  second: Size,
  take differences: List<Difference>,
  is_mirrored: Bool = false,
) -> MinimalPair {
  MinimalPair { first, second, differences, is_mirrored }
}

pub trait TwoSigns { signs(self) -> (Size, Size) }

pub Pair is TwoSigns {
  fn signs(self) -> (Size, Size) { (@first, @second) }
}

pub MinimalPair is TwoSigns {
  fn signs(self) -> (Size, Size) { (@first, @second) }
}

pub fn positions(pairs: [any TwoSigns]) -> List<(Size, Size)> { pairs.map(each => each.signs()) }

// The message that a call is refused with, or none if it isn't.
pub fn refusal<T, E: Shown>(call: fn() -> T fails E) -> Text? {
  _ = call() catch error { return "{error}" }
  none
}
