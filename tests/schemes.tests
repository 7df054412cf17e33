// The proofs only cover calls that return, and don't say just which schemes are accepted. So these
// try schemes that no teacher would mean to write, with blank, repeated and differently typed
// names.
import random
import signpairs { Dictionary, Feature, Phase, Scheme, Sign }
import unicode
import ./drawn
import ./samples { refusal }

const names: [Str] = ["", "a", "A", "ã", "a\u{303}", "left", "right"]
const odd_codes: [Str] = ["-", "_", " a", "a\t", "\u{200b}"]
const spaces: [Str] = [" ", "\t", "\n", "\u{b}", "\u{85}", "\u{a0}", "\u{2000}", "\u{3000}"]

fn any_name(edit rng: random.Rng) -> Text { names[rng.below(names.size)] }

// A blank one is rare, so that many schemes have none.
fn any_code(edit rng: random.Rng) -> Text {
  if rng.chance(0.03) {
    return List.filled_by(rng.below(3), _ => spaces[rng.below(spaces.size)]).join("")
  }

  choices = if rng.chance(0.2) { odd_codes } else { names[1..] }
  choices[rng.below(choices.size)]
}

fn any_features(edit rng: random.Rng) -> List<Feature> {
  List.filled_by(rng.below(3), _ => Feature {
    name: any_name(edit rng),
    codes: List.filled_by(1 + rng.below(3), _ => any_code(edit rng)),
    mirror_pairs: List.filled_by(rng.below(3), _ => (any_code(edit rng), any_code(edit rng))),
  })
}

fn are_distinct(given: [Text]) -> Bool {
  Set.of(given.map(name => unicode.nfc(name))).size == given.size
}

fn are_clear(features: [Feature]) -> Bool {
  are_distinct(features.map(each => each.name)) and features.all(each => {
    paired = each.mirror_pairs.map(pair => pair.0) + each.mirror_pairs.map(pair => pair.1)
    are_distinct(paired) and (each.codes + paired).all(code => not unicode.trim(code).is_empty())
  })
}

fn scheme_of(hand: [Feature], face: [Feature]) -> Scheme? {
  Scheme.new(hand, face) catch _ { return none }
}

test "a scheme is refused only if it's unclear, and any other answers every call" (seed: u32) {
  var rng = random.new(seed)
  hand = any_features(edit rng)
  face = any_features(edit rng)
  expect (scheme_of(hand, face) is not none) == (are_clear(hand) and are_clear(face))

  scheme = scheme_of(hand, face) else return
  signs = drawn.sample(edit rng, 12, hand, face).signs
  dictionary = Dictionary.new(scheme, signs)
  for pair in dictionary.pairs() {
    compared = dictionary.compare(pair.first, pair.second)
    expect compared.differences == [pair.difference] and compared.is_mirrored == pair.is_mirrored
    expect dictionary.neighbors(pair.second).pairs.any(each => each.second == pair.first)
  }

  for at, sign in signs {
    expect dictionary.find(sign.phases).any(found => found.sign == at and found.unconfirmed == 0)
    if dictionary.exercise(at, seed, Int.max_value()) is some(exercise) {
      expect exercise.choices.has(at)
    }
  }
}

test "a code can't be its own mirror pair, or the second of two pairs, however it's typed" {
  pairs: List<(Text, Text)> = each([("ã", "a\u{303}")], [("a", "ã"), ("b", "a\u{303}")])
  feature = Feature { name: "place", codes: [], mirror_pairs: pairs }
  expect Scheme.new([feature]) fails :paired_twice("place", "a\u{303}")
}

test "a blank code is refused, with its feature's name" {
  handshape = Feature { name: "handshape", codes: ["A", each("", " ", "\u{a0}")] }
  expect refusal(() => Scheme.new([handshape])) == "handshape has a code that's blank"

  place = Feature { name: "place", codes: [], mirror_pairs: [("left ear", "")] }
  expect refusal(() => Scheme.new([place])) == "place has a code that's blank"

  expression = Feature { name: "expression", codes: ["neutral", "\t"] }
  expect refusal(() => Scheme.new([], [expression])) == "expression has a code that's blank"
}

test "a code that's only a zero-width space isn't blank" {
  expect Scheme.new([Feature { name: "handshape", codes: ["A", "\u{200b}"] }]) succeeds
}

test "a dash or an underscore is a code, and no code is trimmed" {
  codes: List<Text> = ["-", "_", "A", " A"]
  signs = List.filled_by(4, at => Sign {
    entry: "{at}",
    phases: [Phase { right: samples.hand(codes[at], "?"), left: :resting }],
  })

  dictionary = Dictionary.new(Scheme.new([Feature { name: "handshape", codes }]), signs)
  expect dictionary.pairs().size == 6
}

test "a scheme needs no features for the face, or for the hands" {
  brows = Feature { name: "brows", codes: ["up", "down"] }
  faces =
    ["up", "down"].map(code => Sign { entry: code, phases: [Phase { face: [("brows", code)] }] })
  expect Dictionary.new(Scheme.new([], [brows]), faces).pairs().size == 1

  blanks = ["ONE", "TWO"].map(entry => Sign { entry, phases: [Phase {}] })
  expect Dictionary.new(Scheme.new([]), blanks).neighbors(0).homonyms == [1]
}
