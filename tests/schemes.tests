// Compares every call with the plain one, in schemes of each shape.
import random
import signpairs { Dictionary, Difference, Feature, Pair, Phase, Scheme, Sign }
import ./plain { Names }
import ./samples

type Sample { hands: List<Feature>, face: List<Feature>, signs: List<Sign> }

// With few features, even signs of different lengths, or with different hands at rest, are near.
fn any_sample(edit rng: random.Rng, sign_count: Size) -> Sample {
  palm = Feature { name: "palm", codes: ["up"], mirror_pairs: [("to the left", "to the right")] }
  brows = Feature { name: "brows", codes: ["up", "down"] }
  hands = copy (samples.hand_features() + [palm])[..rng.below(4)]
  face = copy (samples.face_features() + [brows])[..rng.below(3)]
  Sample { signs: samples.random_signs(edit rng, sign_count, hands, face), hands, face }
}

fn Sample.dictionary(self) -> Dictionary { Dictionary.new(Scheme.new(@hands, @face), @signs) }

fn Sample.names(self) -> Names {
  Names { hand: @hands.map(each => each.name), face: @face.map(each => each.name) }
}

test "pairs and neighbors are the plain ones" (seed: u32) {
  var rng = random.new(seed)
  sample = any_sample(edit rng, 20)
  dictionary = sample.dictionary()
  var pairs = List<Pair>()
  for sign in 0..sample.signs.size {
    expected = plain.neighbors(sample.signs, sign, sample.names())
    expect dictionary.neighbors(sign) == expected
    pairs.append(expected.pairs.filter(pair => pair.second > sign))
  }

  expect dictionary.pairs() == pairs
}

fn expect_plain_exercises(sample: Sample, dictionary: Dictionary, sign: Size, seed: u64) {
  expect dictionary.exercise(sign, seed)
    == plain.exercise(sample.signs, sign, _ => true, seed, 4, sample.names())
  expect dictionary.exercise_on(sign, it => it.part is not :face, seed, 3)
    == plain.exercise(sample.signs, sign, it => it.part is not :face, seed, 3, sample.names())
}

test "a seed gives the plain exercise" (seed: u32) {
  var rng = random.new(seed)
  sample = any_sample(edit rng, 25)
  dictionary = sample.dictionary()
  for sign in 0..6 { expect_plain_exercises(sample, dictionary, sign, seed) }
}

// Ties are only common if signs are nearly their own mirror images. So these begin as one that is,
// and have a few parts changed.
fn nearly_symmetric_sample(edit rng: random.Rng) -> Sample {
  mouth = Feature {
    name: "mouth",
    codes: [],
    mirror_pairs: [("left", "right"), ("far left", "far right")],
  }

  hands = copy samples.hand_features()[rng.below(3)..]
  face = copy (samples.face_features() + [mouth])[rng.below(3)..]
  var base = List.filled_by(1 + rng.below(2), _ => samples.random_phase(edit rng, 0.0, hands, face))
  for at, turned in plain.left_handed(base) { base[at].left = turned.left }

  signs = List.filled_by(12, _ => {
    var phases = copy base.first_items(1 + rng.below(4))
    for _ in 0..rng.below(3) {
      other = samples.random_phase(edit rng, 0.0, hands, face)
      edit phase = phases[rng.below(phases.size)]
      match rng.below(3) {
        0 => phase.right = other.right
        1 => phase.left = other.left
        else => phase.face = other.face
      }
    }

    Sign { entry: "{rng.below(30)}", phases }
  })

  Sample { hands, face, signs }
}

// Stands for any choice of differences, and wants about half of them.
fn is_chosen(difference: Difference, seed: u64) -> Bool {
  var rng = random.stream(seed, "{difference}".bytes.sum())
  rng.chance(0.5)
}

test "a seed gives the plain exercise on any differences" (seed: u32) {
  var rng = random.new(seed)
  sample = nearly_symmetric_sample(edit rng)
  dictionary = sample.dictionary()
  for sign in 0..4 {
    expect dictionary.exercise_on(sign, it => is_chosen(it, seed), seed)
      == plain.exercise(sample.signs, sign, it => is_chosen(it, seed), seed, 4, sample.names())
  }
}

test "recording wrong answers left-handed changes no exercise's choices" (seed: u32) {
  var rng = random.new(seed), sample = nearly_symmetric_sample(edit rng)
  before = sample.dictionary().exercise_on(0, it => is_chosen(it, seed), seed)
  for edit sign in sample.signs[1..] {
    if rng.chance(0.5) { sign.phases = plain.left_handed(sign.phases) }
  }

  after = sample.dictionary().exercise_on(0, it => is_chosen(it, seed), seed)
  expect after?.choices == before?.choices
}

test "matches are the plain ones" (seed: u32, allow_mistake: Bool) {
  var rng = random.new(seed)
  sample = any_sample(edit rng, 20)
  dictionary = sample.dictionary()
  gap_chance = [0.1, 0.6][rng.below(2)]
  var description = List<Phase>()
  for _ in 0..5 {
    expect dictionary.find(description, allow_mistake)
      == plain.find(sample.signs, description, Int(allow_mistake), sample.names())
    description.push(samples.random_phase(edit rng, gap_chance, sample.hands, sample.face))
  }
}

test "empty phases at the end of a description change nothing" (seed: u32, allow_mistake: Bool) {
  var rng = random.new(seed)
  sample = any_sample(edit rng, 20)
  dictionary = sample.dictionary()
  var description = List<Phase>()
  for _ in 0..4 {
    padded = description + List.filled(1 + rng.below(3), Phase {})
    expect dictionary.find(padded, allow_mistake) == dictionary.find(description, allow_mistake)
    description.push(
      if rng.chance(0.3) {
        Phase {}
      } else {
        samples.random_phase(edit rng, 0.6, sample.hands, sample.face)
      }
    )
  }
}
