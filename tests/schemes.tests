// Compares every call with the plain one, in schemes of each shape.
import random
import signpairs { Dictionary, Feature, Pair, Phase, Scheme, Sign }
import ./plain { Names }
import ./samples

type Sample { hands: List<Feature>, face: List<Feature>, signs: List<Sign> }

// With few features, even signs of different lengths, or with different hands at rest, are near.
fn any_sample(edit rng: random.Rng, sign_count: Size) -> Sample {
  palm = Feature { name: "palm", codes: ["up"], mirror_pairs: [("to the left", "to the right")] }
  brows = Feature { name: "brows", codes: ["up", "down"] }
  hands = copy (samples.hand_features() + [palm])[..rng.below(4)]
  face = copy (samples.face_features() + [brows])[..rng.below(3)]
  Sample { signs: samples.random_signs(edit rng, sign_count, hands, face), hands, face }
}

fn Sample.dictionary(self) -> Dictionary { Dictionary.new(Scheme.new(@hands, @face), @signs) }

fn Sample.names(self) -> Names {
  Names { hand: @hands.map(each => each.name), face: @face.map(each => each.name) }
}

test "pairs and neighbors are the plain ones" (seed: u32) {
  var rng = random.new(seed)
  sample = any_sample(edit rng, 20)
  dictionary = sample.dictionary()
  var pairs = List<Pair>()
  for sign in 0..sample.signs.size {
    expected = plain.neighbors(sample.signs, sign, sample.names())
    expect dictionary.neighbors(sign) == expected
    pairs.append(expected.pairs.filter(pair => pair.second > sign))
  }

  expect dictionary.pairs() == pairs
}

fn expect_plain_exercises(sample: Sample, dictionary: Dictionary, sign: Size, seed: u64) {
  expect dictionary.exercise(sign, seed)
    == plain.exercise(sample.signs, sign, _ => true, seed, 4, sample.names())
  expect dictionary.exercise_on(sign, it => it.part is not :face, seed, 3)
    == plain.exercise(sample.signs, sign, it => it.part is not :face, seed, 3, sample.names())
}

test "a seed gives the plain exercise" (seed: u32) {
  var rng = random.new(seed)
  sample = any_sample(edit rng, 25)
  dictionary = sample.dictionary()
  for sign in 0..6 { expect_plain_exercises(sample, dictionary, sign, seed) }
}

test "matches are the plain ones" (seed: u32, allow_mistake: Bool) {
  var rng = random.new(seed)
  sample = any_sample(edit rng, 20)
  dictionary = sample.dictionary()
  gap_chance = [0.1, 0.6][rng.below(2)]
  var description = List<Phase>()
  for _ in 0..5 {
    expect dictionary.find(description, allow_mistake)
      == plain.find(sample.signs, description, Int(allow_mistake), sample.names())
    description.push(samples.random_phase(edit rng, gap_chance, sample.hands, sample.face))
  }
}

test "empty phases at the end of a description change nothing" (seed: u32, allow_mistake: Bool) {
  var rng = random.new(seed)
  sample = any_sample(edit rng, 20)
  dictionary = sample.dictionary()
  var description = List<Phase>()
  for _ in 0..4 {
    padded = description + List.filled(1 + rng.below(3), Phase {})
    expect dictionary.find(padded, allow_mistake) == dictionary.find(description, allow_mistake)
    description.push(
      if rng.chance(0.3) {
        Phase {}
      } else {
        samples.random_phase(edit rng, 0.6, sample.hands, sample.face)
      }
    )
  }
}
