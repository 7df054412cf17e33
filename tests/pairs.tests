import random
import signpairs { Dictionary, Difference, Feature, Neighbors, Pair, Phase, Scheme, Sign }
import ./drawn
import ./plain
import ./samples { dictionary_of, hand, one_handed, phase, positions }

test "an empty dictionary has no pairs" { expect dictionary_of([]).pairs() == [] }

test "only a single, certain difference between two entries makes a pair" {
  dictionary = dictionary_of([
    one_handed("ONE", "A", "chin"),
    one_handed("PAIR", "B", "chin"),
    one_handed("ONE", "C", "chin"),
    one_handed("HOMONYM", "A", "chin"),
    one_handed("DISTANT", "B", "chest"),
    one_handed("UNDECIDED", "B", "?"),
  ])

  near = dictionary.neighbors(0)
  expect positions(near.pairs) == [(0, 1)] and near.homonyms == [3] and near.undecided == [5]
  expect positions(dictionary.pairs()) == [(0, 1), (1, 2), (1, 3), (1, 4), (2, 3)]
}

test "a feature that neither sign has recorded doesn't make them a pair" {
  dictionary = dictionary_of([one_handed("ONE", "A", "?"), one_handed("TWO", "B", "?")])
  expect dictionary.pairs() == [] and dictionary.neighbors(0) == Neighbors { undecided: [1] }
}

test "a sign with a hand left out has no pairs or exercises" {
  dictionary = dictionary_of([
    Sign { entry: "ONE", phases: [phase(hand("A", "chin"), left: :active([]))] },
    one_handed("TWO", "B", "chin"),
  ])

  expect dictionary.pairs() == [] and dictionary.exercise(each(0, 1), 1) is none
}

test "signs that have one difference as written, and none in a mirror, aren't a pair" {
  both = hand("A", "chin")
  dictionary = dictionary_of(["left wink", "right wink"].map(face => {
    Sign { entry: face, phases: [phase(both, both, face)] }
  }))

  expect dictionary.pairs() == [] and dictionary.neighbors(0) == Neighbors { homonyms: [1] }
}

test "a whole phase can be the single difference, if it has a single feature" {
  up = Phase { face: [("brows", "up")] }
  signs = [1, 2, 3].map(count => Sign { entry: "{count}", phases: List.filled(count, up) })
  pairs = Dictionary.new(Scheme.new([], [Feature { name: "brows", codes: ["up"] }]), signs).pairs()
  expect positions(pairs) == [(0, 1), (1, 2)]
  expect pairs[0].difference
    == Difference { phase: 1, part: :face, feature: "brows", first: :ended, second: :code("up") }
}

test "pairs and neighbors are the plain ones" (seed: u32) {
  var rng = random.new(seed)
  for sample in [drawn.sample(edit rng, 30), drawn.sample_of_any_shape(edit rng, 20)] {
    dictionary = sample.dictionary()
    var pairs = List<Pair>()
    for sign in 0..sample.signs.size {
      expected = plain.neighbors(sample.signs, sign, sample.names())
      expect dictionary.neighbors(sign) == expected
      pairs.append(expected.pairs.filter(each => each.second > sign))
    }

    expect dictionary.pairs() == pairs
  }
}

test "the pairs are the same whichever signs were recorded left-handed" (seed: u32) {
  var rng = random.new(seed), sample = drawn.sample(edit rng, 60)
  expected = positions(sample.dictionary().pairs())
  sample.turn_some(edit rng)
  expect positions(sample.dictionary().pairs()) == expected
}
