import random
import signpairs { Comparison, Neighbors, Phase, Sign }
import ./drawn { Sample }
import ./plain
import ./samples { dictionary_of, differs, expression, hand, numbered, one_handed, phase }

test "a difference is given in the teachers' words" {
  dictionary = dictionary_of([one_handed("ONE", "A", "chin"), one_handed("TWO", "B", "chin")])
  shape = differs(:right_hand, 0, "handshape", "A", "B")
  expect dictionary.compare(0, 1)
    == Comparison { differences: [shape], gaps: 0, is_mirrored: false }
}

test "a left-handed sign is compared as its mirror image" {
  dictionary = dictionary_of([
    Sign { entry: "ONE", phases: [phase(hand("A", "right ear"), face: "right wink")] },
    Sign { entry: "TWO", phases: [phase(:resting, hand("A", "left ear"), "left wink")] },
  ])

  expect dictionary.compare(0, 1) == Comparison { differences: [], gaps: 0, is_mirrored: true }
}

test "a sign with nothing recorded agrees with nothing, not even itself" {
  dictionary =
    dictionary_of([Sign { entry: "ONE", phases: [Phase {}] }, one_handed("TWO", "A", "chin")])
  expect plain.counts(dictionary.compare(0, each(0, 1))) == (0, 5)
}

test "two signs that each record one hand could be each other's mirror image" {
  signs = [hand("A", "chin"), hand("B", "chest")].map(right => [Phase { right }].list())
  dictionary = numbered(signs, without: [expression])
  expect dictionary.compare(0, 1) == Comparison { differences: [], gaps: 4, is_mirrored: true }
  expect dictionary.pairs() == [] and dictionary.neighbors(0) == Neighbors { undecided: [1] }
}

test "phases are lined up from the first, and differences are listed a hand at a time" {
  (first, added) = (phase(hand("A", "chin")), phase(hand("B", "chest")))
  dictionary = numbered([[first], [added, first]], without: [expression])
  compared = dictionary.compare(0, 1)
  expect compared.gaps == 0 and not compared.is_mirrored
  expect compared.differences.map(it => (it.phase, it.part, it.feature, it.first, it.second)) == [
    (0, :right_hand, "handshape", :code("A"), :code("B")),
    (0, :right_hand, "place", :code("chin"), :code("chest")),
    (1, :right_hand, "handshape", :ended, :code("A")),
    (1, :right_hand, "place", :ended, :code("chin")),
    (1, :left_hand, "handshape", :ended, :resting),
    (1, :left_hand, "place", :ended, :resting),
  ]

  expect dictionary.neighbors(0) == Neighbors {}
}

test "counts don't wrap around in very long signs" {
  long = List.filled(257, phase(hand("A", "chin")))
  dictionary = dictionary_of([
    Sign { entry: "ONE", phases: long },
    Sign { entry: "FAR", phases: List.filled(257, phase(hand("B", "chin"))) },
    Sign { entry: "PAIR", phases: long[..256] + [phase(hand("C", "chin"))] },
    one_handed("SHORT", "A", "chin"),
  ])

  expect dictionary.compare(0, 1).differences.size == 257
  expect dictionary.pairs().map(pair => (pair.first, pair.second, pair.difference.phase))
    == [(0, 2, 256)]
  expect dictionary.find([Phase { right: hand("C", "?") }]).map(found => found.sign) == [2]
}

test "every comparison is the plain one, with either hand dominant" (seed: u32) {
  var rng = random.new(seed)
  sample = drawn.sample(edit rng, 10)
  signs = sample.signs
  turned = signs.map(sign => Sign { ..sign, phases: plain.left_handed(sign.phases) })
  dictionary = Sample { ..sample, signs: signs + turned }.dictionary()
  for i, a in signs {
    for j, b in signs {
      expected = plain.compare(a.phases, b.phases, sample.names())
      expect dictionary.compare(i, j) == expected
      expect plain.counts(dictionary.compare(i, signs.size + j)) == plain.counts(expected)
      expect plain.counts(dictionary.compare(signs.size + i, j)) == plain.counts(expected)
    }
  }
}
