import signpairs { Dictionary, Difference, Feature, Phase, Scheme, Sign }
import ./samples { dictionary_of, hand, one_handed, phase, positions }

test "a scheme needs no features for the face, or for the hands" {
  brows = Feature { name: "brows", codes: ["up", "down"] }
  faces =
    ["up", "down"].map(code => Sign { entry: code, phases: [Phase { face: [("brows", code)] }] })
  expect Dictionary.new(Scheme.new([], [brows]), faces).pairs().size == 1

  blanks = ["ONE", "TWO"].map(entry => Sign { entry, phases: [Phase {}] })
  expect Dictionary.new(Scheme.new([]), blanks).neighbors(0).homonyms == [1]
}

test "a whole phase can be the single difference, if it has a single feature" {
  up = Phase { face: [("brows", "up")] }
  signs = [1, 2, 3].map(count => Sign { entry: "{count}", phases: List.filled(count, up) })
  pairs = Dictionary.new(Scheme.new([], [Feature { name: "brows", codes: ["up"] }]), signs).pairs()
  expect positions(pairs) == [(0, 1), (1, 2)]
  expect pairs[0].difference
    == Difference { phase: 1, part: :face, feature: "brows", first: :ended, second: :code("up") }
}

test "counts don't wrap around in very long signs" {
  long = List.filled(257, phase(hand("A", "chin")))
  dictionary = dictionary_of([
    Sign { entry: "ONE", phases: long },
    Sign { entry: "FAR", phases: List.filled(257, phase(hand("B", "chin"))) },
    Sign { entry: "PAIR", phases: long[..256] + [phase(hand("C", "chin"))] },
    one_handed("SHORT", "A", "chin"),
  ])

  expect dictionary.compare(0, 1).differences.size == 257
  expect dictionary.pairs().map(pair => (pair.first, pair.second, pair.difference.phase))
    == [(0, 2, 256)]
  expect dictionary.find([Phase { right: hand("C", "?") }]).map(found => found.sign) == [2]
}

test "a lesson tells the hands' feature from the face's, however an accent in its name was typed" {
  position = Feature { name: "posição", codes: ["up", "down"] }
  signs = [("up", "up"), ("down", "up"), ("up", "down")].map(((right, face)) => Sign {
    entry: "{right} {face}",
    phases: [
      Phase { right: :active([("posição", right)]), left: :resting, face: [("posição", face)] },
    ],
  })

  dictionary = Dictionary.new(Scheme.new([position], [position]), signs)
  name = "posic\u{327}a\u{303}o"
  expect dictionary.lesson(:hand(name)).minimal_pairs_of(0).map(pair => pair.second) == [1]
  expect dictionary.lesson(:face(name)).minimal_pairs_of(0).map(pair => pair.second) == [2]
  expect dictionary.lesson(:hand(name), [:face(name)]).minimal_pairs_of(1).map(pair => pair.second)
    == [0, 2]
  expect dictionary.lesson(:hand("posição"), [:hand(name)]) fails :topic_set_aside(_)
}

test "an entry's variant is noticed however far away it's listed" {
  filler = List.filled(600, one_handed("FILLER", "C", "chest"))
  signs = [one_handed("ONE", "A", "chin")] + filler + [one_handed("TWO", "B", "chin")]
  expect dictionary_of(signs).pairs().any(pair => pair.first == 0 and pair.second == 601)
  expect dictionary_of(signs).exercise(0, 1) is not none
  expect dictionary_of(signs + filler + [one_handed("ONE", "B", "chin")]).exercise(0, 1) is none
}
