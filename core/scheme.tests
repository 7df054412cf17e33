fn sample() -> Scheme {
  Scheme.new(
    [
      Feature { name: "handshape", codes: ["B", "b", "mão aberta"] },
      Feature {
        name: "movement",
        codes: ["up", "leftward"],
        mirror_pairs: [("leftward", "rightward")],
      },
    ],
    [Feature { name: "expressão", codes: ["neutral"] }],
  )
}

fn right_hand(take codes: Codes) -> List<Code> {
  encode(sample(), [Phase { right: :active(codes) }])
}

test "what's left out is unrecorded, and a resting hand isn't" {
  (gap, rest) = (form.unrecorded, form.resting)
  expect encode(sample(), [Phase { left: :resting }, Phase {}])
    == [gap, gap, rest, rest, gap, gap, gap, gap, gap, gap]
}

test "features can be given in any order, and more than once" {
  expect right_hand([("handshape", "B"), ("movement", "up")])
    == right_hand([("movement", "up"), ("handshape", "B"), ("movement", "up")])
}

test "case matters in a code, but not how an accent was typed" {
  expect right_hand([("handshape", "B")]) != right_hand([("handshape", "b")])
  expect right_hand([("handshape", "mão aberta")])
    == right_hand([("handshape", "ma\u{303}o aberta")])
  expect encode(sample(), [Phase { face: [("expressa\u{303}o", "neutral")] }]) succeeds
}

test "a mirror changes only the codes that are paired" {
  var image = List<Code>()
  shape(sample()).mirror(right_hand([("handshape", "B"), ("movement", "leftward")]), edit image)
  expect image
    == encode(sample(), [Phase { left: :active([("handshape", "B"), ("movement", "rightward")]) }])
}

test "a feature can have hundreds of codes, and no two get the same number" {
  many = Feature {
    name: "handshape",
    codes: List.filled_by(400, n => "h{n}"),
    mirror_pairs: List.filled_by(300, n => ("l{n}", "r{n}")),
  }

  expect Set.of(Vocabulary.new(many).numbers.values()).size == 1000
}

test "a mistake in a sign is refused, with its place" {
  expect right_hand([("handshape", "Z")]) fails CodingError { problem: :unknown_code("Z"), .. }
  expect right_hand([("handshape", "up")]) fails CodingError { problem: :unknown_code("up"), .. }
  expect right_hand([("handshape", "B"), ("handshape", "b")]) fails CodingError {
    problem: :two_codes,
    ..,
  }

  _ = encode(sample(), [Phase {}, Phase { face: [("handshape", "B")] }]) catch CodingError(e) {
    expect "{e}" == `phase 2, face: there's no feature named "handshape"`
    return
  }

  expect false
}

test "a scheme that could be read in two ways is refused" {
  place = Feature { name: "place", codes: [] }
  expect Scheme.new([place, place]) fails :repeated_feature("place")
  expect Scheme.new([place], [place]) succeeds
  expect Scheme.new([
    Feature { ..place, mirror_pairs: [("a", "b"), ("b", "c")] },
  ]) fails :paired_twice("place", "b")
}

test "each refusal says what to mend" {
  expect "{SchemeError.repeated_feature("place")}" == `two features are named "place"`
  expect "{SchemeError.paired_twice("place", "b")}" == `place has "b" in its mirror pairs twice`

  error = CodingError { phase: 0, part: :left_hand, feature: "place", problem: :two_codes }
  expect "{error}" == "phase 1, left hand: place has two different codes"
}
