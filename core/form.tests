const flat: Code = 8
const fist: Code = 12
const leftward: Code = 18
const rightward: Code = 19

fn one_handed(take codes: List<Code>) -> Form {
  Form { left: List.filled(codes.size, resting), right: codes, face: [] }
}

test "each code that differs counts once" {
  expect distance(one_handed([flat, flat]), one_handed([flat, flat]))
    == Tally { differences: 0, gaps: 0 }
  expect distance(one_handed([flat, flat]), one_handed([flat, fist]))
    == Tally { differences: 1, gaps: 0 }
  expect distance(one_handed([flat, flat]), one_handed([fist, fist]))
    == Tally { differences: 2, gaps: 0 }
}

test "two unrecorded codes don't agree" {
  sign = one_handed([flat, unrecorded])
  expect distance(sign, sign) == Tally { differences: 0, gaps: 1 }
}

test "a phase that only one sign has is a difference for each hand" {
  expect distance(one_handed([flat]), one_handed([flat, flat])) == Tally { differences: 2, gaps: 0 }
}

test "a left-handed signer moves the other way" {
  sign = one_handed([leftward])
  expect distance(sign, Form { right: [resting], left: [rightward], face: [] }).differences == 0
  expect distance(sign, Form { right: [resting], left: [leftward], face: [] }).differences == 1
  expect distance(sign, one_handed([rightward])).differences == 1
}

test "hands can't be swapped partway through a sign" {
  alternating = Form { right: [flat, resting], left: [resting, flat], face: [] }
  expect distance(one_handed([flat, flat]), alternating).differences == 2
}
