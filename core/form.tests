const flat: Code = 8
const fist: Code = 12

test "each code that differs counts once" {
  expect tally([flat, flat], [flat, flat]) == Tally { differences: 0, gaps: 0 }
  expect tally([flat, flat], [flat, fist]) == Tally { differences: 1, gaps: 0 }
  expect tally([flat, flat], [fist, fist]) == Tally { differences: 2, gaps: 0 }
}

test "two unrecorded codes don't agree" {
  expect tally([flat, unrecorded], [flat, unrecorded]) == Tally { differences: 0, gaps: 1 }
}
