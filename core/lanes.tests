import random

test "every set bit is listed in order, whether they're few or many" (seed: u32) {
  var rng = random.new(seed), words = List.filled(128, u64(0)), expected: List<Lane> = [7]
  chance = [0.0, 0.002, 0.04, 0.5, 1.0][rng.below(5)]
  for lane in 0..64 * words.size {
    if not rng.chance(chance) { continue }
    words[lane / 64] |= u64(1) << (lane % 64)
    expected.push(Lane(lane))
  }

  var found = List.filled(expected.size + slack, Lane(7))
  end = list(words, edit found, 1)
  expect found[..end] == expected
}
