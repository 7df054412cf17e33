import random
import ./form { resting }
import ./plain
import ./samples { small }

const flat: Code = 8
const leftward: Code = 18
const rightward: Code = 19

// Each phase has one code for the right hand, and then one for the left.
fn distance(a: [Code], b: [Code]) -> Tally {
  var image = List<Code>()
  Shape { hand: 1, face: 0 }.align(a, b, edit image).0
}

test "a phase that only one sign has is a difference for each hand" {
  expect distance([flat, resting], [flat, resting, flat, resting])
    == Tally { differences: 2, gaps: 0 }
}

test "a left-handed signer moves the other way" {
  expect distance([leftward, resting], [resting, rightward]).differences == 0
  expect distance([leftward, resting], [resting, leftward]).differences == 1
  expect distance([leftward, resting], [rightward, resting]).differences == 1
}

test "hands can't be swapped partway through a sign" {
  expect distance([flat, resting, flat, resting], [flat, resting, resting, flat]).differences == 2
}

test "a mirror image is the plain one" (seed: u32) {
  var rng = random.new(seed), image: List<Code> = [99]
  codes = samples.random_codes(edit rng, seed % 4)
  small.mirror(codes, edit image)
  expect image == plain.mirror_image(small, codes)
}

test "two signs have the plain count, and differ exactly when it finds a difference" (seed: u32) {
  var rng = random.new(seed)
  signs = List.filled_by(20, _ => {
    phases = 1 + rng.below(2)
    samples.random_codes(edit rng, phases)
      .map(code => if rng.chance(0.5) { code } else { form.unrecorded })
  })

  all = samples.forms_of(small, signs)
  var image = List<Code>()
  for a in 0..all.size() {
    for b in 0..all.size() {
      expected = plain.distance(small, signs[a], signs[b])
      expect small.align(signs[a], signs[b], edit image).0 == expected
      expect all.differ(a, b) == (expected.differences > 0)
    }
  }
}
