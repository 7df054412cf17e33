import random
import ./plain
import ./samples { small }

test "a mirror image is the plain one" (seed: u32) {
  var rng = random.new(seed), image: List<Code> = [99]
  codes = samples.random_codes(edit rng, seed % 4)
  small.mirror(codes, edit image)
  expect image == plain.mirror_image(small, codes)
}

test "two signs differ exactly when a plain count finds a difference" (seed: u32) {
  var rng = random.new(seed)
  signs = List.filled_by(20, _ => {
    phases = 1 + rng.below(2)
    samples.random_codes(edit rng, phases)
      .map(code => if rng.chance(0.5) { code } else { form.unrecorded })
  })

  all = samples.forms_of(small, signs)
  for a in 0..all.size() {
    for b in 0..all.size() {
      expect all.differ(a, b) == (plain.distance(small, signs[a], signs[b]).differences > 0)
    }
  }
}
