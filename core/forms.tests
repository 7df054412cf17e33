import random
import ./samples { small }

test "a mirror image is the plain one" (seed: u32) {
  var rng = random.new(seed), image: List<Code> = [99]
  codes = samples.random_codes(edit rng, seed % 4)
  small.mirror(codes, edit image)
  expect small.form(image) == small.form(codes).mirror_image()
}

data Refused { sign: Size }

test "of several signs that are refused, it's the first that's reported" {
  expect Forms.new(small, List.filled(1000, 1), (sign, edit _codes) => {
    if sign % 300 == 299 { fail Refused { sign } }
  }) fails Refused { sign: 299 }
}
