import random
import ./samples { every_sign, forms_of, small }

fn fits_of(all: Forms, clues: Clues, allow_mistake: Bool) -> Fits {
  fits(block.blocks_of(all, every_sign(all))[0], clues, allow_mistake)
}

test "a description is held to its tolerance, and says nothing of later phases" {
  shape = Shape { hand: 1, face: 0 }
  all = forms_of(shape, [[8, form.resting, 12, form.resting], [12, form.resting]])
  clues = Clues.new(shape, [8, form.resting], 1)
  expect fits_of(all, clues, false).size() == 1 and fits_of(all, clues, false).graded(0) == [0]
  expect fits_of(all, clues, true).size() == 2 and fits_of(all, clues, true).graded(2) == [1]
}

test "grades are those of a count of each sign, at each edge of a word and a tile" {
  var rng = random.new(1)
  all = samples.random_forms(edit rng, each(1, 63, 64, 65, 511, 512, 513, 1100), 3)
  allow_mistake = each(false, true)
  for phases in [1, 1, 2, 4] {
    clues = Clues.new(small, samples.random_codes(edit rng, phases), phases)
    var expected = List.filled(group_count, List<Lane>())
    for sign in 0..all.size() {
      fit = clues.best_fit(all, sign, allow_mistake)
      if fit.differences > Int(allow_mistake) { continue }
      expected[grades.find(fit) else grades.size].push(Lane(sign))
    }

    found = fits_of(all, clues, allow_mistake)
    for group, signs in expected { expect found.graded(group) == signs }
  }
}
