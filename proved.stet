// Laws that compare several calls. This file is only here for its proofs.
import ./core/form {
  Code, Form, differ_at, differences_in, distance, each_mirrored, gaps_in, lacks,
}
import ./core/forms { Shape }
import ./signpairs { ChoiceCount, Dictionary, Difference, Exercise }

// Swapping a sign's dominant hand never makes a different sign.
pub proof fn a_mirror_image_is_the_same_sign(sign: Form) {
  claim distance(sign, sign.mirror_image()).differences == 0

  mirroring_twice_changes_nothing(sign)
  nothing_differs_from_itself(sign.right)
  nothing_differs_from_itself(sign.left)
  nothing_differs_from_itself(sign.face)
}

// Nor does it change how the sign compares with any other.
pub proof fn handedness_is_ignored(a: Form, b: Form) {
  claim distance(a, b.mirror_image()) == distance(a, b)
  claim distance(a.mirror_image(), b) == distance(a, b)

  mirroring_twice_changes_nothing(a)
  order_is_ignored(a, b)
  order_is_ignored(a.mirror_image(), b)
}

pub proof fn order_is_ignored(a: Form, b: Form) {
  claim distance(a, b) == distance(b, a)

  parts_can_trade_places(a.right, b.right)
  parts_can_trade_places(a.left, b.left)
  parts_can_trade_places(a.face, b.face)
  either_part_can_be_mirrored(a.right, b.left)
  either_part_can_be_mirrored(a.left, b.right)
  either_part_can_be_mirrored(a.face, b.face)
}

// The same laws hold of the count that pairs, neighbors and exercises go by, and of their mirror.
pub proof fn the_table_ignores_handedness(shape: Shape, a: [Code], b: [Code]) {
  require shape.is_whole(a.size), shape.is_whole(b.size)
  claim shape.differences(a, shape.image(a)) == 0
  claim shape.differences(a, shape.image(b)) == shape.differences(a, b)
  claim shape.differences(shape.image(a), b) == shape.differences(a, b)
  claim shape.differences(b, a) == shape.differences(a, b)

  forms.mirroring_twice_changes_nothing(shape, a)
  forms.signs_can_trade_places(shape, a, b)
  forms.either_can_be_mirrored(shape, a, b)
}

// `exercise_on` is only proved for the closures that some code here passes to it. A list of the
// wanted differences can stand for any that only looks at its argument.
pub fn any_lesson(
  dictionary: Dictionary,
  answer: Size,
  wanted: [Difference],
  seed: u64,
  max_choices: ChoiceCount,
) -> Exercise? {
  require answer < dictionary.signs.size
  claim if result is some(exercise) {
    every pair in exercise.contrasts { wanted.has(pair.difference) }
  }

  dictionary.exercise_on(answer, it => wanted.has(it), seed, max_choices)
}

proof fn mirroring_twice_changes_nothing(sign: Form) {
  claim sign.mirror_image().mirror_image() == sign
}

proof fn nothing_differs_from_itself(codes: [Code]) { claim differences_in(codes, codes) == 0 }

proof fn parts_can_trade_places(a: [Code], b: [Code]) {
  claim differences_in(a, b) == differences_in(b, a) and gaps_in(a, b) == gaps_in(b, a)
}

proof fn either_part_can_be_mirrored(a: [Code], b: [Code]) {
  claim differences_in(a, each_mirrored(b)) == differences_in(b, each_mirrored(a))
  claim gaps_in(a, each_mirrored(b)) == gaps_in(b, each_mirrored(a))

  spec places = range_list(0, max(a.size, b.size))
  count_same(places, i => differ_at(a, each_mirrored(b), i), i => differ_at(b, each_mirrored(a), i))
  count_same(
    places,
    i => lacks(a, i) or lacks(each_mirrored(b), i),
    i => lacks(b, i) or lacks(each_mirrored(a), i),
  )
}
