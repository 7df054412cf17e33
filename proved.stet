// Laws that compare several calls. This file is only here for its proofs.
import ./core/form { Code }
import ./core/forms { Shape }
import ./signpairs { ChoiceCount, Dictionary, Difference, Exercise }

// Swapping a sign's dominant hand never makes a different sign. Nor does it change how the sign
// compares with any other, and nor does taking the two in the other order.
pub proof fn handedness_and_order_are_ignored(shape: Shape, a: [Code], b: [Code]) {
  require shape.is_whole(a.size), shape.is_whole(b.size)
  claim shape.differences(a, shape.image(a)) == 0
  claim shape.differences(a, shape.image(b)) == shape.differences(a, b)
    and shape.gaps(a, shape.image(b)) == shape.gaps(a, b)
  claim shape.differences(shape.image(a), b) == shape.differences(a, b)
    and shape.gaps(shape.image(a), b) == shape.gaps(a, b)
  claim shape.differences(b, a) == shape.differences(a, b) and shape.gaps(b, a) == shape.gaps(a, b)

  forms.mirroring_twice_changes_nothing(shape, a)
  forms.mirroring_twice_changes_nothing(shape, b)
  forms.signs_can_trade_places(shape, a, b)
  forms.signs_can_trade_places(shape, shape.image(a), b)
  forms.gaps_can_trade_places(shape, a, b)
  forms.gaps_can_trade_places(shape, shape.image(a), b)
}

// `exercise_on` is only proved for the closures that some code here passes to it. A list of the
// wanted differences can stand for any that only looks at its argument.
pub fn any_lesson(
  dictionary: Dictionary,
  answer: Size,
  wanted: [Difference],
  seed: u64,
  max_choices: ChoiceCount,
) -> Exercise? {
  require answer < dictionary.signs.size
  claim if result is some(exercise) {
    every pair in exercise.contrasts { wanted.has(pair.difference) }
  }

  dictionary.exercise_on(answer, it => wanted.has(it), seed, max_choices)
}
