// Calls that are only here to be proved. The package's laws are in laws.stet.
//
// A function that takes a closure is only proved for the closures that some code passes to it. So
// this passes one that can stand for any user's, from outside the package's public module.
import ./signpairs { ChoiceCount, Dictionary, Difference, Exercise }

// A list of the wanted differences can stand for any closure that only looks at its argument.
pub fn exercise_on_any_differences(
  dictionary: Dictionary,
  answer: Size,
  wanted: [Difference],
  seed: u64,
  max_choices: ChoiceCount,
) -> Exercise? {
  require answer < dictionary.signs.size
  claim if result is some(exercise) {
    every pair in exercise.contrasts { wanted.has(pair.difference) }
  }

  dictionary.exercise_on(answer, it => wanted.has(it), seed, max_choices)
}
