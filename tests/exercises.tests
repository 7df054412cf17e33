import random
import signpairs { Sign }
import ./plain
import ./samples { dictionary_of, hand, one_handed, phase }

// The choices of an exercise on the first sign, in the dictionary's order.
fn choices(take signs: List<Sign>) -> List<Size>? {
  exercise = try dictionary_of(signs).exercise(0, 1)
  exercise.choices.sorted()
}

fn answer() -> Sign { one_handed("ONE", "A", "chin") }

test "an entry's own variant is never a wrong answer" {
  expect choices([answer(), one_handed("TWO", "B", "chin")]) == [0, 1]
  expect choices([answer(), one_handed("one", "B", "chin")]) is none
}

test "nor is another entry's sign that is, or may be, one of its variants" {
  variant = each(one_handed("ONE", "B", "chin"), one_handed("ONE", "B", "?"), Sign {
    entry: "ONE",
    phases: [phase(:resting, hand("B", "chin"))],
  })

  expect choices([
    answer(),
    one_handed("TWO", "B", "chin"),
    one_handed("THREE", "C", "chin"),
    variant,
  ]) == [0, 2]
}

test "nor is an entry that some region signs as the answer" {
  expect choices([answer(), one_handed("TWO", "B", "chin"), one_handed("TWO", "A", "chin")]) is none
}

test "two wrong answers are never homonyms, or variants of each other" {
  other = each(one_handed("THREE", "B", "chin"), one_handed("TWO", "C", "chin"))
  expect choices([answer(), one_handed("TWO", "B", "chin"), other])?.size == 2
}

fn crowded() -> List<Sign> {
  places = ["chest", "left ear", "right ear"].map(place => one_handed(place, "A", place))
  [answer(), one_handed("TWO", "B", "chin"), one_handed("THREE", "C", "chin")] + places
}

test "a lesson can keep to one feature" {
  exercise = dictionary_of(crowded()).exercise_on(0, it => it.feature == "shape", 1)
  expect exercise?.choices.sorted() == [0, 1, 2]
}

test "a seed repeats an exercise, and other seeds put every choice in every position" {
  dictionary = dictionary_of(crowded())
  var seen = Set<(Size, Size)>()
  for seed in 0..200 {
    exercise = dictionary.exercise(0, u64(seed)) else panic("the sign has five pairs")
    expect dictionary.exercise(0, u64(seed)) == exercise
    for at, choice in exercise.choices { seen.add((at, choice)) }
  }

  expect seen.size == 4 * 6
}

fn is_fair(signs: [Sign], a: Size, b: Size) -> Bool {
  not plain.could_mean(signs, signs[a].phases, signs[b].entry)
    and not plain.could_mean(signs, signs[b].phases, signs[a].entry)
}

test "every exercise has one right answer, and is short only when no fair choice is left" (
  seed: u32,
) {
  var rng = random.new(seed)
  signs = samples.random_signs(edit rng, 30)
  dictionary = dictionary_of(signs)
  for sign in 0..signs.size {
    pairs = plain.neighbors(signs, sign).pairs
    exercise = dictionary.exercise(sign, seed, 3) else {
      expect pairs.all(pair => not is_fair(signs, sign, pair.second))
      continue
    }

    offered = exercise.choices[..]
    expect exercise.contrasts.all(pair => pairs.has(pair))
    expect offered.sorted() == (exercise.contrasts.map(pair => pair.second) + [sign]).sorted()
    for at, a in offered { expect offered[..at].all(b => is_fair(signs, a, b)) }
    expect offered.size == 3
      or pairs.all(pair => offered.any(a => not is_fair(signs, a, pair.second)))
  }
}
