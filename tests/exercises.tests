import random
import signpairs { Dictionary, Difference, Feature, Pair, Phase, Scheme, Sign }
import ./drawn { Sample }
import ./plain
import ./samples {
  dictionary_of, differs, expression, hand, handshape, numbered, one_handed, pair, phase, place,
  positions,
}

// The choices of an exercise on the first sign, in the dictionary's order.
fn choices(take signs: List<Sign>) -> List<Size>? {
  exercise = try dictionary_of(signs).exercise(0, 1)
  exercise.choices.sorted()
}

fn answer() -> Sign { one_handed("ONE", "A", "chin") }

test "an entry's own variant is never a wrong answer" {
  expect choices([answer(), one_handed("TWO", "B", "chin")]) == [0, 1]
  expect choices([answer(), one_handed("one", "B", "chin")]) is none
}

test "nor is another entry's sign that is, or may be, one of its variants" {
  variant = each(one_handed("ONE", "B", "chin"), one_handed("ONE", "B", "?"), Sign {
    entry: "ONE",
    phases: [phase(:resting, hand("B", "chin"))],
  })

  expect choices([
    answer(),
    one_handed("TWO", "B", "chin"),
    one_handed("THREE", "C", "chin"),
    variant,
  ]) == [0, 2]
}

test "nor is an entry that some region signs as the answer" {
  expect choices([answer(), one_handed("TWO", "B", "chin"), one_handed("TWO", "A", "chin")]) is none
}

test "two wrong answers are never homonyms, or variants of each other" {
  other = each(one_handed("THREE", "B", "chin"), one_handed("TWO", "C", "chin"))
  expect choices([answer(), one_handed("TWO", "B", "chin"), other])?.size == 2
}

test "an entry's variant is noticed however far away it's listed" {
  filler = List.filled(600, one_handed("FILLER", "C", "chest"))
  signs = [one_handed("ONE", "A", "chin")] + filler + [one_handed("TWO", "B", "chin")]
  expect dictionary_of(signs).pairs().any(pair => pair.first == 0 and pair.second == 601)
  expect dictionary_of(signs).exercise(0, 1) is not none
  expect dictionary_of(signs + filler + [one_handed("ONE", "B", "chin")]).exercise(0, 1) is none
}

test "an uncoded variant, from any region, takes away its entry's exercises" (seed: u64) {
  dictionary = dictionary_of(
    [
      one_handed("VERDE", "A", region: "SP"),
      one_handed("AZUL", "B", region: "SP"),
      one_handed("ROXO", "C", region: "SP"),
      Sign { entry: "VERDE", region: "RS", phases: [Phase {}] },
    ],
    without: [expression],
  )

  expect positions(dictionary.pairs()) == [(0, 1), (0, 2), (1, 2)]
  expect dictionary.exercise(0, seed) is none
  expect dictionary.exercise(1, seed)?.choices.sorted() == [1, 2]

  lesson = dictionary.lesson_for("SP", handshape)
  expect positions(lesson.minimal_pairs()) == [(0, 1), (0, 2), (1, 2)]
  expect lesson.exercise(0, seed) is none
  expect lesson.exercise(1, seed)?.choices.sorted() == [1, 2]
  expect lesson.to_record() == []
}

fn crowded() -> List<Sign> {
  places = ["chest", "left ear", "right ear"].map(at => one_handed(at, "A", at))
  [answer(), one_handed("TWO", "B", "chin"), one_handed("THREE", "C", "chin")] + places
}

test "an exercise can keep to one feature" {
  exercise = dictionary_of(crowded()).exercise_on(0, it => it.feature == "handshape", 1)
  expect exercise?.choices.sorted() == [0, 1, 2]
}

test "a feature is wanted by the scheme's spelling" (seed: u64) {
  (usual, apart) = ("loca\u{e7}\u{e3}o", "locac\u{327}a\u{303}o")
  signs = ["chin", "chest"].map(code => Sign {
    entry: code,
    phases: [Phase { right: :active([(usual, code)]), left: :resting }],
  })

  dictionary =
    Dictionary.new(Scheme.new([Feature { name: apart, codes: ["chin", "chest"] }]), signs)
  expect dictionary.pairs() == [pair(0, 1, differs(:right_hand, 0, apart, "chin", "chest"))]
  expect dictionary.exercise_on(0, it => it.feature == apart, seed)?.choices.sorted() == [0, 1]
  expect dictionary.exercise_on(0, it => it.feature == usual, seed) is none
}

fn both_hands(right: Str, left: Str) -> Phase { phase(hand(right), hand(left)) }

fn two_signs(take first: Phase, take second: Phase) -> Dictionary {
  numbered([[first], [second]], without: [place, expression])
}

// How the second sign is contrasted with the first, if it's offered.
fn contrast(dictionary: Dictionary, is_wanted: fn(Difference) -> Bool, seed: u64) -> Pair? {
  exercise = try dictionary.exercise_on(0, is_wanted, seed)
  expect exercise.choices.sorted() == [0, 1] and exercise.contrasts.size == 1
  exercise.contrasts[0]
}

test "a difference that could be in either hand is offered for either" (seed: u64) {
  dictionary = two_signs(both_hands("A", "A"), both_hands("A", "B"))
  as_written = pair(0, 1, differs(:left_hand, 0, "handshape", "A", "B"))
  expect contrast(dictionary, it => it.part is :right_hand, seed)
    == pair(0, 1, differs(:right_hand, 0, "handshape", "A", "B"), is_mirrored: true)
  expect contrast(dictionary, it => it.part is :left_hand, seed) == as_written
  expect contrast(dictionary, it => it.feature == "handshape", seed) == as_written

  swapped = two_signs(both_hands("A", "A"), both_hands("B", "A"))
  expect contrast(swapped, it => it.part is :right_hand, seed)
    == pair(0, 1, differs(:right_hand, 0, "handshape", "A", "B"))
  expect contrast(swapped, it => it.part is :left_hand, seed)
    == pair(0, 1, differs(:left_hand, 0, "handshape", "A", "B"), is_mirrored: true)
}

test "with no tie, only the closer way round counts" (seed: u64, is_swapped: Bool) {
  second = if is_swapped { both_hands("B", "A") } else { both_hands("A", "B") }
  dictionary = two_signs(both_hands("A", "C"), second)
  expect contrast(dictionary, it => it.part is :right_hand, seed) is none
  expect contrast(dictionary, it => it.part is :left_hand, seed)
    == pair(0, 1, differs(:left_hand, 0, "handshape", "C", "B"), is_mirrored: is_swapped)
}

test "a difference that could be in either feature is offered for either" (seed: u64) {
  face =
    ["gaze", "mouth"].map(name => Feature { name, codes: [], mirror_pairs: [("left", "right")] })
  both = hand("A", "?")
  signs = ["left", "right"].map(mouth => Sign {
    entry: mouth,
    phases: [Phase { right: both, left: both, face: [("gaze", "left"), ("mouth", mouth)] }],
  })

  dictionary =
    Dictionary.new(Scheme.new([Feature { name: "handshape", codes: ["A"] }], face), signs)
  as_written = pair(0, 1, differs(:face, 0, "mouth", "left", "right"))
  expect contrast(dictionary, it => it.feature == "mouth", seed) == as_written
  expect contrast(dictionary, it => it.feature == "gaze", seed)
    == pair(0, 1, differs(:face, 0, "gaze", "left", "right"), is_mirrored: true)
  expect dictionary.pairs() == [as_written]
}

test "a seed repeats an exercise, and other seeds put every choice in every position" {
  dictionary = dictionary_of(crowded())
  var seen = Set<(Size, Size)>()
  for seed in 0..200 {
    exercise = dictionary.exercise(0, u64(seed)) else panic("the sign has five pairs")
    expect dictionary.exercise(0, u64(seed)) == exercise
    for at, choice in exercise.choices { seen.add((at, choice)) }
  }

  expect seen.size == 4 * 6
}

fn is_fair(sample: Sample, a: Size, b: Size) -> Bool {
  signs = sample.signs[..]
  not plain.could_mean(signs, signs[a].phases, signs[b].entry, sample.names())
    and not plain.could_mean(signs, signs[b].phases, signs[a].entry, sample.names())
}

test "every exercise has one right answer, and is short only when no fair choice is left" (
  seed: u32,
) {
  var rng = random.new(seed)
  sample = drawn.sample(edit rng, 30)
  dictionary = sample.dictionary()
  for sign in 0..sample.signs.size {
    pairs = plain.neighbors(sample.signs, sign, sample.names()).pairs
    exercise = dictionary.exercise(sign, seed, 3) else {
      expect pairs.all(it => not is_fair(sample, sign, it.second))
      continue
    }

    offered = exercise.choices[..]
    expect exercise.contrasts.all(it => pairs.has(it))
    expect offered.sorted() == (exercise.contrasts.map(it => it.second) + [sign]).sorted()
    for at, a in offered { expect offered[..at].all(b => is_fair(sample, a, b)) }
    expect offered.size == 3 or pairs.all(it => offered.any(a => not is_fair(sample, a, it.second)))
  }
}

fn expect_plain_exercises(sample: Sample, dictionary: Dictionary, sign: Size, seed: u64) {
  expect dictionary.exercise(sign, seed)
    == plain.exercise(sample.signs, sign, _ => true, seed, 4, sample.names())
  expect dictionary.exercise_on(sign, it => it.part is not :face, seed, 3)
    == plain.exercise(sample.signs, sign, it => it.part is not :face, seed, 3, sample.names())
}

test "a seed gives the plain exercise" (seed: u32) {
  var rng = random.new(seed)
  sample = drawn.sample_of_any_shape(edit rng, 25)
  dictionary = sample.dictionary()
  for sign in 0..6 { expect_plain_exercises(sample, dictionary, sign, seed) }
}

// Stands for any choice of differences, and wants about half of them.
fn is_chosen(difference: Difference, seed: u64) -> Bool {
  var rng = random.stream(seed, "{difference}".bytes.sum())
  rng.chance(0.5)
}

test "a seed gives the plain exercise on any differences" (seed: u32) {
  var rng = random.new(seed)
  sample = drawn.nearly_symmetric_sample(edit rng)
  dictionary = sample.dictionary()
  for sign in 0..4 {
    expect dictionary.exercise_on(sign, it => is_chosen(it, seed), seed)
      == plain.exercise(sample.signs, sign, it => is_chosen(it, seed), seed, 4, sample.names())
  }
}

test "recording wrong answers left-handed changes no exercise's choices" (seed: u32) {
  var rng = random.new(seed), sample = drawn.nearly_symmetric_sample(edit rng)
  before = sample.dictionary().exercise_on(0, it => is_chosen(it, seed), seed)
  sample.turn_some(edit rng, start: 1)
  after = sample.dictionary().exercise_on(0, it => is_chosen(it, seed), seed)
  expect after?.choices == before?.choices
}
