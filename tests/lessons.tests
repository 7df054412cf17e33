// Lessons: the teachers' own examples, and then drawn ones.
import random
import signpairs {
  Dictionary, Feature, FeatureName, Lesson, MinimalPair, Part, Phase, Scheme, Sign, Unfinished,
}
import ./drawn_lessons { any_plan }
import ./samples {
  dictionary_of, differs, expression, hand, handshape, minimal_pair, numbered, phase, place,
  positions, refusal,
}

test "a handshape can change in both hands" {
  (a, b, c) = (hand("A", "chest"), hand("B", "chest"), hand("C", "chest"))
  dictionary = numbered([[phase(a, a)], [phase(b, b)], [phase(b, a)], [phase(b, c)], [phase(a)]])
  right = differs(:right_hand, 0, "handshape", "A", "B")
  expect dictionary.lesson(handshape).minimal_pairs() == [
    minimal_pair(0, 1, [right, differs(:left_hand, 0, "handshape", "A", "B")]),
    minimal_pair(0, 2, [right]),
    minimal_pair(1, 2, [differs(:left_hand, 0, "handshape", "B", "A")]),
    minimal_pair(1, 3, [differs(:left_hand, 0, "handshape", "B", "C")]),
    minimal_pair(2, 3, [differs(:left_hand, 0, "handshape", "A", "C")]),
  ]

  expect positions(dictionary.pairs()) == [(0, 2), (1, 2), (1, 3), (2, 3)]
}

fn downward(start: Str, end: Str) -> List<Phase> {
  [phase(hand(start, "forehead")), phase(hand(end, "chin"))]
}

test "a handshape can be held through phases" {
  lesson = numbered([
    downward("A", "A"),
    downward("B", "B").map(each => phase(:resting, each.right)),
    downward("A", "B"),
    downward("B", "A"),
    [phase(hand("A", "forehead"))],
  ]).lesson(handshape)

  a_to_b = [0, 1].map(at => differs(:right_hand, at, "handshape", "A", "B"))
  b_to_a = [0, 1].map(at => differs(:left_hand, at, "handshape", "B", "A"))
  (with_two, with_three) = (
    minimal_pair(1, 2, [b_to_a[0]], is_mirrored: true),
    minimal_pair(1, 3, [b_to_a[1]], is_mirrored: true),
  )
  expect lesson.minimal_pairs() == [
    minimal_pair(0, 1, a_to_b, is_mirrored: true),
    minimal_pair(0, 2, [a_to_b[1]]),
    minimal_pair(0, 3, [a_to_b[0]]),
    with_two,
    with_three,
  ]

  expect lesson.minimal_pairs_of(1)
    == [minimal_pair(1, 0, b_to_a, is_mirrored: true), with_two, with_three]
}

fn both_at(right: Str, left: Str) -> Phase { phase(hand("A", right), hand("A", left)) }

test "the hands can change as each other's mirror image" {
  lesson = numbered([
    [both_at("right cheek", "left cheek")],
    [both_at("right ear", "left ear")],
    [both_at("left cheek", "left cheek")],
    [both_at("right cheek", "right cheek")],
    [both_at("left ear", "left ear")],
  ]).lesson(place)

  expect lesson.minimal_pairs().map(each => (each.first, each.second, each.differences.size))
    == [(0, 1, 2), (0, 2, 1), (0, 3, 1), (1, 4, 1), (2, 4, 2), (3, 4, 2)]
  expect lesson.minimal_pairs().all(each => not each.is_mirrored)
}

test "one change needn't be the closer way round" {
  last = phase(hand("A", "chest"), hand("B", "chest"))
  dictionary =
    numbered(["left cheek", "right cheek"].map(at => [both_at(at, at), both_at(at, at), last]))
  moves: List<(Part, Size)> = [(:right_hand, 0), (:right_hand, 1), (:left_hand, 0), (:left_hand, 1)]
  expect dictionary.lesson(place).minimal_pairs() == [
    minimal_pair(
      0,
      1,
      moves.map(((part, at)) => differs(part, at, "place", "left cheek", "right cheek")),
    ),
  ]

  compared = dictionary.compare(0, 1)
  expect compared.is_mirrored
  expect compared.differences.map(each => each.feature) == ["handshape", "handshape"]
}

fn with_gaps() -> Dictionary {
  numbered([
    [phase(hand("A", "chin"))],
    [phase(hand("B", "chin"), face: "?")],
    [phase(hand("C", "chin"), face: "sad")],
    [phase(hand("B", "?"))],
    [phase(hand("B", "?"), face: "?")],
    [phase(hand("?", "chin"))],
  ])
}

test "a gap leaves a sign out, unless its feature is set aside" {
  expect positions(with_gaps().lesson(handshape).minimal_pairs()) == []
  expect positions(with_gaps().lesson(handshape, [expression]).minimal_pairs())
    == [(0, 1), (0, 2), (1, 2)]
}

test "the signs that are worth finishing have gaps in one feature, which isn't the topic" {
  expect with_gaps().lesson(handshape).to_record() == [
    Unfinished { sign: 1, feature: expression, count: 2 },
    Unfinished { sign: 3, feature: place, count: 1 },
  ]

  expect with_gaps().lesson(handshape, [expression]).to_record() == [
    Unfinished { sign: 3, feature: place, count: 2 },
    Unfinished { sign: 4, feature: place, count: 2 },
  ]
}

test "a recorded difference in the unfinished feature still counts" {
  lesson = numbered([
    [phase(hand("A", "chin")), phase(hand("A", "?"))],
    [phase(hand("B", "chest")), phase(hand("B", "chin"))],
    [phase(hand("B", "?")), phase(hand("B", "chest"))],
  ]).lesson(handshape)

  expect lesson.to_record() == [0, 2].map(sign => Unfinished { sign, feature: place, count: 1 })
}

fn at_the_chest(entry: Str, shape: Str, face: Str = "neutral") -> Sign {
  Sign { entry, phases: [phase(hand(shape, "chest"), hand(shape, "chest"), face)] }
}

fn greetings() -> List<Sign> {
  [
    at_the_chest("BOM DIA", "A"),
    at_the_chest("bom-dia", "B"),
    at_the_chest("TARDE", "B", "sad"),
    at_the_chest("NOITE", "C", "?"),
  ]
}

test "variants are never a minimal pair" {
  lesson = dictionary_of(greetings()).lesson(handshape, [expression])
  expect positions(lesson.minimal_pairs()) == [(0, 2), (0, 3), (1, 3), (2, 3)]
}

test "a feature that's set aside never makes a choice fair" (seed: u64) {
  lesson = dictionary_of(greetings()).lesson(handshape, [expression])
  expect lesson.exercise(0, seed)?.choices.sorted() == [0, 3]
  expect lesson.exercise(2, seed)?.choices.sorted() == [2, 3]
}

test "a variant that may look like the only fair choice leaves no exercise" (seed: u64) {
  nowhere = Sign { entry: "BOM DIA", phases: [phase(hand("C", "?"), hand("C", "?"))] }
  lesson = dictionary_of(greetings() + [nowhere]).lesson(handshape, [expression])
  expect lesson.exercise(0, seed) is none
}

test "a seed repeats a lesson's exercise, and other seeds put every choice in every position" {
  places = ["forehead", "chin", "chest", "left cheek", "right cheek", "left ear"]
  lesson = numbered(places.map(at => [phase(hand("A", at))])).lesson(place)
  var seen = Set<(Size, Size)>()
  for seed in 0..200 {
    exercise = lesson.exercise(0, u64(seed)) else panic("the sign has five minimal pairs")
    expect lesson.exercise(0, u64(seed)) == exercise
    for at, choice in exercise.choices { seen.add((at, choice)) }
  }

  expect seen.size == 4 * 6
}

test "the topic can be the face's" {
  dictionary = numbered([
    List.filled(2, phase(hand("A", "chin"))),
    List.filled(2, phase(hand("A", "chin"), face: "sad")),
    List.filled(2, phase(hand("B", "chest"), hand("B", "chest"), "sad")),
  ])

  saddens = [0, 1].map(at => differs(:face, at, "expression", "neutral", "sad"))
  expect dictionary.lesson(expression).minimal_pairs() == [minimal_pair(0, 1, saddens)]
  expect dictionary.lesson(expression, [handshape, place]).minimal_pairs()
    == [minimal_pair(0, 1, saddens), minimal_pair(0, 2, saddens)]
}

test "a lesson tells the hands' feature from the face's, however an accent in its name was typed" {
  position = Feature { name: "posição", codes: ["up", "down"] }
  signs = [("up", "up"), ("down", "up"), ("up", "down")].map(((right, face)) => Sign {
    entry: "{right} {face}",
    phases: [
      Phase { right: :active([("posição", right)]), left: :resting, face: [("posição", face)] },
    ],
  })

  dictionary = Dictionary.new(Scheme.new([position], [position]), signs)
  name = "posic\u{327}a\u{303}o"
  expect dictionary.lesson(:hand(name)).minimal_pairs_of(0).map(pair => pair.second) == [1]
  expect dictionary.lesson(:face(name)).minimal_pairs_of(0).map(pair => pair.second) == [2]
  expect dictionary.lesson(:hand(name), [:face(name)]).minimal_pairs_of(1).map(pair => pair.second)
    == [0, 2]
  expect dictionary.lesson(:hand("posição"), [:hand(name)]) fails :topic_set_aside(_)
}

test "an unknown feature, or a topic that's set aside, is refused by name" {
  expect refusal(() => with_gaps().lesson(:hand("palm")))
    == "the hands have no feature named \"palm\""
  expect refusal(() => with_gaps().lesson(handshape, [place, :face("palm")]))
    == "the face has no feature named \"palm\""
  expect refusal(() => with_gaps().lesson(:face("place")))
    == "the face has no feature named \"place\""
  expect refusal(() => with_gaps().lesson(place, [place]))
    == "\"place\" is the topic, and can't be set aside"
}

// A caller's code like this stops compiling if `lesson` gains a way to fail.
fn refused_feature(topic: FeatureName) -> FeatureName? {
  dictionary = with_gaps()
  _ = dictionary.lesson(topic) catch error {
    return match error {
      :unknown_feature(name) | :topic_set_aside(name) => name
    }
  }

  none
}

test "a caller can match on just those two refusals" {
  expect refused_feature(:hand("palm")) == :hand("palm") and refused_feature(place) is none
}

test "setting a feature aside twice is harmless" {
  once = with_gaps().lesson(handshape, [expression])
  twice = with_gaps().lesson(handshape, [expression, expression])
  expect twice.minimal_pairs() == once.minimal_pairs()
  expect twice.to_record() == once.to_record() and twice.exercise(0, 7) == once.exercise(0, 7)
}

test "a lesson can have no signs" {
  lesson = numbered([]).lesson(handshape)
  expect lesson.minimal_pairs() == [] and lesson.to_record() == []
}

test "a lesson's minimal pairs are the plain ones" (seed: u32) {
  var rng = random.new(seed), all = List<MinimalPair>()
  plan = any_plan(edit rng)
  (lesson, model) = (plan.lesson(), plan.plain())
  for sign in 0..plan.sample.signs.size {
    expected = model.minimal_pairs_of(sign)
    expect lesson.minimal_pairs_of(sign) == expected
    all.append(expected.filter(pair => pair.second > sign))
  }

  expect lesson.minimal_pairs() == all
}

test "a lesson's exercises are the plain ones" (seed: u32) {
  var rng = random.new(seed)
  plan = any_plan(edit rng)
  (lesson, model) = (plan.lesson(), plan.plain())
  for sign in 0..plan.sample.signs.size {
    max_choices = [2, 3, 4, Int.max_value()][rng.below(4)]
    expect lesson.exercise(sign, seed, max_choices) == model.exercise(sign, seed, max_choices)
  }
}

test "what a lesson has to record is the plain list" (seed: u32) {
  var rng = random.new(seed)
  plan = any_plan(edit rng)
  expect plan.lesson().to_record() == plan.plain().to_record()
}

fn counts(lesson: Lesson) -> List<(Size, Size, Size)> {
  lesson.minimal_pairs().map(pair => (pair.first, pair.second, pair.differences.size))
}

test "minimal pairs are the same whichever hand is dominant in either sign" (seed: u32) {
  var rng = random.new(seed)
  var plan = any_plan(edit rng)
  before = counts(plan.lesson())
  plan.sample.turn_some(edit rng)
  expect counts(plan.lesson()) == before
}

test "the drawn lessons have minimal pairs of every kind" {
  var rng = random.new(1), pairs = List<MinimalPair>()
  for _ in 0..500 { pairs.append(any_plan(edit rng).lesson().minimal_pairs()) }

  ends = pairs.map(pair => (pair.differences[0], pair.differences[pair.differences.size - 1]))
  expect pairs.count(pair => pair.is_mirrored) > 20
  expect ends.count(((a, b)) => a.part == b.part and a.phase != b.phase) > 20
  expect ends.count(((a, b)) => a.part != b.part and a.second == b.second) > 20
  expect ends.count(((a, b)) => a.part != b.part and a.second != b.second) > 20
}

test "the drawn lessons often have something to record" {
  var rng = random.new(1)
  lessons = List.filled_by(200, _ => any_plan(edit rng).lesson())
  expect lessons.count(lesson => not lesson.to_record().is_empty()) > 20
}
