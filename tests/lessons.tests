// Compares lessons with the plain one, in schemes of each shape.
import random
import signpairs { Lesson, MinimalPair }
import ./drawn_lessons { Plan, any_plan, regional_plan }

test "a lesson's minimal pairs are the plain ones" (seed: u32) {
  var rng = random.new(seed), all = List<MinimalPair>()
  plan = any_plan(edit rng)
  (lesson, model) = (plan.lesson(), plan.plain())
  for sign in 0..plan.sample.signs.size {
    expected = model.minimal_pairs_of(sign)
    expect lesson.minimal_pairs_of(sign) == expected
    all.append(expected.filter(pair => pair.second > sign))
  }

  expect lesson.minimal_pairs() == all
}

test "a lesson's exercises are the plain ones" (seed: u32) {
  var rng = random.new(seed)
  plan = any_plan(edit rng)
  (lesson, model) = (plan.lesson(), plan.plain())
  for sign in 0..plan.sample.signs.size {
    max_choices = [2, 3, 4, Int.max_value()][rng.below(4)]
    expect lesson.exercise(sign, seed, max_choices) == model.exercise(sign, seed, max_choices)
  }
}

test "so is what to record next" (seed: u32) {
  var rng = random.new(seed)
  plan = any_plan(edit rng)
  expect plan.lesson().to_record() == plan.plain().to_record()
}

test "a region's lesson is the plain one, and so is a lesson that ignores the regions" (seed: u32) {
  var rng = random.new(seed)
  regional = regional_plan(edit rng)
  for plan in [regional, Plan { ..regional, region: none }] {
    (lesson, model) = (plan.lesson(), plan.plain())
    var all = List<MinimalPair>()
    for sign in 0..plan.sample.signs.size {
      expected = model.minimal_pairs_of(sign)
      expect lesson.minimal_pairs_of(sign) == expected
      expect lesson.exercise(sign, seed) == model.exercise(sign, seed, 4)
      all.append(expected.filter(pair => pair.second > sign))
    }

    expect lesson.minimal_pairs() == all and lesson.to_record() == model.to_record()
  }
}

fn counts(lesson: Lesson) -> List<(Size, Size, Size)> {
  lesson.minimal_pairs().map(pair => (pair.first, pair.second, pair.differences.size))
}

test "minimal pairs are the same whichever hand is dominant in either sign" (seed: u32) {
  var rng = random.new(seed)
  var plan = any_plan(edit rng)
  before = counts(plan.lesson())
  plan.sample.turn_some(edit rng)
  expect counts(plan.lesson()) == before
}

test "the drawn lessons have minimal pairs of every kind" {
  var rng = random.new(1), pairs = List<MinimalPair>()
  for _ in 0..500 { pairs.append(any_plan(edit rng).lesson().minimal_pairs()) }

  ends = pairs.map(pair => (pair.differences[0], pair.differences[pair.differences.size - 1]))
  expect pairs.count(pair => pair.is_mirrored) > 20
  expect ends.count(((a, b)) => a.part == b.part and a.phase != b.phase) > 20
  expect ends.count(((a, b)) => a.part != b.part and a.second == b.second) > 20
  expect ends.count(((a, b)) => a.part != b.part and a.second != b.second) > 20
}

test "the drawn lessons often have something to record" {
  var rng = random.new(1)
  lessons = List.filled_by(200, _ => any_plan(edit rng).lesson())
  expect lessons.count(lesson => not lesson.to_record().is_empty()) > 20
}

test "the drawn regions often keep some minimal pairs and lose others" {
  var rng = random.new(1), thinned = 0
  for _ in 0..200 {
    plan = regional_plan(edit rng)
    whole = Plan { ..plan, region: none }.lesson()
    thinned += Int(0 < plan.lesson().minimal_pairs().size < whole.minimal_pairs().size)
  }

  expect thinned > 40
}
