// Compares lessons with the plain one, in schemes of each shape.
import random
import signpairs {
  Codes, Dictionary, Feature, FeatureName, Lesson, MinimalPair, Phase, Scheme, Sign,
}
import ./plain { Names }
import ./plain_lesson { PlainLesson }
import ./samples

type Sample {
  hands: List<Feature>,
  face: List<Feature>,
  topic: FeatureName,
  set_aside: List<FeatureName>,
  signs: List<Sign> = [],
  region: Text? = none,
}

// The face can have a "place", as the hands do.
fn any_sample(edit rng: random.Rng) -> Sample {
  sides: List<(Text, Text)> = [("left", "right"), ("far left", "far right")]
  palm = Feature { name: "palm", codes: ["up"], mirror_pairs: sides }
  gaze = Feature { name: "place", codes: ["up", "down"], mirror_pairs: sides }
  hands = rng.sample(samples.hand_features() + [palm], rng.below(4))
  face = rng.sample(samples.face_features() + [gaze], rng.between(Int(hands.is_empty()), 2))

  names =
    hands.map(each => FeatureName.hand(each.name)) + face.map(each => FeatureName.face(each.name))
  topic = names[rng.below(names.size)]
  set_aside = names.filter(name => name != topic and rng.chance(0.3))
  var sample = Sample { hands, face, topic, set_aside }
  sample.signs = samples.random_signs(edit rng, 5, hands, face)
  for edit sign in sample.signs {
    if rng.chance(0.5) { make_symmetric(edit sign.phases) }
  }

  while sample.signs.size < 16 {
    var phases = sample.signs[rng.below(sample.signs.size)].phases
    sample.change(
      edit rng,
      edit phases,
      if rng.chance(0.7) { topic } else { names[rng.below(names.size)] },
    )
    if rng.chance(0.3) { phases = plain.left_handed(phases) }
    sample.signs.push(Sign {
      entry: samples.typed_any_way(edit rng, ["sábado", "{rng.below(20)}"]),
      phases,
    })
  }

  sample
}

// Each region is typed in many ways, and the one with no words is blank.
fn regional_sample(edit rng: random.Rng) -> Sample {
  regions: List<List<Text>> = [["são", "paulo"], ["sao", "paulo"], []]
  var sample = any_sample(edit rng)
  for edit sign in sample.signs {
    sign.region = samples.typed_any_way(edit rng, regions[rng.below(regions.size)])
  }

  // Some sign has to have the lesson's region, or it would be refused.
  chosen = regions[rng.below(2)]
  sample.signs[rng.below(sample.signs.size)].region = samples.typed_any_way(edit rng, chosen)
  sample.region = samples.typed_any_way(edit rng, chosen)
  sample
}

fn make_symmetric(edit phases: [Phase]) {
  for edit phase in phases { phase.left = plain.left_handed([phase])[0].left }
}

// Gives a feature one new code, or its mirror image, or a gap, in some of the places that have it.
fn Sample.change(self, edit rng: random.Rng, edit phases: [Phase], feature: FeatureName) {
  (features, name) = match feature {
    :hand(name) => (@hands[..], name)
    :face(name) => (@face[..], name)
  }

  given = samples.random_codes(edit rng, features.filter(each => each.name == name), 0.2)
  for edit phase in phases {
    if feature is :face(_) {
      maybe_set(edit rng, edit phase.face, name, given)
      continue
    }

    if edit phase.right is :active(codes) { maybe_set(edit rng, edit codes, name, given) }
    if edit phase.left is :active(codes) { maybe_set(edit rng, edit codes, name, given) }
  }
}

fn maybe_set(edit rng: random.Rng, edit codes: Codes, name: Str, given: Codes) {
  if rng.chance(0.3) { return }
  codes.retain(((feature, _)) => feature != name)
  for (feature, code) in given {
    codes.push((feature, if rng.chance(0.3) { plain.mirror_image(code) } else { code }))
  }
}

fn Sample.lesson(self) -> Lesson {
  dictionary = Dictionary.new(Scheme.new(@hands, @face), @signs)
  region = @region else return dictionary.lesson(@topic, @set_aside)
  dictionary.lesson_for(region, @topic, @set_aside)
}

fn Sample.plain(self) -> PlainLesson {
  hand = @hands.map(each => each.name).filter(name => not @set_aside.has(:hand(name)))
  face = @face.map(each => each.name).filter(name => not @set_aside.has(:face(name)))
  PlainLesson { signs: @signs, topic: @topic, names: Names { hand, face }, region: @region }
}

test "a lesson's minimal pairs are the plain ones" (seed: u32) {
  var rng = random.new(seed), all = List<MinimalPair>()
  sample = any_sample(edit rng)
  (lesson, model) = (sample.lesson(), sample.plain())
  for sign in 0..sample.signs.size {
    expected = model.minimal_pairs_of(sign)
    expect lesson.minimal_pairs_of(sign) == expected
    all.append(expected.filter(pair => pair.second > sign))
  }

  expect lesson.minimal_pairs() == all
}

test "a lesson's exercises are the plain ones" (seed: u32) {
  var rng = random.new(seed)
  sample = any_sample(edit rng)
  (lesson, model) = (sample.lesson(), sample.plain())
  for sign in 0..sample.signs.size {
    max_choices = [2, 3, 4, Int.max_value()][rng.below(4)]
    expect lesson.exercise(sign, seed, max_choices) == model.exercise(sign, seed, max_choices)
  }
}

test "so is what to record next" (seed: u32) {
  var rng = random.new(seed)
  sample = any_sample(edit rng)
  expect sample.lesson().to_record() == sample.plain().to_record()
}

test "a region's lesson is the plain one, and so is a lesson that ignores the regions" (seed: u32) {
  var rng = random.new(seed)
  regional = regional_sample(edit rng)
  for sample in [regional, Sample { ..regional, region: none }] {
    (lesson, model) = (sample.lesson(), sample.plain())
    var all = List<MinimalPair>()
    for sign in 0..sample.signs.size {
      expected = model.minimal_pairs_of(sign)
      expect lesson.minimal_pairs_of(sign) == expected
      expect lesson.exercise(sign, seed) == model.exercise(sign, seed, 4)
      all.append(expected.filter(pair => pair.second > sign))
    }

    expect lesson.minimal_pairs() == all and lesson.to_record() == model.to_record()
  }
}

fn counts(lesson: Lesson) -> List<(Size, Size, Size)> {
  lesson.minimal_pairs().map(pair => (pair.first, pair.second, pair.differences.size))
}

test "minimal pairs are the same whichever hand is dominant in either sign" (seed: u32) {
  var rng = random.new(seed)
  var sample = any_sample(edit rng)
  before = counts(sample.lesson())
  for edit sign in sample.signs {
    if rng.chance(0.5) { sign.phases = plain.left_handed(sign.phases) }
  }

  expect counts(sample.lesson()) == before
}

test "the drawn lessons have minimal pairs of every kind" {
  var rng = random.new(1), pairs = List<MinimalPair>()
  for _ in 0..500 { pairs.append(any_sample(edit rng).lesson().minimal_pairs()) }

  ends = pairs.map(pair => (pair.differences[0], pair.differences[pair.differences.size - 1]))
  expect pairs.count(pair => pair.is_mirrored) > 20
  expect ends.count(((a, b)) => a.part == b.part and a.phase != b.phase) > 20
  expect ends.count(((a, b)) => a.part != b.part and a.second == b.second) > 20
  expect ends.count(((a, b)) => a.part != b.part and a.second != b.second) > 20
}

test "the drawn lessons often have something to record" {
  var rng = random.new(1)
  lessons = List.filled_by(200, _ => any_sample(edit rng).lesson())
  expect lessons.count(lesson => not lesson.to_record().is_empty()) > 20
}

test "the drawn regions often keep some minimal pairs and lose others" {
  var rng = random.new(1), thinned = 0
  for _ in 0..200 {
    sample = regional_sample(edit rng)
    whole = Sample { ..sample, region: none }.lesson()
    thinned += Int(0 < sample.lesson().minimal_pairs().size < whole.minimal_pairs().size)
  }

  expect thinned > 40
}
