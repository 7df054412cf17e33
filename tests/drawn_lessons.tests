// Lessons that are drawn at random, in schemes of each shape.
import random
import signpairs { Codes, Feature, FeatureName, Lesson, Phase, Sign }
import ./drawn { Sample, typed_any_way }
import ./plain { Names }
import ./plain_lesson { PlainLesson }

// What a teacher asks for, and of which signs.
pub data Plan {
  sample: Sample,
  topic: FeatureName,
  set_aside: List<FeatureName>,
  region: Text? = none,
}

pub fn Plan.lesson(self) -> Lesson {
  dictionary = @sample.dictionary()
  region = @region else return dictionary.lesson(@topic, @set_aside)
  dictionary.lesson_for(region, @topic, @set_aside)
}

pub fn Plan.plain(self) -> PlainLesson {
  hand = @sample.names().hand.filter(name => not @set_aside.has(:hand(name)))
  face = @sample.names().face.filter(name => not @set_aside.has(:face(name)))
  PlainLesson { signs: @sample.signs, topic: @topic, names: Names { hand, face }, region: @region }
}

// The face can have a "place", as the hands do.
pub fn any_plan(edit rng: random.Rng) -> Plan {
  sides: List<(Text, Text)> = [("left", "right"), ("far left", "far right")]
  palm = Feature { name: "palm", codes: ["up"], mirror_pairs: sides }
  gaze = Feature { name: "place", codes: ["up", "down"], mirror_pairs: sides }
  hands = rng.sample(drawn.hand_features() + [palm], rng.below(4))
  face = rng.sample(drawn.face_features() + [gaze], rng.between(Int(hands.is_empty()), 2))

  names =
    hands.map(each => FeatureName.hand(each.name)) + face.map(each => FeatureName.face(each.name))
  topic = names[rng.below(names.size)]
  set_aside = names.filter(name => name != topic and rng.chance(0.3))
  var sample = drawn.sample(edit rng, 5, hands, face)
  for edit sign in sample.signs {
    if rng.chance(0.5) { make_symmetric(edit sign.phases) }
  }

  while sample.signs.size < 16 {
    var phases = sample.signs[rng.below(sample.signs.size)].phases
    changed = if rng.chance(0.7) { topic } else { names[rng.below(names.size)] }
    change(edit rng, sample, edit phases, changed)
    if rng.chance(0.3) { phases = plain.left_handed(phases) }
    sample.signs.push(Sign {
      entry: typed_any_way(edit rng, ["sábado", "{rng.below(20)}"]),
      phases,
    })
  }

  Plan { sample, topic, set_aside }
}

// Each region is typed in many ways, and the one with no words is blank.
pub fn regional_plan(edit rng: random.Rng) -> Plan {
  regions: List<List<Text>> = [["são", "paulo"], ["sao", "paulo"], []]
  var plan = any_plan(edit rng)
  edit signs = plan.sample.signs
  for edit sign in signs {
    sign.region = typed_any_way(edit rng, regions[rng.below(regions.size)])
  }

  // Some sign has to have the lesson's region, or it would be refused.
  chosen = regions[rng.below(2)]
  signs[rng.below(signs.size)].region = typed_any_way(edit rng, chosen)
  plan.region = typed_any_way(edit rng, chosen)
  plan
}

fn make_symmetric(edit phases: [Phase]) {
  for edit phase in phases { phase.left = plain.left_handed([phase])[0].left }
}

// Gives a feature one new code, or its mirror image, or a gap, in some of the places that have it.
fn change(edit rng: random.Rng, sample: Sample, edit phases: [Phase], feature: FeatureName) {
  (features, name) = match feature {
    :hand(name) => (sample.hands[..], name)
    :face(name) => (sample.face[..], name)
  }

  given = drawn.any_codes(edit rng, features.filter(each => each.name == name), 0.2)
  for edit phase in phases {
    if feature is :face(_) {
      maybe_set(edit rng, edit phase.face, name, given)
      continue
    }

    if edit phase.right is :active(codes) { maybe_set(edit rng, edit codes, name, given) }
    if edit phase.left is :active(codes) { maybe_set(edit rng, edit codes, name, given) }
  }
}

fn maybe_set(edit rng: random.Rng, edit codes: Codes, name: Str, given: Codes) {
  if rng.chance(0.3) { return }
  codes.retain(((feature, _)) => feature != name)
  for (feature, code) in given {
    codes.push((feature, if rng.chance(0.3) { plain.mirror_image(code) } else { code }))
  }
}
