// Checks that a whole publishing run keeps giving the same answers.
// It also does so for a dictionary with much left unrecorded, and for one that's full of homonyms.
import random
import signpairs { Dictionary, FeatureName, Sign }
import ../bench/national

fn main() {
  check("national", national.signs(50_000), (0xd59e_1573_a865_ab47, 0xe0ec_2089_e841_899c))
  check(
    "half recorded",
    half_recorded(national.signs(6000)),
    (0xb763_a068_fa38_4d6c, 0xcb28_755d_b3be_1d9c),
  )
  check("crowded", crowded(national.signs(9000)), (0xf310_1fc3_8a8e_0592, 0x4329_3026_181b_fb55))
  check_lessons(national.signs(20_000), 0x8064_e376_e64b_32d2)
}

// The searches that allow a mistake have a digest of their own, which is the second.
fn check(name: Str, take signs: List<Sign>, expected: (u64, u64)) {
  descriptions = national.descriptions(signs, 400)
  dictionary = Dictionary.new(national.scheme(), signs)
  var digest = Digest {}, forgiving = Digest {}
  digest.add_text("{dictionary.pairs()}")
  for sign in 0..dictionary.signs.size {
    near = dictionary.neighbors(sign)
    digest.add_text("{near.pairs}{near.homonyms.size}")
    for other in near.homonyms + near.undecided { digest.add(other) }

    if dictionary.exercise(sign, 7) is some(exercise) { digest.add_text("{exercise}") }
    if dictionary.exercise_on(sign, it => it.feature == "locação", 8, 3) is some(exercise) {
      digest.add_text("{exercise}")
    }
  }

  for at, description in descriptions {
    allow_mistake = at % 2 == 1
    edit own = if allow_mistake { forgiving } else { digest }
    for found in dictionary.find(description, allow_mistake) {
      for n in [found.sign, found.confirmed, found.unconfirmed, found.mistakes] { own.add(n) }
    }
  }

  if (digest.value, forgiving.value) != expected {
    panic("the {name} dictionary's answers have changed")
  }
}

// These lessons name no region, though every sign has one.
fn check_lessons(take signs: List<Sign>, expected: u64) {
  dictionary = Dictionary.new(national.scheme(), signs)
  face = national.face_features().map(feature => FeatureName.face(feature.name))
  var digest = Digest {}
  for set_aside in [face[..0], face[..]] {
    lesson = dictionary.lesson(:hand("configuração de mão"), set_aside)
    digest.add_text("{lesson.minimal_pairs()}{lesson.to_record()}")
    for sign in 0..lesson.sign_count() {
      if lesson.exercise(sign, 7) is some(exercise) { digest.add_text("{exercise}") }
    }
  }

  if digest.value != expected { panic("the lessons' answers have changed") }
}

fn half_recorded(take signs: List<Sign>) -> List<Sign> {
  var rng = random.new(3), changed = signs
  for edit sign in changed {
    for edit phase in sign.phases {
      if rng.chance(0.4) { phase.left = :active([]) }
      if rng.chance(0.4) { phase.face = [] }
      if edit phase.right is :active(codes) { codes.retain(_ => rng.chance(0.7)) }
    }
  }

  changed
}

fn crowded(take signs: List<Sign>) -> List<Sign> {
  var changed = signs
  for at in 0..changed.size by 3 { changed[at].phases = changed[at % 2].phases }
  changed
}

type Digest { value: u64 = 0 }

fn Digest.add(edit self, n: Size) {
  @value = (@value.rotate_left(23) ^ u64(n)) *% 0x9e37_79b9_7f4a_7c15
}

fn Digest.add_text(edit self, text: Str) {
  for byte in text.bytes { @add(byte) }
}
