// Makes up a national dictionary, and the descriptions that learners would look signs up by.
import random
import signpairs { Codes, Feature, Hand, Phase, Scheme, Sign }

pub fn scheme() -> Scheme { Scheme.new(hand_features(), face_features()) }

pub fn hand_features() -> List<Feature> {
  [
    feature("configuração de mão", ["CM", "gancho"], 75, 0),
    feature("locação", ["testa", "queixo", "peito", "espaço neutro", "bochecha"], 28, 6),
    feature("movimento", ["reto", "circular", "semicircular", "abre e fecha"], 22, 4),
    feature("orientação", ["palma"], 4, 1),
  ]
}

pub fn face_features() -> List<Feature> {
  [feature("sobrancelhas", ["neutras", "franzidas"], 4, 0), feature("boca", ["boca"], 8, 1)]
}

fn feature(name: Str, words: [Str], code_count: Size, pair_count: Size) -> Feature {
  Feature {
    name,
    codes: List.filled_by(code_count, n => "{words[n % words.size]} {n}"),
    mirror_pairs: List.filled_by(pair_count, n => {
      word = words[n % words.size]
      ("{word} {n} à esquerda", "{word} {n} à direita")
    }),
  }
}

// An entry has one to three variants. Half of the later ones are the first with one code changed.
pub fn signs(count: Size) -> List<Sign> {
  words: [Str] = ["APRENDER", "MÃE", "TRABALHAR", "CASA", "TELEVISÃO", "QUEIJO", "AMAR"]
  regions: [Str] = ["SP", "RJ", "RS"]

  var rng = random.new(1), made = List<Sign>()
  hand = hand_features()
  face = face_features()
  while made.size < count {
    entry = "{words[rng.below(words.size)]} {made.size}"
    first = any_phases(edit rng, hand, face)
    for variant in 0..min(1 + rng.below(3), count - made.size) {
      var phases = if variant == 0 {
        first
      } else if rng.chance(0.5) {
        with_one_change(edit rng, first, hand)
      } else {
        any_phases(edit rng, hand, face)
      }

      if rng.chance(0.2) { forget_something(edit rng, edit phases) }
      if rng.chance(0.1) { make_left_handed(edit phases) }
      made.push(Sign { entry, region: regions[variant], phases })
    }
  }

  made
}

fn any_phases(edit rng: random.Rng, hand: [Feature], face: [Feature]) -> List<Phase> {
  is_one_handed = rng.chance(0.5)
  List.filled_by([1, 1, 1, 2, 2, 3][rng.below(6)], _ => Phase {
    right: :active(any_codes(edit rng, hand)),
    left: if is_one_handed { :resting } else { :active(any_codes(edit rng, hand)) },
    face: any_codes(edit rng, face),
  })
}

fn any_codes(edit rng: random.Rng, features: [Feature]) -> Codes {
  features.map(each => (each.name, any_code(edit rng, each)))
}

// A few codes are far commoner than the rest.
fn any_code(edit rng: random.Rng, feature: Feature) -> Text {
  if rng.chance(0.1) and rng.choice(feature.mirror_pairs) is some((left, right)) {
    return if rng.chance(0.2) { left } else { right }
  }

  ceiling = 1 + rng.below(feature.codes.size)
  feature.codes[rng.below(1 + rng.below(ceiling))]
}

fn with_one_change(edit rng: random.Rng, take phases: List<Phase>, hand: [Feature]) -> List<Phase> {
  var changed = phases
  at = rng.below(hand.size)
  if edit changed[rng.below(changed.size)].right is :active(codes) {
    codes[at].1 = any_code(edit rng, hand[at])
  }

  changed
}

// It's usually one feature, and sometimes a phase's whole face.
fn forget_something(edit rng: random.Rng, edit phases: [Phase]) {
  edit phase = phases[rng.below(phases.size)]
  match rng.below(8) {
    0 => phase.face = []
    1 | 2 => forget_one(edit rng, edit phase.face)
    else => {
      edit hand = if phase.left is :active(_) and rng.chance(0.5) {
        phase.left
      } else {
        phase.right
      }

      if edit hand is :active(codes) { forget_one(edit rng, edit codes) }
    }
  }
}

fn forget_one(edit rng: random.Rng, edit codes: Codes) { codes.remove(rng.below(codes.size)) }

fn make_left_handed(edit phases: [Phase]) {
  for edit phase in phases {
    swap(edit phase.right, edit phase.left)
    if edit phase.right is :active(codes) { change_sides(edit codes) }
    if edit phase.left is :active(codes) { change_sides(edit codes) }
    change_sides(edit phase.face)
  }
}

fn change_sides(edit codes: Codes) {
  for edit pair in codes {
    pair.1 = if pair.1.ends_with("esquerda") {
      pair.1.replace("esquerda", "direita")
    } else {
      pair.1.replace("direita", "esquerda")
    }
  }
}

// Each has two to six features of one or two phases of some sign.
pub fn descriptions(dictionary: [Sign], count: Size) -> List<List<Phase>> {
  var rng = random.new(2)
  List.filled_by(count, _ => {
    phases = dictionary[rng.below(dictionary.size)].phases[..]
    length = min(1 + rng.below(2), phases.size)
    start = rng.below(phases.size - length + 1)
    remembered(edit rng, phases[start..start + length], rng.between(2, 6))
  })
}

data Detail { phase: Size, is_face: Bool, is_left: Bool, code: (Text, Text) }

fn remembered(edit rng: random.Rng, phases: [Phase], count: Size) -> List<Phase> {
  var details = List<Detail>()
  for phase, seen in phases {
    for code in codes_of(seen.right) {
      details.push(Detail { phase, is_face: false, is_left: false, code })
    }

    for code in codes_of(seen.left) {
      details.push(Detail { phase, is_face: false, is_left: true, code })
    }

    for code in seen.face {
      details.push(Detail { phase, is_face: true, is_left: false, code })
    }
  }

  var description = List.filled(phases.size, Phase {})
  for detail in rng.sample(details, min(count, details.size)) {
    edit phase = description[detail.phase]
    edit hand = if detail.is_left { phase.left } else { phase.right }
    if not detail.is_face and edit hand is :active(codes) { codes.push(detail.code) }
    if detail.is_face { phase.face.push(detail.code) }
  }

  description
}

fn codes_of(hand: Hand) -> Codes {
  if hand is :active(codes) { codes } else { [] }
}
