// Makes up a dictionary of any size. As in a real one, a few codes are far commoner than the rest,
// most signs are short, and many use one hand.
import random
import signpairs { Codes, Feature, Hand, Phase, Scheme, Sign }

pub fn scheme() -> Scheme { Scheme.new(hand_features(), face_features()) }

fn hand_features() -> List<Feature> {
  [
    feature("handshape", 75, 0),
    feature("place", 30, 6),
    feature("movement", 20, 4),
    feature("palm", 4, 1),
  ]
}

fn face_features() -> List<Feature> { [feature("brows", 3, 0), feature("mouth", 10, 1)] }

fn feature(name: Str, code_count: Size, pair_count: Size) -> Feature {
  Feature {
    name,
    codes: List.filled_by(code_count, n => "c{n}"),
    mirror_pairs: List.filled_by(pair_count, n => ("left {n}", "right {n}")),
  }
}

// There are two signs for each entry, on average.
pub fn signs(count: Size) -> List<Sign> {
  var rng = random.new(1), made = List<Sign>()
  hand = hand_features()
  face = face_features()
  for _ in 0..count {
    var phases = List<Phase>()
    if rng.chance(0.2) and rng.choice(made) is some(earlier) {
      phases = earlier.phases
      phases[0].face = codes(edit rng, face)
    } else {
      for _ in 0..[1, 1, 1, 2, 2, 3][rng.below(6)] { phases.push(phase(edit rng, hand, face)) }
    }

    if rng.chance(0.1) {
      for edit each in phases { swap(edit each.right, edit each.left) }
    }

    made.push(Sign { entry: "entry {rng.below(count / 2 + 1)}", phases })
  }

  made
}

fn phase(edit rng: random.Rng, hand: [Feature], face: [Feature]) -> Phase {
  right = Hand.active(codes(edit rng, hand))
  left = if rng.chance(0.5) { Hand.resting } else { Hand.active(codes(edit rng, hand)) }
  Phase { right, left, face: codes(edit rng, face) }
}

fn codes(edit rng: random.Rng, features: [Feature]) -> Codes {
  var chosen: Codes = []
  for each in features {
    if rng.chance(0.01) { continue }
    if rng.chance(0.1) and rng.choice(each.mirror_pairs) is some((left, right)) {
      chosen.push((each.name, if rng.chance(0.2) { left } else { right }))
    } else {
      ceiling = 1 + rng.below(each.codes.size)
      chosen.push((each.name, each.codes[rng.below(1 + rng.below(ceiling))]))
    }
  }

  chosen
}
