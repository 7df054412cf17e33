// A small scheme, and signs that are written in it by hand.
import signpairs { Codes, Dictionary, Feature, Hand, Phase, Scheme, Sign }

pub fn hand_features() -> List<Feature> {
  [
    Feature { name: "shape", codes: ["A", "B", "C"] },
    Feature { name: "place", codes: ["chin", "chest"], mirror_pairs: [("left ear", "right ear")] },
  ]
}

pub fn face_features() -> List<Feature> {
  [Feature { name: "head", codes: ["level"], mirror_pairs: [("tilted left", "tilted right")] }]
}

pub fn dictionary_of(take signs: List<Sign>) -> Dictionary {
  Dictionary.new(Scheme.new(hand_features(), face_features()), signs)
}

// A code of "?" is left unrecorded.
pub fn hand(shape: Str, place: Str) -> Hand {
  codes: Codes = [("shape", shape), ("place", place)]
  :active(codes.filter(((_, code)) => code != "?"))
}

pub fn phase(take right: Hand, take left: Hand = :resting, head: Str = "level") -> Phase {
  Phase { right, left, face: [("head", head)] }
}

pub fn one_handed(entry: Str, shape: Str, place: Str) -> Sign {
  Sign { entry, phases: [phase(hand(shape, place))] }
}

// An even smaller scheme, with nothing for the face.
pub fn faceless_dictionary(take signs: List<Sign>) -> Dictionary {
  handshape = Feature { name: "handshape", codes: ["A", "B", "C"] }
  place = Feature { name: "place", codes: ["chin", "chest", "forehead"] }
  Dictionary.new(Scheme.new([handshape, place]), signs)
}

pub fn faceless_phase(handshape: Str, place: Str) -> Phase {
  Phase { right: :active([("handshape", handshape), ("place", place)]), left: :resting }
}

// The smallest: the hands have only a handshape. Each sign is of its own entry.
pub fn handshape_dictionary(signs: [List<Phase>], face: [Feature] = []) -> Dictionary {
  scheme = Scheme.new([Feature { name: "handshape", codes: ["A", "B", "C"] }], face)
  Dictionary.new(scheme, List.filled_by(signs.size, at => Sign {
    entry: "{at}",
    phases: signs[at],
  }))
}

pub fn shaped(handshape: Str) -> Hand { :active([("handshape", handshape)]) }
