// What the teachers' words mean, for claims to use.
part of scheme

// The features that the scheme was made from.
pub spec fn Scheme.hand_features(self) -> [Feature] { @hand.given }

pub spec fn Scheme.face_features(self) -> [Feature] { @face.given }

// Two names are the same if they have the same key.
pub spec fn key_of(name: Str) -> [u8] {
  opaque

  claim is_utf8(result) and result.size <= Size.max_items()

  // No program could hold a text that's this long.
  if name.size > Size.max_items() { return [] }
  key = unicode.nfc_spec(name)
  if is_utf8(key) and key.size <= Size.max_items() { key } else { name.bytes }
}

spec fn is_listed(feature: Feature, key: [u8]) -> Bool {
  any name in feature.codes { key_of(name) == key }
}

spec fn is_paired(feature: Feature, key: [u8]) -> Bool {
  any pair in feature.mirror_pairs { key_of(pair.0) == key or key_of(pair.1) == key }
}
