// How a feature's codes are numbered.
part of scheme

// It numbers just the feature's codes, and a mirror swaps just those that the feature pairs.
spec fn Vocabulary.is_of(self, feature: Feature) -> Bool {
  opaque

  @name == feature.name
    and @spells_its_numbers()
    and (every name in feature.codes { @numbers.has(key_of(name)) })
    and (every pair in feature.mirror_pairs { @has_pair(pair) })
    and every key, number in @numbers {
      if number % 4 >= 2 { is_paired(feature, key) } else { is_listed(feature, key) }
    }
}

// A number leads back to its code, so no two codes share one.
spec fn Vocabulary.spells_its_numbers(self) -> Bool {
  every key, number in @numbers {
    form.ended < number < @spellings.size
      and key_of(@spellings[number]) == key
      and key_of(key) == key
  }
}

spec fn Vocabulary.has_pair(self, pair: (Text, Text)) -> Bool {
  @numbers.get(key_of(pair.0)) is some(one)
    and @numbers.get(key_of(pair.1)) is some(other)
    and one % 4 == 2
    and other == one + 1
}

proof fn normalizing_twice_changes_nothing(name: Str, key: Str) {
  require key == unicode.nfc_spec(name), key.size <= Size.max_items()
  claim key_of(key) == key

  normal.form_is_idempotent(:nfc, name)
  normal.form_matches_spec(:nfc, name)
  normal.form_matches_spec(:nfc, key)
  if is_utf8(unicode.nfc_spec(key)) { unicode.utf8_round_trips_text(unicode.nfc_spec(key)) }
}
