// Why a sign's numbers stand for its words.
part of scheme

spec fn Vocabulary.number(self, word: Word) -> Code? {
  match word {
    :unrecorded => form.unrecorded
    :resting => form.resting
    :ended => form.ended
    :code(key) => if is_utf8(key) and key.size <= Size.max_items() {
      @numbers.get(key)
    } else {
      none
    }
  }
}

spec fn Vocabulary.word(self, code: Code) -> Word {
  if code == form.resting { return :resting }
  if code == form.ended { return :ended }
  if code < @spellings.size { :code(key_of(@spellings[code])) } else { :unrecorded }
}

// Whether it's the word for this number, just as the scheme spells it.
spec fn Vocabulary.spells(self, value: Value, code: Code) -> Bool {
  value.word() == @word(code)
    and if value is :code(name) { @spellings.get(code) == name } else { true }
}

spec fn Scheme.vocabulary(self, slot: Int) -> Vocabulary {
  require 0 <= slot < shape(self).width()

  hand = @hand.features.size
  if slot < hand { return @hand.features[slot] }
  if slot < 2 * hand { @hand.features[slot - hand] } else { @face.features[slot - 2 * hand] }
}

spec fn Scheme.number(self, place: Int, word: Word) -> Code? {
  opaque

  width = shape(self).width()
  if place < 0 or width == 0 { none } else { @vocabulary(place % width).number(word) }
}

spec fn Scheme.is_phase(self, phase: Phase, codes: [Code]) -> Bool {
  codes.size == shape(self).width()
    and every slot, code in codes { @vocabulary(slot).number(@word_in(phase, slot)) == code }
}

proof fn known_codes(vocabulary: Vocabulary, feature: Feature, name: Str) {
  require vocabulary.is_of(feature)
  claim vocabulary.numbers.has(key_of(name))
    == (is_listed(feature, key_of(name)) or is_paired(feature, key_of(name)))
  claim every key, _ in vocabulary.numbers { key_of(key) == key }
}

proof fn numbers_stand_for_words(vocabulary: Vocabulary, feature: Feature, a: Word, b: Word) {
  require vocabulary.is_of(feature),
    vocabulary.number(a) is not none,
    vocabulary.number(b) is not none
  claim (vocabulary.number(a) == vocabulary.number(b)) == (a == b)
  claim (vocabulary.number(a) == form.unrecorded) == (a is :unrecorded)
  claim (vocabulary.number(a) == form.ended) == (a is :ended)
}

proof fn one_code_more(features: [Feature], codes: [(Text, Text)], done: Int) {
  require 0 <= done < codes.size

  spec name = codes[done].0
  spec code = codes[done].1
  claim accepts_codes(features, codes[..done + 1])
    == (accepts_codes(features, codes[..done])
      and any feature in features { can_add(feature, codes[..done], name, code) })
  claim if accepts_codes(features, codes) { accepts_codes(features, codes[..done + 1]) }
  claim every feature in features {
    word_for(codes[..done + 1], feature)
      == if key_of(name) == key_of(feature.name) {
        :code(key_of(code))
      } else {
        word_for(codes[..done], feature)
      }
  }
}

proof fn no_word_is_ended(codes: [(Text, Text)], feature: Feature) {
  claim word_for(codes, feature) is not :ended
}

spec fn Scheme.feature(self, slot: Int) -> Feature {
  require 0 <= slot < shape(self).width()

  hand = @hand.given.size
  if slot < hand { return @hand.given[slot] }
  if slot < 2 * hand { @hand.given[slot - hand] } else { @face.given[slot - 2 * hand] }
}

proof fn slot_has_its_feature(scheme: Scheme, slot: Int) {
  require 0 <= slot < shape(scheme).width()
  claim scheme.vocabulary(slot).is_of(scheme.feature(slot))
}

proof fn no_code_is_ended(scheme: Scheme, phase: Phase, codes: [Code]) {
  require scheme.is_phase(phase, codes)
  claim not codes.has(form.ended)

  if codes.find(form.ended) is some(slot) {
    spec word = scheme.word_in(phase, slot)
    slot_has_its_feature(scheme, slot)
    numbers_stand_for_words(scheme.vocabulary(slot), scheme.feature(slot), word, word)
    if phase.right is :active(given) { no_word_is_ended(given, scheme.feature(slot)) }
  }
}

proof fn one_phase_more(
  scheme: Scheme,
  phases: [Phase],
  codes: [Code],
  phase: Phase,
  more: [Code],
) {
  require scheme.is_encoding(phases, codes), scheme.is_phase(phase, more)
  claim scheme.is_encoding(phases + [phase], codes + more)

  no_code_is_ended(scheme, phase, more)
}
