// What the teachers' words mean, for claims to use.
part of scheme

// The features that the scheme was made from.
pub spec fn Scheme.hand_features(self) -> [Feature] { @hand.given }

pub spec fn Scheme.face_features(self) -> [Feature] { @face.given }

// Two names are the same if they have the same key.
pub spec fn key_of(name: Str) -> [u8] {
  opaque

  claim is_utf8(result) and result.size <= Size.max_items()

  // No program could hold a text that's this long.
  if name.size > Size.max_items() { return [] }
  key = unicode.nfc_spec(name)
  if is_utf8(key) and key.size <= Size.max_items() { key } else { name.bytes }
}

// Whether a name means the feature that has this number. The hands' come before the face's.
pub spec fn Scheme.is_named(self, number: Int, feature: FeatureName) -> Bool {
  match feature {
    :hand(name) => @hand.given.get(number) is some(given) and key_of(given.name) == key_of(name)
    :face(name) => @face.given.get(number - @hand.given.size) is some(given)
      and key_of(given.name) == key_of(name)
  }
}

spec fn is_listed(feature: Feature, key: [u8]) -> Bool {
  any name in feature.codes { key_of(name) == key }
}

spec fn is_paired(feature: Feature, key: [u8]) -> Bool {
  any pair in feature.mirror_pairs { key_of(pair.0) == key or key_of(pair.1) == key }
}

spec fn has_no_blank_code(feature: Feature) -> Bool {
  (every code in feature.codes { says_something(code) })
    and every pair in feature.mirror_pairs { says_something(pair.0) and says_something(pair.1) }
}

spec fn says_something(code: Str) -> Bool {
  any c in code.chars.remaining() { not c.is_space() }
}

// What a sign says of one feature, in one phase. A code is given by its key.
pub spec type Word = unrecorded | resting | ended | code(List<u8>)

pub spec fn word_for(codes: [(Text, Text)], feature: Feature) -> Word {
  (name, code) = codes.last() else return :unrecorded
  if key_of(name) == key_of(feature.name) { return :code(key_of(code)) }
  word_for(codes[..codes.size - 1], feature)
}

pub spec fn hand_word(hand: Hand, feature: Feature) -> Word {
  if hand is :active(codes) { word_for(codes, feature) } else { :resting }
}

// A slot is a place in a phase: the right hand's features, then the left's and then the face's.
pub spec fn Scheme.word_in(self, phase: Phase, slot: Int) -> Word {
  require 0 <= slot < shape(self).width()

  hand = @hand.given.size
  if slot < hand { return hand_word(phase.right, @hand.given[slot]) }
  if slot < 2 * hand { return hand_word(phase.left, @hand.given[slot - hand]) }
  word_for(phase.face, @face.given[slot - 2 * hand])
}

// Whether each code is one of its feature's, and no feature is given two different ones.
pub spec fn Scheme.accepts(self, phase: Phase) -> Bool {
  opaque

  accepts_hand(@hand.given, phase.right)
    and accepts_hand(@hand.given, phase.left)
    and accepts_codes(@face.given, phase.face)
}

spec fn accepts_hand(features: [Feature], hand: Hand) -> Bool {
  if hand is :active(codes) { accepts_codes(features, codes) } else { true }
}

spec fn accepts_codes(features: [Feature], codes: [(Text, Text)]) -> Bool {
  (name, code) = codes.last() else return true
  earlier = codes[..codes.size - 1]
  accepts_codes(features, earlier)
    and any feature in features { can_add(feature, earlier, name, code) }
}

spec fn can_add(feature: Feature, earlier: [(Text, Text)], name: Str, code: Str) -> Bool {
  key_of(feature.name) == key_of(name)
    and (is_listed(feature, key_of(code)) or is_paired(feature, key_of(code)))
    and (word_for(earlier, feature) is :unrecorded
      or word_for(earlier, feature) == :code(key_of(code)))
}

// Whether these are the numbers for a sign's words.
pub spec fn Scheme.is_encoding(self, phases: [Phase], codes: [Code]) -> Bool {
  opaque

  claim if result {
    shape(self).is_whole(codes.size) and not codes.has(form.ended)
  }

  claim if result { codes.size == phases.size * shape(self).width() }

  width = shape(self).width()
  shape(self).is_whole(codes.size)
    and not codes.has(form.ended)
    and codes.size == phases.size * width
    and every place, code in codes { @number(place, @word_at(phases, place)) == code }
}

// The numbers for a sign's words, if the scheme accepts them.
pub spec fn Scheme.encoded(self, phases: [Phase]) -> [Code] {
  opaque

  range_list(0, phases.size * shape(self).width())
    .map(place => @number(place, @word_at(phases, place)) else form.unrecorded)
}

pub spec fn Scheme.word_at(self, phases: [Phase], place: Int) -> Word {
  opaque

  width = shape(self).width()
  if place < 0 or width == 0 or place / width >= phases.size { return :ended }
  @word_in(phases[place / width], place % width)
}

// The differences between two signs as they're written, counted word by word.
pub spec fn Scheme.differences_by_hand(self, a: [Phase], b: [Phase]) -> Int {
  range_list(0, max(a.size, b.size) * shape(self).width())
    .count(place => words_differ(@word_at(a, place), @word_at(b, place)))
}

pub spec fn words_differ(a: Word, b: Word) -> Bool {
  a is not :unrecorded and b is not :unrecorded and a != b
}

pub spec fn Scheme.is_recorded_in_full(self, phases: [Phase]) -> Bool {
  every place in 0..phases.size * shape(self).width() { @word_at(phases, place) is not :unrecorded }
}

// Whether one sign is another, as made with the other hand dominant.
pub spec fn Scheme.is_left_handed(self, phases: [Phase], turned: [Phase]) -> Bool {
  phases.size == turned.size and every at, phase in phases { @is_turned(phase, turned[at]) }
}

spec fn Scheme.is_turned(self, phase: Phase, turned: Phase) -> Bool {
  (every feature in @hand.given {
    mirrors(feature, hand_word(phase.right, feature), hand_word(turned.left, feature))
      and mirrors(feature, hand_word(phase.left, feature), hand_word(turned.right, feature))
  })
    and every feature in @face.given {
      mirrors(feature, word_for(phase.face, feature), word_for(turned.face, feature))
    }
}

// A mirror swaps the codes of each of the teachers' pairs, and changes nothing else.
spec fn mirrors(feature: Feature, word: Word, image: Word) -> Bool {
  opaque

  :code(key) = word else return image == word
  if not is_paired(feature, key) { return image == word }
  any pair in feature.mirror_pairs {
    (key == key_of(pair.0) and image == :code(key_of(pair.1)))
      or (key == key_of(pair.1) and image == :code(key_of(pair.0)))
  }
}

// Whether a difference is one that two signs have.
pub spec fn Scheme.describes(self, difference: Difference, a: [Code], b: [Code]) -> Bool {
  any place in 0..max(a.size, b.size) {
    form.differ_at(a, b, place)
      and @names(difference, place, a.get(place) else form.ended, b.get(place) else form.ended)
  }
}

// Whether it gives this place's phase, part and feature, and the words for these two numbers.
pub spec fn Scheme.names(
  self,
  difference: Difference,
  place: Int,
  first: Code,
  second: Code,
) -> Bool {
  width = shape(self).width()
  place >= 0
    and width > 0
    and @is_at(difference, place)
    and @vocabulary(place % width).spells(difference.first, first)
    and @vocabulary(place % width).spells(difference.second, second)
}

spec fn Scheme.is_at(self, difference: Difference, place: Int) -> Bool {
  require place >= 0, shape(self).width() > 0

  (hand, slot) = (@hand.given.size, place % shape(self).width())
  part: Part = if slot < hand { :right_hand } else if slot < 2 * hand { :left_hand } else { :face }
  difference.phase == place / shape(self).width()
    and difference.part == part
    and difference.feature == @feature(slot).name
}

spec fn Value.word(self) -> Word {
  match self {
    :code(name) => :code(key_of(name))
    :resting => :resting
    :ended => :ended
  }
}

// Whether two signs have just the words that a difference gives, where it says they do.
pub spec fn Scheme.describes_words(self, difference: Difference, a: [Phase], b: [Phase]) -> Bool {
  shape(self).width() > 0 and any place in 0..max(a.size, b.size) * shape(self).width() {
    @is_at(difference, place)
      and difference.first.word() == @word_at(a, place)
      and difference.second.word() == @word_at(b, place)
      and @word_at(a, place) != @word_at(b, place)
  }
}

// Whether nothing in a description goes against a sign, from one of its phases on.
pub spec fn Scheme.is_true_of(self, description: [Phase], phases: [Phase], start: Int) -> Bool {
  width = shape(self).width()
  0 <= start <= phases.size - description.size and every place in 0..description.size * width {
    not words_differ(@word_at(description, place), @word_at(phases, start * width + place))
  }
}

// How many of a description's features a sign bears out, from one of its phases on.
pub spec fn Scheme.confirmed_by_hand(
  self,
  description: [Phase],
  phases: [Phase],
  start: Int,
) -> Int {
  width = shape(self).width()
  range_list(0, description.size * width).count(place => {
    words_agree(@word_at(description, place), @word_at(phases, start * width + place))
  })
}

// And how many it goes against.
pub spec fn Scheme.mistakes_by_hand(
  self,
  description: [Phase],
  phases: [Phase],
  start: Int,
) -> Int {
  width = shape(self).width()
  range_list(0, description.size * width).count(place => {
    words_differ(@word_at(description, place), @word_at(phases, start * width + place))
  })
}

pub spec fn words_agree(a: Word, b: Word) -> Bool { a is not :unrecorded and a == b }
