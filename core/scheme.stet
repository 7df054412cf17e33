// The teachers' own features and codes, and how a sign that's written in them becomes numbers.
part words, proofs/numbering, proofs/encoding, proofs/meaning

import unicode
import unicode/forms as normal
import ./form { Code }
import ./forms { Part, Shape }

// Something that's recorded about a hand or the face, such as "handshape".
pub data Feature {
  name: Text,
  codes: List<Text>,
  // More codes, in pairs that trade places when the other hand is dominant, such as
  // ("left cheek", "right cheek").
  mirror_pairs: List<(Text, Text)> = [],
}

// Pairs of a feature's name and its code. A feature that's left out is unrecorded.
pub type Codes = List<(Text, Text)>

// To say that a hand is resting is to record something about it, and `:active([])` records nothing.
pub type Hand = active(Codes) | resting

// One stretch of a sign. Right and left are the signer's own.
pub data Phase { right: Hand = :active([]), left: Hand = :active([]), face: Codes = [] }

pub type SchemeError =
  | repeated_feature(Text)
  | paired_twice(feature: Text, code: Text)
  | blank_code(feature: Text)

SchemeError is Shown {
  fn text(self) -> Text {
    match self {
      :repeated_feature(name) => "two features are named \"{name}\""
      :paired_twice(feature, code) => "{feature} has \"{code}\" in its mirror pairs twice"
      :blank_code(feature) => "{feature} has a code that's blank"
    }
  }
}

// Phases are counted from 0, though the message counts them from 1.
pub data CodingError { phase: Size, part: Part, feature: Text, problem: CodingProblem }
pub type CodingProblem = unknown_feature | unknown_code(Text) | two_codes

CodingError is Shown {
  fn text(self) -> Text {
    what = match @problem {
      :unknown_feature => "there's no feature named \"{@feature}\""
      :unknown_code(code) => "\"{code}\" isn't a code for {@feature}"
      :two_codes => "{@feature} has two different codes"
    }

    "phase {@phase + 1}, {@part.label}: {what}"
  }
}

// The features of a hand and of the face, and the codes that each may have. Any other code is
// refused, since a misspelled one would be counted as a difference.
pub type Scheme { hand: Section, face: Section }
  // So a cell that was left blank can never count as recorded.
  claim every feature in @hand_features() { has_no_blank_code(feature) }
  claim every feature in @face_features() { has_no_blank_code(feature) }

pub fn Scheme.new(hand: [Feature], face: [Feature] = []) -> Scheme fails SchemeError {
  claim if succeeds {
    result.hand_features() == hand and result.face_features() == face
  }

  refuse_blank_codes(hand)
  refuse_blank_codes(face)
  Scheme { hand: Section.new(hand), face: Section.new(face) }
}

fn refuse_blank_codes(features: [Feature]) fails SchemeError {
  claim succeeds == every feature in features { has_no_blank_code(feature) }

  for feature in features {
    if feature.codes.any(is_blank)
        or feature.mirror_pairs.any(pair => is_blank(pair.0) or is_blank(pair.1)) {
      fail :blank_code(feature.name)
    }
  }
}

// Unlike in an entry's name, a hyphen or an underscore says something.
fn is_blank(code: Str) -> Bool {
  claim result == not says_something(code)

  code.chars.all(c => c.is_space())
}

pub fn shape(scheme: Scheme) -> Shape {
  Shape { hand: scheme.hand.features.size, face: scheme.face.features.size }
}

// The hands and the face may each have a feature of the same name, so this says whose is meant.
pub type FeatureName = hand(Text) | face(Text)

// Returns the number that a Shape gives this feature, or none if the scheme doesn't have it.
pub fn feature_number(scheme: Scheme, feature: FeatureName) -> Size? {
  claim if result is some(number) { number < shape(scheme).feature_count() }
  claim every number in 0..shape(scheme).feature_count() {
    (result == number) == scheme.is_named(number, feature)
  }

  match feature {
    :hand(name) => look_up(scheme.hand.positions, name)
    :face(name) => shape(scheme).hand + try look_up(scheme.face.positions, name)
  }
}

pub fn feature_name(scheme: Scheme, number: Size) -> FeatureName {
  claim scheme.is_named(number, result)

  hand = shape(scheme).hand
  if number < hand { return :hand(scheme.hand.features[number].name) }
  :face(scheme.face.features[number - hand].name)
}

pub fn encode(scheme: Scheme, phases: [Phase]) -> List<Code> fails CodingError {
  claim succeeds == every phase in phases { scheme.accepts(phase) }
  claim if succeeds { scheme.is_encoding(phases, result) }

  width = shape(scheme).width()
  var codes = List<Code>()
  codes.reserve_exact(phases.size * width)
  for at, phase in phases {
    spec before = codes
    start = codes.size
    codes.grow_by(width, form.unrecorded)
    write_phase(scheme, edit codes[start..], phase, at)
    proof one_phase_more(scheme, phases[..at], before, phase, codes[start..])
  }

  codes
}

inline fn write_phase(scheme: Scheme, edit out: [Code], phase: Phase, at: Size) fails CodingError {
  proved require out.size == shape(scheme).width(), every code in out { code == form.unrecorded }
  claim succeeds == scheme.accepts(phase)
  claim if succeeds { scheme.is_phase(phase, out) }

  hand = shape(scheme).hand
  scheme.hand.write_hand(edit out[..hand], phase.right, at, :right_hand)
  scheme.hand.write_hand(edit out[hand..2 * hand], phase.left, at, :left_hand)
  scheme.face.write_codes(edit out[2 * hand..], phase.face, at, :face)
}

// What a sign has for one feature. It has `ended` in each phase after its last.
pub type Value = code(Text) | resting | ended

// A feature that's recorded for both of two signs, and isn't the same. Phases are counted from 0.
pub data Difference { phase: Size, part: Part, feature: Text, first: Value, second: Value }

// Lists what differs between two signs that this scheme encoded. The right hand's differences come
// first, phase by phase, then the left's and then the face's.
pub fn differences(scheme: Scheme, a: [Code], b: [Code]) -> List<Difference> {
  claim result.size == form.differences_in(a, b)

  var right = List<u32>(), left = List<u32>(), face = List<u32>()
  for place in 0..max(a.size, b.size) {
    invariant right.size + left.size + face.size
      == range_list(0, place).count(i => form.differ_at(a, b, i))

    if not form.is_difference(form.code_at(a, place), form.code_at(b, place)) { continue }
    match shape(scheme).part_at(place) {
      :right_hand => right.push(u32(place))
      :left_hand => left.push(u32(place))
      :face => face.push(u32(place))
    }
  }

  (right + left + face).map(
    place => difference_at(scheme, place, form.code_at(a, place), form.code_at(b, place))
  )
}

// Puts the difference at one place in the teachers' words.
pub fn difference_at(scheme: Scheme, place: u32, first: Code, second: Code) -> Difference {
  claim scheme.names(result, place, first, second)

  width = u32(shape(scheme).width())
  phase = place / width
  slot = Int(place - phase * width)
  part = shape(scheme).part_in(slot)
  features = if part is :face { scheme.face.features[..] } else { scheme.hand.features[..] }
  features[slot - Int(part) * shape(scheme).hand].difference(phase, part, first, second)
}

// The features of one part of the body, and each one's position by its name.
type Section {
  features: List<Vocabulary>,
  positions: Map<Text, Size>,
  given: ProofOnly<List<Feature>>,
}
  claim @given.size == @features.size
  claim every at, feature in @given { @features[at].is_of(feature) }
  claim every at, feature in @given { @positions.get(key_of(feature.name)) == at }
  claim every key, at in @positions {
    at < @given.size and key_of(@given[at].name) == key and key_of(key) == key
  }

fn Section.new(features: [Feature]) -> Section {
  claim if succeeds { result.given == features }

  var positions = Map<Text, Size>()
  for at, feature in features {
    name = normalized(feature.name)
    if positions.has(name) { fail SchemeError.repeated_feature(feature.name) }
    positions[name] = at
  }

  var vocabularies = List<Vocabulary>()
  for at, feature in features {
    invariant vocabularies.size == at and every i in 0..at { vocabularies[i].is_of(features[i]) }

    vocabularies.push(Vocabulary.new(feature))
  }

  Section { features: vocabularies, positions, given: proof_only(features) }
}

fn Section.write_hand(self, edit out: [Code], hand: Hand, phase: Size, part: Part) {
  proved require out.size == @given.size, every code in out { code == form.unrecorded }
  claim succeeds == accepts_hand(@given, hand)
  claim if succeeds {
    every at, feature in @given { @features[at].number(hand_word(hand, feature)) == out[at] }
  }

  match hand {
    :active(codes) => @write_codes(edit out, codes, phase, part)
    :resting => out.fill(form.resting)
  }
}

fn Section.write_codes(self, edit out: [Code], codes: Codes, phase: Size, part: Part) {
  proved require out.size == @given.size, every code in out { code == form.unrecorded }
  claim succeeds == accepts_codes(@given, codes)
  claim if succeeds {
    every at, feature in @given { @features[at].number(word_for(codes, feature)) == out[at] }
  }

  var next: Size = 0
  for done, (feature, name) in codes {
    invariant every at, each in @given {
      @features[at].number(word_for(codes[..done], each)) == out[at]
    }

    proof one_code_more(@given, codes, done)
    at = @position(feature, next)
      else fail CodingError { phase, part, feature, problem: :unknown_feature }
    proof known_codes(@features[at], @given[at], name)
    code = look_up(@features[at].numbers, name)
      else fail CodingError { phase, part, feature, problem: :unknown_code(name) }

    if form.is_difference(out[at], code) {
      fail CodingError { phase, part, feature, problem: :two_codes }
    }

    out[at] = code
    next = at + 1
  }
}

// Features are usually given in the scheme's order, so a guess saves looking the name up.
fn Section.position(self, name: Str, guess: Size) -> Size? {
  claim if result is some(at) { at < @given.size }
  claim every at, feature in @given { (result == at) == (key_of(feature.name) == key_of(name)) }

  if guess < @features.size and @features[guess].name == name { return guess }
  look_up(@positions, name)
}

// One feature's codes. `spellings` has each one's name, by its number.
type Vocabulary { name: Text, numbers: Map<Text, Code>, spellings: List<Text> }

fn Vocabulary.new(feature: Feature) -> Vocabulary {
  claim if succeeds { result.is_of(feature) }

  var vocabulary = Vocabulary { name: feature.name, numbers: Map(), spellings: [] }
  for at, (one, other) in feature.mirror_pairs {
    invariant vocabulary.name == feature.name and vocabulary.spells_its_numbers()
    invariant every key, number in vocabulary.numbers {
      number % 4 >= 2 and number < 8 + 4 * at and is_paired(feature, key)
    }

    invariant every i in 0..at { vocabulary.has_pair(feature.mirror_pairs[i]) }

    code = form.sided_code(at)
    if not vocabulary.add(one, code) { fail SchemeError.paired_twice(feature.name, one) }
    if not vocabulary.add(other, form.mirrored(code)) {
      fail SchemeError.paired_twice(feature.name, other)
    }
  }

  // A code that's listed again, or is in a pair too, keeps its first number.
  for at, name in feature.codes {
    invariant vocabulary.name == feature.name and vocabulary.spells_its_numbers()
    invariant every key, number in vocabulary.numbers {
      if number % 4 >= 2 {
        is_paired(feature, key)
      } else {
        number < 8 + 4 * at and is_listed(feature, key)
      }
    }

    invariant every pair in feature.mirror_pairs { vocabulary.has_pair(pair) }
    invariant every i in 0..at { vocabulary.numbers.has(key_of(feature.codes[i])) }

    _ = vocabulary.add(name, form.unsided_code(at))
  }

  vocabulary
}

// Returns false if the name already has a number.
fn Vocabulary.add(edit self, name: Str, code: Code) -> Bool {
  proved require @spells_its_numbers(), code > form.ended
  proved require every _, number in @numbers { number != code }
  claim @name == old @name and @spells_its_numbers()
  claim result == not (old @numbers).has(key_of(name))
  claim every other: Text {
    @numbers.get(other)
      == if result and other == key_of(name) { some(code) } else { (old @numbers).get(other) }
  }

  key = normalized(name)
  if @numbers.has(key) { return false }
  @numbers[key] = code
  @spellings.grow_to(Int(code) + 1, "")
  @spellings[code] = name
  true
}

fn Vocabulary.difference(self, phase: Size, part: Part, first: Code, second: Code) -> Difference {
  Difference { phase, part, feature: @name, first: @value(first), second: @value(second) }
}

fn Vocabulary.value(self, code: Code) -> Value {
  claim @spells(result, code)

  if code == form.resting { return :resting }
  if code == form.ended { return :ended }
  :code(@spellings[code])
}

// Keys are in NFC, since keyboards differ in whether "ã" is one character or two. Case is kept,
// because notations such as Stokoe's rely on it.
fn look_up<T: Plain>(numbers: Map<Text, T>, name: Str) -> T? {
  proved require every key, _ in numbers { key_of(key) == key }
  claim identical(result, numbers.get(key_of(name)))

  if numbers.get(name) is some(number) { return number }
  try numbers.get(normalized(name))
}

fn normalized(name: Str) -> Text {
  claim result == key_of(name) and key_of(result) == result

  key = unicode.nfc(name)
  proof normalizing_twice_changes_nothing(name, key)
  key
}
