// Checks lessons on the publishing run's signs against the dictionary's own comparisons.
import parallel
import signpairs { Dictionary, FeatureName, Lesson, LessonExercise, MinimalPair, Sign }
import ../bench/national

const sign_count = 50_000
const topic = "configuração de mão"

fn main() {
  dictionary = Dictionary.new(national.scheme(), national.signs(sign_count))
  face = national.face_features().map(feature => FeatureName.face(feature.name))
  check_whole(dictionary, [])
  check_whole(dictionary, face)
  check_region(face)

  // This one has tens of millions of minimal pairs, so it's only asked about some signs.
  others = national.hand_features()[1..].map(feature => FeatureName.hand(feature.name))
  broad = dictionary.lesson(:hand(topic), face + others)
  check_sample(broad, stripped(dictionary.signs, face + others))
  check_sharing(broad)
}

fn check_whole(dictionary: Dictionary, set_aside: [FeatureName]) {
  lesson = dictionary.lesson(:hand(topic), set_aside)
  all = lesson.minimal_pairs()
  one_by_one = List.filled_by(sign_count, sign => lesson.minimal_pairs_of(sign))
  if all != one_by_one.flat_map(pairs => pairs.filter(pair => pair.first < pair.second)) {
    panic("the whole list isn't each sign's later pairs")
  }

  check_sample(lesson, stripped(dictionary.signs, set_aside))

  rows = lesson.to_record()
  if rows.is_empty() or rows.any(row => not one_by_one[row.sign].is_empty()) {
    panic("the signs to record aren't ones that are left out")
  }

  for sign, pairs in one_by_one {
    exercise = lesson.exercise(sign, 7) else continue
    if not exercise.contrasts.all(pair => pairs.has(pair)) {
      panic("sign {sign} has a stray choice")
    }
  }

  Console.print("{all.size} minimal pairs, and {rows.size} signs to record")
}

// A region's lesson has just the whole lesson's pairs among its signs, and offers no other sign.
fn check_region(set_aside: [FeatureName]) {
  var signs = national.signs(sign_count)
  for at in 0..sign_count by 7 { signs[at].region = "" }
  is_used = signs.map(sign => sign.region is "RJ" | "")
  dictionary = Dictionary.new(national.scheme(), signs)
  lesson = dictionary.lesson_for("rj", :hand(topic), set_aside)

  whole = dictionary.lesson(:hand(topic), set_aside).minimal_pairs()
  expected = whole.filter(pair => is_used[pair.first] and is_used[pair.second])
  if expected.is_empty() or lesson.minimal_pairs() != expected {
    panic("a region's minimal pairs aren't those among its signs")
  }

  var shown = lesson.to_record().map(row => row.sign)
  for sign in 0..sign_count {
    if lesson.exercise(sign, 7) is some(exercise) { shown.extend(exercise.choices) }
  }

  if not shown.all(sign => is_used[sign]) { panic("a region's lesson shows another's sign") }
}

// A dictionary whose scheme really doesn't have the features that are set aside.
fn stripped(signs: [Sign], set_aside: [FeatureName]) -> Dictionary {
  var kept = copy signs
  for edit sign in kept {
    for edit phase in sign.phases {
      phase.face.retain(((name, _)) => not set_aside.has(:face(name)))
      if edit phase.right is :active(codes) {
        codes.retain(((name, _)) => not set_aside.has(:hand(name)))
      }

      if edit phase.left is :active(codes) {
        codes.retain(((name, _)) => not set_aside.has(:hand(name)))
      }
    }
  }

  hand = national.hand_features().filter(feature => not set_aside.has(:hand(feature.name)))
  face = national.face_features().filter(feature => not set_aside.has(:face(feature.name)))
  Dictionary.new(signpairs.Scheme.new(hand, face), kept)
}

// No handshape has a side, so a minimal pair is one change as `compare` has it, or else is one
// change only the farther way round.
fn check_sample(lesson: Lesson, smaller: Dictionary) {
  var checked = 0
  for first in 0..sign_count by 2999 {
    found = Map.of(lesson.minimal_pairs_of(first), pair => (pair.second, pair))
    for second in 0..sign_count {
      if closer_pair(smaller, first, second) is some(expected) {
        if found.get(second) != expected { panic("{first} and {second} are a minimal pair") }
        checked += 1
      } else if found.has(second) and not could_be_farther(smaller, found[second]) {
        panic("{first} and {second} aren't a minimal pair")
      }
    }
  }

  if checked == 0 { panic("no sign that was checked has a minimal pair") }
}

fn closer_pair(smaller: Dictionary, first: Size, second: Size) -> MinimalPair? {
  compared = smaller.compare(first, second)
  one = try compared.differences.first()
  is_one_change = one.first is :code(_)
    and one.second is :code(_)
    and compared.differences.all(each => {
      each.feature == topic and each.first == one.first and each.second == one.second
    })

  if not is_one_change or compared.gaps > 0 or smaller.are_variants(first, second) { return none }
  MinimalPair {
    first,
    second,
    differences: compared.differences,
    is_mirrored: compared.is_mirrored,
  }
}

fn could_be_farther(smaller: Dictionary, pair: MinimalPair) -> Bool {
  compared = smaller.compare(pair.first, pair.second)
  compared.gaps == 0
    and compared.is_mirrored != pair.is_mirrored
    and 0 < compared.differences.size <= pair.differences.size
    and not smaller.are_variants(pair.first, pair.second)
}

// Callers on several cores get the answers that they would one at a time.
fn check_sharing(lesson: Lesson) {
  expected = List.filled_by(40, sign => answers(lesson, sign))
  if parallel.filled_by(40, sign => answers(lesson, sign)) != expected {
    panic("an answer changed when the lesson was shared")
  }
}

fn answers(lesson: Lesson, sign: Size) -> (List<MinimalPair>, LessonExercise?) {
  (lesson.minimal_pairs_of(sign), lesson.exercise(sign, 1))
}
