// The teachers' own examples of lessons for one region.
import signpairs {
  Dictionary, Difference, Feature, FeatureName, Lesson, MinimalPair, Phase, Scheme, Sign,
  Unfinished,
}

const handshape: FeatureName = :hand("handshape")
const expression: FeatureName = :face("expression")

fn dictionary_of(take signs: List<Sign>) -> Dictionary {
  hands = [
    Feature { name: "handshape", codes: ["A", "B", "C", "D"] },
    Feature { name: "place", codes: ["chin", "chest"] },
  ]

  face = [Feature { name: "expression", codes: ["neutral", "sad"] }]
  Dictionary.new(Scheme.new(hands, face), signs)
}

// A face of "?" is left unrecorded.
fn sign(entry: Str, region: Str, shape: Str, place: Str = "chin", face: Str = "neutral") -> Sign {
  var phase = Phase { right: :active([("handshape", shape), ("place", place)]), left: :resting }
  if face != "?" { phase.face.push(("expression", face)) }
  Sign { entry, region, phases: [phase] }
}

// Signs with the handshapes A to D, each of its own entry.
fn from_regions(regions: [Str]) -> Dictionary {
  shapes = ["A", "B", "C", "D"]
  dictionary_of(List.filled_by(regions.size, at => sign("{at}", regions[at], shapes[at])))
}

fn four_signs() -> Dictionary { from_regions(["SP", "SP", "RS", ""]) }

fn ends(pairs: [MinimalPair]) -> List<(Size, Size)> { pairs.map(each => (each.first, each.second)) }

fn positions(lesson: Lesson) -> List<(Size, Size)> { ends(lesson.minimal_pairs()) }

test "a lesson for a region uses its signs, and those with no region" {
  dictionary = four_signs()
  expect positions(dictionary.lesson_for("SP", handshape)) == [(0, 1), (0, 3), (1, 3)]

  c_to_d = Difference {
    phase: 0,
    part: :right_hand,
    feature: "handshape",
    first: :code("C"),
    second: :code("D"),
  }

  expect dictionary.lesson_for("RS", handshape).minimal_pairs()
    == [MinimalPair { first: 2, second: 3, differences: [c_to_d], is_mirrored: false }]
  expect positions(dictionary.lesson(handshape)) == [(0, 1), (0, 2), (0, 3), (1, 2), (1, 3), (2, 3)]
}

test "its exercises offer only those signs" (seed: u64) {
  lesson = four_signs().lesson_for("SP", handshape)
  expect lesson.exercise(0, seed)?.choices.sorted() == [0, 1, 3]
  expect ends(lesson.minimal_pairs_of(3)) == [(3, 0), (3, 1)]
  expect four_signs().lesson_for("RS", handshape).exercise(3, seed)?.choices.sorted() == [2, 3]
}

test "another region's sign keeps its position, and has no pairs or exercise" (seed: u64) {
  lesson = four_signs().lesson_for("SP", handshape)
  expect lesson.sign_count() == 4
  expect lesson.minimal_pairs_of(2) == [] and lesson.exercise(2, seed) is none
}

test "an entry can have a sign in each region" {
  dictionary = dictionary_of([
    sign("VERDE", "SP", "A"),
    sign("VERDE", "RS", "A", "chest"),
    sign("AZUL", "SP", "B"),
    sign("AZUL", "RS", "B", "chest"),
    sign("ROXO", "RS", "C"),
  ])

  expect positions(dictionary.lesson_for("SP", handshape)) == [(0, 2)]
  expect positions(dictionary.lesson_for("RS", handshape)) == [(1, 3)]
  expect positions(dictionary.lesson(handshape)) == [(0, 2), (0, 4), (1, 3), (2, 4)]
}

test "another region's way to sign the answer is still never a wrong answer" (seed: u64) {
  // AZUL in SP is how VERDE is signed in RS.
  lesson = dictionary_of([
    sign("VERDE", "SP", "A"),
    sign("VERDE", "RS", "B"),
    sign("AZUL", "SP", "B"),
    sign("ROXO", "SP", "C"),
  ]).lesson_for("SP", handshape)

  expect positions(lesson) == [(0, 2), (0, 3), (2, 3)]
  expect lesson.exercise(0, seed)?.choices.sorted() == [0, 3]
  expect lesson.exercise(2, seed)?.choices.sorted() == [2, 3]
}

test "regions match as entries' names do" {
  typed: List<Str> = ["São Paulo", "SÃO-PAULO", "Sao Paulo", " "]
  dictionary = from_regions(typed)
  expect positions(dictionary.lesson_for("são  paulo", handshape)) == [(0, 1), (0, 3), (1, 3)]
  expect positions(dictionary.lesson_for("Sao Paulo", handshape)) == [(2, 3)]
  expect dictionary.signs.map(each => each.region[..]) == typed
}

test "a list of regions is one region of its own" {
  dictionary = from_regions(["SP", "SP, RS", "sp, rs", "SP"])
  expect positions(dictionary.lesson_for("SP", handshape)) == [(0, 3)]
  expect positions(dictionary.lesson_for("SP, RS", handshape)) == [(1, 2)]
}

fn row(sign: Size, count: Size) -> Unfinished { Unfinished { sign, feature: expression, count } }

test "what to record lists and counts only the signs that the lesson uses" {
  dictionary = dictionary_of([
    sign("0", "SP", "A"),
    sign("1", "RS", "B"),
    sign("2", "SP", "C", face: "?"),
    sign("3", "RS", "D", face: "?"),
    sign("4", "RS", "A", face: "sad"),
  ])

  expect dictionary.lesson_for("SP", handshape).to_record() == [row(2, 1)]
  expect dictionary.lesson_for("RS", handshape).to_record() == [row(3, 2)]
  expect dictionary.lesson(handshape).to_record() == [row(2, 4), row(3, 4)]

  faceless = dictionary.lesson_for("RS", handshape, [expression])
  expect faceless.to_record() == [] and positions(faceless) == [(1, 3), (1, 4), (3, 4)]
}

fn refusal(
  dictionary: Dictionary,
  region: Str,
  topic: FeatureName = handshape,
  set_aside: [FeatureName] = [],
) -> Text? {
  _ = dictionary.lesson_for(region, topic, set_aside) catch error { return "{error}" }
  none
}

test "a region that no sign has is refused by name" {
  expect refusal(four_signs(), "BA") == "no sign has the region \"BA\""
  expect refusal(four_signs(), "SP, RS") == "no sign has the region \"SP, RS\""
  expect refusal(dictionary_of([]), "SP") == "no sign has the region \"SP\""
  expect from_regions(["", " "]).lesson_for("São-Paulo", handshape) fails :unknown_region(
    "São-Paulo"
  )
}

test "a region is known even if its only sign is unfinished" {
  dictionary = dictionary_of([sign("0", "", "A"), sign("1", "BA", "B", face: "?")])
  expect dictionary.lesson_for("BA", handshape).to_record() == [row(1, 1)]
}

test "a blank region is refused, though some signs have none" {
  expect refusal(four_signs(), each(" ", "", "-_\u{200b}")) == "the region is blank"
}

test "a bad topic, or a bad feature that's set aside, is reported before the region" {
  region = each("BA", " ")
  expect refusal(four_signs(), region, :hand("palm")) == "the hands have no feature named \"palm\""
  expect refusal(four_signs(), region, set_aside: [:face("gaze")])
    == "the face has no feature named \"gaze\""
  expect refusal(four_signs(), region, set_aside: [handshape])
    == "\"handshape\" is the topic, and can't be set aside"
}
