// Lessons for one region: the teachers' own examples, and then drawn ones.
import random
import signpairs { Dictionary, MinimalPair, Unfinished }
import ./drawn_lessons { Plan, regional_plan }
import ./samples {
  dictionary_of, differs, expression, handshape, minimal_pair, one_handed, positions, refusal,
}

// Signs with the handshapes A to D, each of its own entry.
fn from_regions(regions: [Str]) -> Dictionary {
  shapes = ["A", "B", "C", "D"]
  dictionary_of(
    List.filled_by(regions.size, at => one_handed("{at}", shapes[at], region: regions[at]))
  )
}

fn four_signs() -> Dictionary { from_regions(["SP", "SP", "RS", ""]) }

fn pairs_for(region: Str, dictionary: Dictionary) -> List<(Size, Size)> {
  positions(dictionary.lesson_for(region, handshape).minimal_pairs())
}

test "a lesson for a region uses its signs, and those with no region" {
  dictionary = four_signs()
  expect pairs_for("SP", dictionary) == [(0, 1), (0, 3), (1, 3)]

  c_to_d = differs(:right_hand, 0, "handshape", "C", "D")
  expect dictionary.lesson_for("RS", handshape).minimal_pairs() == [minimal_pair(2, 3, [c_to_d])]
  expect positions(dictionary.lesson(handshape).minimal_pairs())
    == [(0, 1), (0, 2), (0, 3), (1, 2), (1, 3), (2, 3)]
}

test "its exercises offer only those signs" (seed: u64) {
  lesson = four_signs().lesson_for("SP", handshape)
  expect lesson.exercise(0, seed)?.choices.sorted() == [0, 1, 3]
  expect positions(lesson.minimal_pairs_of(3)) == [(3, 0), (3, 1)]
  expect four_signs().lesson_for("RS", handshape).exercise(3, seed)?.choices.sorted() == [2, 3]
}

test "another region's sign keeps its position, and has no pairs or exercise" (seed: u64) {
  lesson = four_signs().lesson_for("SP", handshape)
  expect lesson.sign_count() == 4
  expect lesson.minimal_pairs_of(2) == [] and lesson.exercise(2, seed) is none
}

test "an entry can have a sign in each region" {
  dictionary = dictionary_of([
    one_handed("VERDE", "A", region: "SP"),
    one_handed("VERDE", "A", "chest", region: "RS"),
    one_handed("AZUL", "B", region: "SP"),
    one_handed("AZUL", "B", "chest", region: "RS"),
    one_handed("ROXO", "C", region: "RS"),
  ])

  expect pairs_for("SP", dictionary) == [(0, 2)]
  expect pairs_for("RS", dictionary) == [(1, 3)]
  expect positions(dictionary.lesson(handshape).minimal_pairs()) == [(0, 2), (0, 4), (1, 3), (2, 4)]
}

test "another region's way to sign the answer is still never a wrong answer" (seed: u64) {
  // AZUL in SP is how VERDE is signed in RS.
  lesson = dictionary_of([
    one_handed("VERDE", "A", region: "SP"),
    one_handed("VERDE", "B", region: "RS"),
    one_handed("AZUL", "B", region: "SP"),
    one_handed("ROXO", "C", region: "SP"),
  ]).lesson_for("SP", handshape)

  expect positions(lesson.minimal_pairs()) == [(0, 2), (0, 3), (2, 3)]
  expect lesson.exercise(0, seed)?.choices.sorted() == [0, 3]
  expect lesson.exercise(2, seed)?.choices.sorted() == [2, 3]
}

test "regions match as entries' names do" {
  typed: List<Str> = ["São Paulo", "SÃO-PAULO", "Sao Paulo", " "]
  dictionary = from_regions(typed)
  expect pairs_for("são  paulo", dictionary) == [(0, 1), (0, 3), (1, 3)]
  expect pairs_for("Sao Paulo", dictionary) == [(2, 3)]
  expect dictionary.signs.map(each => each.region[..]) == typed
}

test "a list of regions is one region of its own" {
  dictionary = from_regions(["SP", "SP, RS", "sp, rs", "SP"])
  expect pairs_for("SP", dictionary) == [(0, 3)]
  expect pairs_for("SP, RS", dictionary) == [(1, 2)]
}

fn row(sign: Size, count: Size) -> Unfinished { Unfinished { sign, feature: expression, count } }

test "what to record lists and counts only the signs that the lesson uses" {
  dictionary = dictionary_of([
    one_handed("0", "A", region: "SP"),
    one_handed("1", "B", region: "RS"),
    one_handed("2", "C", face: "?", region: "SP"),
    one_handed("3", "D", face: "?", region: "RS"),
    one_handed("4", "A", face: "sad", region: "RS"),
  ])

  expect dictionary.lesson_for("SP", handshape).to_record() == [row(2, 1)]
  expect dictionary.lesson_for("RS", handshape).to_record() == [row(3, 2)]
  expect dictionary.lesson(handshape).to_record() == [row(2, 4), row(3, 4)]

  faceless = dictionary.lesson_for("RS", handshape, [expression])
  expect faceless.to_record() == []
    and positions(faceless.minimal_pairs()) == [(1, 3), (1, 4), (3, 4)]
}

test "a region that no sign has is refused by name" {
  expect refusal(() => four_signs().lesson_for("BA", handshape)) == "no sign has the region \"BA\""
  expect refusal(() => four_signs().lesson_for("SP, RS", handshape))
    == "no sign has the region \"SP, RS\""
  expect refusal(() => dictionary_of([]).lesson_for("SP", handshape))
    == "no sign has the region \"SP\""
  expect from_regions(["", " "]).lesson_for("São-Paulo", handshape) fails :unknown_region(
    "São-Paulo"
  )
}

test "a region is known even if its only sign is unfinished" {
  dictionary =
    dictionary_of([one_handed("0", "A", region: ""), one_handed("1", "B", face: "?", region: "BA")])
  expect dictionary.lesson_for("BA", handshape).to_record() == [row(1, 1)]
}

test "a blank region is refused, though some signs have none" {
  region = each(" ", "", "-_\u{200b}")
  expect refusal(() => four_signs().lesson_for(region, handshape)) == "the region is blank"
}

test "a bad topic, or a bad feature that's set aside, is reported before the region" {
  region = each("BA", " ")
  expect refusal(() => four_signs().lesson_for(region, :hand("palm")))
    == "the hands have no feature named \"palm\""
  expect refusal(() => four_signs().lesson_for(region, handshape, [:face("gaze")]))
    == "the face has no feature named \"gaze\""
  expect refusal(() => four_signs().lesson_for(region, handshape, [handshape]))
    == "\"handshape\" is the topic, and can't be set aside"
}

test "a region's lesson is the plain one, and so is a lesson that ignores the regions" (seed: u32) {
  var rng = random.new(seed)
  regional = regional_plan(edit rng)
  for plan in [regional, Plan { ..regional, region: none }] {
    (lesson, model) = (plan.lesson(), plan.plain())
    var all = List<MinimalPair>()
    for sign in 0..plan.sample.signs.size {
      expected = model.minimal_pairs_of(sign)
      expect lesson.minimal_pairs_of(sign) == expected
      expect lesson.exercise(sign, seed) == model.exercise(sign, seed, 4)
      all.append(expected.filter(pair => pair.second > sign))
    }

    expect lesson.minimal_pairs() == all and lesson.to_record() == model.to_record()
  }
}

test "the drawn regions often keep some minimal pairs and lose others" {
  var rng = random.new(1), thinned = 0
  for _ in 0..200 {
    plan = regional_plan(edit rng)
    whole = Plan { ..plan, region: none }.lesson()
    thinned += Int(0 < plan.lesson().minimal_pairs().size < whole.minimal_pairs().size)
  }

  expect thinned > 40
}
