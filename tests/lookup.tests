import random
import signpairs { Codes, CodingError, Dictionary, Hand, Match, Phase, Sign }
import ./drawn
import ./plain
import ./samples { dictionary_of, expression, hand, numbered, one_handed, phase, place }

fn five_signs() -> Dictionary {
  dictionary_of([
    one_handed("UNSURE", "A", "?"),
    one_handed("CLOSE", "A", "chest"),
    Sign { entry: "LATER", phases: [phase(hand("C", "chest")), phase(hand("A", "right ear"))] },
    one_handed("FAR", "B", "chin"),
    Sign { entry: "BLANK", phases: [Phase {}] },
  ])
}

fn seen(shape: Str, at: Str) -> Phase { Phase { right: hand(shape, at) } }

fn found(description: [Phase], allow_mistake: Bool = false) -> List<Size> {
  five_signs().find(description, allow_mistake).map(each => each.sign)
}

test "what's unrecorded neither confirms a sign nor rules it out" {
  expect five_signs().find([seen("A", "right ear")]) == [
    Match { sign: 2, confirmed: 2, unconfirmed: 0, mistakes: 0 },
    Match { sign: 0, confirmed: 1, unconfirmed: 1, mistakes: 0 },
    Match { sign: 4, confirmed: 0, unconfirmed: 2, mistakes: 0 },
  ]
}

test "a learner may have watched a left-handed signer" {
  expect found([Phase { left: hand("A", "left ear") }]) == [2, 0, 4]
}

test "a sign that mostly fits ranks above one that confirms nothing" {
  expect found([seen("A", "right ear")], allow_mistake: true) == [2, 0, 1, 4]
}

test "and does so even if its other hand, or another phase, is unrecorded" {
  close = phase(hand("A", "chest"))
  phases: List<Phase> = each([Phase { ..close, left: :active([]) }], [close, Phase {}])
  signs = [Sign { entry: "BLANK", phases: [Phase {}] }, Sign { entry: "CLOSE", phases }]
  expect dictionary_of(signs).find([seen("A", "chin")], allow_mistake: true) == [
    Match { sign: 1, confirmed: 1, unconfirmed: 0, mistakes: 1 },
    Match { sign: 0, confirmed: 0, unconfirmed: 2, mistakes: 0 },
  ]
}

test "phases have to be in the sign's order" {
  expect found([seen("C", "?"), seen("A", "?")]) == [2]
  expect found([seen("A", "?"), seen("C", "?")]) == []
}

test "a skipped phase isn't forgiven, but an empty one can stand for it" {
  phases = [hand("A", "forehead"), hand("A", "chin"), hand("B", "chest")].map(right => phase(right))
  dictionary = numbered([phases], without: [expression])
  first = Phase { right: :active([("place", "forehead")]) }
  last = Phase { right: :active([("place", "chest")]) }
  expect dictionary.find([first, last]) == []
  expect dictionary.find([first, Phase {}, last])
    == [Match { sign: 0, confirmed: 2, unconfirmed: 0, mistakes: 0 }]
}

test "a hand that's wrongly taken to be resting is a mistake in each of its recorded features" {
  both = hand("A", "chin")
  dictionary = numbered([[phase(both, both)], [phase(both, hand("A", "?"))]], without: [expression])
  description = [Phase { right: both, left: :resting }]
  expect dictionary.find(description) == []
  expect dictionary.find(description, allow_mistake: true)
    == [Match { sign: 1, confirmed: 2, unconfirmed: 1, mistakes: 1 }]
}

test "a stray phase is only forgiven after a whole sign" {
  dictionary = numbered([[phase(hand("A")), phase(hand("B"))]], without: [expression])
  expect dictionary.find(described("A B C"), allow_mistake: true)
    == [Match { sign: 0, confirmed: 2, unconfirmed: 0, mistakes: 1 }]
  expect dictionary.find(described(each("B C", "C A B")), allow_mistake: true) == []
  expect dictionary.find(described("A B C")) == []
}

// The right hand has these handshapes in turn, while the left rests.
fn four_signs() -> Dictionary {
  signs =
    ["A B", "B", "B A", "A C B"].map(shapes => shapes.words().map(shape => phase(hand(shape))))
  numbered(signs, without: [place, expression])
}

// The right hand's handshapes in turn, with "?" for an empty phase.
fn described(shapes: Str) -> List<Phase> { shapes.words().map(shape => seen(shape, "?")) }

fn exact_matches(signs: [Size], confirmed: Size) -> List<Match> {
  signs.map(sign => Match { sign, confirmed, unconfirmed: 0, mistakes: 0 })
}

test "an empty last phase hides no sign" (allow_mistake: Bool) {
  expect four_signs().find(described(each("B", "B ?", "B ? ?")), allow_mistake)
    == exact_matches([0, 1, 2, 3], 1)
  expect four_signs().find(described("? ?"), allow_mistake) == exact_matches([0, 1, 2, 3], 0)
}

test "an earlier empty phase still stands for one that was missed" {
  expect four_signs().find(described(each("? B", "? B ?"))) == exact_matches([0, 3], 1)
  expect four_signs().find(described(each("A ? B", "A ? B ?"))) == exact_matches([3], 2)
}

test "a phase that only has a resting hand isn't empty" {
  expect four_signs().find(described("B") + [Phase { left: :resting }]) == exact_matches([2], 2)
}

test "a description that says nothing fits every sign, and confirms nothing" {
  matches = five_signs().find(List.filled(each(0, 1, 5), Phase {}))
  expect matches.size == 5 and matches.all(each => each.confirmed == 0)
  expect dictionary_of([]).find([seen("A", "chin")]) == []
}

test "a misspelled code is refused, and not just unmatched" {
  expect found([seen("A", "chn")]) fails CodingError { phase: 0, problem: :unknown_code("chn"), .. }
}

test "matches are the plain ones" (seed: u32, allow_mistake: Bool) {
  var rng = random.new(seed)
  usual = (drawn.sample(edit rng, 30), 0.6)
  any_shape = (drawn.sample_of_any_shape(edit rng, 20), [0.1, 0.6][rng.below(2)])
  for (sample, gap_chance) in [usual, any_shape] {
    dictionary = sample.dictionary()
    var description = List<Phase>()
    for _ in 0..5 {
      expect dictionary.find(description, allow_mistake)
        == plain.find(sample.signs, description, Int(allow_mistake), sample.names())
      description.push(sample.any_phase(edit rng, gap_chance))
    }
  }
}

test "empty phases at the end of a description change nothing" (seed: u32, allow_mistake: Bool) {
  var rng = random.new(seed)
  sample = drawn.sample_of_any_shape(edit rng, 20)
  dictionary = sample.dictionary()
  var description = List<Phase>()
  for _ in 0..4 {
    padded = description + List.filled(1 + rng.below(3), Phase {})
    expect dictionary.find(padded, allow_mistake) == dictionary.find(description, allow_mistake)
    description.push(if rng.chance(0.3) { Phase {} } else { sample.any_phase(edit rng, 0.6) })
  }
}

fn half_remembered(edit rng: random.Rng, whole: Hand) -> Hand {
  if rng.chance(0.3) { return :active([]) }
  :active(codes) = whole else return :resting
  kept: Codes = rng.sample(codes, 1)
  :active(kept)
}

test "a true description of any stretch of a sign finds it" (seed: u32) {
  var rng = random.new(seed)
  dictionary = drawn.sample(edit rng, 30).dictionary()
  for position, sign in dictionary.signs {
    var description = copy sign.phases[rng.below(sign.phases.size)..].first_items(1 + rng.below(3))
    for edit each in description {
      each.right = half_remembered(edit rng, each.right)
      each.left = half_remembered(edit rng, each.left)
    }

    if rng.chance(0.5) { description = plain.left_handed(description) }
    expect dictionary.find(description).any(each => each.sign == position and each.unconfirmed == 0)
  }
}
