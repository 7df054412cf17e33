import random
import ./samples { small }

// Each sign is one of a few, with some of its codes changed, and may be left-handed.
fn related_signs(edit rng: random.Rng) -> List<List<Code>> {
  codes: [Code] = [8, 10, 11, 12]
  roots = List.filled_by(3, at => {
    List.filled_by((1 + at % 2) * small.width(), _ => codes[rng.below(codes.size)])
  })

  List.filled_by(40, _ => {
    var sign = roots[rng.below(roots.size)], image = List<Code>()
    for _ in 0..rng.below(3) {
      sign[rng.below(sign.size)] = samples.random_codes(edit rng, 1)[0]
    }

    small.mirror(sign, edit image)
    if rng.chance(0.5) { image } else { sign }
  })
}

test "a sign's group has all the partners that comparing every sign would find" (seed: u32) {
  var rng = random.new(seed)
  all = samples.forms_of(small, related_signs(edit rng))
  entries = List.filled_by(all.size(), _ => u32(rng.below(10)))
  topic = rng.below(3)
  is_aside = List.filled_by(3, feature => feature != topic and rng.chance(0.3))
  excused: Size? = if rng.chance(0.5) { (topic + 1) % 3 } else { none }
  unused_share = [0.0, 0.3][rng.below(2)]
  is_used = List.filled_by(all.size(), _ => not rng.chance(unused_share))
  seen = Focus.new(all, topic, is_aside, is_used)
  groups = Groups.new(seen, excused)
  for sign in 0..all.size() {
    start = rng.below(5)
    var expected = List<Partner>()
    for other in start..all.size() {
      if is_used[sign]
          and is_used[other]
          and seen.is_complete(sign, excused)
          and seen.is_complete(other, excused)
          and entries[sign] != entries[other]
          and seen.way(sign, other) is some(way) {
        expected.push(Partner { sign: u32(other), way })
      }
    }

    expect groups.partners(seen, entries, sign, start) == expected
  }
}
