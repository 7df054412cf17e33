// The plain comparison that the package has to agree with. It works on the teachers' own words, as
// they would by hand, and calls nothing of the package's.
import random
import signpairs {
  Codes, Comparison, Difference, Exercise, Hand, Match, Neighbors, Pair, Part, Phase, Sign, Value,
}
import unicode

// The names of a scheme's features.
pub data Names { hand: List<Text>, face: List<Text> }

// Two names match if they have the same words, whatever is between or around those.
pub fn is_one_entry(a: Str, b: Str) -> Bool { words_of(a) == words_of(b) }

pub fn words_of(name: Str) -> List<Text> {
  var seen = ""
  for c in name.chars {
    if not unicode.is_default_ignorable(c) { seen.push_char(c) }
  }

  for dash in ["-", "_", "\u{2010}", "\u{2011}", "\u{2012}", "\u{2013}", "\u{2014}", "\u{2015}"] {
    seen = seen.replace(dash, " ")
  }

  unicode.words(seen).map(word => unicode.name_key(word))
}

pub fn left_handed(phases: [Phase]) -> List<Phase> {
  phases.map(phase => Phase {
    right: other_hand(phase.left),
    left: other_hand(phase.right),
    face: other_side(phase.face),
  })
}

fn other_hand(hand: Hand) -> Hand {
  if hand is :active(codes) { :active(other_side(codes)) } else { :resting }
}

fn other_side(codes: Codes) -> Codes {
  codes.map(((feature, code)) => (feature, mirror_image(code)))
}

pub fn mirror_image(code: Str) -> Text {
  if code.contains("left") { code.replace("left", "right") } else { code.replace("right", "left") }
}

fn Names.of(self, part: Part) -> [Text] {
  if part is :face { @face[..] } else { @hand[..] }
}

// Returns none if the feature is unrecorded.
pub fn value(phases: [Phase], at: Size, part: Part, feature: Str) -> Value? {
  phase = phases.get(at) else return :ended
  if part is :face { return code_for(phase.face, feature) }
  hand = if part is :right_hand { phase.right } else { phase.left }
  if hand is :active(codes) { code_for(codes, feature) } else { :resting }
}

fn code_for(codes: Codes, feature: Str) -> Value? {
  (_, code) = try codes.first_where(((name, _)) => name == feature)
  :code(code)
}

pub fn compare(a: [Phase], b: [Phase], names: Names) -> Comparison {
  straight = compare_as_written(a, b, names)
  mirrored = Comparison { ..compare_as_written(a, left_handed(b), names), is_mirrored: true }
  if counts(mirrored) < counts(straight) { mirrored } else { straight }
}

pub fn counts(comparison: Comparison) -> (Int, Int) {
  (comparison.differences.size, comparison.gaps)
}

pub fn compare_as_written(a: [Phase], b: [Phase], names: Names) -> Comparison {
  var differences = List<Difference>(), gaps: Size = 0
  for part in Part.all {
    for phase in 0..max(a.size, b.size) {
      for feature in names.of(part) {
        if value(a, phase, part, feature) is some(first)
            and value(b, phase, part, feature) is some(second) {
          if first != second {
            differences.push(Difference { phase, part, feature, first, second })
          }
        } else {
          gaps += 1
        }
      }
    }
  }

  Comparison { differences, gaps, is_mirrored: false }
}

pub fn neighbors(signs: [Sign], first: Size, names: Names) -> Neighbors {
  var found = Neighbors {}
  for second, other in signs {
    if is_one_entry(other.entry, signs[first].entry) { continue }
    Comparison { differences, gaps, is_mirrored } =
      compare(signs[first].phases, other.phases, names)
    match (differences.size, gaps) {
      (0, 0) => found.homonyms.push(second)
      (1, 0) => found.pairs.push(Pair { first, second, difference: differences[0], is_mirrored })
      (0 | 1, _) => found.undecided.push(second)
      else => {}
    }
  }

  found
}

// Whether anyone, in any region, might sign this entry with these phases.
pub fn could_mean(signs: [Sign], phases: [Phase], entry: Str, names: Names) -> Bool {
  signs.any(sign => {
    is_one_entry(sign.entry, entry) and compare(phases, sign.phases, names).differences.is_empty()
  })
}

// Teachers print their exercises by seed, so a seed has to keep giving the exercise that it did.
pub fn exercise(
  signs: [Sign],
  answer: Size,
  is_wanted: fn(Difference) -> Bool,
  seed: u64,
  max_choices: Int,
  names: Names,
) -> Exercise? {
  var drawn = List<Size>()
  for other, sign in signs {
    ways = [sign.phases, left_handed(sign.phases)]
    if ways.any(way => is_drawn(signs[answer].phases, way, names)) { drawn.push(other) }
  }

  var rng = random.stream(seed, answer)
  rng.shuffle(edit drawn)

  pairs = neighbors(signs, answer, names).pairs
  var choices: List<Size> = [answer], contrasts = List<Pair>()
  for other in drawn {
    if not pairs.any(each => each.second == other) { continue }
    ways = contrasts_between(signs, answer, other, names)
    pair = ways.first_where(each => is_wanted(each.difference)) else continue
    is_fair = choices.all(chosen => {
      not could_mean(signs, signs[chosen].phases, signs[other].entry, names)
        and not could_mean(signs, signs[other].phases, signs[chosen].entry, names)
    })

    if choices.size < max_choices and is_fair {
      choices.push(other)
      contrasts.push(pair)
    }
  }

  if contrasts.is_empty() { return none }
  rng.shuffle(edit choices)
  Exercise { answer, choices, contrasts }
}

// Each way round that two signs have a single difference, with the one as written first.
fn contrasts_between(signs: [Sign], first: Size, second: Size, names: Names) -> List<Pair> {
  var found = List<Pair>()
  for is_mirrored in [false, true] {
    seen = if is_mirrored { left_handed(signs[second].phases) } else { signs[second].phases }
    if compare_as_written(signs[first].phases, seen, names).differences is [difference] {
      found.push(Pair { first, second, difference, is_mirrored })
    }
  }

  found
}

// The shuffle is of the signs with at most one difference in the answer's phases, and in each
// part's first feature after those.
fn is_drawn(answer: [Phase], other: [Phase], names: Names) -> Bool {
  counted = compare_as_written(answer, other, names).differences.count(each => {
    each.phase < answer.size
      or (each.phase == answer.size and each.feature == names.of(each.part)[0])
  })

  counted <= 1
}

pub fn find(signs: [Sign], description: [Phase], max_mistakes: Int, names: Names) -> List<Match> {
  // Empty phases at the end need no room.
  length = (description.find_last_where(phase => phase != Phase {}) else -1) + 1

  var found = List<Match>()
  for position, sign in signs {
    var fits = List<Match>()
    for start in 0..=sign.phases.size {
      if start > 0 and start + length > sign.phases.size { continue }
      fits.push(fit(position, sign.phases[start..], description, names))
      fits.push(fit(position, left_handed(sign.phases[start..]), description, names))
    }

    fits.retain(each => each.mistakes <= max_mistakes)
    if fits.min_by(each => (-each.confirmed, each.mistakes)) is some(best) { found.push(best) }
  }

  found.sorted_by(each => (-each.confirmed, each.mistakes, each.sign))
}

fn fit(sign: Size, phases: [Phase], description: [Phase], names: Names) -> Match {
  var counted = Match { sign, confirmed: 0, unconfirmed: 0, mistakes: 0 }
  for phase in 0..description.size {
    for part in Part.all {
      for feature in names.of(part) {
        described = value(description, phase, part, feature) else continue
        match value(phases, phase, part, feature) {
          none => counted.unconfirmed += 1
          some(recorded) if recorded == described => counted.confirmed += 1
          else => counted.mistakes += 1
        }
      }
    }
  }

  counted
}
