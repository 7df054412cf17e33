// Finds signs from what a learner remembers of one.
part of signpairs

// How well a sign fits a description. Each feature that was described is in one of the counts.
pub data Match {
  sign: Size,
  confirmed: Size,
  // The dictionary hasn't recorded these, so the learner may or may not be right.
  unconfirmed: Size,
  mistakes: Size,
}

// Returns the signs that nothing in the description rules out, or with `allow_mistake`, that at
// most one feature does. Those that confirm the most come first, and then those with no mistake.
//
// The description's phases are in a row, but can begin at any phase of a sign that leaves room for
// them. It can be of a signer with either hand dominant. Of those ways to lay it on a sign, the one
// that would rank highest counts. Empty phases at its end are ignored.
pub fn Dictionary.find(self, description: [Phase], allow_mistake: Bool = false) -> List<Match>
    fails CodingError {
  spec told = description[..length_told(description)]
  spec said = @scheme.encoded(told)

  claim succeeds == every phase in description { @scheme.accepts(phase) }
  claim if succeeds { @scheme.is_encoding(told, said) }
  claim if succeeds {
    are_the_matches(result, @forms, said, told.size, allow_mistake)
  }

  phases = without_empty_end(description)
  codes = coding.encode(@scheme, phases)
  proof coding.encoding_is_known(@scheme, phases, codes)
  clues = Clues.new(@forms.shape, codes, phases.size)
  found = parallel.map(@blocks, each => fitting.fits(each, clues, allow_mistake))
  prove every group in 0..fitting.group_count {
    is_group(grouped(found, group, found.size), group, @forms, clues, allow_mistake)
  } by {
    blocks_make_a_group(@blocks, found, group, @forms, clues, allow_mistake)
  }

  ranked(found, @forms, clues, allow_mistake)
}

fn without_empty_end(description: [Phase]) -> [Phase] {
  claim result == description[..length_told(description)]

  last = description.find_last_where(phase => phase != Phase {}) else return description[..0]
  description[..=last]
}

// Lists the matches a grade at a time, and then the stragglers.
inline fn ranked(found: [Fits], all: Forms, clues: Clues, allow_mistake: Bool) -> List<Match> {
  proved require all.shape == clues.shape
  proved require every group in 0..fitting.group_count {
    is_group(grouped(found, group, found.size), group, all, clues, allow_mistake)
  }

  claim are_the_matches(result, all, clues.said, clues.phase_count, allow_mistake)

  // With few sizes of list, a run of searches reuses memory that's still in the cache.
  var matches = List<Match>()
  matches.reserve_exact(1 << u64(found.sum(fits => fits.size())).bit_width())
  for grade, tally in fitting.grades {
    invariant are_first_matches(matches, grade, all, clues, allow_mistake)

    spec signs = grouped(found, grade, found.size)
    if tally.differences + tally.gaps > clues.size() {
      proof no_sign_has_the_grade(matches, grade, all, clues, allow_mistake)
      continue
    }

    like = match_of(0, clues, tally)
    spec before = matches
    add_grade(edit matches, found, grade, like)
    proof signs_make_matches(matches[before.size..], signs, like, grade, all, clues, allow_mistake)
  }

  stragglers = stragglers_of(found, all, clues, allow_mistake)
  proof stragglers_come_last(matches, stragglers, all, clues, allow_mistake)
  matches.extend(stragglers)
  matches
}

// The few signs that the vector code doesn't grade are counted one at a time.
fn stragglers_of(found: [Fits], all: Forms, clues: Clues, allow_mistake: Bool) -> List<Match> {
  spec signs = grouped(found, ungraded, found.size)
  proved require all.shape == clues.shape, is_group(signs, ungraded, all, clues, allow_mistake)
  claim are_group_matches(result, ungraded, all, clues, allow_mistake) and is_ranked(result)

  var stragglers = List<Match>()
  for at, fits in found {
    for done, lane in fits.graded(ungraded) {
      invariant signs_of(stragglers)
        == grouped(found, ungraded, at) + positions_in(fits, ungraded)[..done]

      sign = Int(fits.start) + lane
      stragglers.push(match_of(sign, clues, clues.best_fit(all, sign, allow_mistake)))
    }
  }

  spec unsorted = stragglers
  proof counted_signs_make_matches(unsorted, ungraded, all, clues, allow_mistake)
  stragglers.sort_by_int(each => rank(each))
  stragglers
}

fn match_of(sign: Size, clues: Clues, fit: form.Tally) -> Match {
  claim result.sign == sign and has_counts(result, fitting.as_fit(fit), clues.said)

  confirmed = clues.size() - fit.gaps - fit.differences
  Match { sign, confirmed, unconfirmed: fit.gaps, mistakes: fit.differences }
}

// Puts `find`'s order in one number, where lower is better. Every match has as many features in
// all, so the one that confirms the most misses the fewest. Mistakes break a tie, and as a match
// has at most one, doubling the misses keeps a mistake from outweighing a miss.
fn rank(found: Match) -> Int {
  misses = found.unconfirmed + found.mistakes
  2 * misses + found.mistakes
}

simd fn add_grade(edit matches: List<Match>, found: [Fits], grade: Size, like: Match) {
  claim are_added(matches, old matches, grouped(found, grade, found.size), like)

  simd512.enable()
  for fits in found {
    add_lanes(edit matches, fits.start, fits.graded(grade), like)
  }
}

inline fn add_lanes(edit matches: List<Match>, start: u32, graded: [Lane], like: Match) {
  claim are_added(matches, old matches, graded.map(lane => Int(start) + lane), like)

  var rest = graded
  while not rest.is_empty() {
    // Writing the matches is most of the work, so this asks for their memory two passes ahead.
    for k in 0..16 { matches.prefetch(matches.size + 64 + 2 * k) }
    some_lanes = rest.first_items(32)
    for lane in some_lanes { matches.push(Match { ..like, sign: Int(start) + lane }) }

    rest = rest[some_lanes.size..]
  }
}

// How many phases a description has, up to the last that gives a code or a resting hand.
spec fn length_told(description: [Phase]) -> Int {
  claim 0 <= result <= description.size
  claim result == 0 or description[result - 1] != Phase {}
  claim every at in result..description.size { description[at] == Phase {} }

  last = description.last() else return 0
  if last == Phase {} { length_told(description[..description.size - 1]) } else { description.size }
}

// Whether these are just the signs that a description doesn't rule out, with their counts, in
// order.
spec fn are_the_matches(
  matches: [Match],
  all: Forms,
  said: [Code],
  phases: Int,
  allow_mistake: Bool,
) -> Bool {
  opaque

  (every each in matches {
    is_counted(each, all, said, phases, allow_mistake) and each.mistakes <= Int(allow_mistake)
  })
    and (every sign in 0..all.size() {
      if fitting.plain_fit(all, sign, said, phases, allow_mistake).mistakes <= Int(allow_mistake) {
        lists(matches, sign)
      }
    })
    and every later in 0..matches.size {
      every earlier in 0..later { order_of(matches[earlier]) < order_of(matches[later]) }
    }
}

spec fn is_counted(
  found: Match,
  all: Forms,
  said: [Code],
  phases: Int,
  allow_mistake: Bool,
) -> Bool {
  found.sign < all.size()
    and has_counts(found, fitting.plain_fit(all, found.sign, said, phases, allow_mistake), said)
}

spec fn has_counts(found: Match, fit: fitting.Fit, said: [Code]) -> Bool {
  found.mistakes == fit.mistakes
    and found.unconfirmed == fit.gaps
    and found.confirmed == fitting.count_said(said) - fit.mistakes - fit.gaps
}

spec fn lists(matches: [Match], sign: Int) -> Bool {
  any each in matches { each.sign == sign }
}

spec fn order_of(found: Match) -> (Int, Int, Int) { (-found.confirmed, found.mistakes, found.sign) }
