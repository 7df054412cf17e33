// Finds signs from what a learner remembers of one.
part of signpairs

// How well a sign fits a description. Each feature that was described is in one of the counts.
pub data Match {
  sign: Size,
  confirmed: Size,
  // The dictionary hasn't recorded these, so the learner may or may not be right.
  unconfirmed: Size,
  mistakes: Size,
}

// Returns the signs that nothing in the description rules out, or with `allow_mistake`, that at
// most one feature does. Those that confirm the most come first, and then those with no mistake.
//
// The description's phases are in a row, but can begin at any phase of a sign that leaves room for
// them. It can be of a signer with either hand dominant.
pub fn Dictionary.find(self, description: [Phase], allow_mistake: Bool = false) -> List<Match>
    fails CodingError {
  clues = Clues.new(@forms.shape, coding.encode(@scheme, description), description.size)
  found = parallel.map(@blocks, each => fitting.fits(each, clues, allow_mistake))

  // The few signs that the vector code doesn't grade are counted one at a time.
  var stragglers = List<Match>()
  for fits in found {
    for lane in fits.ungraded() {
      sign = Int(fits.start) + lane
      stragglers.push(match_of(sign, clues, clues.best_fit(@forms, sign)))
    }
  }

  stragglers.sort_by_int(each => rank(each))

  // With few sizes of list, a run of searches reuses memory that's still in the cache.
  var matches = List<Match>(), rest = stragglers[..]
  matches.reserve_exact(1 << u64(found.sum(fits => fits.size())).bit_width())
  for grade, tally in fitting.grades {
    if tally.differences + tally.gaps > clues.size() { continue }
    like = match_of(0, clues, tally)
    better = rest.partition_point(each => rank(each) < rank(like))
    matches.extend(rest[..better])
    rest = rest[better..]
    add_grade(edit matches, found, grade, like)
  }

  matches.extend(rest)
  matches
}

fn match_of(sign: Size, clues: Clues, fit: form.Tally) -> Match {
  confirmed = clues.size() - fit.gaps - fit.differences
  Match { sign, confirmed, unconfirmed: fit.gaps, mistakes: fit.differences }
}

// Lower is better.
fn rank(found: Match) -> Int { 2 * (found.unconfirmed + found.mistakes) + found.mistakes }

simd fn add_grade(edit matches: List<Match>, found: [Fits], grade: Size, like: Match) {
  simd512.enable()
  for fits in found {
    start = fits.start
    for some_lanes in fits.graded(grade).chunks(32) {
      // Writing the matches is most of the work, so this asks for their memory two passes ahead.
      for k in 0..16 { matches.prefetch(matches.size + 64 + 2 * k) }
      for lane in some_lanes { matches.push(Match { ..like, sign: Int(start) + lane }) }
    }
  }
}
