// Finds signs from what a learner remembers of one.
part of signpairs

// How well a sign fits a description. Each feature that was described is in one of the counts.
pub data Match {
  sign: Size,
  confirmed: Size,
  // The dictionary hasn't recorded these, so the learner may or may not be right.
  unconfirmed: Size,
  mistakes: Size,
}

// Returns the signs that nothing in the description rules out, or with `allow_mistake`, that at
// most one feature does. Those that confirm the most come first, and then those with no mistake.
//
// The description's phases are in a row, but can begin at any phase of a sign that leaves room for
// them. It can be of a signer with either hand dominant.
pub fn Dictionary.find(self, description: [Phase], allow_mistake: Bool = false) -> List<Match>
    fails CodingError {
  wanted = coding.encode(@scheme, description)
  placings = List.filled_by(start_count(@max_phases, description.size), start => {
    coding.encode(@scheme, List.filled(start, Phase {}) + description)
  })

  described = wanted.count(code => code != form.unrecorded)
  left_out = wanted.count(code => code == form.unrecorded)
  var matches = List<Match>()
  for sign in @sieve.fitting(placings, if allow_mistake { :at_most_one } else { :no_difference }) {
    fit = @best_fit(sign, wanted, description.size)
    if fit.differences > Int(allow_mistake) { continue }

    // What the learner left out is a gap in every comparison.
    unconfirmed = fit.gaps - left_out
    confirmed = described - unconfirmed - fit.differences
    matches.push(Match { sign, confirmed, unconfirmed, mistakes: fit.differences })
  }

  matches.sort_by_int(found => 2 * (described - found.confirmed) + found.mistakes)
  matches
}

// Compares a description with each stretch of a sign that it could be of.
fn Dictionary.best_fit(self, sign: Size, wanted: Form, phase_count: Size) -> form.Tally {
  var best = form.distance(wanted, coding.stretch(@scheme, @forms.form(sign), 0, phase_count))
  for start in 1..start_count(@signs[sign].phases.size, phase_count) {
    fit = form.distance(wanted, coding.stretch(@scheme, @forms.form(sign), start, phase_count))
    if fit.is_closer_than(best) { best = fit }
  }

  best
}

// A description that's longer than a sign is compared with it from their first phases.
fn start_count(sign_phases: Size, described_phases: Size) -> Size {
  max(sign_phases - described_phases, 0) + 1
}
