// The vector code that grades how well each sign of a block fits a learner's description.
part proofs/clues

import ./block { Block, max_tiles }
import ./form { Code, Tally }
import ./forms { Forms, Shape }
import ./lanes { Lane, Tile, no_signs }

// How a description fits a sign, in the words that claims use.
pub spec data Fit { mistakes: Int, gaps: Int }

// The plain count, for a description that's laid on a sign from this place on.
pub spec fn fit_at(codes: [Code], said: [Code], offset: Int) -> Fit {
  opaque

  claim result.mistakes >= 0 and result.gaps >= 0

  places = range_list(0, said.size)
  Fit {
    mistakes: places.count(at => is_mistake(codes, said, offset, at)),
    gaps: places.count(at => is_unconfirmed(codes, said, offset, at)),
  }
}

pub spec fn is_mistake(codes: [Code], said: [Code], offset: Int, at: Int) -> Bool {
  said.get(at) is some(code) and code != form.unrecorded and block.differs(codes, offset + at, code)
}

spec fn is_unconfirmed(codes: [Code], said: [Code], offset: Int, at: Int) -> Bool {
  is_said(said, at) and form.lacks(codes, offset + at)
}

spec fn is_said(said: [Code], at: Int) -> Bool {
  said.get(at) is some(code) and code != form.unrecorded
}

// How many features a description gives.
pub spec fn count_said(said: [Code]) -> Int {
  range_list(0, said.size).count(at => is_said(said, at))
}

pub spec fn closer(a: Fit, b: Fit) -> Fit {
  if (b.mistakes, b.gaps) < (a.mistakes, a.gaps) { b } else { a }
}

// The best fit that starts at any phase up to `last`, with either hand dominant.
pub spec fn best_up_to(shape: Shape, codes: [Code], said: [Code], last: Int) -> Fit {
  claim result.mistakes >= 0 and result.gaps >= 0

  offset = last * shape.width()
  here = closer(fit_at(codes, said, offset), fit_at(codes, shape.image(said), offset))
  if last <= 0 { here } else { closer(best_up_to(shape, codes, said, last - 1), here) }
}

// A description has to leave room for its phases. One that's longer than the sign is compared with
// it from their first phases.
pub spec fn plain_fit(all: Forms, sign: Int, said: [Code], said_phases: Int) -> Fit {
  opaque

  claim result.mistakes >= 0 and result.gaps >= 0

  best_up_to(all.shape, all.at(sign), said, max(all.phases(sign) - said_phases, 0))
}

data Clue { place: Size, code: Code }

// What a description says, and what its mirror image does.
pub type Clues {
  as_given: List<Clue>,
  mirrored: List<Clue>,
  pub readonly phase_count: Size,
  pub readonly shape: Shape,
  pub readonly said: ProofOnly<List<Code>>,
}
  claim @shape.is_whole(@said.size)
  claim are_clues(@as_given, @said) and are_clues(@mirrored, @shape.image(@said))

pub fn Clues.new(shape: Shape, codes: [Code], phase_count: Size) -> Clues {
  proved require shape.is_whole(codes.size)
  claim result.shape == shape and result.said == codes and result.phase_count == phase_count

  var image = List<Code>()
  image.reserve(codes.size)
  shape.mirror(codes, edit image)
  Clues {
    as_given: clues_in(codes),
    mirrored: clues_in(image),
    phase_count,
    shape,
    said: proof_only(codes),
  }
}

fn clues_in(codes: [Code]) -> List<Clue> {
  claim are_clues(result, codes)

  var clues = List<Clue>()
  clues.reserve(codes.size)
  for place, code in codes {
    invariant are_clues_before(clues, codes, place)

    spec before = clues
    if code != form.unrecorded { clues.push(Clue { place, code }) }
    prove clues[..before.size] == before
  }

  proof unfold are_clues(clues, codes)
  clues
}

pub fn Clues.size(self) -> Size {
  claim result == count_said(@said)

  proof clues_count_as_places_do(@as_given, @said, [], 0)
  @as_given.size
}

// The last phase of a sign that the description can start at.
fn Clues.last_start(self, sign_phases: Size) -> Size { max(sign_phases - @phase_count, 0) }

// Counts one sign's mistakes and gaps, where it fits best.
pub fn Clues.best_fit(self, all: Forms, sign: Size) -> Tally {
  proved require all.shape == @shape
  claim as_fit(result) == plain_fit(all, sign, @said, @phase_count)

  codes = all.codes_of(sign)
  var best = @fit_either_way(codes, 0)
  for start in 1..@last_start(all.phase_count(sign)) + 1 {
    invariant as_fit(best) == best_up_to(@shape, codes, @said, start - 1)

    fit = @fit_either_way(codes, start * @shape.width())
    if fit.is_closer_than(best) { best = fit }
  }

  proof unfold plain_fit(all, sign, @said, @phase_count)
  best
}

inline fn Clues.fit_either_way(self, codes: [Code], offset: Size) -> Tally {
  claim as_fit(result)
    == closer(fit_at(codes, @said, offset), fit_at(codes, @shape.image(@said), offset))

  proof clues_count_as_places_do(@as_given, @said, codes, offset)
  proof clues_count_as_places_do(@mirrored, @shape.image(@said), codes, offset)
  (one, other) = (fit_of(@as_given, codes, offset), fit_of(@mirrored, codes, offset))
  if other.is_closer_than(one) { other } else { one }
}

inline fn fit_of(clues: [Clue], codes: [Code], offset: Size) -> Tally {
  proved require every clue in clues { clue.code != form.unrecorded }
  claim as_fit(result) == by_clues(clues, codes, offset)

  var fit = Tally { differences: 0, gaps: 0 }
  for at, clue in clues {
    invariant as_fit(fit) == by_clues(clues[..at], codes, offset)

    code = form.code_at(codes, offset + clue.place)
    fit.differences += Int(form.is_difference(code, clue.code))
    fit.gaps += Int(code == form.unrecorded)
  }

  fit
}

pub spec fn as_fit(tally: Tally) -> Fit { Fit { mistakes: tally.differences, gaps: tally.gaps } }

// The fits that the vector code tells apart, best first. A sign with more gaps is left ungraded.
pub const grades: [Tally; 6] = [
  Tally { differences: 0, gaps: 0 },
  Tally { differences: 0, gaps: 1 },
  Tally { differences: 1, gaps: 0 },
  Tally { differences: 0, gaps: 2 },
  Tally { differences: 1, gaps: 1 },
  Tally { differences: 1, gaps: 2 },
]

const group_count = 7

// The signs of a block that fit: those of each grade in turn, and then the ungraded.
pub type Fits { pub readonly start: u32, lanes: List<Lane>, bounds: [Size; group_count + 1] }

pub fn Fits.size(self) -> Size { @bounds[group_count] }

pub fn Fits.graded(self, grade: Size) -> [Lane] { @lanes[@bounds[grade]..@bounds[grade + 1]] }

pub fn Fits.ungraded(self) -> [Lane] { @graded(grades.size) }

// The rows that a clue picks.
data Step { differing: u32, lacking: u32 }

// A placing's steps, and the row of the signs that have room for it.
data Placing { among: Size, start: Size, end: Size }

const block_words = max_tiles * 8

pub fn fits(signs: Block, clues: Clues, allow_mistake: Bool) -> Fits {
  var steps = List<Step>(), placings = List<Placing>()
  placings.reserve(2 * signs.max_phases)
  steps.reserve(2 * signs.max_phases * clues.size())
  for start in 0..clues.last_start(signs.max_phases) + 1 {
    among = if start == 0 {
      signs.everybody()
    } else {
      signs.with_phases(start + clues.phase_count)
    }

    offset = start * clues.shape.width()
    placings.push(add_placing(edit steps, signs, among, clues.as_given, offset))
    placings.push(add_placing(edit steps, signs, among, clues.mirrored, offset))
  }

  sift(signs, placings, steps, allow_mistake)
}

inline fn add_placing(
  edit steps: List<Step>,
  signs: Block,
  among: Size,
  clues: [Clue],
  offset: Size,
) -> Placing {
  start = steps.size
  for clue in clues {
    steps.push(Step {
      differing: u32(signs.differing(offset + clue.place, clue.code)),
      lacking: u32(signs.lacking(offset + clue.place)),
    })
  }

  Placing { among, start, end: steps.size }
}

simd fn sift(signs: Block, placings: [Placing], steps: [Step], allow_mistake: Bool) -> Fits {
  var groups = [[u64(0); block_words]; group_count], counts = [0; 8]
  for tile in 0..signs.tile_count {
    graded = if allow_mistake {
      grade_tile(signs.tiles[tile..], placings, steps, true)
    } else {
      grade_tile(signs.tiles[tile..], placings, steps, false)
    }

    for group in 0..group_count {
      for k in 0..8 { groups[group][8 * tile + k] = graded[group][k] }
    }

    for k in 0..8 {
      var fitting = u64(0)
      for group in 0..group_count { fitting |= graded[group][k] }
      counts[k] +%= fitting.count_ones()
    }
  }

  var found = List.filled(counts.sum() + lanes.slack, Lane(0))
  var bounds: [Size; group_count + 1] = [0; group_count + 1]
  for group, words in groups {
    bounds[group + 1] =
      lanes.list(words[..(8 * signs.tile_count).round_up(64)], edit found, bounds[group])
  }

  Fits { start: signs.start, lanes: found, bounds }
}

// Returns the signs of each grade, and then the ungraded. `tiles` begins at the tile to be graded.
inline fn grade_tile(
  tiles: [Tile],
  placings: [Placing],
  steps: [Step],
  allow_mistake: Bool,
) -> [Tile; group_count] {
  // The signs that some placing fits with no mistake, or with at most one. They're listed by
  // whether it has no gap, at most one, at most two or any number.
  var exact = [no_signs; 4], close = [no_signs; 4]
  for placing in placings {
    among = tiles[placing.among]

    // Each has the signs that have more than that many gaps.
    var gaps = [no_signs; 3], once = no_signs, twice = no_signs
    for step in steps[placing.start..placing.end] {
      differing = tiles[step.differing]
      lacking = tiles[step.lacking]
      tiles.prefetch(Int(step.differing) + 3)  // The rarer codes' rows are seldom in the cache.
      for k in 0..8 {
        twice[k] |= once[k] & differing[k]
        once[k] |= differing[k]
        gaps[2][k] |= gaps[1][k] & lacking[k]
        gaps[1][k] |= gaps[0][k] & lacking[k]
        gaps[0][k] |= lacking[k]
      }
    }

    add_fits(edit exact, among, once, gaps)
    if allow_mistake { add_fits(edit close, among, twice, gaps) }
  }

  var graded = [no_signs; group_count]
  for k in 0..8 {
    // Any fit with no mistake beats one that has one.
    inexact = ~exact[3][k]
    graded[0][k] = exact[0][k]
    graded[1][k] = exact[1][k] & ~exact[0][k]
    graded[2][k] = close[0][k] & inexact
    graded[3][k] = exact[2][k] & ~exact[1][k]
    graded[4][k] = close[1][k] & ~close[0][k] & inexact
    graded[5][k] = close[2][k] & ~close[1][k] & inexact
    graded[6][k] = (exact[3][k] & ~exact[2][k]) | (close[3][k] & ~close[2][k] & inexact)
  }

  graded
}

inline fn add_fits(edit by_gaps: [Tile; 4], among: Tile, ruled_out: Tile, gaps: [Tile; 3]) {
  for k in 0..8 {
    fitting = among[k] & ~ruled_out[k]
    by_gaps[0][k] |= fitting & ~gaps[0][k]
    by_gaps[1][k] |= fitting & ~gaps[1][k]
    by_gaps[2][k] |= fitting & ~gaps[2][k]
    by_gaps[3][k] |= fitting
  }
}
