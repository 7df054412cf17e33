// The vector code that grades how well each sign of a block fits a learner's description.
import ./block { Block, max_tiles }
import ./form { Code, Tally }
import ./forms { Forms, Shape }
import ./lanes { Lane, Tile, no_signs }

data Clue { place: Size, code: Code }

// What a description says. `both_ways` has its clues, and then as many for its mirror image.
pub type Clues { both_ways: List<Clue>, phase_count: Size, width: Size }

pub fn Clues.new(shape: Shape, codes: [Code], phase_count: Size) -> Clues {
  proved require shape.is_whole(codes.size)

  var image = List<Code>(), both_ways = List<Clue>()
  image.reserve(codes.size)
  both_ways.reserve(2 * codes.size)
  shape.mirror(codes, edit image)
  for way in [codes, image[..]] {
    for place, code in way {
      if code != form.unrecorded { both_ways.push(Clue { place, code }) }
    }
  }

  Clues { both_ways, phase_count, width: shape.width() }
}

pub fn Clues.size(self) -> Size { @both_ways.size / 2 }

// Visits each way to lay the description on a sign, with the phase that it starts at. One that's
// longer than the sign is compared with it from their first phases.
inline fn Clues.each_placing(self, sign_phases: Size, visit: fn(Size, [Clue])) {
  for start in 0..=max(sign_phases - @phase_count, 0) {
    for way in 0..2 { visit(start, @both_ways.chunk(way, @size())) }
  }
}

// Counts one sign's mistakes and gaps, where it fits best.
pub fn Clues.best_fit(self, all: Forms, sign: Size) -> Tally {
  codes = all.codes_of(sign)
  var best = Tally { differences: @size(), gaps: 0 }
  @each_placing(all.phase_count(sign), (start, clues) => {
    var fit = Tally { differences: 0, gaps: 0 }
    for clue in clues {
      code = form.code_at(codes, start * @width + clue.place)
      fit.differences += Int(form.is_difference(code, clue.code))
      fit.gaps += Int(code == form.unrecorded)
    }

    if fit.is_closer_than(best) { best = fit }
  })

  best
}

// The fits that the vector code tells apart, best first. A sign with more gaps is left ungraded.
pub const grades: [Tally; 6] = [
  Tally { differences: 0, gaps: 0 },
  Tally { differences: 0, gaps: 1 },
  Tally { differences: 1, gaps: 0 },
  Tally { differences: 0, gaps: 2 },
  Tally { differences: 1, gaps: 1 },
  Tally { differences: 1, gaps: 2 },
]

const group_count = 7

// The signs of a block that fit: those of each grade in turn, and then the ungraded.
pub type Fits { pub readonly start: u32, lanes: List<Lane>, bounds: [Size; group_count + 1] }

pub fn Fits.size(self) -> Size { @bounds[group_count] }

pub fn Fits.graded(self, grade: Size) -> [Lane] { @lanes[@bounds[grade]..@bounds[grade + 1]] }

pub fn Fits.ungraded(self) -> [Lane] { @graded(grades.size) }

// The rows that a clue picks.
data Step { differing: u32, lacking: u32 }

// A placing's steps, and the row of the signs that have room for it.
data Placing { among: Size, start: Size, end: Size }

const block_words = max_tiles * 8

pub fn fits(signs: Block, clues: Clues, allow_mistake: Bool) -> Fits {
  var steps = List<Step>(), placings = List<Placing>()
  placings.reserve(2 * signs.max_phases)
  steps.reserve(2 * signs.max_phases * clues.size())
  clues.each_placing(signs.max_phases, (start, placed) => {
    among = if start == 0 {
      signs.everybody()
    } else {
      signs.with_phases(start + clues.phase_count)
    }

    placings.push(Placing { among, start: steps.size, end: steps.size + placed.size })
    for clue in placed {
      place = start * clues.width + clue.place
      steps.push(Step {
        differing: u32(signs.differing(place, clue.code)),
        lacking: u32(signs.lacking(place)),
      })
    }
  })

  sift(signs, placings, steps, allow_mistake)
}

simd fn sift(signs: Block, placings: [Placing], steps: [Step], allow_mistake: Bool) -> Fits {
  var groups = [[u64(0); block_words]; group_count], counts = [0; 8]
  for tile in 0..signs.tile_count {
    graded = if allow_mistake {
      grade_tile(signs.tiles[tile..], placings, steps, true)
    } else {
      grade_tile(signs.tiles[tile..], placings, steps, false)
    }

    for group in 0..group_count {
      for k in 0..8 { groups[group][8 * tile + k] = graded[group][k] }
    }

    for k in 0..8 {
      var fitting = u64(0)
      for group in 0..group_count { fitting |= graded[group][k] }
      counts[k] +%= fitting.count_ones()
    }
  }

  var found = List.filled(counts.sum() + lanes.slack, Lane(0))
  var bounds: [Size; group_count + 1] = [0; group_count + 1]
  for group, words in groups {
    bounds[group + 1] =
      lanes.list(words[..(8 * signs.tile_count).round_up(64)], edit found, bounds[group])
  }

  Fits { start: signs.start, lanes: found, bounds }
}

// Returns the signs of each grade, and then the ungraded. `tiles` begins at the tile to be graded.
inline fn grade_tile(
  tiles: [Tile],
  placings: [Placing],
  steps: [Step],
  allow_mistake: Bool,
) -> [Tile; group_count] {
  // The signs that some placing fits with no mistake, or with at most one. They're listed by
  // whether it has no gap, at most one, at most two or any number.
  var exact = [no_signs; 4], close = [no_signs; 4]
  for placing in placings {
    among = tiles[placing.among]

    // Each has the signs that have more than that many gaps.
    var gaps = [no_signs; 3], once = no_signs, twice = no_signs
    for step in steps[placing.start..placing.end] {
      differing = tiles[step.differing]
      lacking = tiles[step.lacking]
      tiles.prefetch(Int(step.differing) + 3)  // The rarer codes' rows are seldom in the cache.
      for k in 0..8 {
        twice[k] |= once[k] & differing[k]
        once[k] |= differing[k]
        gaps[2][k] |= gaps[1][k] & lacking[k]
        gaps[1][k] |= gaps[0][k] & lacking[k]
        gaps[0][k] |= lacking[k]
      }
    }

    add_fits(edit exact, among, once, gaps)
    if allow_mistake { add_fits(edit close, among, twice, gaps) }
  }

  var graded = [no_signs; group_count]
  for k in 0..8 {
    // Any fit with no mistake beats one that has one.
    inexact = ~exact[3][k]
    graded[0][k] = exact[0][k]
    graded[1][k] = exact[1][k] & ~exact[0][k]
    graded[2][k] = close[0][k] & inexact
    graded[3][k] = exact[2][k] & ~exact[1][k]
    graded[4][k] = close[1][k] & ~close[0][k] & inexact
    graded[5][k] = close[2][k] & ~close[1][k] & inexact
    graded[6][k] = (exact[3][k] & ~exact[2][k]) | (close[3][k] & ~close[2][k] & inexact)
  }

  graded
}

inline fn add_fits(edit by_gaps: [Tile; 4], among: Tile, ruled_out: Tile, gaps: [Tile; 3]) {
  for k in 0..8 {
    fitting = among[k] & ~ruled_out[k]
    by_gaps[0][k] |= fitting & ~gaps[0][k]
    by_gaps[1][k] |= fitting & ~gaps[1][k]
    by_gaps[2][k] |= fitting & ~gaps[2][k]
    by_gaps[3][k] |= fitting
  }
}
