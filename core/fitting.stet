// The vector code that grades how well each sign of a block fits a learner's description.
part proofs/clues, proofs/grading

import ./block { Block, max_tiles }
import ./form { Code, Tally }
import ./forms { Forms, Shape }
import ./lanes { Lane, Tile, no_signs, tile_size }
import ./rows { bit }

// How a description fits a sign, in the words that claims use.
pub spec data Fit { mistakes: Int, gaps: Int }

// The plain count, for a description that's laid on a sign from this place on.
pub spec fn fit_at(codes: [Code], said: [Code], offset: Int) -> Fit {
  opaque

  claim result.mistakes >= 0 and result.gaps >= 0

  places = range_list(0, said.size)
  Fit {
    mistakes: places.count(at => is_mistake(codes, said, offset, at)),
    gaps: places.count(at => is_unconfirmed(codes, said, offset, at)),
  }
}

pub spec fn is_mistake(codes: [Code], said: [Code], offset: Int, at: Int) -> Bool {
  said.get(at) is some(code) and code != form.unrecorded and block.differs(codes, offset + at, code)
}

spec fn is_unconfirmed(codes: [Code], said: [Code], offset: Int, at: Int) -> Bool {
  is_said(said, at) and form.lacks(codes, offset + at)
}

spec fn is_said(said: [Code], at: Int) -> Bool {
  said.get(at) is some(code) and code != form.unrecorded
}

// How many features a description gives.
pub spec fn count_said(said: [Code]) -> Int {
  opaque

  range_list(0, said.size).count(at => is_said(said, at))
}

// Of the fits that aren't ruled out, the better one confirms more, or else has fewer mistakes.
pub spec fn better(a: Fit, b: Fit, allow_mistake: Bool) -> Fit {
  if standing(b, allow_mistake) < standing(a, allow_mistake) { b } else { a }
}

spec fn standing(fit: Fit, allow_mistake: Bool) -> (Bool, Int, Int) {
  (fit.mistakes > Int(allow_mistake), fit.mistakes + fit.gaps, fit.mistakes)
}

// The best fit that starts at any phase up to `last`, with either hand dominant.
pub spec fn best_up_to(
  shape: Shape,
  codes: [Code],
  said: [Code],
  last: Int,
  allow_mistake: Bool,
) -> Fit {
  claim result.mistakes >= 0 and result.gaps >= 0

  offset = last * shape.width()
  here =
    better(fit_at(codes, said, offset), fit_at(codes, shape.image(said), offset), allow_mistake)
  if last <= 0 { return here }
  better(best_up_to(shape, codes, said, last - 1, allow_mistake), here, allow_mistake)
}

// A description has to leave room for its phases. One that's longer than the sign is compared with
// it from their first phases.
pub spec fn plain_fit(
  all: Forms,
  sign: Int,
  said: [Code],
  said_phases: Int,
  allow_mistake: Bool,
) -> Fit {
  opaque

  claim result.mistakes >= 0 and result.gaps >= 0

  best_up_to(all.shape, all.at(sign), said, max(all.phases(sign) - said_phases, 0), allow_mistake)
}

data Clue { place: Size, code: Code }

// What a description says, and what its mirror image does.
pub type Clues {
  as_given: List<Clue>,
  mirrored: List<Clue>,
  pub readonly phase_count: Size,
  pub readonly shape: Shape,
  pub readonly said: ProofOnly<List<Code>>,
}
  claim @shape.is_whole(@said.size)
  claim are_clues(@as_given, @said) and are_clues(@mirrored, @shape.image(@said))

pub fn Clues.new(shape: Shape, codes: [Code], phase_count: Size) -> Clues {
  proved require shape.is_whole(codes.size)
  claim result.shape == shape and result.said == codes and result.phase_count == phase_count

  var image = List<Code>()
  image.reserve(codes.size)
  shape.mirror(codes, edit image)
  Clues {
    as_given: clues_in(codes),
    mirrored: clues_in(image),
    phase_count,
    shape,
    said: proof_only(codes),
  }
}

fn clues_in(codes: [Code]) -> List<Clue> {
  claim are_clues(result, codes)

  var clues = List<Clue>()
  clues.reserve(codes.size)
  for place, code in codes {
    if code != form.unrecorded { clues.push(Clue { place, code }) }
  }

  clues
}

pub fn Clues.size(self) -> Size {
  claim result == count_said(@said)

  proof clues_count_as_places_do(@as_given, @said, [], 0)
  @as_given.size
}

// The last phase of a sign that the description can start at.
fn Clues.last_start(self, sign_phases: Size) -> Size { max(sign_phases - @phase_count, 0) }

// Counts one sign's mistakes and gaps, where it fits best.
pub fn Clues.best_fit(self, all: Forms, sign: Size, allow_mistake: Bool) -> Tally {
  proved require all.shape == @shape
  claim as_fit(result) == plain_fit(all, sign, @said, @phase_count, allow_mistake)

  codes = all.codes_of(sign)
  var best = @fit_either_way(codes, 0, allow_mistake)
  for start in 1..@last_start(all.phase_count(sign)) + 1 {
    invariant as_fit(best) == best_up_to(@shape, codes, @said, start - 1, allow_mistake)

    fit = @fit_either_way(codes, start * @shape.width(), allow_mistake)
    if is_better(fit, best, allow_mistake) { best = fit }
  }

  best
}

inline fn Clues.fit_either_way(self, codes: [Code], offset: Size, allow_mistake: Bool) -> Tally {
  claim as_fit(result) == better(
    fit_at(codes, @said, offset),
    fit_at(codes, @shape.image(@said), offset),
    allow_mistake,
  )

  proof clues_count_as_places_do(@as_given, @said, codes, offset)
  proof clues_count_as_places_do(@mirrored, @shape.image(@said), codes, offset)
  (one, other) = (fit_of(@as_given, codes, offset), fit_of(@mirrored, codes, offset))
  if is_better(other, one, allow_mistake) { other } else { one }
}

// Having fewer mistakes isn't enough, since a hand or a phase with nothing recorded has none.
inline fn is_better(fit: Tally, other: Tally, allow_mistake: Bool) -> Bool {
  is_allowed = fit.differences <= Int(allow_mistake)
  if is_allowed != (other.differences <= Int(allow_mistake)) { return is_allowed }
  (fit.differences + fit.gaps, fit.differences)
    < (other.differences + other.gaps, other.differences)
}

inline fn fit_of(clues: [Clue], codes: [Code], offset: Size) -> Tally {
  proved require every clue in clues { clue.code != form.unrecorded }
  claim as_fit(result) == by_clues(clues, codes, offset)

  var fit = Tally { differences: 0, gaps: 0 }
  for clue in clues {
    code = form.code_at(codes, offset + clue.place)
    fit.differences += Int(form.is_difference(code, clue.code))
    fit.gaps += Int(code == form.unrecorded)
  }

  fit
}

pub spec fn as_fit(tally: Tally) -> Fit { Fit { mistakes: tally.differences, gaps: tally.gaps } }

// The fits that the vector code tells apart, best first. A sign with a worse one is left ungraded.
// A grade can't have more mistakes or gaps than `Counts` keeps track of.
pub const grades: [Tally; 5] = [
  Tally { differences: 0, gaps: 0 },
  Tally { differences: 0, gaps: 1 },
  Tally { differences: 1, gaps: 0 },
  Tally { differences: 0, gaps: 2 },
  Tally { differences: 1, gaps: 1 },
]

// There's a group for each grade, and then one for the ungraded.
pub const ungraded = grades.size
pub const group_count = ungraded + 1

// The group that a fit belongs in: its grade, or the last if it has none. It's -1 if it's ruled
// out.
pub spec fn group_of(fit: Fit, allow_mistake: Bool) -> Int {
  if fit.mistakes > Int(allow_mistake) { return -1 }
  if fit.mistakes + fit.gaps > 2 { return 5 }
  if fit.mistakes == 0 {
    return if fit.gaps == 2 { 3 } else { fit.gaps }
  }

  if fit.gaps == 0 { 2 } else { 4 }
}

// The signs of a block that fit: those of each grade in turn, and then the ungraded.
pub type Fits { pub readonly start: u32, lanes: List<Lane>, bounds: [Size; group_count + 1] }

pub fn Fits.size(self) -> Size { @bounds[group_count] }

pub fn Fits.graded(self, grade: Size) -> [Lane] {
  claim result == @group(grade)

  @lanes[@bounds[grade]..@bounds[grade + 1]]
}

pub spec fn Fits.group(self, group: Int) -> [Lane] {
  opaque

  is_inside = 0 <= group < group_count and @bounds[group] <= @bounds[group + 1] <= @lanes.size
  if is_inside { @lanes[@bounds[group]..@bounds[group + 1]] } else { [] }
}

// Whether each group has just the block's signs that belong in it, in order.
pub spec fn Fits.is_of(self, signs: Block, clues: Clues, allow_mistake: Bool) -> Bool {
  opaque

  @start == signs.start and every group in 0..group_count {
    lanes.is_rising(@group(group))
      and (every lane in @group(group) {
        lane < signs.signs.size
          and group_of(clues.fit_of_kept(signs.signs[lane], allow_mistake), allow_mistake) == group
      })
      and every lane, sign in signs.signs {
        if group_of(clues.fit_of_kept(sign, allow_mistake), allow_mistake) == group {
          any each in @group(group) { each == lane }
        }
      }
  }
}

pub spec fn Clues.fit_of_kept(self, sign: block.Kept, allow_mistake: Bool) -> Fit {
  best_up_to(@shape, sign.codes, @said, max(sign.phases - @phase_count, 0), allow_mistake)
}

// The rows that a clue picks.
data Step { differing: u32, lacking: u32 }

// A placing's steps, and the row of the signs that have room for it.
data Placing { among: Size, start: Size, end: Size }

const block_words = max_tiles * 8

pub fn fits(signs: Block, clues: Clues, allow_mistake: Bool) -> Fits {
  claim result.is_of(signs, clues, allow_mistake)

  var steps = List<Step>(), placings = List<Placing>()
  placings.reserve(2 * signs.max_phases)
  steps.reserve(2 * signs.max_phases * clues.size())
  for start in 0..clues.last_start(signs.max_phases) + 1 {
    invariant placings.size == 2 * start and are_placings(placings, steps, signs, clues)

    among = if start == 0 {
      signs.everybody()
    } else {
      signs.with_phases(start + clues.phase_count)
    }

    add_placing(edit placings, edit steps, signs, clues, among)
    add_placing(edit placings, edit steps, signs, clues, among)
  }

  found = sift(signs, placings, steps, allow_mistake)
  proof placings_find_the_best_fit(found, signs, clues, placings, steps, allow_mistake)
  found
}

// Adds the next placing. Each phase has two: the description as it's given, and then mirrored.
inline fn add_placing(
  edit placings: List<Placing>,
  edit steps: List<Step>,
  signs: Block,
  clues: Clues,
  among: Size,
) {
  proved require are_placings(placings, steps, signs, clues),
    has_room(signs, among, clues, placings.size / 2)
  claim are_placings(placings, steps, signs, clues) and placings.size == old placings.size + 1

  placed = if placings.size % 2 == 0 { clues.as_given[..] } else { clues.mirrored[..] }
  offset = placings.size / 2 * clues.shape.width()
  start = steps.size
  for clue in placed {
    steps.push(Step {
      differing: u32(signs.differing(offset + clue.place, clue.code)),
      lacking: u32(signs.lacking(offset + clue.place)),
    })
  }

  placing = Placing { among, start, end: steps.size }
  proof one_placing_more(placings, placing, old steps, steps, signs, clues)
  placings.push(placing)
}

simd fn sift(signs: Block, placings: [Placing], steps: [Step], allow_mistake: Bool) -> Fits {
  claim result.start == signs.start
  claim every group in 0..group_count {
    is_group(result.group(group), group, signs, placings, steps, allow_mistake)
  }

  var groups = [[u64(0); block_words]; group_count], counts = [0; 8]

  for tile in 0..signs.tile_count {
    invariant every group in 0..group_count {
      every lane in 0..64 * block_words {
        lanes.has(groups[group], lane)
          == (lane < tile_size * tile
            and group_in(signs.tiles, placings, steps, allow_mistake, lane) == group)
      }
    }

    graded = if allow_mistake {
      grade_tile(signs.tiles[tile..], placings, steps, true)
    } else {
      grade_tile(signs.tiles[tile..], placings, steps, false)
    }

    proof groups_in_a_later_tile(signs.tiles, tile, placings, steps, allow_mistake)
    store_groups(edit groups, tile, graded)
    for k in 0..8 {
      var fitting = u64(0)
      for group in 0..group_count { fitting |= graded[group][k] }
      counts[k] +%= fitting.count_ones()
    }
  }

  word_count = (8 * signs.tile_count).round_up(64)
  found = list_groups(signs.start, groups, word_count, counts.sum())
  prove every group in 0..group_count {
    is_group(found.group(group), group, signs, placings, steps, allow_mistake)
  } by {
    lanes.first_words_have_the_same(groups[group], word_count)
    lanes.what_is_listed(groups[group][..word_count], 64 * word_count)
  }

  found
}

// For each group, a bit for each sign of a block.
type Bitmaps = [[u64; block_words]; group_count]

inline fn store_groups(edit groups: Bitmaps, tile: Size, graded: [Tile; group_count]) {
  claim every group in 0..group_count {
    is_stored(groups[group], (old groups)[group], tile, graded[group])
  }

  for group in 0..group_count { lanes.store(edit groups[group], tile, graded[group]) }
}

inline fn list_groups(start: u32, groups: Bitmaps, word_count: Size, sign_count: Int) -> Fits {
  require word_count <= block_words
  claim result.start == start
  claim every group in 0..group_count {
    result.group(group) == lanes.listed(groups[group][..word_count], 64 * word_count)
  }

  var found = List.filled(sign_count + lanes.slack, Lane(0))
  var bounds: [Size; group_count + 1] = [0; group_count + 1]
  for group, words in groups {
    invariant bounds[group] <= found.size
    invariant every i in 0..group {
      bounds[i] <= bounds[i + 1] <= bounds[group]
        and found[bounds[i]..bounds[i + 1]]
          == lanes.listed(groups[i][..word_count], 64 * word_count)
    }

    bounds[group + 1] = lanes.list(words[..word_count], edit found, bounds[group])
  }

  Fits { start, lanes: found, bounds }
}

// For each group, the signs that some placing fits well enough for it. A sign's group is the first
// that it has reached, so the later ones may have it or not.
type Reached = [Tile; group_count]

// Returns the signs of each grade, and then the ungraded. `tiles` begins at the tile to be graded.
inline fn grade_tile(
  tiles: [Tile],
  placings: [Placing],
  steps: [Step],
  allow_mistake: Bool,
) -> [Tile; group_count] {
  claim every group in 0..group_count {
    every lane in 0..tile_size {
      lanes.has(result[group], lane)
        == (group_in(tiles, placings, steps, allow_mistake, lane) == group)
    }
  }

  var reached: Reached = [no_signs; group_count]
  for at, placing in placings {
    invariant every lane in 0..tile_size {
      first_reached(reached, lane)
        == group_of(best_placed(tiles, placings, steps, at, allow_mistake, lane), allow_mistake)
    }

    among = rows.tile_of(tiles, placing.among)
    counts = count_steps(tiles, steps[placing.start..placing.end])
    add_fits(edit reached, among, counts, allow_mistake)
  }

  into_groups(reached)
}

// The signs that have a mistake, those that have two, and those with more than 0, 1 and 2 gaps.
data Counts { once: Tile, twice: Tile, gaps: [Tile; 3] }

inline fn count_steps(tiles: [Tile], steps: [Step]) -> Counts {
  claim every lane in 0..tile_size { result.show(lane, by_steps(tiles, steps, lane)) }

  var counts = Counts { once: no_signs, twice: no_signs, gaps: [no_signs; 3] }
  for at, step in steps {
    proof one_step_more(tiles, steps, at)
    differing = rows.tile_of(tiles, step.differing)
    lacking = rows.tile_of(tiles, step.lacking)
    tiles.prefetch(Int(step.differing) + 3)  // The rarer codes' rows are seldom in the cache.
    counts.twice = lanes.either(counts.twice, lanes.both(counts.once, differing))
    counts.once = lanes.either(counts.once, differing)
    counts.gaps[2] = lanes.either(counts.gaps[2], lanes.both(counts.gaps[1], lacking))
    counts.gaps[1] = lanes.either(counts.gaps[1], lanes.both(counts.gaps[0], lacking))
    counts.gaps[0] = lanes.either(counts.gaps[0], lacking)
  }

  counts
}

// A sign reaches a grade if it has no more mistakes than that grade does, and no more gaps.
inline fn add_fits(edit reached: Reached, among: Tile, counts: Counts, allow_mistake: Bool) {
  exact = lanes.without(among, counts.once)
  allowed = if allow_mistake { lanes.without(among, counts.twice) } else { exact }
  for grade in 0..grades.size {
    few_mistakes = if grades[grade].differences == 0 { exact } else { allowed }
    fitting = lanes.without(few_mistakes, counts.gaps[grades[grade].gaps])
    reached[grade] = lanes.either(reached[grade], fitting)
  }

  reached[ungraded] = lanes.either(reached[ungraded], allowed)
}

inline fn into_groups(reached: Reached) -> [Tile; group_count] {
  claim every group in 0..group_count {
    every lane in 0..tile_size {
      lanes.has(result[group], lane) == (first_reached(reached, lane) == group)
    }
  }

  var groups = reached, earlier = no_signs
  for group in 0..group_count {
    invariant every lane in 0..tile_size {
      lanes.has(earlier, lane) == (0 <= first_reached(reached, lane) < group)
    }

    groups[group] = lanes.without(reached[group], earlier)
    earlier = lanes.either(earlier, reached[group])
  }

  groups
}
