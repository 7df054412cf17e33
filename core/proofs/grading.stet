// Why the vector code puts each sign in the group of its best fit.
part of fitting

// One placing.

spec fn by_steps(tiles: [Tile], steps: [Step], lane: Int) -> Fit {
  opaque

  claim result.mistakes >= 0 and result.gaps >= 0

  Fit {
    mistakes: steps.count(step => bit(tiles, step.differing, lane)),
    gaps: steps.count(step => bit(tiles, step.lacking, lane)),
  }
}

proof fn one_step_more(tiles: [Tile], steps: [Step], at: Int) {
  require 0 <= at < steps.size
  claim every lane: Size {
    by_steps(tiles, steps[..at + 1], lane) == Fit {
      mistakes: by_steps(tiles, steps[..at], lane).mistakes
        + Int(bit(tiles, steps[at].differing, lane)),
      gaps: by_steps(tiles, steps[..at], lane).gaps + Int(bit(tiles, steps[at].lacking, lane)),
    }
  }
}

spec fn Counts.show(self, lane: Int, fit: Fit) -> Bool {
  lanes.has(@once, lane) == (fit.mistakes > 0)
    and lanes.has(@twice, lane) == (fit.mistakes > 1)
    and lanes.has(@gaps[0], lane) == (fit.gaps > 0)
    and lanes.has(@gaps[1], lane) == (fit.gaps > 1)
    and lanes.has(@gaps[2], lane) == (fit.gaps > 2)
}

// One tile.

// The vector code doesn't tell apart the fits that have two mistakes or more.
spec fn ruled_out() -> Fit { Fit { mistakes: 2, gaps: 0 } }

spec fn best_placed(
  tiles: [Tile],
  placings: [Placing],
  steps: [Step],
  end: Int,
  allow_mistake: Bool,
  lane: Int,
) -> Fit {
  decreases max(end, 0)
  claim result.mistakes >= 0 and result.gaps >= 0

  placing = placings.get(end - 1) else return ruled_out()
  before = best_placed(tiles, placings, steps, end - 1, allow_mistake, lane)
  if bit(tiles, placing.among, lane) {
    better(before, by_steps(tiles, placing.own(steps), lane), allow_mistake)
  } else {
    before
  }
}

spec fn Placing.own(self, steps: [Step]) -> [Step] {
  if @start <= @end <= steps.size { steps[@start..@end] } else { [] }
}

spec fn group_in(
  tiles: [Tile],
  placings: [Placing],
  steps: [Step],
  allow_mistake: Bool,
  lane: Int,
) -> Int {
  group_of(best_placed(tiles, placings, steps, placings.size, allow_mistake, lane), allow_mistake)
}

spec fn first_reached(reached: Reached, lane: Int) -> Int {
  if lanes.has(reached[0], lane) { return 0 }
  if lanes.has(reached[1], lane) { return 1 }
  if lanes.has(reached[2], lane) { return 2 }
  if lanes.has(reached[3], lane) { return 3 }
  if lanes.has(reached[4], lane) { return 4 }
  if lanes.has(reached[5], lane) { 5 } else { -1 }
}

// One block.

proof fn steps_in_a_later_tile(tiles: [Tile], tile: Int, steps: [Step], lane: Int) {
  require 0 <= tile <= tiles.size, lane >= tile_size * tile

  spec own = lane - tile_size * tile
  claim by_steps(tiles[tile..], steps, own) == by_steps(tiles, steps, lane)

  prove every step in steps {
    bit(tiles[tile..], step.differing, own) == bit(tiles, step.differing, lane)
      and bit(tiles[tile..], step.lacking, own) == bit(tiles, step.lacking, lane)
  }
}

proof fn best_in_a_later_tile(
  tiles: [Tile],
  tile: Int,
  placings: [Placing],
  steps: [Step],
  end: Int,
  allow_mistake: Bool,
  lane: Int,
) {
  require 0 <= tile <= tiles.size, lane >= tile_size * tile, 0 <= end <= placings.size
  decreases end
  claim best_placed(tiles[tile..], placings, steps, end, allow_mistake, lane - tile_size * tile)
    == best_placed(tiles, placings, steps, end, allow_mistake, lane)

  if end > 0 {
    best_in_a_later_tile(tiles, tile, placings, steps, end - 1, allow_mistake, lane)
    steps_in_a_later_tile(tiles, tile, placings[end - 1].own(steps), lane)
  }
}

proof fn groups_in_a_later_tile(
  tiles: [Tile],
  tile: Int,
  placings: [Placing],
  steps: [Step],
  allow_mistake: Bool,
) {
  require 0 <= tile <= tiles.size
  claim every lane in tile_size * tile..tile_size * (tile + 1) {
    group_in(tiles, placings, steps, allow_mistake, lane)
      == group_in(tiles[tile..], placings, steps, allow_mistake, lane - tile_size * tile)
  } by {
    best_in_a_later_tile(tiles, tile, placings, steps, placings.size, allow_mistake, lane)
  }
}

spec fn is_stored(words: [u64], before: [u64], at: Int, tile: Tile) -> Bool {
  every lane in 0..64 * block_words {
    lanes.has(words, lane)
      == if tile_size * at <= lane < tile_size * (at + 1) {
        lanes.has(tile, lane - tile_size * at)
      } else {
        lanes.has(before, lane)
      }
  }
}

spec fn is_group(
  found: [Lane],
  group: Int,
  signs: Block,
  placings: [Placing],
  steps: [Step],
  allow_mistake: Bool,
) -> Bool {
  lanes.is_rising(found)
    and (every lane in found {
      lane < signs.lane_count()
        and group_in(signs.tiles, placings, steps, allow_mistake, lane) == group
    })
    and every lane in 0..signs.lane_count() {
      if group_in(signs.tiles, placings, steps, allow_mistake, lane) == group {
        any each in found { each == lane }
      }
    }
}

// The placings of a description.

spec fn Step.is_for(self, signs: Block, clue: Clue, offset: Int) -> Bool {
  every lane, sign in signs.signs {
    signs.has(@differing, lane) == block.differs(sign.codes, offset + clue.place, clue.code)
      and signs.has(@lacking, lane) == form.lacks(sign.codes, offset + clue.place)
  }
}

spec fn has_room(signs: Block, among: Int, clues: Clues, start: Int) -> Bool {
  every lane in 0..signs.lane_count() {
    signs.has(among, lane)
      == (lane < signs.signs.size
        and (start == 0 or signs.signs[lane].phases >= start + clues.phase_count))
  }
}

spec fn Clues.way(self, placing: Int) -> [Code] {
  if placing % 2 == 0 { @said } else { @shape.image(@said) }
}

spec fn is_placing(among: Int, own: [Step], at: Int, signs: Block, clues: Clues) -> Bool {
  opaque

  has_room(signs, among, clues, at / 2) and every lane, sign in signs.signs {
    by_steps(signs.tiles, own, lane)
      == fit_at(sign.codes, clues.way(at), at / 2 * clues.shape.width())
  }
}

spec fn are_placings(placings: [Placing], steps: [Step], signs: Block, clues: Clues) -> Bool {
  every at, placing in placings {
    placing.start <= placing.end <= steps.size
      and is_placing(placing.among, placing.own(steps), at, signs, clues)
  }
}

proof fn steps_count_as_clues_do(
  own: [Step],
  placed: [Clue],
  signs: Block,
  offset: Int,
  lane: Int,
  end: Int,
) {
  require own.size == placed.size, every i, step in own { step.is_for(signs, placed[i], offset) }
  require 0 <= lane < signs.signs.size, 0 <= end <= own.size
  decreases end
  claim by_steps(signs.tiles, own[..end], lane)
    == by_clues(placed[..end], signs.signs[lane].codes, offset)

  if end > 0 {
    steps_count_as_clues_do(own, placed, signs, offset, lane, end - 1)
    one_step_more(signs.tiles, own, end - 1)
  }
}

proof fn one_placing_more(
  placings: [Placing],
  placing: Placing,
  before: [Step],
  steps: [Step],
  signs: Block,
  clues: Clues,
) {
  spec at = placings.size
  spec placed = if at % 2 == 0 { clues.as_given } else { clues.mirrored }
  spec offset = at / 2 * clues.shape.width()

  require are_placings(placings, before, signs, clues),
    has_room(signs, placing.among, clues, at / 2)
  require placing.start == before.size,
    placing.end == steps.size,
    steps.size == before.size + placed.size,
    steps[..before.size] == before
  require every i in 0..placed.size { steps[before.size + i].is_for(signs, placed[i], offset) }

  claim are_placings(placings + [placing], steps, signs, clues)

  prove every lane, sign in signs.signs {
    by_steps(signs.tiles, placing.own(steps), lane) == fit_at(sign.codes, clues.way(at), offset)
  } by {
    steps_count_as_clues_do(placing.own(steps), placed, signs, offset, lane, placed.size)
    clues_count_as_places_do(placed, clues.way(at), sign.codes, offset)
  }

  unfold is_placing(placing.among, placing.own(steps), at, signs, clues)
}

proof fn best_of_the_placings(
  signs: Block,
  clues: Clues,
  placings: [Placing],
  steps: [Step],
  last: Int,
  allow_mistake: Bool,
  lane: Int,
) {
  require are_placings(placings, steps, signs, clues),
    last >= 0,
    2 * last + 2 <= placings.size,
    0 <= lane < signs.lane_count()
  decreases last
  claim best_placed(signs.tiles, placings, steps, 2 * last + 2, allow_mistake, lane)
    == if signs.signs.get(lane) is some(sign) {
      better(
        ruled_out(),
        best_up_to(
          clues.shape,
          sign.codes,
          clues.said,
          min(last, max(sign.phases - clues.phase_count, 0)),
          allow_mistake,
        ),
        allow_mistake,
      )
    } else {
      ruled_out()
    }

  if last > 0 {
    best_of_the_placings(signs, clues, placings, steps, last - 1, allow_mistake, lane)
  }

  unfold is_placing(placings[2 * last].among, placings[2 * last].own(steps), 2 * last, signs, clues)
  unfold is_placing(
    placings[2 * last + 1].among,
    placings[2 * last + 1].own(steps),
    2 * last + 1,
    signs,
    clues,
  )
}

proof fn placings_find_the_best_fit(
  found: Fits,
  signs: Block,
  clues: Clues,
  placings: [Placing],
  steps: [Step],
  allow_mistake: Bool,
) {
  spec last = max(signs.max_phases - clues.phase_count, 0)

  require are_placings(placings, steps, signs, clues),
    placings.size == 2 * last + 2,
    found.start == signs.start
  require every group in 0..group_count {
    is_group(found.group(group), group, signs, placings, steps, allow_mistake)
  }

  claim found.is_of(signs, clues, allow_mistake)

  prove every lane in 0..signs.lane_count() {
    group_in(signs.tiles, placings, steps, allow_mistake, lane)
      == if lane < signs.signs.size {
        group_of(clues.fit_of_kept(signs.signs[lane], allow_mistake), allow_mistake)
      } else {
        -1
      }
  } by {
    best_of_the_placings(signs, clues, placings, steps, last, allow_mistake, lane)
  }
}
