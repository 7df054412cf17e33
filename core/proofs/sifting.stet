// Why the bits that a search leaves set are those of the signs that are near.
part of sieve

// One tile.

spec fn are_counted(near: Tile, same: Tile, tiles: [Tile], steps: [u32], among: Tile) -> Bool {
  every lane in 0..tile_size {
    lanes.has(near, lane) == (lanes.has(among, lane) and hits(tiles, steps, lane) <= 1)
      and lanes.has(same, lane) == (lanes.has(among, lane) and hits(tiles, steps, lane) == 0)
  }
}

spec fn passes(
  tiles: [Tile],
  among: Int,
  one_way: [u32],
  other_way: [u32],
  wanted: Wanted,
  lane: Int,
) -> Bool {
  bit(tiles, among, lane) and is_wanted(fewest_hits(tiles, one_way, other_way, lane), wanted)
}

spec fn is_wanted(count: Int, wanted: Wanted) -> Bool {
  count == 1 or (count == 0 and wanted is :near)
}

spec fn fewest_hits(tiles: [Tile], one_way: [u32], other_way: [u32], lane: Int) -> Int {
  if other_way.is_empty() { return hits(tiles, one_way, lane) }
  min(hits(tiles, one_way, lane), hits(tiles, other_way, lane))
}

proof fn passes_in_a_later_tile(
  tiles: [Tile],
  tile: Int,
  among: Int,
  one_way: [u32],
  other_way: [u32],
  wanted: Wanted,
) {
  require 0 <= tile <= tiles.size, among >= 0
  claim every lane in tile_size * tile..tile_size * (tile + 1) {
    passes(tiles, among, one_way, other_way, wanted, lane)
      == passes(tiles[tile..], among, one_way, other_way, wanted, lane - tile_size * tile)
  } by {
    rows.hits_in_a_later_tile(tiles, tile, other_way, lane)
  }
}

// One block.

spec fn lane_passes(
  signs: Block,
  one_way: [u32],
  other_way: [u32],
  wanted: Wanted,
  lane: Int,
) -> Bool {
  0 <= lane < signs.signs.size
    and (wanted is :near or not signs.signs[lane].codes.has(form.unrecorded))
    and is_wanted(fewest_hits(signs.tiles, one_way, other_way, lane), wanted)
}

spec fn are_passing_lanes(
  found: [Lane],
  signs: Block,
  one_way: [u32],
  other_way: [u32],
  wanted: Wanted,
) -> Bool {
  lanes.is_rising(found)
    and (every lane in found { lane_passes(signs, one_way, other_way, wanted, lane) })
    and every lane in 0..signs.signs.size {
      if lane_passes(signs, one_way, other_way, wanted, lane) {
        any each in found { each == lane }
      }
    }
}

proof fn listed_lanes_pass(
  found: [Lane],
  bits: [u64],
  signs: Block,
  among: Int,
  one_way: [u32],
  other_way: [u32],
  wanted: Wanted,
) {
  require found == lanes.listed(bits, 64 * bits.size), signs.lane_count() <= 64 * bits.size
  require every lane in signs.lane_count()..64 * bits.size { not lanes.has(bits, lane) }
  require every lane in 0..signs.lane_count() {
    lanes.has(bits, lane) == passes(signs.tiles, among, one_way, other_way, wanted, lane)
  }

  require every lane in 0..signs.lane_count() {
    signs.has(among, lane)
      == (lane < signs.signs.size
        and (wanted is :near or not signs.signs[lane].codes.has(form.unrecorded)))
  }

  claim are_passing_lanes(found, signs, one_way, other_way, wanted)

  lanes.what_is_listed(bits, 64 * bits.size)
}

spec fn differences_before(a: [Code], b: [Code], end: Int) -> Int {
  range_list(0, end).count(place => differ_at(a, b, place))
}

// The differences that the sieve looks at. It may look just past the end of our sign.
spec fn differences_seen(shape: Shape, ours: [Code], theirs: [Code], looks_past: Bool) -> Int {
  differences_before(ours, theirs, ours.size)
    + Int(looks_past and shape.hand > 0 and differ_at(ours, theirs, ours.size))
    + Int(looks_past and shape.hand > 0 and differ_at(ours, theirs, ours.size + shape.hand))
    + Int(looks_past and shape.face > 0 and differ_at(ours, theirs, ours.size + 2 * shape.hand))
}

spec fn are_steps_for(
  steps: [u32],
  signs: Block,
  shape: Shape,
  codes: [Code],
  phases: Int,
) -> Bool {
  every lane, other in signs.signs {
    hits(signs.tiles, steps, lane)
      == differences_seen(shape, codes, other.codes, phases < signs.max_phases)
  }
}

proof fn one_difference_more(a: [Code], b: [Code], from: Int, to: Int) {
  require 0 <= from < to
  claim differences_before(a, b, to) >= differences_before(a, b, from) + Int(differ_at(a, b, from))
}

proof fn what_the_sieve_sees(shape: Shape, ours: [Code], theirs: [Code], looks_past: Bool) {
  require looks_past or theirs.size <= ours.size,
    not theirs.has(form.ended),
    shape.width() > 0 or theirs.size == 0

  spec seen = differences_seen(shape, ours, theirs, looks_past)
  claim 0 <= seen <= differences_in(ours, theirs)
  claim if theirs.size <= ours.size { seen == differences_in(ours, theirs) }
  claim if theirs.size > ours.size and not theirs.has(form.unrecorded) { seen > 0 }

  if shape.hand > 0 {
    one_difference_more(ours, theirs, ours.size, ours.size + shape.hand)
    one_difference_more(ours, theirs, ours.size + shape.hand, ours.size + 2 * shape.hand)
  }
}

spec fn Query.is_sound(self) -> Bool {
  @as_kept.size == @phases * @shape.width() and @turned.size == @as_kept.size
}

spec fn Query.is_for(self, all: Forms, sign: Int) -> Bool {
  @is_sound() and @shape == all.shape and @phases == all.phases(sign)
}

// The plain count, for the ways round that are tried.
spec fn Query.apart(self, codes: [Code]) -> Int {
  if @is_one_way { return differences_in(@as_kept, codes) }
  min(differences_in(@as_kept, codes), differences_in(@turned, codes))
}

spec fn is_sound(other: block.Kept, shape: Shape) -> Bool {
  other.codes.size == other.phases * shape.width() and not other.codes.has(form.ended)
}

// Whether it's right to keep a sign, or to drop it.
spec fn Query.allows(self, other: block.Kept, is_kept: Bool) -> Bool {
  opaque

  if is_kept { return other.phases > @phases or @apart(other.codes) <= 1 }
  not is_wanted(@apart(other.codes), @wanted)
    or (@wanted is :pairs and other.codes.has(form.unrecorded))
}

spec fn are_near_lanes(found: [Lane], signs: Block, query: Query) -> Bool {
  lanes.is_rising(found)
    and (every lane in found { lane < signs.signs.size })
    and every lane, other in signs.signs {
      if is_sound(other, query.shape) {
        query.allows(other, any each in found { each == lane })
      }
    }
}

proof fn passing_lanes_are_near(
  found: [Lane],
  signs: Block,
  query: Query,
  one_way: [u32],
  other_way: [u32],
) {
  require query.is_sound(), are_passing_lanes(found, signs, one_way, other_way, query.wanted)
  require are_steps_for(one_way, signs, query.shape, query.as_kept, query.phases),
    other_way.is_empty() == query.is_one_way
  require query.is_one_way
    or are_steps_for(other_way, signs, query.shape, query.turned, query.phases)
  claim are_near_lanes(found, signs, query)

  prove every lane, other in signs.signs {
    if is_sound(other, query.shape) {
      query.allows(other, lane_passes(signs, one_way, other_way, query.wanted, lane))
    }
  } by {
    if is_sound(other, query.shape) {
      what_the_sieve_sees(query.shape, query.as_kept, other.codes, query.phases < signs.max_phases)
      what_the_sieve_sees(query.shape, query.turned, other.codes, query.phases < signs.max_phases)
    }
  }
}

// One family.

// Whether the ways round that are tried tell how near another sign is.
spec fn Query.measures(self, all: Forms, sign: Int, other: Int) -> Bool {
  min(@apart(block.kept_codes(all, other)), 2) == min(all.differences(sign, other), 2)
}

proof fn kept_signs_are_as_far(query: Query, all: Forms, sign: Int, other: Int, kind: Kind) {
  require query.as_kept == block.kept_codes(all, sign),
    query.turned == all.shape.image(query.as_kept)
  require if query.is_one_way {
    has_kind(all, sign, kind) and has_kind(all, other, kind) and kind is :clear(_, 1)
  }

  claim query.measures(all, sign, other)

  spec shape = all.shape
  forms.mirroring_twice_changes_nothing(shape, all.at(sign))
  forms.either_can_be_mirrored(shape, all.at(sign), all.at(other))
  if query.is_one_way { one_handed_signs_are_near_one_way(all, sign, other, kind) }
}

spec fn misses_none(
  kept: [Member],
  members: [Member],
  all: Forms,
  sign: Int,
  wanted: Wanted,
) -> Bool {
  every each in members {
    if must_keep(all, sign, each.sign, wanted) { kept.has(each) }
  }
}

spec fn picked(members: [Member], start: Int, found: [Lane]) -> [Member] {
  found.map(lane => members.get(start + lane)
    else Member { sign: 0, entry: 0, phases: Span { start: 0, count: 0 }, is_complete: false })
}

proof fn lanes_are_members(
  found: [Lane],
  signs: Block,
  family: Family,
  query: Query,
  all: Forms,
  entries: [u32],
  sign: Int,
) {
  require are_near_lanes(found, signs, query),
    signs.holds(all, family.signs()),
    are_in_order(family.members),
    query.is_for(all, sign)
  require every each in family.members {
    each.is_of(all, entries) and query.measures(all, sign, each.sign)
  }

  spec own = family.members[signs.start..signs.start + signs.signs.size]
  spec more = picked(family.members, signs.start, found)
  claim are_in_order(more)
  claim every each in more { own.has(each) and is_rightly_kept(each, all, entries, sign) }
  claim misses_none(more, own, all, sign, query.wanted)

  prove every lane, each in own {
    if any kept in found { kept == lane } {
      is_rightly_kept(each, all, entries, sign)
    } else {
      not must_keep(all, sign, each.sign, query.wanted)
    }
  } by {
    block.kept_is_sound(all, each.sign)
    prove signs.signs[lane] == block.kept(all, each.sign)
  }
}
