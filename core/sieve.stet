// The vector code that compares one sign with all the others, 512 at a time.
//
// Two signs have several differences if they have different numbers of phases, or begin with
// different numbers of hands, as long as enough of each is recorded. So the signs are divided into
// families by those numbers, and a search passes over a family that can't have a sign that's near.
//
// The sieve never drops a sign that's near. It may keep a longer one that isn't, as it looks at
// only one code for each part of the body past a sign's end. Exercises shuffle all that it keeps,
// so a change to that would change the exercise that each seed gives.
part proofs/families, proofs/sifting

import parallel
import ./block { Block }
import ./form { Code, differ_at, differences_in }
import ./forms { Forms, Shape, Span }
import ./lanes { Lane, Tile, tile_size }
import ./rows { bit, hits }

// A vague sign has too little recorded to rule any family out.
type Kind = vague | clear(phases: Size, hands: Size)

// What a caller needs to know about each sign that's kept.
pub data Member { sign: u32, entry: u32, phases: Span, is_complete: Bool }

pub spec fn Member.is_of(self, all: Forms, entries: [u32]) -> Bool {
  all.is_span_of(@phases, @sign)
    and entries.get(@sign) == @entry
    and @is_complete == all.is_recorded(@sign)
}

// The members are in order, and the blocks have a bit for each.
type Family { kind: Kind, members: List<Member>, blocks: List<Block> }

pub type Sieve { families: List<Family>, kinds: ProofOnly<List<Kind>> }

pub fn Sieve.new(all: Forms, entries: [u32]) -> Sieve {
  claim result.is_of(all, entries)

  kinds = parallel.filled_by(all.size(), sign => kind_of(all, sign))
  groups = group_by_kind(kinds).entry_list()
  families = parallel.map(groups, group => Family.new(all, entries, group.key, group.value))

  made = Sieve { families, kinds: proof_only(kinds) }
  proof groups_make_a_sieve(made, all, entries, groups)
  made
}

fn group_by_kind(kinds: [Kind]) -> Map<Kind, List<u32>> {
  claim every kind, signs in result { signs == of_kind(kinds, kind, kinds.size) }
  claim every _, signs in result {
    every sign in signs { sign < kinds.size }
  }

  claim every kind in kinds { result.has(kind) }

  var groups = Map<Kind, List<u32>>()
  for sign, kind in kinds {
    invariant every each: Kind { (groups.get(each) else []) == of_kind(kinds, each, sign) }
    invariant every i in 0..sign { groups.has(kinds[i]) }

    groups.get_or_insert(kind, []).push(u32(sign))
  }

  groups
}

fn Family.new(all: Forms, entries: [u32], kind: Kind, signs: [u32]) -> Family {
  claim result.kind == kind and result.signs() == signs and result.is_of(all, entries)

  members = signs.map(sign => member(all, entries, sign))
  Family { kind, members, blocks: block.blocks_of(all, signs) }
}

pub fn Sieve.signs_by_family(self) -> List<u32> {
  claim every sign in 0..@kinds.size {
    if @has_member(sign) {
      any each in result { each == sign }
    }
  }

  var signs = List<u32>()
  for family in @families { signs.extend(family.members.map(each => each.sign)) }

  signs
}

pub fn member(all: Forms, entries: [u32], sign: Size) -> Member {
  claim result.sign == sign and result.is_of(all, entries)

  Member {
    sign: u32(sign),
    entry: entries[sign],
    phases: all.span(sign),
    is_complete: all.is_complete(sign),
  }
}

fn kind_of(all: Forms, sign: Size) -> Kind {
  claim has_kind(all, sign, result)

  shape = all.shape
  codes = all.codes_of(sign)
  for phase in 1..all.phase_count(sign) {
    invariant every earlier in 1..phase { is_plain_to_see(shape, codes, earlier) }

    if not has_two_leading_codes(shape, codes, phase) { return :vague }
  }

  var hands: Size = 0
  for side in 0..2 {
    invariant hands
      == Int(side > 0 and is_active(shape, codes, 0)) + Int(side > 1 and is_active(shape, codes, 1))
    invariant every i in 0..side { is_active(shape, codes, i) != is_at_rest(shape, codes, i) }

    hand = codes.chunk(side, shape.hand)
    if hand.size >= 2 and hand.all(code => code == form.resting) { continue }
    if hand.count(code => code > form.resting) < 2 or hand[0] == form.resting { return :vague }
    hands += 1
  }

  :clear(all.phase_count(sign), hands)
}

// Whether two parts of the body have their first feature recorded in this phase.
inline fn has_two_leading_codes(shape: Shape, codes: [Code], phase: Size) -> Bool {
  claim if result { is_plain_to_see(shape, codes, phase) }

  if shape.hand == 0 { return false }
  start = phase * shape.width()
  right = codes[start] != form.unrecorded
  left = codes[start + shape.hand] != form.unrecorded
  face = shape.face > 0 and codes[start + 2 * shape.hand] != form.unrecorded
  Int(right) + Int(left) + Int(face) >= 2
}

// Which signs to keep: all that may have at most one difference, or only the complete ones that
// may have exactly one.
pub type Wanted = near | pairs

// What a search found. It's reused, so that a run of searches allocates little.
pub type Search {
  pub readonly kept: List<Member> = [],  // In order.
  pub readonly image: List<Code> = [],   // The mirror image of the sign that was searched for.
  pub readonly work: Size = 0,           // The tiles compared and the signs kept, in all its runs.
  scratch: Scratch = Scratch {},
}

type Scratch { steps: List<u32> = [], bits: List<u64> = [], lanes: List<Lane> = [] }

// The sign that's searched for, the way round that a block would keep it and the other way.
data Query {
  shape: Shape,
  as_kept: [Code],
  turned: [Code],
  phases: Size,
  is_one_way: Bool,
  wanted: Wanted,
}

pub fn Search.new() -> Search {
  claim result.kept.is_empty()

  Search {}
}

pub fn Search.run(edit self, sieve: Sieve, all: Forms, entries: [u32], sign: Size, wanted: Wanted) {
  proved require sieve.is_of(all, entries)
  claim @image == all.shape.image(all.at(sign))
  claim is_sifted(@kept, all, entries, sign, wanted)

  codes = all.codes_of(sign)
  phases = all.phase_count(sign)
  kind = kind_of(all, sign)
  all.shape.mirror(codes, edit @image)
  (as_kept, turned) = if block.is_kept_mirrored(all.shape, codes) {
    (@image[..], codes)
  } else {
    (codes, @image[..])
  }

  proof forms.mirroring_twice_changes_nothing(all.shape, codes)
  proof unfold sieve.is_of(all, entries)
  @kept.clear()
  var family_count = 0
  for at, family in sieve.families {
    invariant every each in @kept { is_rightly_kept(each, all, entries, sign) }
    invariant every each in @kept {
      any i in 0..at { sieve.kinds[each.sign] == sieve.families[i].kind }
    }

    invariant @kept.all_distinct(each => each.sign)
    invariant 0 <= family_count <= at
      and (family_count > 0 or @kept.is_empty())
      and (family_count > 1 or are_in_order(@kept))
    invariant every i in 0..at {
      misses_none(@kept, sieve.families[i].members, all, sign, wanted)
    }

    if kind != family.kind and kind is not :vague and family.kind is not :vague {
      prove every each in family.members { not must_keep(all, sign, each.sign, wanted) } by {
        other_kinds_are_far(all, sign, kind, each.sign, family.kind)
      }

      continue
    }

    // One-handed signs are all kept right-handed, so only that way round can be near.
    is_one_way = kind == family.kind and kind is :clear(_, 1)
    query = Query { shape: all.shape, as_kept, turned, phases, is_one_way, wanted }
    prove every each in family.members { query.measures(all, sign, each.sign) } by {
      kept_signs_are_as_far(query, all, sign, each.sign, kind)
    }

    before = @kept.size
    @work += @scratch.sift_family(
      edit @kept,
      family,
      query,
      proof_only(all),
      proof_only(entries),
      proof_only(sign),
    )
    family_count += Int(@kept.size > before)
  }

  spec unsorted = @kept
  if family_count > 1 { @kept.sort_by_int(each => each.sign) }
  proof permutation_distinct(@kept, unsorted, each => each.sign)
  prove every other in 0..all.size() {
    if must_keep(all, sign, other, wanted) { includes(unsorted, other) }
  }

  proof unfold is_sifted(@kept, all, entries, sign, wanted)
}

// Adds the members that may be near, and returns the work that it took.
inline fn Scratch.sift_family(
  edit self,
  edit kept: List<Member>,
  family: Family,
  query: Query,
  all: ProofOnly<Forms>,
  entries: ProofOnly<List<u32>>,
  sign: ProofOnly<Size>,
) -> Size {
  proved require family.is_of(all, entries), are_in_order(family.members), query.is_for(all, sign)
  proved require every each in family.members { query.measures(all, sign, each.sign) }
  spec start = old kept.size
  claim kept.size >= start and kept[..start] == old kept and are_in_order(kept[start..])
  claim every each in kept[start..] {
    family.members.has(each) and is_rightly_kept(each, all, entries, sign)
  }

  claim misses_none(kept, family.members, all, sign, query.wanted)

  var work: Size = 0
  for at, signs in family.blocks {
    spec done = block.signs_before(family.blocks, at)

    invariant every each in kept[start..] {
      family.members[..done].has(each) and is_rightly_kept(each, all, entries, sign)
    }

    invariant misses_none(kept, family.members[..done], all, sign, query.wanted)

    count = @sift_block(signs, query)
    members = family.members[signs.start..]
    spec before = kept
    for lane in @lanes[..count] { kept.push(members[lane]) }
    prove kept == before + picked(family.members, signs.start, @lanes[..count])
    proof lanes_are_members(@lanes[..count], signs, family, query, all, entries, sign)
    work += signs.tile_count + count
  }

  work
}

// Leaves the lanes that are kept at the start of `lanes`, and returns how many there are.
inline fn Scratch.sift_block(edit self, signs: Block, query: Query) -> Size {
  proved require query.is_sound()
  claim result <= @lanes.size and are_near_lanes(@lanes[..result], signs, query)

  @steps.clear()
  add_steps(edit @steps, signs, query.shape, query.as_kept, query.phases)
  second_way = @steps.size
  if not query.is_one_way {
    add_steps(edit @steps, signs, query.shape, query.turned, query.phases)
  }

  (one_way, other_way) = (@steps[..second_way], @steps[second_way..])
  count = sift(signs, one_way, other_way, query.wanted, edit @bits, edit @lanes)
  proof passing_lanes_are_near(@lanes[..count], signs, query, one_way, other_way)
  count
}

// Few tiles have a sign left after this many codes.
const first_steps = 8

// Adds the row that each of a sign's codes picks, and pads them to `first_steps`.
fn add_steps(edit steps: List<u32>, signs: Block, shape: Shape, codes: [Code], phase_count: Size) {
  proved require codes.size == phase_count * shape.width()
  claim steps.size >= old steps.size + first_steps and steps[..old steps.size] == old steps
  claim are_steps_for(steps[old steps.size..], signs, shape, codes, phase_count)

  start = steps.size
  nobody = signs.nobody()
  for place, code in codes {
    invariant every lane, other in signs.signs {
      hits(signs.tiles, steps[start..], lane) == differences_before(codes, other.codes, place)
    }

    if code == form.unrecorded { continue }
    row = signs.differing(place, code)
    if row != nobody { add_step(edit steps, proof_only(start), signs, row) }
  }

  // Past the sign's end, this looks at the first place of each part of the body.
  if phase_count < signs.max_phases {
    end = codes.size
    if shape.hand > 0 {
      add_step(edit steps, proof_only(start), signs, signs.differing(end, form.ended))
      add_step(edit steps, proof_only(start), signs, signs.differing(end + shape.hand, form.ended))
    }

    if shape.face > 0 {
      add_step(
        edit steps,
        proof_only(start),
        signs,
        signs.differing(end + 2 * shape.hand, form.ended),
      )
    }
  }

  while steps.size < start + first_steps {
    invariant every lane, other in signs.signs {
      hits(signs.tiles, steps[start..], lane)
        == differences_seen(shape, codes, other.codes, phase_count < signs.max_phases)
    }

    add_step(edit steps, proof_only(start), signs, nobody)
  }
}

inline fn add_step(edit steps: List<u32>, start: ProofOnly<Size>, signs: Block, row: Size) {
  proved require start <= steps.size
  claim steps == old steps + [row]
  claim every lane in 0..signs.signs.size {
    hits(signs.tiles, steps[start..], lane)
      == hits(signs.tiles, (old steps)[start..], lane) + Int(signs.has(row, lane))
  }

  steps.push(u32(row))
}

// Writes the lanes that are kept to the start of `found`, and returns how many there are. The
// second way round has no steps if it isn't to be tried.
simd fn sift(
  signs: Block,
  one_way: [u32],
  other_way: [u32],
  wanted: Wanted,
  edit bits: List<u64>,
  edit found: List<Lane>,
) -> Size {
  claim result <= found.size
    and are_passing_lanes(found[..result], signs, one_way, other_way, wanted)

  word_count = (8 * signs.tile_count).round_up(64)
  bits.grow_to(word_count, 0)
  bits[8 * signs.tile_count..word_count].fill(0)
  found.grow_to(lanes.tile_size * signs.tile_count + lanes.slack, 0)
  among = if wanted is :pairs { signs.complete() } else { signs.everybody() }
  for tile in 0..signs.tile_count {
    invariant every lane in 0..tile_size * tile {
      lanes.has(bits, lane) == passes(signs.tiles, among, one_way, other_way, wanted, lane)
    }

    near = sift_tile(signs.tiles[tile..], among, one_way, other_way, wanted)
    proof passes_in_a_later_tile(signs.tiles, tile, among, one_way, other_way, wanted)
    lanes.store(edit bits, tile, near)
  }

  count = lanes.list(bits[..word_count], edit found, 0)
  proof lanes.first_words_have_the_same(bits, word_count)
  proof listed_lanes_pass(
    found[..count],
    bits[..word_count],
    signs,
    among,
    one_way,
    other_way,
    wanted,
  )
  count
}

// `tiles` begins at the tile to be compared.
inline fn sift_tile(
  tiles: [Tile],
  among: Size,
  one_way: [u32],
  other_way: [u32],
  wanted: Wanted,
) -> Tile {
  claim every lane in 0..tile_size {
    lanes.has(result, lane) == passes(tiles, among, one_way, other_way, wanted, lane)
  }

  var (near, same) = compare(tiles, one_way, rows.tile_of(tiles, among))
  if not other_way.is_empty() {
    (also_near, also_same) = compare(tiles, other_way, rows.tile_of(tiles, among))
    near = lanes.either(near, also_near)
    same = lanes.either(same, also_same)
  }

  if wanted is :pairs { lanes.without(near, same) } else { near }
}

// Returns those of `among` that have at most one difference, and those that have none.
inline fn compare(tiles: [Tile], steps: [u32], among: Tile) -> (Tile, Tile) {
  require steps.size >= first_steps
  claim are_counted(result.0, result.1, tiles, steps, among)

  var near = among, same = among
  for step in 0..first_steps {
    invariant are_counted(near, same, tiles, steps[..step], among)

    proof rows.one_row_more(tiles, steps, step)
    take_step(rows.tile_of(tiles, steps[step]), edit near, edit same)
  }

  if steps.size > first_steps and not lanes.is_empty(near) {
    for step in first_steps..steps.size {
      invariant are_counted(near, same, tiles, steps[..step], among)

      proof rows.one_row_more(tiles, steps, step)
      take_step(rows.tile_of(tiles, steps[step]), edit near, edit same)
    }
  }

  (near, same)
}

inline fn take_step(differing: Tile, edit near: Tile, edit same: Tile) {
  near = lanes.without(near, lanes.without(differing, same))
  same = lanes.without(same, differing)
}

// Whether these are the signs that a search has to keep, in order, with perhaps some longer ones.
pub spec fn is_sifted(
  kept: [Member],
  all: Forms,
  entries: [u32],
  sign: Int,
  wanted: Wanted,
) -> Bool {
  opaque

  are_in_order(kept)
    and (every each in kept { is_rightly_kept(each, all, entries, sign) })
    and every other in 0..all.size() {
      if must_keep(all, sign, other, wanted) { includes(kept, other) }
    }
}

pub spec fn must_keep(all: Forms, sign: Int, other: Int, wanted: Wanted) -> Bool {
  match wanted {
    :near => all.differences(sign, other) <= 1
    :pairs => all.differences(sign, other) == 1 and all.is_recorded(other)
  }
}

pub spec fn is_rightly_kept(other: Member, all: Forms, entries: [u32], sign: Int) -> Bool {
  other.is_of(all, entries)
    and (all.phases(other.sign) > all.phases(sign) or all.differences(sign, other.sign) <= 1)
}
