// The vector code that compares one sign with all the others, 512 at a time.
//
// Two signs have several differences if they have different numbers of phases, or begin with
// different numbers of hands, as long as enough of each is recorded. So the signs are divided into
// families by those numbers, and a search passes over a family that can't have a sign that's near.
//
// The sieve never drops a sign that's near. It may keep a longer one that isn't, as it looks at
// only one code for each part of the body past a sign's end. Exercises shuffle all that it keeps,
// so a change to that would change the exercise that each seed gives.
part proofs/families

import parallel
import ./block { Block }
import ./form { Code, differ_at, differences_in }
import ./forms { Forms, Shape, Span }
import ./lanes { Lane, Tile }

// A vague sign has too little recorded to rule any family out.
type Kind = vague | clear(phases: Size, hands: Size)

// What a caller needs to know about each sign that's kept.
pub data Member { sign: u32, entry: u32, phases: Span, is_complete: Bool }

pub spec fn Member.is_of(self, all: Forms, entries: [u32]) -> Bool {
  all.is_span_of(@phases, @sign)
    and entries.get(@sign) == @entry
    and @is_complete == all.is_recorded(@sign)
}

// The members are in order, and the blocks have a bit for each.
type Family { kind: Kind, members: List<Member>, blocks: List<Block> }

pub type Sieve { families: List<Family>, kinds: ProofOnly<List<Kind>> }

pub fn Sieve.new(all: Forms, entries: [u32]) -> Sieve {
  claim result.is_of(all, entries)

  kinds = parallel.filled_by(all.size(), sign => kind_of(all, sign))
  groups = group_by_kind(kinds).entry_list()
  families = parallel.map(groups, group => Family.new(all, entries, group.key, group.value))

  made = Sieve { families, kinds: proof_only(kinds) }
  proof groups_make_a_sieve(made, all, entries, groups)
  made
}

fn group_by_kind(kinds: [Kind]) -> Map<Kind, List<u32>> {
  claim every kind, signs in result { signs == of_kind(kinds, kind, kinds.size) }
  claim every kind, signs in result {
    every sign in signs { sign < kinds.size }
  }

  claim every kind in kinds { result.has(kind) }

  var groups = Map<Kind, List<u32>>()
  for sign, kind in kinds {
    invariant every each: Kind { (groups.get(each) else []) == of_kind(kinds, each, sign) }
    invariant every i in 0..sign { groups.has(kinds[i]) }

    groups.get_or_insert(kind, []).push(u32(sign))
  }

  groups
}

fn Family.new(all: Forms, entries: [u32], kind: Kind, signs: [u32]) -> Family {
  proved require every sign in signs { sign < all.size() }
  claim result.kind == kind and result.signs() == signs and result.is_of(all, entries)

  members = signs.map(sign => member(all, entries, sign))
  prove members.map(each => each.sign) == signs
  Family { kind, members, blocks: block.blocks_of(all, signs) }
}

pub fn Sieve.signs_by_family(self) -> List<u32> {
  claim every sign in 0..@kinds.size {
    if @has_member(sign) {
      any each in result { each == sign }
    }
  }

  var signs = List<u32>()
  for at, family in @families {
    invariant every i in 0..at {
      every each in @families[i].members { signs.has(each.sign) }
    }

    signs.extend(family.members.map(each => each.sign))
  }

  signs
}

pub fn member(all: Forms, entries: [u32], sign: Size) -> Member {
  claim result.sign == sign and result.is_of(all, entries)

  Member {
    sign: u32(sign),
    entry: entries[sign],
    phases: all.span(sign),
    is_complete: all.is_complete(sign),
  }
}

fn kind_of(all: Forms, sign: Size) -> Kind {
  claim has_kind(all, sign, result)

  shape = all.shape
  codes = all.codes_of(sign)
  for phase in 1..all.phase_count(sign) {
    invariant every earlier in 1..phase { is_plain_to_see(shape, codes, earlier) }

    if not has_two_leading_codes(shape, codes, phase) { return :vague }
  }

  var hands: Size = 0
  for side in 0..2 {
    invariant hands
      == Int(side > 0 and is_active(shape, codes, 0)) + Int(side > 1 and is_active(shape, codes, 1))
    invariant every i in 0..side { is_active(shape, codes, i) != is_at_rest(shape, codes, i) }

    hand = codes.chunk(side, shape.hand)
    if hand.size >= 2 and hand.all(code => code == form.resting) { continue }
    if hand.count(code => code > form.resting) < 2 or hand[0] == form.resting { return :vague }
    hands += 1
  }

  :clear(all.phase_count(sign), hands)
}

inline fn has_two_leading_codes(shape: Shape, codes: [Code], phase: Size) -> Bool {
  claim if result { is_plain_to_see(shape, codes, phase) }

  var recorded = 0
  each_leading_place(shape, phase, place => { recorded += Int(codes[place] != form.unrecorded) })
  recorded >= 2
}

// Visits the first place of each part of the body in a phase.
inline fn each_leading_place(shape: Shape, phase: Size, visit: fn(Size)) {
  start = phase * shape.width()
  if shape.hand > 0 {
    visit(start)
    visit(start + shape.hand)
  }

  if shape.face > 0 { visit(start + 2 * shape.hand) }
}

// Which signs to keep: all that may have at most one difference, or only the complete ones that
// may have exactly one.
pub type Wanted = near | pairs

// What a search found. It's reused, so that a run of searches allocates little.
pub type Search {
  pub readonly kept: List<Member> = [],  // In order.
  pub readonly image: List<Code> = [],   // The mirror image of the sign that was searched for.
  pub readonly work: Size = 0,           // The tiles compared and the signs kept, in all its runs.
  steps: List<u32> = [],
  bits: List<u64> = [],
  lanes: List<Lane> = [],
}

pub fn Search.new() -> Search { Search {} }

pub fn Search.run(edit self, sieve: Sieve, all: Forms, sign: Size, wanted: Wanted) {
  codes = all.codes_of(sign)
  phases = all.phase_count(sign)
  kind = kind_of(all, sign)
  all.shape.mirror(codes, edit @image)
  (as_kept, turned) = if block.is_kept_mirrored(all.shape, codes) {
    (@image[..], codes)
  } else {
    (codes, @image[..])
  }

  @kept.clear()
  var family_count = 0
  for family in sieve.families {
    if kind != family.kind and kind is not :vague and family.kind is not :vague { continue }

    // One-handed signs are all kept right-handed, so only that way round can be near.
    is_one_way = kind == family.kind and kind is :clear(_, 1)
    before = @kept.size
    for signs in family.blocks {
      @steps.clear()
      add_steps(edit @steps, signs, all.shape, as_kept, phases)
      second_way = @steps.size
      if not is_one_way { add_steps(edit @steps, signs, all.shape, turned, phases) }

      count =
        sift(signs, @steps[..second_way], @steps[second_way..], wanted, edit @bits, edit @lanes)
      members = family.members[signs.start..]
      for lane in @lanes[..count] { @kept.push(members[lane]) }
      @work += signs.tile_count + count
    }

    family_count += Int(@kept.size > before)
  }

  if family_count > 1 { @kept.sort_by_int(each => each.sign) }
}

// Few tiles have a sign left after this many codes.
const first_steps = 8

// Adds the row that each of a sign's codes picks, and pads them to `first_steps`.
fn add_steps(edit steps: List<u32>, signs: Block, shape: Shape, codes: [Code], phase_count: Size) {
  start = steps.size
  for place, code in codes {
    if code == form.unrecorded { continue }
    row = signs.differing(place, code)
    if row != signs.nobody() { steps.push(u32(row)) }
  }

  if phase_count < signs.max_phases {
    each_leading_place(shape, phase_count, place => {
      steps.push(u32(signs.differing(place, form.ended)))
    })
  }

  steps.grow_to(start + first_steps, u32(signs.nobody()))
}

// Writes the lanes that are kept to the start of `found`, and returns how many there are. The
// second way round has no steps if it isn't to be tried.
simd fn sift(
  signs: Block,
  one_way: [u32],
  other_way: [u32],
  wanted: Wanted,
  edit bits: List<u64>,
  edit found: List<Lane>,
) -> Size {
  word_count = (8 * signs.tile_count).round_up(64)
  bits.grow_to(word_count, 0)
  bits[8 * signs.tile_count..word_count].fill(0)
  found.grow_to(lanes.tile_size * signs.tile_count + lanes.slack, 0)
  among = if wanted is :pairs { signs.complete() } else { signs.everybody() }
  for tile in 0..signs.tile_count {
    tiles = signs.tiles[tile..]
    var (near, same) = compare(tiles, one_way, tiles[among])
    if not other_way.is_empty() {
      (also_near, also_same) = compare(tiles, other_way, tiles[among])
      for k in 0..8 {
        near[k] |= also_near[k]
        same[k] |= also_same[k]
      }
    }

    if wanted is :pairs {
      for k in 0..8 { near[k] &= ~same[k] }
    }

    edit words = bits[8 * tile..8 * tile + 8]
    for k in 0..8 { words[k] = near[k] }
  }

  lanes.list(bits[..word_count], edit found, 0)
}

// Returns those of `among` that have at most one difference, and those that have none. `tiles`
// begins at the tile to be compared.
inline fn compare(tiles: [Tile], steps: [u32], among: Tile) -> (Tile, Tile) {
  require steps.size >= first_steps

  var near = among, same = among
  for step in 0..first_steps { take_step(tiles[steps[step]], edit near, edit same) }
  if steps.size > first_steps and not lanes.is_empty(near) {
    for step in steps[first_steps..] { take_step(tiles[step], edit near, edit same) }
  }

  (near, same)
}

inline fn take_step(differing: Tile, edit near: Tile, edit same: Tile) {
  for k in 0..8 {
    near[k] &= same[k] | ~differing[k]
    same[k] &= ~differing[k]
  }
}
