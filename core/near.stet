// Each sign's neighbors. The sieve proposes them, and an exact count decides.
//
// They're worked out once, on all the cores, and kept on shelves. Neighbors can grow with the
// square of the signs, so a shelf is only filled while it keeps within its share of time and
// memory. A sign that's left off is searched for again whenever it's wanted.
part proofs/shelves

import parallel
import ./form { Code, differ_at, differences_in }
import ./forms { Forms, Shape }
import ./sieve { Member, Search, Sieve, Wanted }

// A sign's pair with another. They differ at `place`, where the other has `code`. If it's mirrored,
// that's the code of its mirror image.
pub data Link {
  other: u32,
  rank: u32,  // The other's position among all the signs that the sieve kept.
  place: u32,
  code: Code,
  is_mirrored: Bool,
  is_tied: Bool,  // Whether they have a single difference both ways round.
}

// Makes the link for a difference that was found at `place` in the other sign's codes, which are
// `theirs`. If it's mirrored, that was against our sign's image, so the difference is mirrored
// back. The link has no rank until it's shelved.
inline fn Link.new(
  shape: Shape,
  other: u32,
  theirs: [Code],
  place: Size,
  is_mirrored: Bool,
  is_tied: Bool,
) -> Link {
  code = form.code_at(theirs, place)
  Link {
    other,
    rank: 0,
    place: u32(if is_mirrored { shape.mirrored_place(place) } else { place }),
    code: if is_mirrored { form.mirrored(code) } else { code },
    is_mirrored,
    is_tied,
  }
}

// Returns a tied link's difference from the other's mirror image.
pub fn Link.mirrored(self, all: Forms, sign: Size) -> Link {
  claim result.other == @other and result.is_mirrored
  claim if all.differ_once(sign, @other, true) { result.is_a_difference(all, sign) }

  (codes, theirs) = (all.codes_of(sign), all.codes_of(@other))
  var image = List<Code>()
  all.shape.mirror(codes, edit image)
  place = differences(image, theirs).place
  proof forms.either_can_be_mirrored(all.shape, codes, theirs)
  proof forms.difference_in_a_mirror(all.shape, codes, theirs, place)
  Link.new(all.shape, @other, theirs, place, is_mirrored: true, is_tied: @is_tied)
}

// One sign's neighbors of other entries. Each list is in order.
pub data Near { links: [Link], homonyms: [u32], undecided: [u32], kept_count: Size }

// The neighbors of a run of signs, end to end.
type Shelf {
  links: List<Link> = [],
  homonyms: List<u32> = [],
  undecided: List<u32> = [],
  ends: List<Ends> = [],
}

// Where one sign's neighbors end in each of a shelf's lists.
data Ends { links: u32 = 0, homonyms: u32 = 0, undecided: u32 = 0, kept_count: u32 = 0 }

// Signs are shelved family by family, and `turns` has each one's position in that order. The sieve
// is only kept if some were left off.
pub type Neighborhoods { sieve: Sieve?, shelves: List<Shelf>, turns: List<u32> }

// How one sign stands to another. The variants of an entry are never each other's neighbors.
pub type Closeness = pair | homonym | undecided | far

pub spec fn closeness(all: Forms, entries: [u32], sign: Int, other: Int) -> Closeness {
  if entries.get(sign) == entries.get(other) or all.differences(sign, other) > 1 { return :far }
  if not all.is_recorded(sign) or not all.is_recorded(other) { return :undecided }
  if all.differences(sign, other) == 1 { :pair } else { :homonym }
}

// The signs before `end` that are this close to one sign, in order.
pub spec fn those(all: Forms, entries: [u32], sign: Int, how: Closeness, end: Int) -> [Int] {
  opaque

  range_list(0, end).filter(other => closeness(all, entries, sign, other) == how)
}

// Whether it names the place where a sign differs from the other, the way round that's closer.
pub spec fn Link.is_of(self, all: Forms, sign: Int) -> Bool {
  opaque

  @is_mirrored == (differences_in(all.at(sign), all.at(@other)) > 1)
    and @is_tied == (all.differ_once(sign, @other, false) and all.differ_once(sign, @other, true))
    and @is_a_difference(all, sign)
}

pub spec fn Link.is_a_difference(self, all: Forms, sign: Int) -> Bool {
  theirs = all.seen(@other, @is_mirrored)
  differ_at(all.at(sign), theirs, @place) and @code == (theirs.get(@place) else form.ended)
}

// Whether these are just a sign's neighbors, or at least its pairs if that's all that was wanted.
pub spec fn Near.is_of(self, all: Forms, entries: [u32], sign: Int, wanted: Wanted) -> Bool {
  are_neighbors(@links, @homonyms, @undecided, all, entries, sign, wanted, all.size())
}

pub spec fn are_neighbors(
  links: [Link],
  homonyms: [u32],
  undecided: [u32],
  all: Forms,
  entries: [u32],
  sign: Int,
  wanted: Wanted,
  end: Int,
) -> Bool {
  links.map(link => link.other) == those(all, entries, sign, :pair, end)
    and (every link in links { link.is_of(all, sign) })
    and links.all_distinct(link => link.rank)
    and (wanted is :pairs or homonyms == those(all, entries, sign, :homonym, end))
    and (wanted is :pairs or undecided == those(all, entries, sign, :undecided, end))
}

const shelf_size = 128

// How much a shelf may spend for each of its signs, in tiles compared and signs kept. That's enough
// for a dictionary of 50,000 signs to be shelved whole.
const usual_allowance = 400

// It may spend this many signs' allowance ahead, since some have far more neighbors than the rest.
const head_start = 16

pub fn Neighborhoods.new(
  all: Forms,
  entries: [u32],
  allowance: Size = usual_allowance,
) -> Neighborhoods {
  claim result.is_of(all, entries)

  searched = Sieve.new(all, entries)
  order = searched.signs_by_family()
  shelves = parallel.filled_by(order.size.ceil_div(shelf_size), at => {
    Shelf.new(
      searched,
      all,
      entries,
      order[at * shelf_size..min((at + 1) * shelf_size, order.size)],
      allowance,
    )
  })

  turns = turns_in(order, all.size())
  has_all = shelves.sum(shelf => shelf.ends.size) == order.size
  made = Neighborhoods { sieve: if has_all { none } else { searched }, shelves, turns }
  proof shelves_follow_the_order(made, all, entries, order)
  made
}

// Each sign's position in an order.
fn turns_in(order: [u32], sign_count: Size) -> List<u32> {
  claim result.size == sign_count
  claim every sign in order { sign < sign_count and order.get(result[sign]) == sign }

  var turns = List.filled(sign_count, u32(0))
  for turn, sign in order { turns[sign] = u32(turn) }

  turns
}

// Shelves these signs in turn, for as long as it keeps within its allowance.
fn Shelf.new(searched: Sieve, all: Forms, entries: [u32], signs: [u32], allowance: Size) -> Shelf {
  proved require searched.is_of(all, entries)
  claim result.ends.size <= signs.size
  claim every at in 0..result.ends.size { result.holds(at, all, entries, signs[at], :near) }

  var shelf = Shelf {}, search = Search.new()
  shelf.ends.reserve_exact(signs.size)
  for done, sign in signs {
    invariant shelf.ends.size == done and shelf.is_closed()
    invariant every at in 0..done { shelf.holds(at, all, entries, signs[at], :near) }

    search.run(searched, all, entries, sign, :near)
    if search.work > allowance * (shelf.ends.size + head_start) { break }
    shelf.add(all, entries, sign, :near, search.image, search.kept)
  }

  shelf.links.shrink_to_fit()
  shelf.homonyms.shrink_to_fit()
  shelf.undecided.shrink_to_fit()
  shelf
}

// A sign's neighbors are on a shelf, or else on one that was made just for that sign.
pub type Lookup = shelved(Near) | searched(Shelf)

// Looks up a sign's neighbors. If only its pairs are wanted, the rest may be missing, and the ranks
// mean nothing.
pub inline fn Neighborhoods.of(
  self,
  all: Forms,
  entries: [u32],
  sign: Size,
  wanted: Wanted,
) -> Lookup {
  from self

  proved require @is_of(all, entries)
  claim are_neighbors(
    result.links(),
    result.homonyms(),
    result.undecided(),
    all,
    entries,
    sign,
    wanted,
    all.size(),
  )

  turn = Int(@turns[sign])
  shelf = @shelves[turn / shelf_size]
  if turn % shelf_size < shelf.ends.size { return :shelved(shelf.near(turn % shelf_size)) }

  :searched(@search(all, entries, sign, wanted))
}

pub inline fn Lookup.near(self) -> Near {
  claim result.links == @links()
    and result.homonyms == @homonyms()
    and result.undecided == @undecided()

  match self {
    :shelved(found) => found
    :searched(shelf) => shelf.near(0)
  }
}

fn Neighborhoods.search(self, all: Forms, entries: [u32], sign: Size, wanted: Wanted) -> Shelf {
  proved require @is_of(all, entries)
  claim result.holds(0, all, entries, sign, wanted)

  searched = @sieve else panic("the sieve is kept if a sign was left off its shelf")
  if wanted is :pairs and not all.is_complete(sign) {
    blank = Shelf { ends: [Ends {}] }
    proof a_gap_leaves_no_pairs(blank, all, entries, sign)
    return blank
  }

  var shelf = Shelf {}, search = Search.new()
  search.run(searched, all, entries, sign, wanted)
  shelf.add(all, entries, sign, wanted, search.image, search.kept)
  shelf
}

fn Shelf.near(self, at: Size) -> Near {
  claim @has_near(at, result)

  start = if at == 0 { Ends {} } else { @ends[at - 1] }
  end = @ends[at]
  Near {
    links: @links[start.links..end.links],
    homonyms: @homonyms[start.homonyms..end.homonyms],
    undecided: @undecided[start.undecided..end.undecided],
    kept_count: end.kept_count,
  }
}

// Sorts out the signs that the sieve kept for one sign, whose mirror image is `image`.
simd fn Shelf.add(
  edit self,
  all: Forms,
  entries: [u32],
  sign: Size,
  wanted: Wanted,
  image: [Code],
  kept: [Member],
) {
  proved require @is_closed(),
    image == all.shape.image(all.at(sign)),
    sieve.is_sifted(kept, all, entries, sign, wanted)
  spec before = old self
  claim @is_closed() and @extends(before) and @ends.size == before.ends.size + 1
  claim @holds(before.ends.size, all, entries, sign, wanted)

  ours = sieve.member(all, entries, sign)
  codes = all.codes_in(ours.phases)
  for other in kept { all.prefetch(other.phases) }
  for rank, other in kept {
    // The shelf has every neighbor up to the last sign that was sorted out, and no others.
    invariant every link in @links[before.links.size..] { link.rank < rank }
    invariant @adds_neighbors(before, all, entries, sign, wanted, past(kept, rank))

    proof none_were_dropped(all, entries, sign, wanted, kept, rank)
    proof one_sign_more(all, entries, sign, other.sign)
    match relation(all, proof_only(entries), ours, codes, image, other) {
      :far => {}
      :undecided => @undecided.push(other.sign)
      :homonym => @homonyms.push(other.sign)
      :pair(link) => {
        @links.push(Link { ..link, rank: u32(rank) })
        proof rank_is_ignored(link, @links[@links.size - 1], all, sign)
      }
    }
  }

  proof none_were_dropped(all, entries, sign, wanted, kept, kept.size)
  @ends.push(Ends {
    links: u32(@links.size),
    homonyms: u32(@homonyms.size),
    undecided: u32(@undecided.size),
    kept_count: u32(kept.size),
  })
}

type Relation = pair(Link) | homonym | undecided | far

// Decides how close a sign that the sieve kept is to ours, which has these codes and this image.
inline fn relation(
  all: Forms,
  entries: ProofOnly<List<u32>>,
  ours: Member,
  codes: [Code],
  image: [Code],
  other: Member,
) -> Relation {
  proved require ours.is_of(all, entries),
    codes == all.at(ours.sign),
    image == all.shape.image(codes)
  proved require sieve.is_rightly_kept(other, all, entries, ours.sign)
  spec how = closeness(all, entries, ours.sign, other.sign)
  claim match result {
    :pair(link) => how is :pair and link.other == other.sign and link.is_of(all, ours.sign)
    :homonym => how is :homonym
    :undecided => how is :undecided
    :far => how is :far
  }

  if other.entry == ours.entry { return :far }

  // The sieve is exact for a sign that's no longer than ours.
  has_gaps = not (ours.is_complete & other.is_complete)
  if has_gaps & (other.phases.count <= ours.phases.count) { return :undecided }

  theirs = all.codes_in(other.phases)
  straight = differences(codes, theirs)
  mirrored = differences(image, theirs)
  proof forms.either_can_be_mirrored(all.shape, codes, theirs)
  count = min(straight.count, mirrored.count)
  if count > 1 { return :far }
  if has_gaps { return :undecided }
  if count == 0 { return :homonym }

  is_mirrored = straight.count > 1
  place = if is_mirrored { mirrored.place } else { straight.place }
  is_tied = straight.count == mirrored.count
  proof forms.difference_in_a_mirror(all.shape, codes, theirs, place)
  :pair(Link.new(all.shape, other.sign, theirs, place, is_mirrored, is_tied))
}

// How many places two signs differ at, and which it is if there's only one.
data Differences { count: Size, place: Size }

inline fn differences(a: [Code], b: [Code]) -> Differences {
  claim result.count == differences_in(a, b)
  claim result.count == 0 or differ_at(a, b, result.place)

  var count: Size = 0, last: Size = 0, at: Size = 0
  common = min(a.size, b.size)
  while at < common and common >= 8 {
    invariant at <= common and count == range_list(0, at).count(i => differ_at(a, b, i))

    // The last eight may overlap the eight before.
    start = min(at, common - 8)
    found = differences_in_eight(a[start..start + 8], b[start..start + 8])
    differing = found >> (at - start)
    proof bits_are_differences(a, b, start, at, found)
    count += differing.count_ones()
    last = if differing != 0 { at + differing.trailing_zeros() } else { last }
    at = start + 8
  }

  for place in at..max(a.size, b.size) {
    differs = form.is_difference(form.code_at(a, place), form.code_at(b, place))
    count += Int(differs)
    last = if differs { place } else { last }
  }

  Differences { count, place: last }
}

inline fn differences_in_eight(a: [Code], b: [Code]) -> u32 {
  require a.size == 8, b.size == 8
  claim result < 256 and every k in 0..8 { has_bit32(result, k) == differ_at(a, b, k) }

  var found: u32 = 0
  for k in 0..8 {
    found |= if form.is_difference(a[k], b[k]) { u32(1) << k } else { 0 }
  }

  found
}
