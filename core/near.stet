// Each sign's neighbors. The sieve proposes them, and an exact count decides.
//
// They're worked out once, on all the cores, and kept on shelves. Neighbors can grow with the
// square of the signs, so a shelf is only filled while it keeps within its share of time and
// memory. A sign that's left off is searched for again whenever it's wanted.
import parallel
import ./form { Code }
import ./forms { Forms }
import ./sieve { Member, Search, Sieve, Wanted }

// A sign's pair with another. They differ at `place`, where the other has `code`. If it's mirrored,
// that's the code of its mirror image.
pub data Link {
  other: u32,
  rank: u32,  // The other's position among all the signs that the sieve kept.
  place: u32,
  code: Code,
  is_mirrored: Bool,
}

// One sign's neighbors of other entries. Each list is in order.
pub data Near { links: [Link], homonyms: [u32], undecided: [u32], kept_count: Size }

// The neighbors of a run of signs, end to end.
type Shelf {
  links: List<Link> = [],
  homonyms: List<u32> = [],
  undecided: List<u32> = [],
  ends: List<Ends> = [],
}

// Where one sign's neighbors end in each of a shelf's lists.
data Ends { links: u32 = 0, homonyms: u32 = 0, undecided: u32 = 0, kept_count: u32 = 0 }

// Signs are shelved family by family, and `turns` has each one's position in that order. The sieve
// is only kept if some were left off.
pub type Neighborhoods { sieve: Sieve?, shelves: List<Shelf>, turns: List<u32> }

pub spec fn Neighborhoods.is_of(self, all: Forms, entries: [u32]) -> Bool {
  if @sieve is some(searched) { searched.is_of(all, entries) } else { true }
}

const shelf_size = 128

// How much a shelf may spend for each of its signs, in tiles compared and signs kept. That's enough
// for a dictionary of 50,000 signs to be shelved whole.
const usual_allowance = 400

// It may spend this many signs' allowance ahead, since some have far more neighbors than the rest.
const head_start = 16

pub fn Neighborhoods.new(
  all: Forms,
  entries: [u32],
  allowance: Size = usual_allowance,
) -> Neighborhoods {
  claim result.is_of(all, entries)

  searched = Sieve.new(all, entries)
  order = searched.signs_by_family()
  shelves = parallel.map(order.chunks(shelf_size).list(), signs => {
    var shelf = Shelf {}, search = Search.new()
    shelf.ends.reserve_exact(signs.size)
    for sign in signs {
      search.run(searched, all, entries, sign, :near)
      if search.work > allowance * (shelf.ends.size + head_start) { break }
      shelf.add(all, sieve.member(all, entries, sign), search.image, search.kept)
    }

    shelf.links.shrink_to_fit()
    shelf.homonyms.shrink_to_fit()
    shelf.undecided.shrink_to_fit()
    shelf
  })

  var turns = List.filled(order.size, u32(0))
  for turn, sign in order { turns[sign] = u32(turn) }
  has_all = shelves.sum(shelf => shelf.ends.size) == order.size
  Neighborhoods { sieve: if has_all { none } else { searched }, shelves, turns }
}

// Calls `use` with a sign's neighbors. If only its pairs are wanted, the rest may be missing, and
// the ranks mean nothing.
pub inline fn Neighborhoods.of<R: Owned>(
  self,
  all: Forms,
  entries: [u32],
  sign: Size,
  wanted: Wanted,
  use: fn(Near) -> R,
) -> R {
  proved require @is_of(all, entries)

  turn = Int(@turns[sign])
  shelf = @shelves[turn / shelf_size]
  if turn % shelf_size < shelf.ends.size { return use(shelf.near(turn % shelf_size)) }
  searched = @search(all, entries, sign, wanted)
  use(searched.near(0))
}

fn Neighborhoods.search(self, all: Forms, entries: [u32], sign: Size, wanted: Wanted) -> Shelf {
  proved require @is_of(all, entries)

  var shelf = Shelf {}, search = Search.new()
  ours = sieve.member(all, entries, sign)
  searched = @sieve else panic("the sieve is kept if a sign was left off its shelf")
  if ours.is_complete or wanted is :near { search.run(searched, all, entries, sign, wanted) }
  shelf.add(all, ours, search.image, search.kept)
  shelf
}

fn Shelf.near(self, at: Size) -> Near {
  start = if at == 0 { Ends {} } else { @ends[at - 1] }
  end = @ends[at]
  Near {
    links: @links[start.links..end.links],
    homonyms: @homonyms[start.homonyms..end.homonyms],
    undecided: @undecided[start.undecided..end.undecided],
    kept_count: end.kept_count,
  }
}

// Sorts out the signs that the sieve kept for one sign, whose mirror image is `image`.
simd fn Shelf.add(edit self, all: Forms, ours: Member, image: [Code], kept: [Member]) {
  codes = all.codes_in(ours.phases)
  for other in kept { all.prefetch(other.phases) }
  for rank, other in kept {
    if other.entry == ours.entry { continue }

    // The sieve is exact for a sign that's no longer than ours.
    has_gaps = not (ours.is_complete & other.is_complete)
    if has_gaps & (other.phases.count <= ours.phases.count) {
      @undecided.push(other.sign)
      continue
    }

    theirs = all.codes_in(other.phases)
    straight = differences(codes, theirs)
    mirrored = differences(image, theirs)
    count = min(straight.count, mirrored.count)
    if count > 1 { continue }

    if has_gaps {
      @undecided.push(other.sign)
    } else if count == 0 {
      @homonyms.push(other.sign)
    } else {
      is_mirrored = straight.count > 1
      place = if is_mirrored { mirrored.place } else { straight.place }
      code = form.code_at(theirs, place)
      @links.push(Link {
        other: other.sign,
        rank: u32(rank),
        place: u32(if is_mirrored { all.shape.mirrored_place(place) } else { place }),
        code: if is_mirrored { form.mirrored(code) } else { code },
        is_mirrored,
      })
    }
  }

  @ends.push(Ends {
    links: u32(@links.size),
    homonyms: u32(@homonyms.size),
    undecided: u32(@undecided.size),
    kept_count: u32(kept.size),
  })
}

// How many places two signs differ at, and which it is if there's only one.
data Differences { count: Size, place: Size }

inline fn differences(a: [Code], b: [Code]) -> Differences {
  var count: Size = 0, last: Size = 0, at: Size = 0
  common = min(a.size, b.size)
  while at < common and common >= 8 {
    // The last eight may overlap the eight before.
    start = min(at, common - 8)
    differing = differences_in_eight(a[start..start + 8], b[start..start + 8]) >> (at - start)
    count += differing.count_ones()
    last = if differing != 0 { at + differing.trailing_zeros() } else { last }
    at = start + 8
  }

  for place in at..max(a.size, b.size) {
    differs = form.is_difference(form.code_at(a, place), form.code_at(b, place))
    count += Int(differs)
    last = if differs { place } else { last }
  }

  Differences { count, place: last }
}

inline fn differences_in_eight(a: [Code], b: [Code]) -> u32 {
  require a.size == 8, b.size == 8

  var found: u32 = 0
  for k in 0..8 {
    found |= if form.is_difference(a[k], b[k]) { u32(1) << k } else { 0 }
  }

  found
}
