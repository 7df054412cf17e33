// Why the shelves hold just each sign's neighbors.
part of near

pub spec fn Neighborhoods.is_of(self, all: Forms, entries: [u32]) -> Bool {
  opaque

  (if @sieve is some(searched) { searched.is_of(all, entries) } else { true })
    and every sign, turn in @turns {
      if @shelves.get(turn / shelf_size) is some(shelf) and turn % shelf_size < shelf.ends.size {
        shelf.holds(turn % shelf_size, all, entries, sign, :near)
      }
    }
}

pub spec fn Lookup.links(self) -> [Link] {
  match self {
    :shelved(found) => found.links
    :searched(shelf) => if shelf.is_inside(0) { shelf.links[..shelf.ends[0].links] } else { [] }
  }
}

pub spec fn Lookup.homonyms(self) -> [u32] {
  match self {
    :shelved(found) => found.homonyms
    :searched(shelf) => if shelf.is_inside(0) {
      shelf.homonyms[..shelf.ends[0].homonyms]
    } else {
      []
    }
  }
}

pub spec fn Lookup.undecided(self) -> [u32] {
  match self {
    :shelved(found) => found.undecided
    :searched(shelf) => if shelf.is_inside(0) {
      shelf.undecided[..shelf.ends[0].undecided]
    } else {
      []
    }
  }
}

spec fn Shelf.starts(self, at: Int) -> Ends { @ends.get(at - 1) else Ends {} }

spec fn Shelf.is_inside(self, at: Int) -> Bool {
  0 <= at < @ends.size
    and @starts(at).links <= @ends[at].links <= @links.size
    and @starts(at).homonyms <= @ends[at].homonyms <= @homonyms.size
    and @starts(at).undecided <= @ends[at].undecided <= @undecided.size
}

spec fn Shelf.has_near(self, at: Int, found: Near) -> Bool {
  @is_inside(at)
    and found.links == @links[@starts(at).links..@ends[at].links]
    and found.homonyms == @homonyms[@starts(at).homonyms..@ends[at].homonyms]
    and found.undecided == @undecided[@starts(at).undecided..@ends[at].undecided]
}

spec fn Shelf.holds(self, at: Int, all: Forms, entries: [u32], sign: Int, wanted: Wanted) -> Bool {
  opaque

  @is_inside(at)
    and are_neighbors(
      @links[@starts(at).links..@ends[at].links],
      @homonyms[@starts(at).homonyms..@ends[at].homonyms],
      @undecided[@starts(at).undecided..@ends[at].undecided],
      all,
      entries,
      sign,
      wanted,
      all.size(),
    )
}

// Whether nothing comes after its last sign's neighbors.
spec fn Shelf.is_closed(self) -> Bool {
  end = @starts(@ends.size)
  end.links == @links.size and end.homonyms == @homonyms.size and end.undecided == @undecided.size
}

spec fn Shelf.extends(self, before: Shelf) -> Bool {
  before.links.is_prefix_of(@links)
    and before.homonyms.is_prefix_of(@homonyms)
    and before.undecided.is_prefix_of(@undecided)
    and before.ends.is_prefix_of(@ends)
}

spec fn Shelf.adds_neighbors(
  self,
  before: Shelf,
  all: Forms,
  entries: [u32],
  sign: Int,
  wanted: Wanted,
  end: Int,
) -> Bool {
  @extends(before)
    and are_neighbors(
      @links[before.links.size..],
      @homonyms[before.homonyms.size..],
      @undecided[before.undecided.size..],
      all,
      entries,
      sign,
      wanted,
      end,
    )
}

proof fn shelves_follow_the_order(made: Neighborhoods, all: Forms, entries: [u32], order: [u32]) {
  require if made.sieve is some(searched) { searched.is_of(all, entries) }
  require every sign, turn in made.turns { order.get(turn) is some(each) and each == sign }
  require every at, shelf in made.shelves {
    every i in 0..shelf.ends.size {
      order.get(at * shelf_size + i) is some(sign) and shelf.holds(i, all, entries, sign, :near)
    }
  }

  claim made.is_of(all, entries)
}

// The signs that are this close, one at a time.

pub proof fn none_before_the_first(all: Forms, entries: [u32], sign: Int) {
  claim every how: Closeness { those(all, entries, sign, how, 0) == [] }
}

pub proof fn one_sign_more(all: Forms, entries: [u32], sign: Int, other: Int) {
  require other >= 0
  claim every how: Closeness {
    those(all, entries, sign, how, other + 1)
      == those(all, entries, sign, how, other)
        + if closeness(all, entries, sign, other) == how { [other] } else { [] }
  }
}

proof fn none_between(all: Forms, entries: [u32], sign: Int, how: Closeness, from: Int, to: Int) {
  require 0 <= from <= to, every other in from..to { closeness(all, entries, sign, other) != how }
  claim those(all, entries, sign, how, to) == those(all, entries, sign, how, from)

  if from < to { none_between(all, entries, sign, how, from, to - 1) }
}

// Where the signs end that come before this one of those kept.
spec fn past(kept: [Member], rank: Int) -> Int {
  if kept.get(rank - 1) is some(last) { last.sign + 1 } else { 0 }
}

proof fn none_were_dropped(
  all: Forms,
  entries: [u32],
  sign: Int,
  wanted: Wanted,
  kept: [Member],
  rank: Int,
) {
  require sieve.is_sifted(kept, all, entries, sign, wanted), 0 <= rank <= kept.size

  spec from = past(kept, rank)
  spec to = if rank < kept.size { Int(kept[rank].sign) } else { all.size() }
  claim those(all, entries, sign, :pair, to) == those(all, entries, sign, :pair, from)
  claim wanted is :pairs
    or those(all, entries, sign, :homonym, to) == those(all, entries, sign, :homonym, from)
  claim wanted is :pairs
    or those(all, entries, sign, :undecided, to) == those(all, entries, sign, :undecided, from)

  unfold sieve.is_sifted(kept, all, entries, sign, wanted)

  none_between(all, entries, sign, :pair, from, to)
  if wanted is :near {
    none_between(all, entries, sign, :homonym, from, to)
    none_between(all, entries, sign, :undecided, from, to)
  }
}

proof fn a_gap_leaves_no_pairs(blank: Shelf, all: Forms, entries: [u32], sign: Int) {
  require not all.is_recorded(sign), blank.ends == [Ends {}]
  claim blank.holds(0, all, entries, sign, :pairs)
}

proof fn rank_is_ignored(link: Link, ranked: Link, all: Forms, sign: Int) {
  require link.is_of(all, sign), ranked == Link { ..link, rank: ranked.rank }
  claim ranked.is_of(all, sign)
}

// Eight places at a time.

proof fn bits_are_differences(a: [Code], b: [Code], start: Int, at: Int, found: u32) {
  require 0 <= start <= at < start + 8, start + 8 <= a.size, start + 8 <= b.size, found < 256
  require every k in 0..8 {
    has_bit32(found, k) == differ_at(a[start..start + 8], b[start..start + 8], k)
  }

  spec differing = found >> (at - start)
  claim range_list(0, start + 8).count(i => differ_at(a, b, i))
    == range_list(0, at).count(i => differ_at(a, b, i)) + differing.count_ones()
  claim if differing != 0 {
    differ_at(a, b, at + differing.trailing_zeros())
  } else {
    differing.count_ones() == 0
  }

  lowest_bit_is_set(found, at - start)
  high_bits_are_differences(a, b, start, at, found)
}

proof fn high_bits_are_differences(a: [Code], b: [Code], start: Int, at: Int, found: u32) {
  require 0 <= start <= at <= start + 8,
    found < 256,
    every k in 0..8 { has_bit32(found, k) == differ_at(a, b, start + k) }
  decreases start + 8 - at
  claim range_list(at, start + 8).count(i => differ_at(a, b, i))
    == (found >> (at - start)).count_ones()

  one_shift_more(found, at - start)
  if at < start + 8 { high_bits_are_differences(a, b, start, at + 1, found) }
}

proof fn one_shift_more(found: u32, shift: Int) {
  require found < 256, 0 <= shift <= 8
  claim (found >> shift).count_ones()
    == if shift == 8 {
      0
    } else {
      Int(has_bit32(found, shift)) + (found >> (shift + 1)).count_ones()
    } by bits
}

proof fn lowest_bit_is_set(found: u32, shift: Int) {
  require found < 256, 0 <= shift < 8

  spec lowest = shift + (found >> shift).trailing_zeros()
  claim if found >> shift != 0 {
    lowest < 8 and has_bit32(found, lowest)
  } else {
    (found >> shift).count_ones() == 0
  } by bits
}
