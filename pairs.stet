// Signs that have a single difference.
part of signpairs

// Two signs of different entries, both recorded in full, that differ in just one feature.
pub data Pair {
  first: Size,
  second: Size,
  difference: Difference,
  is_mirrored: Bool,  // As in a Comparison, though `exercise_on` may break a tie the other way.
}

// Returns every pair once, in order, with its earlier sign first. This uses all the cores.
pub fn Dictionary.pairs(self) -> List<Pair> {
  claim every pair in result {
    @is_pair(pair.first, pair.second)
      and @names_a_difference(pair)
      and @is_mirrored_only_if_needed(pair)
  }

  claim positions(result) == @pairs_from(0, @signs.size)

  batches = parallel.filled_by(@signs.size.ceil_div(batch_size), batch => @later_links(batch))
  var bounds: List<Int> = [0]
  for at, links in batches {
    invariant bounds.size == at + 1
      and every i in 0..at + 1 { bounds[i] == @pairs_from(0, @batch_start(i)).size }

    proof pairs_join(self, 0, @batch_start(at), @batch_start(at + 1))
    bounds.push(bounds[at] + links.size)
  }

  // Filling one list in place takes half the memory of joining a list from each core.
  nothing = Difference { phase: 0, part: :face, feature: "", first: :ended, second: :ended }
  blank = Pair { first: 0, second: 0, difference: nothing, is_mirrored: false }
  var pairs = List.filled(bounds[batches.size], blank)
  parallel.parts(edit pairs, bounds, (batch, edit part) => {
    invariant bounds[batch] <= pairs.size
      and @are_pairs(pairs[..bounds[batch]], @pairs_from(0, @batch_start(batch)))

    proof pairs_join(self, 0, @batch_start(batch), @batch_start(batch + 1))
    @write_pairs(edit part, batches[batch])
  })

  pairs
}

inline fn Dictionary.write_pairs(self, edit out: [Pair], links: [(u32, Link)]) {
  proved require out.size == links.size, @are_links(links, ends_of(links))
  claim @are_pairs(out, ends_of(links))

  for at, (first, link) in links { out[at] = @pair(first, link) }
}

const batch_size = 256

// Each sign of a batch, with each of its links to a later sign.
fn Dictionary.later_links(self, batch: Size) -> List<(u32, Link)> {
  require batch * batch_size <= @signs.size
  claim @are_links(result, @pairs_from(@batch_start(batch), @batch_start(batch + 1)))

  var later = List<(u32, Link)>()
  for first in batch * batch_size..min((batch + 1) * batch_size, @signs.size) {
    lookup = @neighborhoods.of(@forms, @entries.of, first, :pairs)
    @add_later(edit later, first, lookup.near(), proof_only(@pairs_from(batch * batch_size, first)))
  }

  later
}

inline fn Dictionary.add_later(
  self,
  edit later: List<(u32, Link)>,
  first: Size,
  found: Near,
  earlier: ProofOnly<List<(Int, Int)>>,
) {
  proved require first < @signs.size,
    found.is_of(@forms, @entries.of, first, :pairs),
    @are_links(later, earlier)
  claim @are_links(later, earlier + @later_pairs(first))

  proof links_are_pairs(self, first, found.links)
  start = found.links.partition_point(each => each.other < first)
  proof later_links_are_later_pairs(self, first, found.links, start)
  for at, link in found.links[start..] {
    invariant @are_links(later, earlier + @later_pairs(first)[..at])

    later.push((u32(first), link))
  }
}

// The signs of other entries that could be confused with one sign. Each list is in order.
pub data Neighbors {
  // These have the sign as their `first`.
  pairs: List<Pair> = [],
  // Recorded in full, with no difference.
  homonyms: List<Size> = [],
  // At most one difference in what's recorded, but a gap leaves room for more.
  undecided: List<Size> = [],
}

pub fn Dictionary.neighbors(self, sign: Size) -> Neighbors {
  require sign < @signs.size

  spec others = range_list(0, @signs.size)

  claim every pair in result.pairs {
    pair.first == sign
      and @is_pair(sign, pair.second)
      and @names_a_difference(pair)
      and @is_mirrored_only_if_needed(pair)
  }

  claim every other in result.homonyms { @are_apart_by(sign, other, 0) }

  // And none is left out.
  claim result.pairs.map(pair => pair.second) == others.filter(other => @is_pair(sign, other))
  claim result.homonyms == others.filter(other => @are_apart_by(sign, other, 0))
  claim result.undecided == others.filter(other => @are_undecided(sign, other))

  proof those_are_plain(self, sign, @signs.size)
  lookup = @neighborhoods.of(@forms, @entries.of, sign, :near)
  found = lookup.near()
  Neighbors {
    pairs: @pairs_of(sign, found.links),
    homonyms: found.homonyms.map(other => other),
    undecided: found.undecided.map(other => other),
  }
}

inline fn Dictionary.pairs_of(self, sign: Size, links: [Link]) -> List<Pair> {
  proved require every link in links { link.is_of(@forms, sign) }
  claim result.map(pair => pair.second) == links.map(link => link.other)
  claim every pair in result {
    pair.first == sign and @names_a_difference(pair) and @is_mirrored_only_if_needed(pair)
  }

  links.map(link => @pair(sign, link))
}

fn Dictionary.pair(self, first: Size, link: Link) -> Pair {
  claim result.first == first and result.second == link.other
  claim result.is_mirrored == link.is_mirrored
  claim if link.is_a_difference(@forms, first) { @names_a_difference(result) }
  claim if link.is_of(@forms, first) {
    @names_a_difference(result) and @is_mirrored_only_if_needed(result)
  }

  ours = form.code_at(@forms.codes_of(first), link.place)
  difference = coding.difference_at(@scheme, link.place, ours, link.code)
  Pair { first, second: link.other, difference, is_mirrored: link.is_mirrored }
}

spec fn Dictionary.is_pair(self, first: Int, second: Int) -> Bool {
  @are_apart_by(first, second, 1)
}

// Whether two signs are of different entries, and have this many differences and no gaps.
spec fn Dictionary.are_apart_by(self, first: Int, second: Int, differences: Int) -> Bool {
  @are_of_two_entries(first, second)
    and @forms.differences(first, second) == differences
    and @forms.is_recorded(first)
    and @forms.is_recorded(second)
}

spec fn Dictionary.are_undecided(self, first: Int, second: Int) -> Bool {
  @are_of_two_entries(first, second)
    and @forms.differences(first, second) <= 1
    and not (@forms.is_recorded(first) and @forms.is_recorded(second))
}

spec fn Dictionary.are_of_two_entries(self, first: Int, second: Int) -> Bool {
  0 <= first < @signs.size and 0 <= second < @signs.size and not @is_one_entry(first, second)
}

// Whether its two signs have its difference, the way round that it says.
spec fn Dictionary.names_a_difference(self, pair: Pair) -> Bool {
  opaque

  @scheme.describes(
    pair.difference,
    @forms.at(pair.first),
    @forms.seen(pair.second, pair.is_mirrored),
  )
}

// The same, if they're a pair and have no other difference that way round. A tie meets this both
// ways round.
spec fn Dictionary.names_the_only_difference(self, pair: Pair) -> Bool {
  @is_pair(pair.first, pair.second)
    and @forms.differ_once(pair.first, pair.second, pair.is_mirrored)
    and @names_a_difference(pair)
}

// Whether it's mirrored just when its signs have several differences as they're written.
spec fn Dictionary.is_mirrored_only_if_needed(self, pair: Pair) -> Bool {
  opaque

  pair.is_mirrored == (form.differences_in(@forms.at(pair.first), @forms.at(pair.second)) > 1)
}

spec fn positions(pairs: [Pair]) -> [(Int, Int)] { pairs.map(pair => (pair.first, pair.second)) }

// The pairs of each of these signs with a later one, in order.
spec fn Dictionary.pairs_from(self, start: Int, end: Int) -> [(Int, Int)] {
  decreases max(end - start, 0)

  if end <= start { [] } else { @pairs_from(start, end - 1) + @later_pairs(end - 1) }
}

spec fn Dictionary.later_pairs(self, first: Int) -> [(Int, Int)] {
  opaque

  range_list(first + 1, @signs.size)
    .filter(second => @is_pair(first, second))
    .map(second => (first, second))
}
