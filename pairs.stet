// Signs that have a single difference.
part of signpairs

// Two signs of different entries, both recorded in full, that differ in just one feature.
pub data Pair {
  first: Size,
  second: Size,
  difference: Difference,
  is_mirrored: Bool,  // As in a Comparison.
}

// Returns every pair once, in order, with its earlier sign first. This uses all the cores.
pub fn Dictionary.pairs(self) -> List<Pair> {
  tested claim every pair in result { @is_pair(pair.first, pair.second) }

  batches = parallel.filled_by(@signs.size.ceil_div(batch_size), batch => @later_links(batch))
  var bounds: List<Int> = [0]
  for at, links in batches { bounds.push(bounds[at] + links.size) }

  // Filling one list in place takes half the memory of joining a list from each core.
  nothing = Difference { phase: 0, part: :face, feature: "", first: :ended, second: :ended }
  blank = Pair { first: 0, second: 0, difference: nothing, is_mirrored: false }
  var pairs = List.filled(bounds[batches.size], blank)
  parallel.parts(edit pairs, bounds, (batch, edit part) => {
    for at, (first, link) in batches[batch] { part[at] = @pair(first, link) }
  })

  pairs
}

const batch_size = 256

// Each sign of a batch, with each of its links to a later sign.
fn Dictionary.later_links(self, batch: Size) -> List<(u32, Link)> {
  var later = List<(u32, Link)>()
  for first in batch * batch_size..min((batch + 1) * batch_size, @signs.size) {
    @neighborhoods.of(@forms, @entries.of, first, :pairs, found => {
      for link in found.links[found.links.partition_point(each => each.other < first)..] {
        later.push((u32(first), link))
      }
    })
  }

  later
}

// The signs of other entries that could be confused with one sign. Each list is in order.
pub data Neighbors {
  // These have the sign as their `first`.
  pairs: List<Pair> = [],
  // Recorded in full, with no difference.
  homonyms: List<Size> = [],
  // At most one difference in what's recorded, but a gap leaves room for more.
  undecided: List<Size> = [],
}

pub fn Dictionary.neighbors(self, sign: Size) -> Neighbors {
  require sign < @signs.size

  tested claim every pair in result.pairs { pair.first == sign and @is_pair(sign, pair.second) }
  tested claim every other in result.homonyms { @are_apart_by(sign, other, 0) }

  @neighborhoods.of(@forms, @entries.of, sign, :near, found => Neighbors {
    pairs: found.links.map(link => @pair(sign, link)),
    homonyms: found.homonyms.map(other => other),
    undecided: found.undecided.map(other => other),
  })
}

fn Dictionary.pair(self, first: Size, link: Link) -> Pair {
  claim result.first == first and result.second == link.other

  ours = form.code_at(@forms.codes_of(first), link.place)
  difference = coding.difference_at(@scheme, link.place, ours, link.code)
  Pair { first, second: link.other, difference, is_mirrored: link.is_mirrored }
}

spec fn Dictionary.is_pair(self, first: Size, second: Size) -> Bool {
  @are_apart_by(first, second, 1)
}

// Whether two signs are of different entries, and have this many differences and no gaps.
spec fn Dictionary.are_apart_by(self, first: Size, second: Size, differences: Size) -> Bool {
  first < @signs.size
    and second < @signs.size
    and @entries.of[first] != @entries.of[second]
    and form.distance(@forms.form(first), @forms.form(second))
      == form.Tally { differences, gaps: 0 }
}
