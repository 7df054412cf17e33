// Signs that have a single difference.
part of signpairs

// Two signs of different entries, both recorded in full, that differ in just one feature.
pub data Pair {
  first: Size,
  second: Size,
  difference: Difference,
  is_mirrored: Bool,  // As in a Comparison.
}

// Returns every pair once, in order, with its earlier sign first. This uses all the cores.
pub fn Dictionary.pairs(self) -> List<Pair> {
  tested claim every pair in result { @is_pair(pair.first, pair.second) }

  batch_size = 256
  links = parallel.filled_by(@signs.size.ceil_div(batch_size), batch => {
    var later = List<(u32, Link)>()
    for first in batch * batch_size..min((batch + 1) * batch_size, @signs.size) {
      @neighborhoods.of(@forms, @entries.of, first, :pairs, found => {
        for link in found.links[found.links.partition_point(each => each.other < first)..] {
          later.push((u32(first), link))
        }
      })
    }

    later
  })

  parallel.map(links.flatten(), ((first, link)) => @pair(first, link))
}

// The signs of other entries that could be confused with one sign. Each list is in order.
pub data Neighbors {
  // These have the sign as their `first`.
  pairs: List<Pair> = [],
  // Recorded in full, with no difference.
  homonyms: List<Size> = [],
  // At most one difference in what's recorded, but a gap leaves room for more.
  undecided: List<Size> = [],
}

pub fn Dictionary.neighbors(self, sign: Size) -> Neighbors {
  require sign < @signs.size

  tested claim every pair in result.pairs { pair.first == sign and @is_pair(sign, pair.second) }
  tested claim every other in result.homonyms { @are_apart_by(sign, other, 0) }

  @neighborhoods.of(@forms, @entries.of, sign, :near, found => Neighbors {
    pairs: found.links.map(link => @pair(sign, link)),
    homonyms: found.homonyms.map(other => other),
    undecided: found.undecided.map(other => other),
  })
}

fn Dictionary.pair(self, first: Size, link: Link) -> Pair {
  claim result.first == first and result.second == link.other

  ours = form.code_at(@forms.codes_of(first), link.place)
  difference = coding.difference_at(@scheme, link.place, ours, link.code)
  Pair { first, second: link.other, difference, is_mirrored: link.is_mirrored }
}

spec fn Dictionary.is_pair(self, first: Size, second: Size) -> Bool {
  @are_apart_by(first, second, 1)
}

// Whether two signs are of different entries, and have this many differences and no gaps.
spec fn Dictionary.are_apart_by(self, first: Size, second: Size, differences: Size) -> Bool {
  first < @signs.size
    and second < @signs.size
    and @entries.of[first] != @entries.of[second]
    and form.distance(@forms.form(first), @forms.form(second))
      == form.Tally { differences, gaps: 0 }
}
