// Signs that have a single difference. The sieve proposes them, and an exact count decides.
part of signpairs

// Two signs of different entries, both recorded in full, that differ in just one feature.
pub data Pair {
  first: Size,
  second: Size,
  difference: Difference,
  is_mirrored: Bool,  // As in a Comparison.
}

// Returns every pair once, in order, with its earlier sign first. This uses all the cores.
pub fn Dictionary.pairs(self) -> List<Pair> {
  claim every pair in result { @is_pair(pair.first, pair.second) }

  parallel.filled_by(@signs.size, sign => @pairs_from(sign)).flatten()
}

fn Dictionary.pairs_from(self, first: Size) -> List<Pair> {
  claim every pair in result { @is_pair(pair.first, pair.second) }

  if not @forms.is_complete(first) { return [] }
  @near(first, :pairs)
    .filter_map(second => if second > first { @pair(first, second) } else { none })
}

fn Dictionary.near(self, sign: Size, wanted: sieve.Wanted) -> List<Size> {
  var search = Search.new()
  search.run(@sieve, @forms, sign, wanted)
  search.kept.map(member => member.sign)
}

// The signs of other entries that could be confused with one sign. Each list is in order.
pub data Neighbors {
  // These have the sign as their `first`.
  pairs: List<Pair> = [],
  // Recorded in full, with no difference.
  homonyms: List<Size> = [],
  // At most one difference in what's recorded, but a gap leaves room for more.
  undecided: List<Size> = [],
}

pub fn Dictionary.neighbors(self, sign: Size) -> Neighbors {
  require sign < @signs.size

  claim every pair in result.pairs { pair.first == sign and @is_pair(sign, pair.second) }
  claim every other in result.homonyms { @are_apart_by(sign, other, 0) }

  var pairs = List<Pair>(), homonyms = List<Size>(), undecided = List<Size>()
  for other in @near(sign, :near) {
    match @relation(sign, other) {
      :pair(is_mirrored) => pairs.push(@describe_pair(sign, other, is_mirrored))
      :homonym => homonyms.push(other)
      :undecided => undecided.push(other)
      :variant | :distant => {}
    }
  }

  Neighbors { pairs, homonyms, undecided }
}

type Relation = variant | distant | undecided | pair(is_mirrored: Bool) | homonym

fn Dictionary.relation(self, first: Size, second: Size) -> Relation {
  require first < @signs.size, second < @signs.size

  claim (result is :pair(_)) == @is_pair(first, second)
  claim (result is :homonym) == @are_apart_by(first, second, 0)

  if @are_variants(first, second) { return :variant }
  (counted, is_mirrored) = form.align(@forms.form(first), @forms.form(second))
  if counted.differences > 1 { return :distant }
  if counted.gaps > 0 { return :undecided }
  if counted.differences == 1 { :pair(is_mirrored) } else { :homonym }
}

fn Dictionary.pair(self, first: Size, second: Size) -> Pair? {
  :pair(is_mirrored) = @relation(first, second) else return none
  @describe_pair(first, second, is_mirrored)
}

fn Dictionary.describe_pair(self, first: Size, second: Size, is_mirrored: Bool) -> Pair {
  claim result.first == first and result.second == second

  var differences = @differences(first, second, is_mirrored)
  difference = differences.pop() else panic("a pair has a difference")
  Pair { first, second, difference, is_mirrored }
}

spec fn Dictionary.is_pair(self, first: Size, second: Size) -> Bool {
  @are_apart_by(first, second, 1)
}

// Whether two signs are of different entries, and have this many differences and no gaps.
spec fn Dictionary.are_apart_by(self, first: Size, second: Size, differences: Size) -> Bool {
  first < @signs.size
    and second < @signs.size
    and @entries[first] != @entries[second]
    and form.distance(@forms.form(first), @forms.form(second))
      == form.Tally { differences, gaps: 0 }
}
