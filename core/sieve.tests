import random
import ./plain
import ./samples { forms_of, small }

const rest = form.resting

// Returns what the sieve keeps for each of the last few signs.
fn kept(all: Forms, count: Size, wanted: Wanted = :near) -> List<List<Size>> {
  entries: List<u32> = List.filled(all.size(), 0)
  sieve = Sieve.new(all, entries)
  var search = Search {}, found = List<List<Size>>()
  for sign in max(all.size() - count, 0)..all.size() {
    search.run(sieve, all, entries, sign, wanted)
    found.push(search.kept.map(each => each.sign))
  }

  found
}

// The same, for the signs that a plain count accepts.
fn counted(all: Forms, count: Size, is_kept: fn(form.Tally) -> Bool) -> List<List<Size>> {
  signs = List.filled_by(all.size(), sign => copy all.codes_of(sign))
  signs.last_items(count).map(sign => {
    var near = List<Size>()
    for at, other in signs {
      if is_kept(plain.distance(all.shape, sign, other)) { near.push(at) }
    }

    near
  })
}

test "among signs of one length, it keeps exactly the near ones, at each edge of a word and a tile" {
  var rng = random.new(1)
  all = samples.random_forms(edit rng, each(0, 1, 63, 64, 65, 511, 512, 513, 1100), 1)
  expect kept(all, 11) == counted(all, 11, tally => tally.differences <= 1)
}

test "it drops no near sign, whatever their lengths" (seed: u32) {
  var rng = random.new(seed)
  all = samples.random_forms(edit rng, 90, 3)
  expected = counted(all, 10, tally => tally.differences <= 1)
  for at, found in kept(all, 10) { expect Set.of(found).has_all(Set.of(expected[at])) }
}

test "it drops a sign that's a phase longer or shorter" {
  all = forms_of(Shape { hand: 1, face: 0 }, [[8, rest], [8, rest, 8, rest]])
  expect kept(all, 2) == [[0], [1]]
}

test "a code that no other sign has differs from all but the unrecorded" {
  all = forms_of(Shape { hand: 2, face: 0 }, [[8, 8, 8, 8], [8, 0, 8, 8], [4000, 4000, 8, 8]])
  expect kept(all, 1) == [[1, 2]]
}

test "a sign that may have one hand or two is near both kinds" {
  all = forms_of(small, [
    [8, 8, rest, rest, 8],
    [8, 8, 8, 8, 8],
    [0, 8, 8, 8, 8],
    [rest, rest, 8, 8, 8],
  ])
  expect kept(all, 4) == [[0, 2, 3], [1, 2], [0, 1, 2, 3], [0, 2, 3]]
}

test "each pair of complete signs comes once and in order, within a tile or across two" {
  var rng = random.new(2)
  all = samples.random_forms(edit rng, 1100, 1)
  expected = counted(all, 1100, tally => tally.differences == 1 and tally.gaps == 0)
  for sign, found in kept(all, 1100, :pairs) {
    if all.is_complete(sign) { expect found == expected[sign] }
  }
}

test "a crowd of homonyms gives no pairs to count" {
  both_ways: List<List<Code>> = [[8, 10, rest, rest, 8], [rest, rest, 8, 11, 8]]
  expect kept(forms_of(small, both_ways.repeat(600)), 1, :pairs) == [[]]
}
