import random
import ./plain
import ./samples

fn counted(all: Forms, entries: [u32], sign: Size, is_kept: fn(form.Tally) -> Bool) -> List<u32> {
  samples.every_sign(all).filter(other => {
    entries[other] != entries[sign]
      and is_kept(plain.distance(all.shape, all.codes_of(sign), all.codes_of(other)))
  })
}

test "neighbors are those of a plain count, whether all, some or none are on a shelf" {
  var rng = random.new(1)
  all = samples.random_forms(edit rng, 300, 2)
  entries = List.filled_by(all.size(), _ => u32(rng.below(50)))
  allowance = each(0, 5, usual_allowance)
  near = Neighborhoods.new(all, entries, allowance)
  shelved = near.shelves.sum(shelf => shelf.ends.size)
  expect (shelved == 0) == (allowance == 0) and (shelved == 300) == (allowance == usual_allowance)

  for sign in 0..all.size() by 3 {
    pairs = counted(all, entries, sign, it => it.differences == 1 and it.gaps == 0)
    homonyms = counted(all, entries, sign, it => it.differences == 0 and it.gaps == 0)
    undecided = counted(all, entries, sign, it => it.differences <= 1 and it.gaps > 0)
    lookup = near.of(all, entries, sign, :near)
    found = lookup.near()
    expect found.links.map(link => link.other) == pairs
    expect found.homonyms == homonyms and found.undecided == undecided
    expect near.of(all, entries, sign, :pairs).near().links.map(link => link.other) == pairs
  }
}
