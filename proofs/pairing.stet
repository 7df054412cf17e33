// Why the links on the shelves make just the pairs, and a lesson's partners its minimal pairs.
part of signpairs

spec fn Dictionary.batch_start(self, batch: Int) -> Int { min(batch * batch_size, @signs.size) }

spec fn ends_of(links: [(u32, Link)]) -> [(Int, Int)] {
  links.map(each => (Int(each.0), Int(each.1.other)))
}

spec fn Dictionary.are_links(self, links: [(u32, Link)], expected: [(Int, Int)]) -> Bool {
  links.size == expected.size and every at, each in links {
    expected[at] == (Int(each.0), Int(each.1.other))
      and each.1.is_of(@forms, each.0)
      and @is_pair(each.0, each.1.other)
  }
}

spec fn Dictionary.are_pairs(self, pairs: [Pair], expected: [(Int, Int)]) -> Bool {
  pairs.size == expected.size and every at, pair in pairs {
    expected[at] == (pair.first, pair.second)
      and @names_a_difference(pair)
      and @is_mirrored_only_if_needed(pair)
      and @is_pair(pair.first, pair.second)
  }
}

proof fn pairs_join(dictionary: Dictionary, start: Int, middle: Int, end: Int) {
  require start <= middle <= end
  decreases end - middle
  claim dictionary.pairs_from(start, end)
    == dictionary.pairs_from(start, middle) + dictionary.pairs_from(middle, end)

  if middle < end { pairs_join(dictionary, start, middle, end - 1) }
}

proof fn those_are_plain(dictionary: Dictionary, sign: Int, end: Int) {
  require 0 <= sign < dictionary.signs.size, 0 <= end <= dictionary.signs.size

  spec all = dictionary.forms
  spec of = dictionary.entries.of
  claim near.those(all, of, sign, :pair, end)
    == range_list(0, end).filter(other => dictionary.is_pair(sign, other))
  claim near.those(all, of, sign, :homonym, end)
    == range_list(0, end).filter(other => dictionary.are_apart_by(sign, other, 0))
  claim near.those(all, of, sign, :undecided, end)
    == range_list(0, end).filter(other => dictionary.are_undecided(sign, other))

  near.none_before_the_first(all, of, sign)
  if end > 0 {
    those_are_plain(dictionary, sign, end - 1)
    near.one_sign_more(all, of, sign, end - 1)
  }
}

proof fn filtered_range_rises(from: Int, to: Int, test: fn(Int) -> Bool) {
  decreases max(to - from, 0)
  claim lanes.is_rising(range_list(from, to).filter(test))
  claim every item in range_list(from, to).filter(test) { from <= item < to and test(item) }

  if from < to { filtered_range_rises(from, to - 1, test) }
}

proof fn links_are_pairs(dictionary: Dictionary, sign: Int, links: [Link]) {
  require 0 <= sign < dictionary.signs.size
  require links.map(link => link.other)
    == near.those(dictionary.forms, dictionary.entries.of, sign, :pair, dictionary.signs.size)

  spec seconds =
    range_list(0, dictionary.signs.size).filter(other => dictionary.is_pair(sign, other))
  claim links.map(link => link.other) == seconds
  claim every link in links { dictionary.is_pair(sign, link.other) }
  claim every later in 0..links.size {
    every earlier in 0..later { links[earlier].other < links[later].other }
  }

  those_are_plain(dictionary, sign, dictionary.signs.size)
  filtered_range_rises(0, dictionary.signs.size, other => dictionary.is_pair(sign, other))
}

proof fn later_links_are_later_pairs(
  dictionary: Dictionary,
  first: Int,
  links: [Link],
  start: Int,
) {
  require 0 <= first < dictionary.signs.size, 0 <= start <= links.size
  require links.map(link => link.other)
    == range_list(0, dictionary.signs.size).filter(other => dictionary.is_pair(first, other))
  require every at, link in links { (at < start) == (link.other < first) }
  claim dictionary.later_pairs(first).size == links.size - start
  claim every at, link in links[start..] {
    dictionary.later_pairs(first)[at] == (first, Int(link.other))
  }

  spec before = range_list(0, first).filter(other => dictionary.is_pair(first, other))
  spec after =
    range_list(first + 1, dictionary.signs.size).filter(other => dictionary.is_pair(first, other))
  range_list_join(0, first + 1, dictionary.signs.size)
  prove range_list(0, first + 1).filter(other => dictionary.is_pair(first, other)) == before
  prove links.map(link => link.other) == before + after
  filtered_range_rises(0, first, other => dictionary.is_pair(first, other))
  filtered_range_rises(first + 1, dictionary.signs.size, other => dictionary.is_pair(first, other))
  prove every at, link in links { link.other == (before + after)[at] }
  prove start == before.size by {
    if start < before.size { prove links[start].other == before[start] }
    if start > before.size { prove links[before.size].other == after[0] }
  }

  unfold dictionary.later_pairs(first)
}

proof fn partners_are_minimal_pairs(lesson: Lesson, sign: Int, partners: [Partner]) {
  require partners.map(partner => partner.sign)
    == groups.plain_partners(lesson.focus, lesson.entries.of, none, sign, 0)
  claim every partner in partners { lesson.is_minimal_pair(sign, partner.sign) }
  claim every other in 0..lesson.sign_count() {
    if lesson.is_minimal_pair(sign, other) {
      any partner in partners { partner.sign == other }
    }
  }
}
