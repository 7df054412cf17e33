// Why the blocks' groups, followed by the stragglers, are just the matches, in order.
part of signpairs

// Whether the blocks have every sign, in order.
spec fn has_every_sign(blocks: [Block], all: Forms) -> Bool {
  opaque

  block.signs_before(blocks, blocks.size) == all.size() and every at, each in blocks {
    each.start == block.signs_before(blocks, at)
      and every lane, sign in each.signs { sign == block.kept(all, each.start + lane) }
  }
}

// The signs of one group.

spec fn positions_in(fits: Fits, group: Int) -> [Int] {
  fits.group(group).map(lane => Int(fits.start) + lane)
}

spec fn grouped(found: [Fits], group: Int, end: Int) -> [Int] {
  decreases max(end, 0)

  fits = found.get(end - 1) else return []
  grouped(found, group, end - 1) + positions_in(fits, group)
}

spec fn fit_of(all: Forms, clues: Clues, allow_mistake: Bool, sign: Int) -> fitting.Fit {
  fitting.plain_fit(all, sign, clues.said, clues.phase_count, allow_mistake)
}

spec fn group_of(all: Forms, clues: Clues, allow_mistake: Bool, sign: Int) -> Int {
  fitting.group_of(fit_of(all, clues, allow_mistake, sign), allow_mistake)
}

spec fn is_group(signs: [Int], group: Int, all: Forms, clues: Clues, allow_mistake: Bool) -> Bool {
  opaque

  is_part_of_group(signs, 0, all.size(), group, all, clues, allow_mistake)
}

spec fn is_part_of_group(
  signs: [Int],
  from: Int,
  to: Int,
  group: Int,
  all: Forms,
  clues: Clues,
  allow_mistake: Bool,
) -> Bool {
  lanes.is_rising(signs)
    and (every sign in signs {
      from <= sign < to and group_of(all, clues, allow_mistake, sign) == group
    })
    and every sign in from..to {
      if group_of(all, clues, allow_mistake, sign) == group { signs.has(sign) }
    }
}

proof fn kept_signs_fit_as_well(all: Forms, clues: Clues, allow_mistake: Bool, sign: Int) {
  require all.shape == clues.shape

  spec fit = fit_of(all, clues, allow_mistake, sign)
  claim clues.fit_of_kept(block.kept(all, sign), allow_mistake) == fit
  claim fit.mistakes + fit.gaps <= fitting.count_said(clues.said)

  spec last = max(all.phases(sign) - clues.phase_count, 0)
  fitting.a_mirror_image_fits_as_well(all.shape, all.at(sign), clues.said, last, allow_mistake)
  fitting.a_fit_is_of_what_was_said(all.shape, all.at(sign), clues.said, last, allow_mistake)
}

proof fn a_block_has_its_part(
  signs: Block,
  fits: Fits,
  group: Int,
  all: Forms,
  clues: Clues,
  allow_mistake: Bool,
) {
  require all.shape == clues.shape,
    0 <= group < fitting.group_count,
    fits.is_of(signs, clues, allow_mistake)
  require every lane, sign in signs.signs { sign == block.kept(all, signs.start + lane) }
  claim is_part_of_group(
    positions_in(fits, group),
    signs.start,
    signs.start + signs.signs.size,
    group,
    all,
    clues,
    allow_mistake,
  )

  prove every lane, sign in signs.signs {
    clues.fit_of_kept(sign, allow_mistake) == fit_of(all, clues, allow_mistake, signs.start + lane)
  } by {
    kept_signs_fit_as_well(all, clues, allow_mistake, signs.start + lane)
  }
}

proof fn first_blocks_make_a_part(
  blocks: [Block],
  found: [Fits],
  end: Int,
  group: Int,
  all: Forms,
  clues: Clues,
  allow_mistake: Bool,
) {
  require all.shape == clues.shape,
    0 <= group < fitting.group_count,
    has_every_sign(blocks, all),
    0 <= end <= blocks.size
  require found.size == blocks.size,
    every at, fits in found { fits.is_of(blocks[at], clues, allow_mistake) }
  decreases end
  claim is_part_of_group(
    grouped(found, group, end),
    0,
    block.signs_before(blocks, end),
    group,
    all,
    clues,
    allow_mistake,
  )

  if end > 0 {
    first_blocks_make_a_part(blocks, found, end - 1, group, all, clues, allow_mistake)
    a_block_has_its_part(blocks[end - 1], found[end - 1], group, all, clues, allow_mistake)
  }
}

proof fn blocks_make_a_group(
  blocks: [Block],
  found: [Fits],
  group: Int,
  all: Forms,
  clues: Clues,
  allow_mistake: Bool,
) {
  require all.shape == clues.shape, 0 <= group < fitting.group_count, has_every_sign(blocks, all)
  require found.size == blocks.size,
    every at, fits in found { fits.is_of(blocks[at], clues, allow_mistake) }
  claim is_group(grouped(found, group, found.size), group, all, clues, allow_mistake)

  first_blocks_make_a_part(blocks, found, blocks.size, group, all, clues, allow_mistake)
}

// The matches of one group.

spec fn signs_of(matches: [Match]) -> [Int] { matches.map(each => each.sign) }

spec fn are_added(matches: [Match], before: [Match], signs: [Int], like: Match) -> Bool {
  matches.size == before.size + signs.size
    and matches[..before.size] == before
    and every at in before.size..matches.size {
      matches[at].sign == signs[at - before.size] and is_like(matches[at], like)
    }
}

spec fn is_like(a: Match, b: Match) -> Bool {
  a.confirmed == b.confirmed and a.unconfirmed == b.unconfirmed and a.mistakes == b.mistakes
}

spec fn comes_before(a: Match, b: Match) -> Bool {
  rank(a) < rank(b) or (rank(a) == rank(b) and a.sign < b.sign)
}

spec fn is_ranked(matches: [Match]) -> Bool {
  every later in 0..matches.size {
    every earlier in 0..later { comes_before(matches[earlier], matches[later]) }
  }
}

spec fn is_right(found: Match, all: Forms, clues: Clues, allow_mistake: Bool) -> Bool {
  is_counted(found, all, clues.said, clues.phase_count, allow_mistake)
    and found.mistakes <= Int(allow_mistake)
}

spec fn are_group_matches(
  matches: [Match],
  group: Int,
  all: Forms,
  clues: Clues,
  allow_mistake: Bool,
) -> Bool {
  opaque

  (every each in matches {
    is_right(each, all, clues, allow_mistake)
      and group_of(all, clues, allow_mistake, each.sign) == group
  })
    and every sign in 0..all.size() {
      if group_of(all, clues, allow_mistake, sign) == group { lists(matches, sign) }
    }
}

proof fn counted_signs_make_matches(
  matches: [Match],
  group: Int,
  all: Forms,
  clues: Clues,
  allow_mistake: Bool,
) {
  require group >= 0, is_group(signs_of(matches), group, all, clues, allow_mistake)
  require every each in matches {
    is_counted(each, all, clues.said, clues.phase_count, allow_mistake)
  }

  claim are_group_matches(matches, group, all, clues, allow_mistake)
  claim every later in 0..matches.size {
    every earlier in 0..later { matches[earlier].sign < matches[later].sign }
  }

  unfold is_group(signs_of(matches), group, all, clues, allow_mistake)
}

// The fit that each grade stands for. Past the last, it's the best that a straggler can have.
spec fn fit_of_grade(grade: Int) -> fitting.Fit {
  mistakes = Int(grade == 2 or grade == 4)
  gaps = if grade == 0 or grade == 2 {
    0
  } else if grade == 1 or grade == 4 {
    1
  } else if grade == 3 {
    2
  } else {
    3
  }

  fitting.Fit { mistakes, gaps }
}

spec fn rank_of_grade(grade: Int) -> Int {
  2 * fit_of_grade(grade).gaps + 3 * fit_of_grade(grade).mistakes
}

proof fn signs_make_matches(
  matches: [Match],
  signs: [Int],
  like: Match,
  grade: Int,
  all: Forms,
  clues: Clues,
  allow_mistake: Bool,
) {
  require 0 <= grade < ungraded,
    is_group(signs, grade, all, clues, allow_mistake),
    has_counts(like, fit_of_grade(grade), clues.said)
  require matches.size == signs.size,
    every at, each in matches { each.sign == signs[at] and is_like(each, like) }
  claim are_group_matches(matches, grade, all, clues, allow_mistake) and is_ranked(matches)
  claim every each in matches { rank(each) == rank_of_grade(grade) }
}

// Joining the groups.

// Whether these are the matches of the grades before this one, in order.
spec fn are_first_matches(
  matches: [Match],
  grade: Int,
  all: Forms,
  clues: Clues,
  allow_mistake: Bool,
) -> Bool {
  opaque

  is_ranked(matches)
    and (every each in matches {
      is_right(each, all, clues, allow_mistake) and rank(each) < rank_of_grade(grade)
    })
    and every sign in 0..all.size() {
      if 0 <= group_of(all, clues, allow_mistake, sign) < grade { lists(matches, sign) }
    }
}

proof fn no_sign_has_the_grade(
  matches: [Match],
  grade: Int,
  all: Forms,
  clues: Clues,
  allow_mistake: Bool,
) {
  require 0 <= grade < ungraded,
    all.shape == clues.shape,
    are_first_matches(matches, grade, all, clues, allow_mistake)
  require fit_of_grade(grade).mistakes + fit_of_grade(grade).gaps > fitting.count_said(clues.said)
  claim are_first_matches(matches, grade + 1, all, clues, allow_mistake)

  prove every sign in 0..all.size() { group_of(all, clues, allow_mistake, sign) != grade } by {
    kept_signs_fit_as_well(all, clues, allow_mistake, sign)
  }
}

proof fn stragglers_come_last(
  matches: [Match],
  stragglers: [Match],
  all: Forms,
  clues: Clues,
  allow_mistake: Bool,
) {
  require are_first_matches(matches, ungraded, all, clues, allow_mistake)
  require are_group_matches(stragglers, ungraded, all, clues, allow_mistake), is_ranked(stragglers)
  claim are_the_matches(matches + stragglers, all, clues.said, clues.phase_count, allow_mistake)
}

// A fit, in the teachers' words.

proof fn a_fit_counts_as_words_do(
  scheme: Scheme,
  description: [Phase],
  said: [Code],
  phases: [Phase],
  codes: [Code],
  start: Int,
) {
  require scheme.is_encoding(description, said), scheme.is_encoding(phases, codes), start >= 0

  spec offset = start * coding.shape(scheme).width()
  spec places = range_list(0, said.size)
  claim places.count(at => fitting.is_mistake(codes, said, offset, at))
    == scheme.mistakes_by_hand(description, phases, start)
  claim places.count(at => fitting.is_confirmed(codes, said, offset, at))
    == scheme.confirmed_by_hand(description, phases, start)

  prove every at in 0..said.size {
    fitting.is_mistake(codes, said, offset, at)
        == coding.words_differ(scheme.word_at(description, at), scheme.word_at(phases, offset + at))
      and fitting.is_confirmed(codes, said, offset, at)
        == coding.words_agree(scheme.word_at(description, at), scheme.word_at(phases, offset + at))
  } by {
    coding.numbers_fit_as_words_do(scheme, description, said, phases, codes, start, at)
  }
}
