// Why a search can pass over a family, and try some signs only one way round.
part of sieve

// Each sign is in the one family of its kind.
pub spec fn Sieve.is_of(self, all: Forms, entries: [u32]) -> Bool {
  opaque

  claim if result {
    @kinds.size == all.size() and every sign in 0..all.size() { @has_member(sign) }
  }

  @kinds.size == all.size()
    and (every sign, kind in @kinds { has_kind(all, sign, kind) and @has_member(sign) })
    and @families.all_distinct(family => family.kind)
    and every family in @families { family.is_of(all, entries) and family.has_its_kind(@kinds) }
}

pub spec fn Sieve.has_member(self, sign: Int) -> Bool {
  any family in @families { includes(family.members, sign) }
}

pub spec fn includes(members: [Member], sign: Int) -> Bool {
  any each in members { each.sign == sign }
}

pub spec fn are_in_order(members: [Member]) -> Bool {
  every later in 0..members.size {
    every earlier in 0..later { members[earlier].sign < members[later].sign }
  }
}

spec fn Family.signs(self) -> [u32] { @members.map(each => each.sign) }

spec fn Family.is_of(self, all: Forms, entries: [u32]) -> Bool {
  opaque

  (every each in @members { each.is_of(all, entries) })
    and block.are_blocks_of(@blocks, all, @signs())
}

spec fn Family.has_its_kind(self, kinds: [Kind]) -> Bool {
  are_in_order(@members) and every each in @members { kinds.get(each.sign) == @kind }
}

spec fn of_kind(kinds: [Kind], kind: Kind, end: Int) -> [Int] {
  claim every sign in result { 0 <= sign < end and kinds.get(sign) == kind }
  claim every later in 0..result.size {
    every earlier in 0..later { result[earlier] < result[later] }
  }

  claim every sign in 0..end {
    if kinds.get(sign) == kind { result.has(sign) }
  }

  if end <= 0 { return [] }
  of_kind(kinds, kind, end - 1) + if kinds.get(end - 1) == kind { [end - 1] } else { [] }
}

proof fn groups_make_a_sieve(
  made: Sieve,
  all: Forms,
  entries: [u32],
  groups: [MapEntry<Kind, List<u32>>],
) {
  require made.kinds.size == all.size(),
    every sign, kind in made.kinds { has_kind(all, sign, kind) }
  require groups.all_distinct(group => group.key),
    every kind in made.kinds {
      any group in groups { group.key == kind }
    }

  require made.families.size == groups.size
  require every at, family in made.families {
    family.kind == groups[at].key
      and family.signs() == of_kind(made.kinds, family.kind, all.size())
      and family.is_of(all, entries)
  }

  claim made.is_of(all, entries)

  prove every sign, kind in made.kinds { made.has_member(sign) } by {
    if groups.find_where(group => group.key == kind) is some(at) {
      if of_kind(made.kinds, kind, all.size()).find(sign) is some(i) {
        prove made.families[at].members[i].sign == sign
      }
    }
  }
}

spec fn has_kind(all: Forms, sign: Int, kind: Kind) -> Bool {
  opaque

  :clear(phases, hands) = kind else return true
  (shape, codes) = (all.shape, all.at(sign))
  phases == all.phases(sign)
    and (every phase in 1..phases { is_plain_to_see(shape, codes, phase) })
    and has_hands(shape, codes, is_active(shape, codes, 0), is_active(shape, codes, 1))
    and hands == Int(is_active(shape, codes, 0)) + Int(is_active(shape, codes, 1))
}

// Whether two parts of the body have their first feature recorded in this phase.
spec fn is_plain_to_see(shape: Shape, codes: [Code], phase: Int) -> Bool {
  start = phase * shape.width()
  shape.hand > 0
    and Int(is_there(codes, start))
        + Int(is_there(codes, start + shape.hand))
        + Int(shape.face > 0 and is_there(codes, start + 2 * shape.hand))
      >= 2
}

spec fn is_there(codes: [Code], place: Int) -> Bool {
  0 <= place < codes.size and codes[place] != form.unrecorded
}

// A hand's codes in the first phase. The right hand's side is 0.
spec fn hand_of(shape: Shape, codes: [Code], side: Int) -> [Code] {
  start = if side == 0 { 0 } else { shape.hand }
  if start + shape.hand <= codes.size { codes[start..start + shape.hand] } else { [] }
}

spec fn is_at_rest(shape: Shape, codes: [Code], side: Int) -> Bool {
  hand = hand_of(shape, codes, side)
  hand.size >= 2 and every code in hand { code == form.resting }
}

spec fn is_active(shape: Shape, codes: [Code], side: Int) -> Bool {
  hand = hand_of(shape, codes, side)
  hand.size > 0 and hand[0] != form.resting and hand.count(code => code > form.resting) >= 2
}

// Whether each hand is plainly active, or plainly at rest.
spec fn has_hands(shape: Shape, codes: [Code], right: Bool, left: Bool) -> Bool {
  (if right { is_active(shape, codes, 0) } else { is_at_rest(shape, codes, 0) })
    and if left { is_active(shape, codes, 1) } else { is_at_rest(shape, codes, 1) }
}

proof fn a_mirror_swaps_hands(shape: Shape, codes: [Code], right: Bool, left: Bool) {
  require shape.is_whole(codes.size), has_hands(shape, codes, right, left)
  claim has_hands(shape, shape.image(codes), left, right)

  forms.image_by_phases(shape, codes)
  prove hand_of(shape, shape.image(codes), 0) == form.each_mirrored(hand_of(shape, codes, 1))
  prove hand_of(shape, shape.image(codes), 1) == form.each_mirrored(hand_of(shape, codes, 0))
  a_mirror_keeps_a_hand_active(hand_of(shape, codes, 0))
  a_mirror_keeps_a_hand_active(hand_of(shape, codes, 1))
}

proof fn a_mirror_keeps_a_hand_active(hand: [Code]) {
  claim form.each_mirrored(hand).count(code => code > form.resting)
    == hand.count(code => code > form.resting)
}

proof fn two_differences(a: [Code], b: [Code], one: Int, other: Int) {
  require 0 <= one < other < max(a.size, b.size), differ_at(a, b, one), differ_at(a, b, other)
  claim differences_in(a, b) >= 2

  range_list_join(0, other, max(a.size, b.size))
  count_range(range_list(0, other), i => differ_at(a, b, i))
  count_range(range_list(other, max(a.size, b.size)), i => differ_at(a, b, i))
}

proof fn rest_is_far_from_action(shape: Shape, a: [Code], b: [Code], side: Int) {
  require is_at_rest(shape, a, side), is_active(shape, b, side)
  claim differences_in(a, b) >= 2 and differences_in(b, a) >= 2

  spec hand = hand_of(shape, b, side)
  spec start = if side == 0 { 0 } else { shape.hand }
  if hand.find_where(code => code > form.resting) is some(one) {
    if hand[one + 1..].find_where(code => code > form.resting) is some(more) {
      two_differences(a, b, start + one, start + one + 1 + more)
    }
  }
}

proof fn other_hands_are_far(
  shape: Shape,
  a: [Code],
  right_a: Bool,
  left_a: Bool,
  b: [Code],
  right_b: Bool,
  left_b: Bool,
) {
  require has_hands(shape, a, right_a, left_a), has_hands(shape, b, right_b, left_b)
  claim (right_a == right_b and left_a == left_b) or differences_in(a, b) >= 2

  if right_a and not right_b { rest_is_far_from_action(shape, b, a, 0) }
}

proof fn a_longer_sign_is_far(shape: Shape, short: [Code], long: [Code], phase: Int) {
  require short.size == phase * shape.width(),
    is_plain_to_see(shape, long, phase),
    not long.has(form.ended)
  claim differences_in(short, long) >= 2

  spec start = short.size
  two_differences(
    short,
    long,
    if is_there(long, start) { start } else { start + shape.hand },
    if is_there(long, start) and is_there(long, start + shape.hand) {
      start + shape.hand
    } else {
      start + 2 * shape.hand
    },
  )
}

proof fn more_phases_are_far(all: Forms, short: Int, long: Int) {
  require 0 <= short < all.size(),
    0 <= long < all.size(),
    is_plain_to_see(all.shape, all.at(long), all.phases(short))
  claim all.differences(short, long) >= 2 and all.differences(long, short) >= 2

  a_longer_sign_is_far(all.shape, all.at(short), all.at(long), all.phases(short))
  a_longer_sign_is_far(all.shape, all.shape.image(all.at(short)), all.at(long), all.phases(short))
  forms.either_can_be_mirrored(all.shape, all.at(short), all.at(long))
  forms.signs_can_trade_places(all.shape, all.at(short), all.at(long))
}

proof fn other_kinds_are_far(all: Forms, a: Int, kind_a: Kind, b: Int, kind_b: Kind) {
  require 0 <= a < all.size(),
    0 <= b < all.size(),
    has_kind(all, a, kind_a),
    has_kind(all, b, kind_b)
  require kind_a != kind_b, kind_a is not :vague, kind_b is not :vague
  claim all.differences(a, b) >= 2

  unfold has_kind(all, a, kind_a)
  forms.sign_is_sound(all, a)
  if all.phases(a) < all.phases(b) { more_phases_are_far(all, a, b) }
  spec shape = all.shape
  spec (right_a, left_a) = (is_active(shape, all.at(a), 0), is_active(shape, all.at(a), 1))
  spec (right_b, left_b) = (is_active(shape, all.at(b), 0), is_active(shape, all.at(b), 1))
  a_mirror_swaps_hands(shape, all.at(b), right_b, left_b)
  other_hands_are_far(shape, all.at(a), right_a, left_a, all.at(b), right_b, left_b)
}

proof fn one_hand_is_kept_on_the_right(all: Forms, sign: Int, kind: Kind) {
  require has_kind(all, sign, kind), kind is :clear(_, 1)
  claim has_hands(all.shape, block.kept_codes(all, sign), true, false)

  a_mirror_swaps_hands(
    all.shape,
    all.at(sign),
    is_active(all.shape, all.at(sign), 0),
    is_active(all.shape, all.at(sign), 1),
  )
}

proof fn one_handed_signs_are_near_one_way(all: Forms, a: Int, b: Int, kind: Kind) {
  require has_kind(all, a, kind), has_kind(all, b, kind), kind is :clear(_, 1)
  claim differences_in(all.shape.image(block.kept_codes(all, a)), block.kept_codes(all, b)) >= 2

  one_hand_is_kept_on_the_right(all, a, kind)
  a_mirror_swaps_hands(all.shape, block.kept_codes(all, a), true, false)
  other_hands_are_far(
    all.shape,
    all.shape.image(block.kept_codes(all, a)),
    false,
    true,
    block.kept_codes(all, b),
    true,
    false,
  )
}
