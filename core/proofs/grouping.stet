// Why two signs that are one change apart are always in the same group.
part of groups

pub spec fn Groups.is_of(self, seen: Focus) -> Bool {
  opaque

  @excused != seen.topic and are_groups(@members, seen, @excused, seen.forms.size())
}

spec fn are_groups(
  members: Map<List<Code>, List<u32>>,
  seen: Focus,
  excused: Size?,
  end: Int,
) -> Bool {
  every key: List<Code> {
    if members.get(key) is some(group) {
      group == group_of(seen, excused, key, end)
    } else {
      group_of(seen, excused, key, end).is_empty()
    }
  }
}

spec fn group_of(seen: Focus, excused: Size?, key: [Code], end: Int) -> [Int] {
  range_list(0, end).filter(sign => {
    seen.uses(sign) and seen.is_recorded(sign, excused) and plain_key(seen, excused, sign) == key
  })
}

spec fn plain_key(seen: Focus, excused: Size?, sign: Int) -> [Code] {
  opaque

  lesser(
    plain_outline(seen.forms.shape, seen.topic, excused, seen.at(sign, :as_written)),
    plain_outline(seen.forms.shape, seen.topic, excused, seen.at(sign, :mirrored)),
  )
}

spec fn lesser(a: [Code], b: [Code]) -> [Code] {
  if b < a { b } else { a }
}

spec fn plain_outline(shape: Shape, topic: Int, excused: Size?, codes: [Code]) -> [Code] {
  opaque

  claim result.size == codes.size

  range_list(0, codes.size).map(place => {
    feature = shape.feature_of(place)
    is_hidden = (excused is some(one) and one == feature)
      or (feature == topic and codes[place] != form.resting)
    if is_hidden { form.unrecorded } else { codes[place] }
  })
}

// Whether a sign is as a lesson has it, with no gap that matters.
spec fn is_ready(shape: Shape, is_aside: [Bool], excused: Size?, codes: [Code]) -> Bool {
  shape.is_whole(codes.size)
    and not codes.has(form.ended)
    and focus.is_blanked(shape, is_aside, codes)
    and focus.has_no_gap(shape, is_aside, codes, excused)
}

proof fn one_change_keeps_the_outline(
  shape: Shape,
  topic: Int,
  is_aside: [Bool],
  excused: Size?,
  a: [Code],
  b: [Code],
) {
  require 0 <= topic < shape.feature_count(),
    is_aside.get(topic) == false,
    excused is not some(one) or one != topic
  require is_ready(shape, is_aside, excused, a), is_ready(shape, is_aside, excused, b)
  require change.is_one_change(shape, topic, a, b)
  claim plain_outline(shape, topic, excused, a) == plain_outline(shape, topic, excused, b)

  // The longer sign's extra phase would differ in the topic, and not between two codes.
  if a.size != b.size {
    spec start = min(a.size, b.size)
    forms.a_phase_has_the_feature(shape, start, max(a.size, b.size), topic)
    prove differ_at(a, b, start + if topic < shape.hand { topic } else { topic + shape.hand })
  }
}

proof fn an_image_has_the_mirrored_outline(
  shape: Shape,
  topic: Int,
  excused: Size?,
  codes: [Code],
) {
  require shape.is_whole(codes.size)

  spec plain = plain_outline(shape, topic, excused, codes)
  claim plain_outline(shape, topic, excused, shape.image(codes)) == shape.image(plain)

  prove every place in 0..codes.size {
    plain_outline(shape, topic, excused, shape.image(codes))[place] == shape.image(plain)[place]
  } by {
    forms.image_at(shape, codes, place)
    forms.opposite_has_the_same_feature(shape, place)
  }
}

proof fn an_image_is_ready(shape: Shape, is_aside: [Bool], excused: Size?, codes: [Code]) {
  require is_ready(shape, is_aside, excused, codes)
  claim is_ready(shape, is_aside, excused, shape.image(codes))

  prove every place in 0..codes.size {
    0 <= shape.opposite(place) < codes.size
      and shape.image(codes)[place] == form.mirrored(codes[shape.opposite(place)])
      and shape.feature_of(shape.opposite(place)) == shape.feature_of(place)
  }
}

proof fn either_can_be_the_lesser(a: [Code], b: [Code]) { claim lesser(a, b) == lesser(b, a) }

proof fn partners_share_a_key(seen: Focus, excused: Size?, first: Int, second: Int) {
  require excused != seen.topic, seen.is_recorded(first, excused), seen.is_recorded(second, excused)
  require seen.plain_way(first, second) is not none
  claim plain_key(seen, excused, first) == plain_key(seen, excused, second)

  spec shape = seen.forms.shape
  spec (a, b) = (seen.forms.at(first), seen.forms.at(second))
  forms.sign_is_sound(seen.forms, first)
  forms.sign_is_sound(seen.forms, second)

  // Each key is the lesser of an outline and its image, and the two signs share those.
  an_image_has_the_mirrored_outline(shape, seen.topic, excused, a)
  an_image_has_the_mirrored_outline(shape, seen.topic, excused, b)
  if seen.is_one_change(first, second, :as_written) {
    one_change_keeps_the_outline(shape, seen.topic, seen.is_aside, excused, a, b)
  } else {
    spec theirs = plain_outline(shape, seen.topic, excused, b)
    an_image_is_ready(shape, seen.is_aside, excused, b)
    one_change_keeps_the_outline(shape, seen.topic, seen.is_aside, excused, a, shape.image(b))
    forms.mirroring_twice_changes_nothing(shape, theirs)
    either_can_be_the_lesser(theirs, shape.image(theirs))
  }
}

proof fn partners_are_in_the_group(
  seen: Focus,
  entries: [u32],
  excused: Size?,
  sign: Int,
  start: Int,
  end: Int,
) {
  require excused != seen.topic
  decreases max(end, 0)

  spec group = group_of(seen, excused, plain_key(seen, excused, sign), end)
  claim partners_among(seen, entries, excused, sign, start, group)
    == partners_among(seen, entries, excused, sign, start, range_list(0, end))

  if end > 0 {
    partners_are_in_the_group(seen, entries, excused, sign, start, end - 1)
    if are_partners(seen, entries, excused, sign, end - 1) {
      partners_share_a_key(seen, excused, sign, end - 1)
    }
  }
}
