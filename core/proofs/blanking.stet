// Setting features aside hides their differences, and works the same in a mirror.
part of focus

pub proof fn blanking_keeps_the_image(shape: Shape, is_aside: [Bool], codes: [Code]) {
  require shape.is_whole(codes.size)

  spec kept = blanked(shape, is_aside, codes)
  claim blanked(shape, is_aside, shape.image(codes)) == shape.image(kept)

  prove every place in 0..codes.size {
    blanked(shape, is_aside, shape.image(codes))[place] == shape.image(kept)[place]
  } by {
    forms.image_at(shape, codes, place)
    forms.opposite_has_the_same_feature(shape, place)
  }
}

pub proof fn what_differs_is_not_set_aside(shape: Shape, is_aside: [Bool], a: [Code], b: [Code]) {
  spec (kept_a, kept_b) = (blanked(shape, is_aside, a), blanked(shape, is_aside, b))

  require differences_in(kept_a, kept_b) > 0

  claim any place in 0..max(a.size, b.size) {
    not is_set_aside(shape, is_aside, place) and form.differ_at(a, b, place)
  }
}

pub proof fn an_image_has_the_same_gaps(
  shape: Shape,
  is_aside: [Bool],
  excused: Size?,
  codes: [Code],
) {
  require shape.is_whole(codes.size)
  claim has_no_gap(shape, is_aside, shape.image(codes), excused)
    == has_no_gap(shape, is_aside, codes, excused)

  prove every place in 0..codes.size {
    0 <= shape.opposite(place) < codes.size
      and shape.image(codes)[place] == form.mirrored(codes[shape.opposite(place)])
      and shape.image(codes)[shape.opposite(place)] == form.mirrored(codes[place])
      and shape.feature_of(shape.opposite(place)) == shape.feature_of(place)
  } by {
    forms.image_at(shape, codes, place)
  }
}

pub proof fn an_image_pairs_alike(seen: Focus, other: Int, sign: Size, turned: Size) {
  require sign < seen.forms.size(),
    turned < seen.forms.size(),
    seen.forms.at(turned) == seen.at(sign, :mirrored)
  claim seen.is_recorded(turned, none) == seen.is_recorded(sign, none)
  claim (seen.plain_way(other, turned) is none) == (seen.plain_way(other, sign) is none)

  forms.mirroring_twice_changes_nothing(seen.forms.shape, seen.forms.at(sign))
  an_image_has_the_same_gaps(seen.forms.shape, seen.is_aside, none, seen.forms.at(sign))
}

pub proof fn order_is_ignored(seen: Focus, first: Int, second: Int) {
  claim seen.plain_way(first, second) == seen.plain_way(second, first)

  spec shape = seen.forms.shape
  spec (a, b) = (seen.forms.at(first), seen.forms.at(second))
  forms.signs_can_trade_places(shape, a, b)
  change.signs_can_trade_places(shape, seen.topic, a, b)
  change.signs_can_trade_places(shape, seen.topic, shape.image(a), b)
  change.either_can_be_mirrored(shape, seen.topic, a, b)
}
