// Lemmas on gaps.
part of forms

// A comparison has no gaps exactly when both signs are recorded in full.
pub proof fn an_unrecorded_code_always_leaves_a_gap(shape: Shape, a: [Code], b: [Code]) {
  require shape.is_whole(b.size)
  claim (shape.gaps(a, b) == 0) == (not a.has(form.unrecorded) and not b.has(form.unrecorded))

  // It holds whichever way round the signs are compared.
  gaps_are_unrecorded_codes(a, b)
  gaps_are_unrecorded_codes(a, shape.image(b))
  image_has(shape, b, form.unrecorded)
}

proof fn gaps_are_unrecorded_codes(a: [Code], b: [Code]) {
  claim (gaps_in(a, b) == 0) == (not a.has(form.unrecorded) and not b.has(form.unrecorded))
}

// Gaps don't depend on which sign comes first, or on which of the two is mirrored.
pub proof fn gaps_can_trade_places(shape: Shape, a: [Code], b: [Code]) {
  require shape.is_whole(a.size), shape.is_whole(b.size)
  claim gaps_in(a, b) == gaps_in(b, a)
  claim gaps_in(a, shape.image(b)) == gaps_in(b, shape.image(a))

  spec size = max(a.size, b.size)
  prove every place in 0..size {
    0 <= shape.opposite(place) < size
      and shape.opposite(shape.opposite(place)) == place
      and form.lacks(shape.image(b), place) == form.lacks(b, shape.opposite(place))
      and form.lacks(a, place) == form.lacks(shape.image(a), shape.opposite(place))
  } by {
    opposite_is_near(shape, a.size, place)
  }

  partners_count_alike(
    size,
    place => shape.opposite(place),
    place => form.lacks(a, place) or form.lacks(shape.image(b), place),
    place => form.lacks(b, place) or form.lacks(shape.image(a), place),
  )
}
