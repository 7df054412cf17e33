// Lemmas on mirror images.
part of forms

pub proof fn whole_phases(shape: Shape, count: Int) {
  require count >= 0
  claim shape.is_whole(count * shape.width())
}

// A place's opposite is in the same phase.
pub proof fn opposite_is_near(shape: Shape, size: Int, place: Int) {
  require shape.is_whole(size), place >= 0
  claim shape.opposite(place) >= 0 and (shape.opposite(place) < size) == (place < size)
  claim shape.opposite(shape.opposite(place)) == place
}

pub proof fn opposite_in_a_later_phase(shape: Shape, start: Int, place: Int) {
  require shape.is_whole(start), place >= 0
  claim start >= 0 and shape.opposite(start + place) == start + shape.opposite(place)
}

pub proof fn image_at(shape: Shape, codes: [Code], place: Int) {
  require shape.is_whole(codes.size), 0 <= place < codes.size
  claim 0 <= shape.opposite(place) < codes.size and shape.opposite(shape.opposite(place)) == place
  claim shape.image(codes)[place] == form.mirrored(codes[shape.opposite(place)])
  claim shape.image(codes)[shape.opposite(place)] == form.mirrored(codes[place])
}

pub proof fn image_by_phases(shape: Shape, codes: [Code]) {
  require shape.is_whole(codes.size), codes.size > 0
  claim 0 < shape.width() <= codes.size and shape.is_whole(codes.size - shape.width())
  claim shape.image(codes)
    == each_mirrored(codes[shape.hand..2 * shape.hand])
      + each_mirrored(codes[..shape.hand])
      + each_mirrored(codes[2 * shape.hand..shape.width()])
      + shape.image(codes[shape.width()..])

  spec width = shape.width()

  prove every place in width..codes.size {
    shape.image(codes)[place] == shape.image(codes[width..])[place - width]
  } by {
    opposite_in_a_later_phase(shape, width, place - width)
  }
}

pub proof fn mirroring_twice_changes_nothing(shape: Shape, codes: [Code]) {
  require shape.is_whole(codes.size)
  claim shape.image(shape.image(codes)) == codes

  prove every place in 0..codes.size { shape.image(shape.image(codes))[place] == codes[place] } by {
    image_at(shape, codes, place)
  }
}

// Mirroring neither records a code nor ends a sign.
pub proof fn image_has(shape: Shape, codes: [Code], code: Code) {
  require shape.is_whole(codes.size), form.mirrored(code) == code
  claim shape.image(codes).has(code) == codes.has(code)

  if codes.find(code) is some(place) { image_at(shape, codes, place) }
}

pub proof fn difference_in_a_mirror(shape: Shape, a: [Code], b: [Code], place: Int) {
  require shape.is_whole(a.size), shape.is_whole(b.size), place >= 0
  claim differ_at(shape.image(a), b, place) == differ_at(a, shape.image(b), shape.opposite(place))
  claim (shape.image(b).get(shape.opposite(place)) else form.ended)
    == form.mirrored(b.get(place) else form.ended)

  opposite_is_near(shape, b.size, place)
}

pub proof fn either_can_be_mirrored(shape: Shape, a: [Code], b: [Code]) {
  require shape.is_whole(a.size), shape.is_whole(b.size)
  claim differences_in(shape.image(a), b) == differences_in(a, shape.image(b))

  spec size = max(a.size, b.size)
  prove every place in 0..size {
    0 <= shape.opposite(place) < size
      and shape.opposite(shape.opposite(place)) == place
      and differ_at(shape.image(a), b, place) == differ_at(a, shape.image(b), shape.opposite(place))
  } by {
    difference_in_a_mirror(shape, a, b, place)
  }

  partners_count_alike(
    size,
    place => shape.opposite(place),
    place => differ_at(shape.image(a), b, place),
    place => differ_at(a, shape.image(b), place),
  )
}

pub proof fn signs_can_trade_places(shape: Shape, a: [Code], b: [Code]) {
  require shape.is_whole(a.size), shape.is_whole(b.size)
  claim differences_in(a, b) == differences_in(b, a)
  claim differences_in(a, shape.image(b)) == differences_in(b, shape.image(a))

  either_can_be_mirrored(shape, a, b)
}

// Swapping a sign's dominant hand never makes a different sign. Nor does it change how the sign
// compares with any other, and nor does taking the two in the other order.
pub proof fn handedness_and_order_are_ignored(shape: Shape, a: [Code], b: [Code]) {
  require shape.is_whole(a.size), shape.is_whole(b.size)
  claim shape.differences(a, shape.image(a)) == 0
  claim shape.differences(a, shape.image(b)) == shape.differences(a, b)
    and shape.gaps(a, shape.image(b)) == shape.gaps(a, b)
  claim shape.differences(shape.image(a), b) == shape.differences(a, b)
    and shape.gaps(shape.image(a), b) == shape.gaps(a, b)
  claim shape.differences(b, a) == shape.differences(a, b) and shape.gaps(b, a) == shape.gaps(a, b)

  mirroring_twice_changes_nothing(shape, a)
  signs_can_trade_places(shape, a, b)
  gaps_can_trade_places(shape, a, b)
  gaps_can_trade_places(shape, shape.image(a), b)
}

// A mirror keeps each code to its feature, and moves both of a hand's codes to the same hand.
pub proof fn opposite_has_the_same_feature(shape: Shape, place: Int) {
  require place >= 0
  claim shape.feature_of(shape.opposite(place)) == shape.feature_of(place)
  claim shape.part_of(shape.opposite(place)) == opposite_part(shape.part_of(place))
}

// Each phase has a place for every feature.
pub proof fn a_phase_has_the_feature(shape: Shape, start: Int, end: Int, feature: Int) {
  require shape.is_whole(start),
    shape.is_whole(end),
    start < end,
    0 <= feature < shape.feature_count()

  spec place = start + if feature < shape.hand { feature } else { feature + shape.hand }
  claim 0 <= start <= place < end and shape.feature_of(place) == feature
}
