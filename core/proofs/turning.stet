// One change is still one change in a mirror, or from the other sign's side.
part of change

pub proof fn signs_can_trade_places(shape: Shape, topic: Int, a: [Code], b: [Code]) {
  claim is_one_change(shape, topic, a, b) == is_one_change(shape, topic, b, a)
}

pub proof fn either_can_be_mirrored(shape: Shape, topic: Int, a: [Code], b: [Code]) {
  require shape.is_whole(a.size), shape.is_whole(b.size)
  claim is_one_change(shape, topic, shape.image(a), b)
    == is_one_change(shape, topic, a, shape.image(b))

  // Each side is the other with both signs mirrored.
  forms.mirroring_twice_changes_nothing(shape, a)
  forms.mirroring_twice_changes_nothing(shape, b)
  if is_one_change(shape, topic, shape.image(a), b) {
    both_can_be_mirrored(shape, topic, shape.image(a), b)
  }

  // And the same the other way.
  if is_one_change(shape, topic, a, shape.image(b)) {
    both_can_be_mirrored(shape, topic, a, shape.image(b))
  }
}

proof fn both_can_be_mirrored(shape: Shape, topic: Int, a: [Code], b: [Code]) {
  require shape.is_whole(a.size), shape.is_whole(b.size), is_one_change(shape, topic, a, b)
  claim is_one_change(shape, topic, shape.image(a), shape.image(b))

  spec size = max(a.size, b.size)
  spec (image_a, image_b) = (shape.image(a), shape.image(b))
  prove every place in 0..size {
    if differ_at(image_a, image_b, place) { is_in_the_topic(shape, topic, image_a, image_b, place) }
  } by {
    a_place_in_a_mirror(shape, a, b, place)
  }

  prove every one in 0..size {
    every other in 0..size {
      if differ_at(image_a, image_b, one) and differ_at(image_a, image_b, other) {
        change_together(shape, image_a, image_b, one, other)
      }
    }
  } by {
    a_place_in_a_mirror(shape, a, b, one)
    a_place_in_a_mirror(shape, a, b, other)
  }
}

proof fn a_place_in_a_mirror(shape: Shape, a: [Code], b: [Code], place: Int) {
  require shape.is_whole(a.size), shape.is_whole(b.size), 0 <= place < max(a.size, b.size)

  spec opposite = shape.opposite(place)
  spec (here, there) = (change_at(shape.image(a), shape.image(b), place), change_at(a, b, opposite))
  claim 0 <= opposite < max(a.size, b.size)
    and shape.feature_of(opposite) == shape.feature_of(place)
  claim shape.part_of(opposite) == forms.opposite_part(shape.part_of(place))
  claim here.first == form.mirrored(there.first) and here.second == form.mirrored(there.second)
  claim differ_at(shape.image(a), shape.image(b), place) == differ_at(a, b, opposite)

  forms.opposite_is_near(shape, a.size, place)
  forms.opposite_is_near(shape, b.size, place)
}
