// Why counting a description's clues gives the plain fit.
part of fitting

spec fn are_clues(clues: [Clue], said: [Code]) -> Bool {
  opaque

  are_clues_before(clues, said, said.size)
}

spec fn are_clues_before(clues: [Clue], said: [Code], end: Int) -> Bool {
  decreases max(end, 0)

  if end <= 0 { return clues.is_empty() }
  if not is_said(said, end - 1) { return are_clues_before(clues, said, end - 1) }
  clues.last() is some(clue)
    and clue.place == end - 1
    and clue.code == said[end - 1]
    and are_clues_before(clues[..clues.size - 1], said, end - 1)
}

spec fn by_clues(clues: [Clue], codes: [Code], offset: Int) -> Fit {
  Fit {
    mistakes: clues.count(clue => block.differs(codes, offset + clue.place, clue.code)),
    gaps: clues.count(clue => form.lacks(codes, offset + clue.place)),
  }
}

proof fn clues_count_as_places_do(clues: [Clue], said: [Code], codes: [Code], offset: Int) {
  require are_clues(clues, said)
  claim by_clues(clues, codes, offset) == fit_at(codes, said, offset)
  claim clues.size == count_said(said) and every clue in clues { clue.code != form.unrecorded }

  first_clues_count_alike(clues, said, codes, offset, said.size)
}

proof fn first_clues_count_alike(
  clues: [Clue],
  said: [Code],
  codes: [Code],
  offset: Int,
  end: Int,
) {
  require 0 <= end <= said.size, are_clues_before(clues, said, end)
  decreases end
  claim by_clues(clues, codes, offset).mistakes
    == range_list(0, end).count(at => is_mistake(codes, said, offset, at))
  claim by_clues(clues, codes, offset).gaps
    == range_list(0, end).count(at => is_unconfirmed(codes, said, offset, at))
  claim clues.size == range_list(0, end).count(at => is_said(said, at))
  claim every clue in clues { clue.code != form.unrecorded }

  if end > 0 {
    first_clues_count_alike(
      if is_said(said, end - 1) { clues[..clues.size - 1] } else { clues },
      said,
      codes,
      offset,
      end - 1,
    )
  }
}

proof fn one_place_in_a_mirror(shape: Shape, codes: [Code], said: [Code], offset: Int, at: Int) {
  require shape.is_whole(codes.size),
    shape.is_whole(said.size),
    shape.is_whole(offset),
    0 <= at < said.size

  spec opposite = shape.opposite(at)
  claim 0 <= opposite < said.size and shape.opposite(opposite) == at
  claim is_said(said, at) == is_said(shape.image(said), opposite)
  claim is_mistake(shape.image(codes), said, offset, at)
    == is_mistake(codes, shape.image(said), offset, opposite)
  claim is_unconfirmed(shape.image(codes), said, offset, at)
    == is_unconfirmed(codes, shape.image(said), offset, opposite)

  forms.image_at(shape, said, at)
  forms.opposite_in_a_later_phase(shape, offset, at)
  forms.opposite_is_near(shape, codes.size, offset + at)
}

// Mirroring the sign comes to the same as mirroring the description.
pub proof fn either_can_be_mirrored(shape: Shape, codes: [Code], said: [Code], start: Int) {
  require shape.is_whole(codes.size), shape.is_whole(said.size), start >= 0

  spec offset = start * shape.width()
  claim fit_at(shape.image(codes), said, offset) == fit_at(codes, shape.image(said), offset)
  claim count_said(shape.image(said)) == count_said(said)

  spec (image, turned) = (shape.image(codes), shape.image(said))
  prove every at in 0..said.size {
    0 <= shape.opposite(at) < said.size
      and shape.opposite(shape.opposite(at)) == at
      and is_said(said, at) == is_said(turned, shape.opposite(at))
      and is_mistake(image, said, offset, at)
        == is_mistake(codes, turned, offset, shape.opposite(at))
      and is_unconfirmed(image, said, offset, at)
        == is_unconfirmed(codes, turned, offset, shape.opposite(at))
  } by {
    one_place_in_a_mirror(shape, codes, said, offset, at)
  }

  forms.partners_count_alike(
    said.size,
    at => shape.opposite(at),
    at => is_said(said, at),
    at => is_said(turned, at),
  )
  forms.partners_count_alike(
    said.size,
    at => shape.opposite(at),
    at => is_mistake(image, said, offset, at),
    at => is_mistake(codes, turned, offset, at),
  )
  forms.partners_count_alike(
    said.size,
    at => shape.opposite(at),
    at => is_unconfirmed(image, said, offset, at),
    at => is_unconfirmed(codes, turned, offset, at),
  )
}

pub proof fn a_mirror_image_fits_as_well(
  shape: Shape,
  codes: [Code],
  said: [Code],
  last: Int,
  allow_mistake: Bool,
) {
  require shape.is_whole(codes.size), shape.is_whole(said.size), last >= 0
  claim best_up_to(shape, shape.image(codes), said, last, allow_mistake)
    == best_up_to(shape, codes, said, last, allow_mistake)

  forms.mirroring_twice_changes_nothing(shape, said)
  either_can_be_mirrored(shape, codes, said, last)
  either_can_be_mirrored(shape, codes, shape.image(said), last)
  if last > 0 {
    a_mirror_image_fits_as_well(shape, codes, said, last - 1, allow_mistake)
  }
}

pub spec fn is_confirmed(codes: [Code], said: [Code], offset: Int, at: Int) -> Bool {
  is_said(said, at)
    and not is_mistake(codes, said, offset, at)
    and not is_unconfirmed(codes, said, offset, at)
}

proof fn each_place_counts_once(codes: [Code], said: [Code], offset: Int, end: Int) {
  require end >= 0
  claim range_list(0, end).count(at => is_mistake(codes, said, offset, at))
      + range_list(0, end).count(at => is_unconfirmed(codes, said, offset, at))
      + range_list(0, end).count(at => is_confirmed(codes, said, offset, at))
    == range_list(0, end).count(at => is_said(said, at))

  if end > 0 { each_place_counts_once(codes, said, offset, end - 1) }
}

// A fit has no more mistakes and gaps than the description has features.
pub proof fn a_fit_is_of_what_was_said(
  shape: Shape,
  codes: [Code],
  said: [Code],
  last: Int,
  allow_mistake: Bool,
) {
  require shape.is_whole(codes.size), shape.is_whole(said.size), last >= 0

  spec best = best_up_to(shape, codes, said, last, allow_mistake)
  claim best.mistakes + best.gaps <= count_said(said)

  spec offset = last * shape.width()
  either_can_be_mirrored(shape, codes, said, last)
  each_place_counts_once(codes, said, offset, said.size)
  each_place_counts_once(codes, shape.image(said), offset, said.size)
  unfold fit_at(codes, said, offset)
  if last > 0 {
    a_fit_is_of_what_was_said(shape, codes, said, last - 1, allow_mistake)
  }
}

// The best fit is as good as any one way to lay a description on a sign.
pub proof fn no_fit_beats_the_best(
  shape: Shape,
  codes: [Code],
  said: [Code],
  start: Int,
  last: Int,
  allow_mistake: Bool,
) {
  spec offset = start * shape.width()
  spec mistakes = range_list(0, said.size).count(at => is_mistake(codes, said, offset, at))
  spec confirmed = range_list(0, said.size).count(at => is_confirmed(codes, said, offset, at))
  spec best = best_up_to(shape, codes, said, last, allow_mistake)

  require 0 <= start <= last, mistakes <= Int(allow_mistake)
  decreases last

  claim best.mistakes <= Int(allow_mistake)
  claim (best.mistakes + best.gaps, best.mistakes) <= (count_said(said) - confirmed, mistakes)

  each_place_counts_once(codes, said, offset, said.size)
  unfold fit_at(codes, said, offset)
  if start < last {
    no_fit_beats_the_best(shape, codes, said, start, last - 1, allow_mistake)
  }
}
