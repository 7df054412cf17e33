// What's true of two signs' numbers is true of their words.
part of scheme

proof fn word_has_its_number(scheme: Scheme, phases: [Phase], codes: [Code], place: Int) {
  require scheme.is_encoding(phases, codes), place >= 0, shape(scheme).width() > 0
  claim scheme.vocabulary(place % shape(scheme).width()).number(scheme.word_at(phases, place))
    == (codes.get(place) else form.ended)
}

pub proof fn codes_differ_as_words_do(
  scheme: Scheme,
  a: [Phase],
  codes_a: [Code],
  b: [Phase],
  codes_b: [Code],
  place: Int,
) {
  require scheme.is_encoding(a, codes_a),
    scheme.is_encoding(b, codes_b),
    place >= 0,
    shape(scheme).width() > 0
  claim form.differ_at(codes_a, codes_b, place)
    == words_differ(scheme.word_at(a, place), scheme.word_at(b, place))
  claim form.lacks(codes_a, place) == (scheme.word_at(a, place) is :unrecorded)

  spec slot = place % shape(scheme).width()
  word_has_its_number(scheme, a, codes_a, place)
  slot_has_its_feature(scheme, slot)
}

pub proof fn codes_count_as_words_do(
  scheme: Scheme,
  a: [Phase],
  codes_a: [Code],
  b: [Phase],
  codes_b: [Code],
) {
  require scheme.is_encoding(a, codes_a), scheme.is_encoding(b, codes_b)
  claim form.differences_in(codes_a, codes_b) == scheme.differences_by_hand(a, b)

  spec size = max(codes_a.size, codes_b.size)
  prove every place in 0..size {
    form.differ_at(codes_a, codes_b, place)
      == words_differ(scheme.word_at(a, place), scheme.word_at(b, place))
  } by {
    codes_differ_as_words_do(scheme, a, codes_a, b, codes_b, place)
  }
}

pub proof fn gaps_are_what_was_left_out(scheme: Scheme, phases: [Phase], codes: [Code]) {
  require scheme.is_encoding(phases, codes)
  claim codes.has(form.unrecorded) == not scheme.is_recorded_in_full(phases)
}

pub proof fn encoding_is_known(scheme: Scheme, phases: [Phase], codes: [Code]) {
  require scheme.is_encoding(phases, codes)
  claim codes == scheme.encoded(phases)
}

proof fn numbers_mirror_as_words_do(
  vocabulary: Vocabulary,
  feature: Feature,
  word: Word,
  image: Word,
  code: Code,
) {
  require vocabulary.is_of(feature), vocabulary.number(word) == code, mirrors(feature, word, image)
  claim vocabulary.number(image) == form.mirrored(code)
}

proof fn opposite_words_mirror(scheme: Scheme, phases: [Phase], turned: [Phase], place: Int) {
  require scheme.is_left_handed(phases, turned), shape(scheme).width() > 0
  require 0 <= place < phases.size * shape(scheme).width()

  spec width = shape(scheme).width()
  spec opposite = shape(scheme).opposite(place)
  claim opposite >= 0
    and identical(scheme.vocabulary(opposite % width), scheme.vocabulary(place % width))
  claim mirrors(
    scheme.feature(place % width),
    scheme.word_at(phases, place),
    scheme.word_at(turned, opposite),
  )
}

// The mirror that the searches use is the one that the teachers described.
pub proof fn image_is_left_handed(scheme: Scheme, phases: [Phase], codes: [Code], turned: [Phase]) {
  require scheme.is_encoding(phases, codes), scheme.is_left_handed(phases, turned)
  claim scheme.is_encoding(turned, shape(scheme).image(codes))

  spec image = shape(scheme).image(codes)
  prove every place in 0..codes.size {
    scheme.number(place, scheme.word_at(turned, place)) == image[place]
  } by {
    spec opposite = shape(scheme).opposite(place)
    forms.image_at(shape(scheme), codes, place)
    spec slot = opposite % shape(scheme).width()
    word_has_its_number(scheme, phases, codes, opposite)
    opposite_words_mirror(scheme, phases, turned, opposite)
    numbers_mirror_as_words_do(
      scheme.vocabulary(slot),
      scheme.feature(slot),
      scheme.word_at(phases, opposite),
      scheme.word_at(turned, place),
      codes[opposite],
    )
  }
}

proof fn number_leads_to_its_word(scheme: Scheme, phases: [Phase], codes: [Code], place: Int) {
  require scheme.is_encoding(phases, codes),
    place >= 0,
    shape(scheme).width() > 0,
    not form.lacks(codes, place)

  spec slot = place % shape(scheme).width()
  claim scheme.vocabulary(slot).word(codes.get(place) else form.ended)
    == scheme.word_at(phases, place)

  word_has_its_number(scheme, phases, codes, place)
}

pub proof fn a_difference_is_in_the_words(
  scheme: Scheme,
  difference: Difference,
  a: [Phase],
  codes_a: [Code],
  b: [Phase],
  codes_b: [Code],
) {
  require scheme.is_encoding(a, codes_a),
    scheme.is_encoding(b, codes_b),
    scheme.describes(difference, codes_a, codes_b)
  claim scheme.describes_words(difference, a, b)

  prove every place in 0..max(codes_a.size, codes_b.size) {
    if form.differ_at(codes_a, codes_b, place)
        and scheme.names(
          difference,
          place,
          codes_a.get(place) else form.ended,
          codes_b.get(place) else form.ended,
        ) {
      difference.first.word() == scheme.word_at(a, place)
        and difference.second.word() == scheme.word_at(b, place)
        and scheme.word_at(a, place) != scheme.word_at(b, place)
    }
  } by {
    number_leads_to_its_word(scheme, a, codes_a, place)
  }
}

// A description's numbers meet a sign's as their words do.
pub proof fn numbers_fit_as_words_do(
  scheme: Scheme,
  description: [Phase],
  said: [Code],
  phases: [Phase],
  codes: [Code],
  start: Int,
  place: Int,
) {
  require scheme.is_encoding(description, said), scheme.is_encoding(phases, codes)
  require start >= 0, 0 <= place < said.size

  spec width = shape(scheme).width()
  spec there = start * width + place
  spec (word, recorded) = (scheme.word_at(description, place), scheme.word_at(phases, there))
  spec code = codes.get(there) else form.ended
  claim words_differ(word, recorded) == form.is_difference(said[place], code)
  claim words_agree(word, recorded) == (said[place] != form.unrecorded and said[place] == code)

  index_splits(start + place / width, place % width, width)
  word_has_its_number(scheme, phases, codes, there)
  slot_has_its_feature(scheme, place % width)
}

// Empty phases at the end of a description neither confirm a sign nor go against it.
pub proof fn empty_phases_count_for_nothing(
  scheme: Scheme,
  description: [Phase],
  length: Int,
  phases: [Phase],
  start: Int,
) {
  require 0 <= length <= description.size
  require every at in length..description.size { description[at] == Phase {} }

  spec told = description[..length]
  claim scheme.confirmed_by_hand(description, phases, start)
    == scheme.confirmed_by_hand(told, phases, start)
  claim scheme.mistakes_by_hand(description, phases, start)
    == scheme.mistakes_by_hand(told, phases, start)

  spec width = shape(scheme).width()
  prove every place in 0..length * width {
    scheme.word_at(description, place) == scheme.word_at(told, place)
  }

  prove every place in length * width..description.size * width {
    scheme.word_at(description, place) is :unrecorded
  }

  range_list_join(0, length * width, description.size * width)
}
