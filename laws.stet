// The package's laws, in the teachers' own words. A rule about one call is a claim at the top of
// that call, and any other that a user relies on goes here. Nothing here runs.
part of signpairs

// `turned` is the second sign as made with the other hand dominant.
pub proof fn differences_are_those_counted_by_hand(
  dictionary: Dictionary,
  first: Size,
  second: Size,
  turned: [Phase],
) {
  require first < dictionary.signs.size, second < dictionary.signs.size

  spec scheme = dictionary.scheme
  spec ours = dictionary.signs[first].phases
  spec theirs = dictionary.signs[second].phases

  require scheme.is_left_handed(theirs, turned)

  claim if dictionary.compare(first, second) returns compared {
    compared.differences.size
      == min(scheme.differences_by_hand(ours, theirs), scheme.differences_by_hand(ours, turned))
  }

  spec all = dictionary.forms
  coding.image_is_left_handed(scheme, theirs, all.at(second), turned)
  coding.codes_count_as_words_do(
    scheme,
    ours,
    all.at(first),
    turned,
    all.shape.image(all.at(second)),
  )
}

pub proof fn whatever_is_left_out_is_a_gap(dictionary: Dictionary, first: Size, second: Size) {
  require first < dictionary.signs.size, second < dictionary.signs.size

  spec scheme = dictionary.scheme
  spec ours = dictionary.signs[first].phases
  spec theirs = dictionary.signs[second].phases
  claim if dictionary.compare(first, second) returns compared {
    (compared.gaps == 0)
      == (scheme.is_recorded_in_full(ours) and scheme.is_recorded_in_full(theirs))
  }

  coding.gaps_are_what_was_left_out(scheme, ours, dictionary.forms.at(first))
}

pub proof fn a_left_handed_sign_is_the_same_sign(
  dictionary: Dictionary,
  sign: Size,
  turned: Size,
  other: Size,
) {
  require sign < dictionary.signs.size,
    turned < dictionary.signs.size,
    other < dictionary.signs.size

  spec scheme = dictionary.scheme
  spec signs = dictionary.signs

  require scheme.is_left_handed(signs[sign].phases, signs[turned].phases)

  claim if dictionary.compare(sign, turned) returns compared { compared.differences.is_empty() }
  claim if dictionary.compare(other, sign) returns one
      and dictionary.compare(other, turned) returns two {
    one.differences.size == two.differences.size and one.gaps == two.gaps
  }

  spec all = dictionary.forms
  coding.image_is_left_handed(scheme, signs[sign].phases, all.at(sign), signs[turned].phases)
  coding.encoding_is_known(scheme, signs[turned].phases, all.at(turned))
  coding.encoding_is_known(scheme, signs[turned].phases, all.shape.image(all.at(sign)))
  forms.handedness_and_order_are_ignored(all.shape, all.at(sign), all.at(other))
  forms.handedness_and_order_are_ignored(all.shape, all.at(other), all.at(sign))
}

pub proof fn either_sign_can_come_first(dictionary: Dictionary, first: Size, second: Size) {
  require first < dictionary.signs.size, second < dictionary.signs.size

  claim if dictionary.compare(first, second) returns one
      and dictionary.compare(second, first) returns two {
    one.differences.size == two.differences.size and one.gaps == two.gaps
  }

  spec all = dictionary.forms
  forms.handedness_and_order_are_ignored(all.shape, all.at(first), all.at(second))
}

// A pair or a contrast gives the phase, the feature and the codes that the teachers wrote.
pub proof fn a_pair_names_its_difference(dictionary: Dictionary, pair: Pair, turned: [Phase]) {
  require pair.first < dictionary.signs.size,
    pair.second < dictionary.signs.size,
    dictionary.names_a_difference(pair)

  spec scheme = dictionary.scheme
  spec ours = dictionary.signs[pair.first].phases
  spec theirs = dictionary.signs[pair.second].phases

  require scheme.is_left_handed(theirs, turned)

  claim scheme.describes_words(
    pair.difference,
    ours,
    if pair.is_mirrored { turned } else { theirs },
  )

  spec all = dictionary.forms
  coding.image_is_left_handed(scheme, theirs, all.at(pair.second), turned)
  if pair.is_mirrored {
    coding.a_difference_is_in_the_words(
      scheme,
      pair.difference,
      ours,
      all.at(pair.first),
      turned,
      all.shape.image(all.at(pair.second)),
    )
  } else {
    coding.a_difference_is_in_the_words(
      scheme,
      pair.difference,
      ours,
      all.at(pair.first),
      theirs,
      all.at(pair.second),
    )
  }
}

// A wrong answer that's recorded left-handed has the same contrasts, the other way round, and is
// fair beside the same choices. Those are all that an exercise goes by.
pub proof fn a_left_handed_wrong_answer_is_offered_alike(
  dictionary: Dictionary,
  pair: Pair,
  turned: Size,
  choices: [Size],
) {
  require dictionary.is_one_entry(pair.second, turned)

  spec scheme = dictionary.scheme
  spec signs = dictionary.signs

  require scheme.is_left_handed(signs[pair.second].phases, signs[turned].phases)

  spec other_way = Pair { ..pair, second: turned, is_mirrored: not pair.is_mirrored }
  claim dictionary.names_the_only_difference(other_way)
    == dictionary.names_the_only_difference(pair)
  claim dictionary.entries.can_join(dictionary.forms, choices, turned)
    == dictionary.entries.can_join(dictionary.forms, choices, pair.second)

  spec all = dictionary.forms
  spec wrong = pair.second
  coding.image_is_left_handed(scheme, signs[wrong].phases, all.at(wrong), signs[turned].phases)
  coding.encoding_is_known(scheme, signs[turned].phases, all.at(turned))
  coding.encoding_is_known(scheme, signs[turned].phases, all.shape.image(all.at(wrong)))
  forms.mirroring_twice_changes_nothing(all.shape, all.at(wrong))
  forms.image_has(all.shape, all.at(wrong), form.unrecorded)
  prove every other: Int {
    all.differences(other, turned) == all.differences(other, wrong)
      and all.differences(turned, other) == all.differences(wrong, other)
  } by {
    forms.signs_can_trade_places(all.shape, all.at(other), all.at(wrong))
  }

  prove every chosen in choices {
    dictionary.entries.is_wrong_for(all, chosen, turned)
        == dictionary.entries.is_wrong_for(all, chosen, wrong)
      and dictionary.entries.is_wrong_for(all, turned, chosen)
        == dictionary.entries.is_wrong_for(all, wrong, chosen)
  }
}

// No learner is marked wrong for choosing some region's way to sign the answer's entry.
pub proof fn a_variant_is_never_a_wrong_answer(
  dictionary: Dictionary,
  exercise: Exercise,
  max_choices: Int,
  wrong: Size,
  variant: Size,
) {
  require dictionary.is_fair_exercise(exercise, exercise.answer, max_choices)
  require exercise.choices.has(wrong), wrong != exercise.answer

  spec signs = dictionary.signs

  require wrong < signs.size, exercise.answer < signs.size, variant < signs.size
  require name_of(signs[variant]) == name_of(signs[exercise.answer])

  claim name_of(signs[wrong]) != name_of(signs[variant])
  claim dictionary.scheme.differences_by_hand(signs[wrong].phases, signs[variant].phases) > 0
  claim if dictionary.compare(wrong, variant) returns compared {
    not compared.differences.is_empty()
  }

  spec all = dictionary.forms
  unfold dictionary.entries.groups(signs)
  unfold dictionary.entries.is_wrong_for(all, wrong, exercise.answer)
  prove all.differences(wrong, variant) > 0
  coding.codes_count_as_words_do(
    dictionary.scheme,
    signs[wrong].phases,
    all.at(wrong),
    signs[variant].phases,
    all.at(variant),
  )
}

// A sign gets credit for all that a learner got right about any stretch of it, whatever else it
// has or lacks. As `find` ranks by that, it's never listed below a sign that confirms less.
// `seen` is the sign as they saw it, with either hand dominant.
pub proof fn a_sign_gets_credit_for_what_it_confirms(
  dictionary: Dictionary,
  sign: Size,
  seen: [Phase],
  description: [Phase],
  start: Int,
  allow_mistake: Bool,
) {
  require sign < dictionary.signs.size

  spec scheme = dictionary.scheme
  spec phases = dictionary.signs[sign].phases

  require identical(seen, phases) or scheme.is_left_handed(phases, seen)
  require 0 <= start <= seen.size - length_told(description)

  spec confirmed = scheme.confirmed_by_hand(description, seen, start)
  spec mistakes = scheme.mistakes_by_hand(description, seen, start)

  require mistakes <= Int(allow_mistake)

  claim if dictionary.find(description, allow_mistake) returns matches {
    any found in matches {
      found.sign == sign
        and found.mistakes <= Int(allow_mistake)
        and (found.confirmed > confirmed
          or (found.confirmed == confirmed and found.mistakes <= mistakes))
    }
  }

  spec all = dictionary.forms
  spec told = description[..length_told(description)]
  spec said = scheme.encoded(told)
  coding.empty_phases_count_for_nothing(scheme, description, told.size, seen, start)
  if dictionary.find(description, allow_mistake) returns matches {
    spec codes = if identical(seen, phases) { all.at(sign) } else { all.shape.image(all.at(sign)) }
    spec last = phases.size - told.size
    if not identical(seen, phases) {
      coding.image_is_left_handed(scheme, phases, all.at(sign), seen)
    }

    a_fit_counts_as_words_do(scheme, told, said, seen, codes, start)
    fitting.no_fit_beats_the_best(all.shape, codes, said, start, last, allow_mistake)
    fitting.a_mirror_image_fits_as_well(all.shape, all.at(sign), said, last, allow_mistake)
    unfold fitting.plain_fit(all, sign, said, told.size, allow_mistake)
    unfold are_the_matches(matches, all, said, told.size, allow_mistake)
  }
}

// A learner who's right about some stretch of a sign finds it, however little they say. It's only
// listed with a mistake if that's allowed, and confirms more.
pub proof fn a_true_description_finds_the_sign(
  dictionary: Dictionary,
  sign: Size,
  seen: [Phase],
  description: [Phase],
  start: Int,
  allow_mistake: Bool,
) {
  require sign < dictionary.signs.size

  spec scheme = dictionary.scheme
  spec phases = dictionary.signs[sign].phases

  require identical(seen, phases) or scheme.is_left_handed(phases, seen)
  require scheme.is_true_of(description, seen, start)

  claim if dictionary.find(description, allow_mistake) returns matches {
    any found in matches {
      found.sign == sign
        and (found.mistakes == 0
          or (allow_mistake
            and found.confirmed > scheme.confirmed_by_hand(description, seen, start)))
    }
  }

  a_sign_gets_credit_for_what_it_confirms(dictionary, sign, seen, description, start, allow_mistake)
}

// A search form can send its unused boxes. `padded` is the description with empty phases after it.
pub proof fn empty_phases_at_the_end_change_nothing(
  dictionary: Dictionary,
  description: [Phase],
  padded: [Phase],
  allow_mistake: Bool,
) {
  require description.size <= padded.size, padded[..description.size] == description
  require every at in description.size..padded.size { padded[at] == Phase {} }

  claim if dictionary.find(description, allow_mistake) returns one
      and dictionary.find(padded, allow_mistake) returns two {
    one == two
  }
}

// A sign has the same minimal pairs whichever hand is dominant, as the first sign or the second.
// That's so long as the two ways to make it aren't kept apart by their regions.
pub proof fn a_lesson_ignores_handedness(
  dictionary: Dictionary,
  lesson: Lesson,
  sign: Size,
  turned: Size,
  other: Size,
) {
  require lesson.is_of(dictionary),
    other < dictionary.signs.size,
    dictionary.is_one_entry(sign, turned)

  spec scheme = dictionary.scheme
  spec signs = dictionary.signs

  require scheme.is_left_handed(signs[sign].phases, signs[turned].phases)

  claim if lesson.focus.uses(turned) == lesson.focus.uses(sign) {
    lesson.is_minimal_pair(other, turned) == lesson.is_minimal_pair(other, sign)
      and lesson.is_minimal_pair(turned, other) == lesson.is_minimal_pair(sign, other)
  }

  claim lesson.is_minimal_pair(sign, other) == lesson.is_minimal_pair(other, sign)

  spec all = dictionary.forms
  coding.image_is_left_handed(scheme, signs[sign].phases, all.at(sign), signs[turned].phases)
  coding.encoding_is_known(scheme, signs[turned].phases, all.at(turned))
  coding.encoding_is_known(scheme, signs[turned].phases, all.shape.image(all.at(sign)))
  focus.blanking_keeps_the_image(all.shape, lesson.focus.is_aside, all.at(sign))
  focus.an_image_pairs_alike(lesson.focus, other, sign, turned)
  focus.order_is_ignored(lesson.focus, other, sign)
}

// Both signs of a minimal pair say something about every feature that isn't set aside.
pub proof fn a_minimal_pair_has_no_gap(
  dictionary: Dictionary,
  lesson: Lesson,
  first: Size,
  second: Size,
  place: Size,
) {
  require lesson.is_of(dictionary), lesson.is_minimal_pair(first, second)
  require not lesson.sets_aside(place)

  spec scheme = dictionary.scheme
  spec ours = dictionary.signs[first].phases
  spec theirs = dictionary.signs[second].phases
  claim scheme.word_at(ours, place) is not :unrecorded
    and scheme.word_at(theirs, place) is not :unrecorded

  spec all = dictionary.forms
  coding.codes_differ_as_words_do(scheme, ours, all.at(first), theirs, all.at(second), place)
  coding.codes_differ_as_words_do(scheme, theirs, all.at(second), ours, all.at(first), place)
}

// No lesson marks a learner wrong for choosing some region's way to sign the answer's entry, with
// either hand dominant. The wrong answer differs from it in a feature that isn't set aside.
pub proof fn a_variant_is_never_wrong_in_a_lesson(
  dictionary: Dictionary,
  lesson: Lesson,
  exercise: LessonExercise,
  max_choices: Int,
  wrong: Size,
  variant: Size,
  seen: [Phase],
) {
  require lesson.is_of(dictionary), lesson.is_fair_exercise(exercise, exercise.answer, max_choices)
  require exercise.choices.has(wrong), wrong != exercise.answer

  spec scheme = dictionary.scheme
  spec signs = dictionary.signs

  require wrong < signs.size, exercise.answer < signs.size, variant < signs.size
  require name_of(signs[variant]) == name_of(signs[exercise.answer])
  require identical(seen, signs[variant].phases)
    or scheme.is_left_handed(signs[variant].phases, seen)

  spec size = max(signs[wrong].phases.size, seen.size) * coding.shape(scheme).width()
  claim name_of(signs[wrong]) != name_of(signs[variant])
  claim any place in 0..size {
    not lesson.sets_aside(place)
      and coding.words_differ(
        scheme.word_at(signs[wrong].phases, place),
        scheme.word_at(seen, place),
      )
  }

  spec all = dictionary.forms
  spec is_aside = lesson.focus.is_aside
  spec codes = if identical(seen, signs[variant].phases) {
    all.at(variant)
  } else {
    all.shape.image(all.at(variant))
  }

  unfold dictionary.entries.groups(signs)
  unfold lesson.entries.is_wrong_for(lesson.focus.forms, wrong, exercise.answer)
  prove lesson.focus.forms.differences(wrong, variant) > 0
  if not identical(seen, signs[variant].phases) {
    coding.image_is_left_handed(scheme, signs[variant].phases, all.at(variant), seen)
  }

  focus.blanking_keeps_the_image(all.shape, is_aside, all.at(variant))
  focus.what_differs_is_not_set_aside(all.shape, is_aside, all.at(wrong), codes)
  prove every place in 0..size {
    form.differ_at(all.at(wrong), codes, place) == coding.words_differ(
      scheme.word_at(signs[wrong].phases, place),
      scheme.word_at(seen, place),
    )
  } by {
    coding.codes_differ_as_words_do(scheme, signs[wrong].phases, all.at(wrong), seen, codes, place)
  }
}

// No call of a region's lesson shows a sign from another region, whichever sign it's asked about.
pub proof fn a_lesson_keeps_to_its_region(
  dictionary: Dictionary,
  region: Str,
  topic: FeatureName,
  set_aside: [FeatureName],
  asked: Size,
  seed: u64,
  max_choices: ChoiceCount,
  stranger: Size,
) {
  spec signs = dictionary.signs

  require asked < signs.size, stranger < signs.size
  require region_key(signs[stranger].region) is not none,
    region_key(signs[stranger].region) != region_key(region)

  claim if dictionary.lesson_for(region, topic, set_aside) returns lesson
      and lesson.minimal_pairs() returns pairs {
    every pair in pairs { pair.first != stranger and pair.second != stranger }
  }

  claim if dictionary.lesson_for(region, topic, set_aside) returns lesson
      and lesson.minimal_pairs_of(asked) returns pairs {
    every pair in pairs { pair.first != stranger and pair.second != stranger }
  }

  claim if dictionary.lesson_for(region, topic, set_aside) returns lesson
      and lesson.exercise(asked, seed, max_choices) returns some(exercise) {
    not exercise.choices.has(stranger)
  }

  claim if dictionary.lesson_for(region, topic, set_aside) returns lesson
      and lesson.to_record() returns rows {
    every row in rows { row.sign != stranger }
  }

  if dictionary.lesson_for(region, topic, set_aside) returns lesson {
    prove not lesson.focus.uses(stranger)
    an_unused_sign_would_pair_with_none(lesson, stranger)
    if lesson.minimal_pairs() returns pairs { all_pairs_are_used(lesson, pairs) }
    if lesson.exercise(asked, seed, max_choices) returns some(exercise) {
      choices_are_used(lesson, exercise, asked, max_choices)
    }
  }
}

// Naming a region loses no minimal pair among the signs that it uses, and adds none.
pub proof fn a_region_misses_no_minimal_pair(
  dictionary: Dictionary,
  region: Str,
  topic: FeatureName,
  set_aside: [FeatureName],
  first: Size,
  second: Size,
) {
  spec signs = dictionary.signs

  require first < signs.size, second < signs.size

  claim if dictionary.lesson(topic, set_aside) returns whole
      and dictionary.lesson_for(region, topic, set_aside) returns lesson {
    lesson.is_minimal_pair(first, second)
      == (whole.is_minimal_pair(first, second)
        and is_used_in(signs[first], region)
        and is_used_in(signs[second], region))
  }
}
