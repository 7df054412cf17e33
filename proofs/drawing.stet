// Why an exercise stays fair as its choices are drawn and shuffled.
part of signpairs

spec fn Dictionary.are_drawn(self, choices: [Size], contrasts: [Pair], answer: Size) -> Bool {
  choices == with_seconds(answer, contrasts)
    and choices.all_distinct(choice => choice)
    and @are_fair_choices(choices, answer)
    and every pair in contrasts { @is_contrast(pair, answer, pair.second) }
}

proof fn one_choice_more(
  dictionary: Dictionary,
  choices: [Size],
  contrasts: [Pair],
  answer: Size,
  pair: Pair,
) {
  require dictionary.are_drawn(choices, contrasts, answer),
    dictionary.is_contrast(pair, answer, pair.second)
  require dictionary.can_join(choices, pair.second)
  claim dictionary.are_drawn(choices + [pair.second], contrasts + [pair], answer)
  claim not dictionary.can_join(choices + [pair.second], pair.second)
  claim every other: Size {
    if dictionary.can_join(choices + [pair.second], other) { dictionary.can_join(choices, other) }
  }
}

proof fn shuffling_keeps_it_fair(
  dictionary: Dictionary,
  drawn: [Size],
  made: Exercise,
  max_choices: Int,
) {
  require dictionary.are_drawn(drawn, made.contrasts, made.answer),
    is_permutation(made.choices, drawn),
    2 <= drawn.size <= max_choices
  claim dictionary.is_fair_exercise(made, made.answer, max_choices)
    and made.choices.size == drawn.size
  claim every other: Size {
    dictionary.can_join(made.choices, other) == dictionary.can_join(drawn, other)
  }
}

// The same for a lesson's.

spec fn Lesson.are_drawn(self, choices: [Size], contrasts: [MinimalPair], answer: Size) -> Bool {
  choices == with_wrong_answers(answer, contrasts) and @are_fair(choices, contrasts, answer)
}

proof fn partners_are_minimal_pairs(lesson: Lesson, sign: Int, partners: [Partner]) {
  require partners.map(partner => partner.sign)
    == groups.plain_partners(lesson.focus, lesson.entries.of, none, sign, 0)
  claim every partner in partners { lesson.is_minimal_pair(sign, partner.sign) }
  claim every other in 0..lesson.sign_count() {
    if lesson.is_minimal_pair(sign, other) {
      any partner in partners { partner.sign == other }
    }
  }
}

proof fn one_contrast_more(
  lesson: Lesson,
  choices: [Size],
  contrasts: [MinimalPair],
  answer: Size,
  pair: MinimalPair,
) {
  spec entries = lesson.entries
  spec all = lesson.focus.forms

  require lesson.are_drawn(choices, contrasts, answer), entries.can_join(all, choices, pair.second)
  require pair.first == answer,
    lesson.is_minimal_pair(answer, pair.second),
    lesson.is_described(pair)

  claim lesson.are_drawn(choices + [pair.second], contrasts + [pair], answer)
  claim not entries.can_join(all, choices + [pair.second], pair.second)
  claim every other: Size {
    if entries.can_join(all, choices + [pair.second], other) {
      entries.can_join(all, choices, other)
    }
  }
}

proof fn shuffling_keeps_a_lesson_fair(
  lesson: Lesson,
  drawn: [Size],
  made: LessonExercise,
  max_choices: Int,
) {
  require lesson.are_drawn(drawn, made.contrasts, made.answer),
    is_permutation(made.choices, drawn),
    2 <= drawn.size <= max_choices
  claim lesson.is_fair_exercise(made, made.answer, max_choices) and made.choices.size == drawn.size
  claim every other: Size {
    lesson.entries.can_join(lesson.focus.forms, made.choices, other)
      == lesson.entries.can_join(lesson.focus.forms, drawn, other)
  }
}
