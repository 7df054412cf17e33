// Why an exercise stays fair as its choices are drawn and shuffled.
part of signpairs

spec fn Dictionary.are_drawn(self, choices: [Size], contrasts: [Pair], answer: Size) -> Bool {
  choices == with_seconds(answer, contrasts)
    and choices.all_distinct(choice => choice)
    and @are_fair_choices(choices, answer)
    and every pair in contrasts { @is_contrast(pair, answer, pair.second) }
}

proof fn one_choice_more(
  dictionary: Dictionary,
  choices: [Size],
  contrasts: [Pair],
  answer: Size,
  pair: Pair,
) {
  require dictionary.are_drawn(choices, contrasts, answer),
    dictionary.is_contrast(pair, answer, pair.second)
  require dictionary.can_join(choices, pair.second)
  claim dictionary.are_drawn(choices + [pair.second], contrasts + [pair], answer)
  claim not dictionary.can_join(choices + [pair.second], pair.second)
  claim every other: Size {
    if dictionary.can_join(choices + [pair.second], other) { dictionary.can_join(choices, other) }
  }
}

proof fn shuffling_keeps_it_fair(
  dictionary: Dictionary,
  drawn: [Size],
  made: Exercise,
  max_choices: Int,
) {
  require dictionary.are_drawn(drawn, made.contrasts, made.answer),
    is_permutation(made.choices, drawn),
    2 <= drawn.size <= max_choices
  claim dictionary.is_fair_exercise(made, made.answer, max_choices)
    and made.choices.size == drawn.size
  claim every other: Size {
    dictionary.can_join(made.choices, other) == dictionary.can_join(drawn, other)
  }
}
