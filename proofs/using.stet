// Why a lesson's calls only show the signs that it uses.
part of signpairs

proof fn earlier_pairs_are_used(lesson: Lesson, end: Int) {
  decreases max(end, 0)
  claim every ends in lesson.pairs_before(end) {
    lesson.focus.uses(ends.0) and lesson.focus.uses(ends.1)
  }

  if end > 0 { earlier_pairs_are_used(lesson, end - 1) }
}

proof fn all_pairs_are_used(lesson: Lesson, pairs: [MinimalPair]) {
  require ends_in(pairs) == lesson.pairs_before(lesson.sign_count())
  claim every pair in pairs {
    lesson.focus.uses(pair.first) and lesson.focus.uses(pair.second)
  }

  earlier_pairs_are_used(lesson, lesson.sign_count())
}

proof fn choices_are_used(
  lesson: Lesson,
  exercise: LessonExercise,
  answer: Size,
  max_choices: Int,
) {
  require lesson.is_fair_exercise(exercise, answer, max_choices)
  claim every choice in exercise.choices { lesson.focus.uses(choice) }
}

proof fn an_unused_sign_would_pair_with_none(lesson: Lesson, sign: Int) {
  require not lesson.focus.uses(sign)
  claim every feature: Size { lesson.would_pair_with(sign, feature) == 0 }
}
