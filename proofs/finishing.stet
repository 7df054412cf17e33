// Why the rows for each feature make just the list of what to record.
part of signpairs

spec fn Lesson.are_rows_for(self, rows: [Unfinished], feature: Size, end: Int) -> Bool {
  rows.all_distinct(row => row.sign)
    and (every row in rows { row.sign < end and @is_row(row, feature) })
    and every sign in 0..end {
      if @is_worth_finishing(sign, feature) {
        any row in rows { row.sign == sign }
      }
    }
}

proof fn gaps_are_what_a_sign_waits_for(lesson: Lesson, feature: Size) {
  claim every sign, gaps in lesson.focus.gaps {
    (gaps == :only_in(feature)) == lesson.waits_for(sign, feature)
  }
}

proof fn one_feature_more(lesson: Lesson, rows: [Unfinished], more: [Unfinished], feature: Size) {
  require feature < lesson.focus.forms.shape.feature_count()
  require lesson.are_the_rows(rows, feature),
    lesson.are_rows_for(more, feature, lesson.sign_count())
  claim lesson.are_the_rows(rows + more, feature + 1)

  prove every earlier in 0..feature {
    every sign in 0..lesson.sign_count() {
      not (lesson.waits_for(sign, earlier) and lesson.waits_for(sign, feature))
    }
  }
}

proof fn sorting_keeps_the_rows(
  lesson: Lesson,
  rows: [Unfinished],
  sorted: [Unfinished],
  end: Size,
) {
  require lesson.are_the_rows(rows, end), is_permutation(sorted, rows)
  claim lesson.are_the_rows(sorted, end)
}
