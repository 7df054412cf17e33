// Lemmas on counting.
part of forms

// Two tests pass as often, if the numbers can be paired off so that each has its partner's answer.
pub proof fn partners_count_alike(
  size: Int,
  partner: fn(Int) -> Int,
  f: fn(Int) -> Bool,
  g: fn(Int) -> Bool,
) {
  require every i in 0..size {
    0 <= partner(i) < size and partner(partner(i)) == i and f(i) == g(partner(i))
  }

  claim range_list(0, size).count(f) == range_list(0, size).count(g)

  spec all = range_list(0, size)
  prove every i in 0..size { Int(f(i)) == all.sum(j => Int(j == partner(i) and f(i))) } by {
    only_one_counts(size, partner(i), j => Int(j == partner(i) and f(i)))
  }

  prove every j in 0..size { Int(g(j)) == all.sum(i => Int(j == partner(i) and f(i))) } by {
    only_one_counts(size, partner(j), i => Int(j == partner(i) and f(i)))
  }

  sum_by_rows_or_columns(
    all,
    all,
    (i, j) => Int(j == partner(i) and f(i)),
    i => Int(f(i)),
    j => Int(g(j)),
  )
}

proof fn only_one_counts(size: Int, one: Int, f: fn(Int) -> Int) {
  require every i in 0..size { i == one or f(i) == 0 }
  claim range_list(0, size).sum(f) == if 0 <= one < size { f(one) } else { 0 }
}

proof fn differences_past_the_end(short: [Code], long: [Code]) {
  require short.size <= long.size, not long.has(form.ended)
  claim (differences_in(short, long) > 0)
    == (long[short.size..].any(code => code != form.unrecorded)
      or any place in 0..short.size { differ_at(short, long, place) })

  if long[short.size..].find_where(code => code != form.unrecorded) is some(at) {
    prove differ_at(short, long, short.size + at)
  }

  count_range(range_list(0, long.size), place => differ_at(short, long, place))
}
