// How the table holds each sign.
part of forms

spec fn is_table(width: Int, codes: [Code], starts: [u32]) -> Bool {
  opaque

  width >= 0
    and starts.size > 0
    and starts[0] == 0
    and codes.size == starts[starts.size - 1] * width
    and not codes.has(form.ended)
    and (every i in 1..starts.size { starts[i - 1] <= starts[i] })
    and every start in starts { start <= starts[starts.size - 1] }
}

spec fn row_of(width: Int, codes: [Code], starts: [u32], sign: Int) -> [Code] {
  opaque

  if not 0 <= sign < starts.size - 1 { return [] }
  stretch(codes, starts[sign] * width, starts[sign + 1] * width)
}

spec fn stretch(codes: [Code], from: Int, to: Int) -> [Code] {
  if 0 <= from <= to <= codes.size { codes[from..to] } else { [] }
}

proof fn one_row_more(width: Int, codes: [Code], starts: [u32], row: [Code], end: u32) {
  require is_table(width, codes, starts), starts.size > 0, not row.has(form.ended)
  require end >= starts[starts.size - 1], row.size == (end - starts[starts.size - 1]) * width
  claim is_table(width, codes + row, starts + [end])
  claim row_of(width, codes + row, starts + [end], starts.size - 1) == row
  claim every sign in 0..starts.size - 1 {
    row_of(width, codes + row, starts + [end], sign) == row_of(width, codes, starts, sign)
  }
}

proof fn tables_join(a: Forms, b: Forms, starts: [u32]) {
  require a.width == b.width,
    starts.size == a.size() + b.size() + 1,
    starts[..a.starts.size] == a.starts
  require every i in a.starts.size..starts.size {
    starts[i] == a.starts[a.size()] + b.starts[i - a.size()]
  }

  spec codes = a.codes + b.codes
  claim is_table(a.width, codes, starts)
  claim every sign in 0..a.size() {
    row_of(a.width, codes, starts, sign) == row_of(a.width, a.codes, a.starts, sign)
  }

  claim every sign in a.size()..a.size() + b.size() {
    row_of(a.width, codes, starts, sign) == row_of(b.width, b.codes, b.starts, sign - a.size())
  }

  claim b.starts[0] == 0
}

proof fn all_signs_are_rows(all: Forms) {
  claim every sign in 0..all.size() {
    all.at(sign) == row_of(all.width, all.codes, all.starts, sign)
      and all.phases(sign) == all.starts[sign + 1] - all.starts[sign]
  }
}

// A sign has a code for each place in its phases, and none of them is `ended`.
pub proof fn sign_is_sound(all: Forms, sign: Int) {
  require 0 <= sign < all.size()
  claim all.at(sign).size == all.phases(sign) * all.shape.width()
  claim not all.at(sign).has(form.ended)
}
