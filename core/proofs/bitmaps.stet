// What a block's rows hold at each stage of its making.
part of block

// The number of the header's last row, which has the signs with no gaps.
spec fn last_in_header(max_phases: Int) -> Int { max_phases + 2 }

// The first tile after the header.
spec fn header_end(max_phases: Int, tile_count: Int) -> Int {
  (last_in_header(max_phases) + 1) * tile_count
}

// The finished rows.

spec fn are_bitmaps_of(
  signs: [Kept],
  tiles: [Tile],
  tile_count: Int,
  max_phases: Int,
  columns: [Column],
) -> Bool {
  opaque

  has_header(signs, tiles, tile_count, max_phases)
    and (every sign in signs {
      0 <= sign.phases <= max_phases and sign.codes.size <= columns.size
    })
    and every place, column in columns { column.is_right(signs, tiles, tile_count, place) }
}

spec fn has_header(signs: [Kept], tiles: [Tile], tile_count: Int, max_phases: Int) -> Bool {
  (every count in 0..last_in_header(max_phases) { is_counted(signs, tiles, tile_count, count) })
    and every lane in 0..tile_size * tile_count {
      bit(tiles, last_in_header(max_phases) * tile_count, lane)
        == (lane < signs.size and not signs[lane].codes.has(form.unrecorded))
    }
}

spec fn is_counted(signs: [Kept], tiles: [Tile], tile_count: Int, count: Int) -> Bool {
  opaque

  every lane in 0..tile_size * tile_count {
    bit(tiles, count * tile_count, lane) == (lane < signs.size and signs[lane].phases >= count)
  }
}

spec fn Column.is_right(self, signs: [Kept], tiles: [Tile], tile_count: Int, place: Int) -> Bool {
  opaque

  (every lane in 0..tile_size * tile_count {
    bit(tiles, @first + tile_count, lane)
      == (lane < signs.size and form.lacks(signs[lane].codes, place))
  })
    and every code: Code {
      every lane in 0..tile_size * tile_count {
        code == form.unrecorded
          or bit(tiles, @row(code), lane)
            == (lane < signs.size and differs(signs[lane].codes, place, code))
      }
    }
}

spec fn Column.row(self, code: Code) -> Int {
  if code < @rows.size { @rows[code] } else { @first }
}

proof fn blocks_follow_on(blocks: [Block], all: Forms, signs: [u32], size: Int) {
  require size > 0, blocks.size == signs.size.ceil_div(size)
  require every at, each in blocks {
    each.start == at * size
      and at * size <= signs.size
      and each.signs == each_kept(all, signs[each.start..min(each.start + size, signs.size)])
  }

  claim are_blocks_of(blocks, all, signs)
}

// A kept sign has the sizes of the sign itself.
pub proof fn kept_is_sound(all: Forms, sign: Int) {
  require 0 <= sign < all.size()
  claim kept_codes(all, sign).size == all.phases(sign) * all.shape.width()
  claim not kept_codes(all, sign).has(form.ended)
  claim kept_codes(all, sign).has(form.unrecorded) == not all.is_recorded(sign)

  forms.image_has(all.shape, all.at(sign), form.ended)
}

spec fn Kept.fits(self, max_phases: Int, width: Int) -> Bool {
  0 <= @phases <= max_phases
    and @codes.size == @phases * width
    and @codes.size <= max_phases * width
    and not @codes.has(form.ended)
}

proof fn kept_signs_fit(all: Forms, signs: [u32], max_phases: Int) {
  require every sign in signs { sign < all.size() and all.phases(sign) <= max_phases }
  claim every lane, sign in each_kept(all, signs) { sign.fits(max_phases, all.shape.width()) } by {
    kept_is_sound(all, signs[lane])
  }
}

// Laying the rows out.

spec fn are_used(used: [List<Bool>], codes: [Code], end: Int) -> Bool {
  end <= used.size and end <= codes.size and every place in 0..end {
    codes[place] < used[place].size and used[place][codes[place]]
  }
}

spec fn has_all_of(used: [List<Bool>], earlier: [List<Bool>]) -> Bool {
  used.size == earlier.size and every place, was_used in earlier {
    used[place].size >= was_used.size
      and every code, was in was_used { used[place][code] or not was }
  }
}

spec fn Column.has_rows_for(self, is_used: [Bool]) -> Bool {
  @rows.size == is_used.size
    and every code, is_here in is_used { not is_here or @rows[code] != @first }
}

spec fn are_distinct(own: [u32], first: Int) -> Bool {
  every a in 0..own.size {
    every b in 0..own.size { a == b or own[a] == first or own[a] != own[b] }
  }
}

spec fn Column.is_laid_out(self, tile_count: Int) -> Bool {
  is_row(@first, tile_count)
    and is_row(@end, tile_count)
    and @rows.size > form.ended
    and @rows[form.unrecorded] == @first + tile_count
    and @rows[form.ended] != @first
    and @first < @end
    and (every row in @rows { is_row(row, tile_count) and @first <= row < @end })
    and are_distinct(@rows, @first)
}

spec fn are_laid_out(columns: [Column], tile_count: Int, from: Int, to: Int) -> Bool {
  (every column in columns {
    column.is_laid_out(tile_count) and from <= column.first and column.end <= to
  })
    and every later in 0..columns.size {
      every earlier in 0..later { columns[earlier].end <= columns[later].first }
    }
}

spec fn are_rows(columns: [Column], tile_count: Int) -> Bool {
  every column in columns {
    every row in column.rows { is_row(row, tile_count) }
  }
}

// Marking each sign in the rows of its own codes.

spec fn picks(columns: [Column], codes: [Code], end: Int, row: Int) -> Bool {
  end > 0
    and (picks(columns, codes, end - 1, row)
      or (end <= columns.size
        and end <= codes.size
        and columns[end - 1].row(codes[end - 1]) == row))
}

spec fn belongs(sign: Kept, row: Int, tile_count: Int, max_phases: Int, columns: [Column]) -> Bool {
  row < (sign.phases + 1) * tile_count
    or (row == last_in_header(max_phases) * tile_count and not sign.codes.has(form.unrecorded))
    or picks(columns, sign.codes, sign.codes.size, row)
}

spec fn are_marked(
  signs: [Kept],
  tiles: [Tile],
  tile_count: Int,
  max_phases: Int,
  columns: [Column],
  end: Int,
) -> Bool {
  every row in 0..tiles.size {
    every lane in 0..tile_size * tile_count {
      if is_row(row, tile_count) {
        bit(tiles, row, lane)
          == (lane < end
            and lane < signs.size
            and belongs(signs[lane], row, tile_count, max_phases, columns))
      }
    }
  }
}

spec fn Column.is_marked(self, signs: [Kept], tiles: [Tile], tile_count: Int, place: Int) -> Bool {
  opaque

  (every sign in signs {
    if sign.codes.get(place) is some(code) { @row(code) != @first }
  })
    and every row in @first..@end {
      every lane in 0..tile_size * tile_count {
        if is_row(row, tile_count) {
          bit(tiles, row, lane)
            == (lane < signs.size
              and signs[lane].codes.get(place) is some(code)
              and @row(code) == row)
        }
      }
    }
}

proof fn marks_are_codes(
  signs: [Kept],
  tiles: [Tile],
  tile_count: Int,
  max_phases: Int,
  columns: [Column],
) {
  spec header = header_end(max_phases, tile_count)

  require tile_count > 0,
    max_phases >= 0,
    header <= tiles.size,
    are_laid_out(columns, tile_count, header, tiles.size)
  require are_marked(signs, tiles, tile_count, max_phases, columns, signs.size)
  require every sign in signs {
    0 <= sign.phases <= max_phases and sign.codes.size <= columns.size
  }

  require every sign in signs {
    every place, code in sign.codes { columns[place].row(code) != columns[place].first }
  }

  claim has_header(signs, tiles, tile_count, max_phases)
  claim every place, column in columns { column.is_marked(signs, tiles, tile_count, place) } by {
    column_is_marked(signs, tiles, tile_count, max_phases, columns, place)
  }

  prove every count in 0..last_in_header(max_phases) {
    is_counted(signs, tiles, tile_count, count)
  } by {
    header_is_marked(signs, tiles, tile_count, max_phases, columns, count)
  }

  header_is_marked(signs, tiles, tile_count, max_phases, columns, last_in_header(max_phases))
}

proof fn header_is_marked(
  signs: [Kept],
  tiles: [Tile],
  tile_count: Int,
  max_phases: Int,
  columns: [Column],
  count: Int,
) {
  spec header = header_end(max_phases, tile_count)

  require tile_count > 0,
    0 <= count <= last_in_header(max_phases),
    header <= tiles.size,
    are_laid_out(columns, tile_count, header, tiles.size)
  require are_marked(signs, tiles, tile_count, max_phases, columns, signs.size)
  require every sign in signs {
    0 <= sign.phases <= max_phases and sign.codes.size <= columns.size
  }

  claim every lane in 0..tile_size * tile_count {
    bit(tiles, count * tile_count, lane)
      == (lane < signs.size
        and if count == last_in_header(max_phases) {
          not signs[lane].codes.has(form.unrecorded)
        } else {
          signs[lane].phases >= count
        })
  }
}

proof fn column_is_marked(
  signs: [Kept],
  tiles: [Tile],
  tile_count: Int,
  max_phases: Int,
  columns: [Column],
  place: Int,
) {
  spec header = header_end(max_phases, tile_count)

  require tile_count > 0,
    max_phases >= 0,
    are_laid_out(columns, tile_count, header, tiles.size),
    0 <= place < columns.size
  require are_marked(signs, tiles, tile_count, max_phases, columns, signs.size)
  require every sign in signs {
    0 <= sign.phases <= max_phases and sign.codes.size <= columns.size
  }

  require every sign in signs {
    every at, code in sign.codes { columns[at].row(code) != columns[at].first }
  }

  claim columns[place].is_marked(signs, tiles, tile_count, place)

  spec column = columns[place]
  prove every row in column.first..column.end {
    every sign in signs {
      belongs(sign, row, tile_count, max_phases, columns)
        == (sign.codes.get(place) is some(code) and column.row(code) == row)
    }
  }
}

// Turning the rows inside out.

spec fn are_same(tiles: [Tile], before: [Tile], tile_count: Int, from: Int, to: Int) -> Bool {
  every row in from..to {
    every lane in 0..tile_size * tile_count {
      if is_row(row, tile_count) { bit(tiles, row, lane) == bit(before, row, lane) }
    }
  }
}

// The row of the signs that have a place at all.
spec fn long_enough(place: Int, width: Int, tile_count: Int) -> Int {
  opaque

  if width > 0 { (place / width + 1) * tile_count } else { 0 }
}

proof fn long_enough_is_in_the_header(place: Int, width: Int, tile_count: Int, max_phases: Int) {
  require 0 <= place < max_phases * width, width >= 0, tile_count > 0
  claim width > 0
    and 0 <= place / width < max_phases
    and long_enough(place, width, tile_count) == (place / width + 1) * tile_count
  claim is_row(long_enough(place, width, tile_count), tile_count) and is_row(0, tile_count)
  claim 0 < long_enough(place, width, tile_count) < header_end(max_phases, tile_count)
}

spec fn is_turned(
  tiles: [Tile],
  before: [Tile],
  tile_count: Int,
  column: Column,
  present: Int,
) -> Bool {
  every row in column.first..column.end {
    every lane in 0..tile_size * tile_count {
      if is_row(row, tile_count) {
        bit(tiles, row, lane) == turned(before, tile_count, column, present, row, lane)
      }
    }
  }
}

spec fn turned(
  before: [Tile],
  tile_count: Int,
  column: Column,
  present: Int,
  row: Int,
  lane: Int,
) -> Bool {
  gaps = column.first + tile_count
  is_recorded = bit(before, 0, lane) != bit(before, gaps, lane)
  if row == gaps { return bit(before, row, lane) }
  if row == column.first { return is_recorded }
  if row == column.row(form.ended) {
    return is_recorded != (bit(before, 0, lane) != bit(before, present, lane))
  }

  is_recorded != bit(before, row, lane)
}

proof fn turned_column_differs(
  signs: [Kept],
  marked: [Tile],
  tiles: [Tile],
  tile_count: Int,
  column: Column,
  place: Int,
  present: Int,
) {
  require tile_count > 0,
    place >= 0,
    column.is_laid_out(tile_count),
    column.is_marked(signs, marked, tile_count, place)
  require is_turned(tiles, marked, tile_count, column, present)
  require every sign in signs { not sign.codes.has(form.ended) }
  require every lane in 0..tile_size * tile_count {
    bit(marked, 0, lane) == (lane < signs.size)
      and bit(marked, present, lane) == (lane < signs.size and place < signs[lane].codes.size)
  }

  claim column.is_right(signs, tiles, tile_count, place)
}

proof fn turned_rows_differ(
  signs: [Kept],
  marked: [Tile],
  tiles: [Tile],
  tile_count: Int,
  max_phases: Int,
  columns: [Column],
  width: Int,
) {
  require tile_count > 0, max_phases >= 0, width >= 0, columns.size == max_phases * width
  require every sign in signs { sign.fits(max_phases, width) }
  require has_header(signs, marked, tile_count, max_phases),
    are_same(tiles, marked, tile_count, 0, header_end(max_phases, tile_count))
  require every place, column in columns {
    column.is_laid_out(tile_count)
      and column.is_marked(signs, marked, tile_count, place)
      and is_turned(tiles, marked, tile_count, column, long_enough(place, width, tile_count))
  }

  claim are_bitmaps_of(signs, tiles, tile_count, max_phases, columns)

  prove every place, column in columns { column.is_right(signs, tiles, tile_count, place) } by {
    unfold is_counted(signs, marked, tile_count, 0)
    unfold is_counted(signs, marked, tile_count, place / width + 1)

    turned_column_differs(
      signs,
      marked,
      tiles,
      tile_count,
      column,
      place,
      long_enough(place, width, tile_count),
    )
  }
}

// Skipping the rows that are empty.

spec fn Column.has_same_bits(self, before: Column, tiles: [Tile], tile_count: Int) -> Bool {
  @first == before.first and @rows.size == before.rows.size and every code, row in @rows {
    every lane in 0..tile_size * tile_count {
      bit(tiles, row, lane) == bit(tiles, before.rows[code], lane)
    }
  }
}
