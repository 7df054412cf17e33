// Bitmaps of some thousands of signs, which let vector code compare a code with 512 signs at a
// time.
//
// For each place and each code, a block has a row with a bit for each sign, which is set if the
// sign has some other code recorded there. To compare a sign with a block, pick the row for each of
// its codes, and see which bits are set in two or more.
//
// A sign that begins with its right hand at rest is kept as its mirror image.
part proofs/bitmaps

import parallel
import ./form { Code }
import ./forms { Forms, Shape }
import ./lanes { Tile, tile_size }
import ./rows { bit, is_row }

pub const max_tiles = 32
const capacity = max_tiles * tile_size

type TileCount = Int where 1 <= it <= max_tiles

pub type Block {
  pub readonly start: u32,  // How many signs are in the blocks before this one.
  pub readonly tiles: List<Tile>,
  pub readonly tile_count: TileCount,  // In each row.
  pub readonly max_phases: Size,
  columns: List<Column>,
  pub readonly signs: ProofOnly<List<Kept>>,  // The sign in each lane.
}
  claim @signs.size <= tile_size * @tile_count
  claim are_bitmaps_of(@signs, @tiles, @tile_count, @max_phases, @columns)

// A block begins with a *header* of rows that aren't any place's. First come the signs that have at
// least 0 phases, at least 1, and so on up to `max_phases`. The next count gives a row with nobody,
// and the last row has the signs with no gaps. These return a row's number, and not its first tile.
inline fn nobody_row(max_phases: Size) -> Size { max_phases + 1 }

inline fn complete_row(max_phases: Size) -> Size { nobody_row(max_phases) + 1 }

inline fn header_rows(max_phases: Size) -> Size { complete_row(max_phases) + 1 }

// A sign, the way round that a block keeps it.
pub spec data Kept { codes: List<Code>, phases: Int }

// The rows for one place, which are together. `rows` has each code's, and `first` serves any code
// that no sign has there. The row for `unrecorded` has the signs that have a gap there.
type Column { first: Size, end: Size, rows: List<u32> }

// Divides these signs among blocks, in order.
pub fn blocks_of(all: Forms, signs: [u32]) -> List<Block> {
  proved require every sign in signs { sign < all.size() }
  claim are_blocks_of(result, all, signs)

  // A core takes a block at a time, so they're of one size, and several come in fours.
  count = if signs.size <= capacity { 1 } else { signs.size.ceil_div(capacity).round_up(4) }
  size = max(signs.size, 1).ceil_div(count).round_up(tile_size)
  blocks = parallel.filled_by(signs.size.ceil_div(size), at => {
    Block.new(all, signs[at * size..min(at * size + size, signs.size)], u32(at * size))
  })

  proof blocks_follow_on(blocks, all, signs, size)
  blocks
}

fn Block.new(all: Forms, signs: [u32], start: u32) -> Block {
  proved require every sign in signs { sign < all.size() }
  claim result.start == start and result.signs == each_kept(all, signs)

  tile_count: TileCount = signs.size.ceil_div(tile_size)
  max_phases = most_phases(all, signs)
  width = all.shape.width()
  spec own = each_kept(all, signs)
  proof kept_signs_fit(all, signs, max_phases)

  var size: Size = header_rows(max_phases) * tile_count
  var columns = new_columns(codes_used(all, signs, max_phases * width), tile_count, edit size)

  // First each code's row gets the signs that have the code.
  var tiles = mark_signs(all, signs, columns, tile_count, max_phases, size)
  proof marks_are_codes(own, tiles, tile_count, max_phases, columns)
  spec marked = tiles
  turn_inside_out(edit tiles, columns, tile_count, max_phases, width)
  proof turned_rows_differ(own, marked, tiles, tile_count, max_phases, columns, width)

  skip_empty_rows(edit columns, tiles, tile_count, max_phases, proof_only(own))
  Block { start, tiles, tile_count, max_phases, columns, signs: proof_only(own) }
}

fn most_phases(all: Forms, signs: [u32]) -> Size {
  claim every sign in signs { all.phases(sign) <= result }

  var most: Size = 0
  for sign in signs { most = max(most, all.phase_count(sign)) }
  most
}

// For each place, which codes some sign has there.
inline fn codes_used(all: Forms, signs: [u32], place_count: Size) -> List<List<Bool>> {
  claim result.size == place_count and every is_used in result { is_used.size > form.ended }
  claim every sign in each_kept(all, signs) { are_used(result, sign.codes, sign.codes.size) }

  var used = List.filled(place_count, List.filled(form.ended + 1, false)), image = List<Code>()
  for sign in signs {
    is_turned = mirror_to_keep(all, sign, edit image)
    codes = if is_turned { image[..] } else { all.codes_of(sign) }
    note_codes(edit used, codes)
  }

  used
}

inline fn note_codes(edit used: [List<Bool>], codes: [Code]) {
  claim are_used(used, codes, codes.size) and has_all_of(used, old used)

  for place, code in codes {
    edit is_used = used[place]
    if code >= is_used.size { is_used.grow_to(Int(code) + 1, false) }
    is_used[code] = true
  }
}

// Gives a row to each code that's used, at each place.
fn new_columns(used: [List<Bool>], tile_count: TileCount, edit size: Size) -> List<Column> {
  proved require is_row(size, tile_count), every is_used in used { is_used.size > form.ended }
  claim result.size == used.size
    and size >= old size
    and are_laid_out(result, tile_count, old size, size)
  claim every place, column in result { column.has_rows_for(used[place]) }

  var columns = List<Column>()
  for is_used in used {
    column = Column.new(is_used, tile_count, size)
    size = column.end
    columns.push(column)
  }

  columns
}

fn Column.new(is_used: [Bool], tile_count: TileCount, first: Size) -> Column {
  proved require is_row(first, tile_count), is_used.size > form.ended
  claim result.first == first and result.is_laid_out(tile_count) and result.has_rows_for(is_used)

  var own = List<u32>(), end = first + tile_count
  own.reserve_exact(is_used.size)
  for code, is_here in is_used {
    invariant own.size == code and is_row(end, tile_count) and end > first
    invariant if code == 0 { end == first + tile_count } else { own[0] == first + tile_count }
    invariant every i, row in own {
      is_row(row, tile_count)
        and first <= row < end
        and (row != first) == (is_used[i] or i == form.unrecorded or i == form.ended)
    }

    if is_here or code == form.unrecorded or code == form.ended {
      own.push(u32(end))
      end += tile_count
    } else {
      own.push(u32(first))
    }
  }

  Column { first, end, rows: own }
}

// If a block keeps this sign mirrored, puts its image in `image` and returns true.
inline fn mirror_to_keep(all: Forms, sign: Size, edit image: List<Code>) -> Bool {
  claim kept_codes(all, sign) == if result { image } else { all.at(sign) }

  codes = all.codes_of(sign)
  is_turned = is_kept_mirrored(all.shape, codes)
  if is_turned { all.shape.mirror(codes, edit image) }
  is_turned
}

pub fn is_kept_mirrored(shape: Shape, codes: [Code]) -> Bool {
  claim result == begins_at_rest(shape, codes)

  shape.hand > 0 and codes[0] == form.resting
}

fn mark_signs(
  all: Forms,
  signs: [u32],
  columns: [Column],
  tile_count: TileCount,
  max_phases: Size,
  size: Size,
) -> List<Tile> {
  proved require signs.size <= tile_size * tile_count, are_rows(columns, tile_count)
  claim result.size == size
    and are_marked(each_kept(all, signs), result, tile_count, max_phases, columns, signs.size)

  var tiles = rows.empty(size), image = List<Code>()
  for lane, sign in signs {
    is_turned = mirror_to_keep(all, sign, edit image)
    codes = if is_turned { image[..] } else { all.codes_of(sign) }
    mark_sign(edit tiles, tile_count, max_phases, columns, lane, codes, all.phase_count(sign))
  }

  tiles
}

inline fn mark_sign(
  edit tiles: [Tile],
  tile_count: TileCount,
  max_phases: Size,
  columns: [Column],
  added: Size,
  codes: [Code],
  phases: Size,
) {
  proved require added < tile_size * tile_count, are_rows(columns, tile_count)
  claim every row in 0..tiles.size {
    every lane in 0..tile_size * tile_count {
      if is_row(row, tile_count) {
        bit(tiles, row, lane)
          == (bit(old tiles, row, lane)
            or (lane == added
              and belongs(Kept { codes, phases }, row, tile_count, max_phases, columns)))
      }
    }
  }

  var next: Size = 0
  for count in 0..phases + 1 {
    invariant next == count * tile_count and is_row(next, tile_count)
    invariant every row in 0..tiles.size {
      every lane in 0..tile_size * tile_count {
        if is_row(row, tile_count) {
          bit(tiles, row, lane) == (bit(old tiles, row, lane) or (lane == added and row < next))
        }
      }
    }

    rows.set(edit tiles, tile_count, next, added)
    next += tile_count
  }

  if not codes.has(form.unrecorded) {
    rows.set(edit tiles, tile_count, complete_row(max_phases) * tile_count, added)
  }

  spec before = tiles
  for place, code in codes {
    invariant every row in 0..tiles.size {
      every lane in 0..tile_size * tile_count {
        if is_row(row, tile_count) {
          bit(tiles, row, lane)
            == (bit(before, row, lane) or (lane == added and picks(columns, codes, place, row)))
        }
      }
    }

    rows.set(edit tiles, tile_count, columns[place].rows[code], added)
  }
}

// Turns the signs that have each code into those that have another.
simd fn turn_inside_out(
  edit tiles: [Tile],
  columns: [Column],
  tile_count: TileCount,
  max_phases: Size,
  width: Size,
) {
  spec header = header_end(max_phases, tile_count)
  proved require are_laid_out(columns, tile_count, header, tiles.size),
    header <= tiles.size,
    columns.size == max_phases * width
  claim are_same(tiles, old tiles, tile_count, 0, header)
  claim every place, column in columns {
    is_turned(tiles, old tiles, tile_count, column, long_enough(place, width, tile_count))
  }

  for at, column in columns {
    invariant are_same(tiles, old tiles, tile_count, 0, header)
    invariant are_same(
      tiles,
      old tiles,
      tile_count,
      if at == 0 { header } else { columns[at - 1].end },
      tiles.size,
    )
    invariant every place in 0..at {
      is_turned(tiles, old tiles, tile_count, columns[place], long_enough(place, width, tile_count))
    }

    proof long_enough_is_in_the_header(at, width, tile_count, max_phases)
    turn_column(edit tiles, tile_count, column, (at / width + 1) * tile_count)
  }
}

// `present` is the row of the signs that have this place at all.
inline fn turn_column(edit tiles: [Tile], tile_count: TileCount, column: Column, present: Size) {
  proved require column.is_laid_out(tile_count), column.end <= tiles.size
  proved require is_row(present, tile_count), present < column.first
  claim are_same(tiles, old tiles, tile_count, 0, column.first)
    and are_same(tiles, old tiles, tile_count, column.end, tiles.size)
  claim is_turned(tiles, old tiles, tile_count, column, present)

  (everybody, recorded, gaps) = (0, column.first, column.first + tile_count)
  rows.set_to_just_one(edit tiles, tile_count, recorded, everybody, gaps)
  rows.set_to_just_one(edit tiles, tile_count, column.rows[form.ended], everybody, present)

  spec before = tiles
  var next = gaps + tile_count
  while next < column.end {
    invariant is_row(next, tile_count) and next > gaps
    invariant every row in 0..tiles.size {
      every lane in 0..tile_size * tile_count {
        if is_row(row, tile_count) {
          bit(tiles, row, lane)
            == (bit(before, row, lane)
              != (gaps + tile_count <= row < min(next, column.end) and bit(before, recorded, lane)))
        }
      }
    }

    prove every row in next + 1..next + tile_count { not is_row(row, tile_count) }

    rows.set_to_just_one(edit tiles, tile_count, next, next, recorded)
    next += tile_count
  }

  prove every row in recorded + 1..gaps + tile_count { row == gaps or not is_row(row, tile_count) }
}

// A code that every sign has, such as a resting hand's, needn't be compared.
fn skip_empty_rows(
  edit columns: [Column],
  tiles: [Tile],
  tile_count: TileCount,
  max_phases: Size,
  signs: ProofOnly<List<Kept>>,
) {
  proved require are_bitmaps_of(signs, tiles, tile_count, max_phases, columns)
  claim are_bitmaps_of(signs, tiles, tile_count, max_phases, columns)

  nobody = u32(nobody_row(max_phases) * tile_count)

  for place in 0..columns.size { skip_empty(edit columns[place], tiles, tile_count, nobody) }
}

inline fn skip_empty(edit column: Column, tiles: [Tile], tile_count: TileCount, nobody: u32) {
  proved require every lane in 0..tile_size * tile_count { not bit(tiles, nobody, lane) }
  claim column.has_same_bits(old column, tiles, tile_count)

  for code in 0..column.rows.size {
    if rows.is_empty(tiles, tile_count, column.rows[code]) { column.rows[code] = nobody }
  }
}

// The row of the signs that have at least this many phases.
pub fn Block.with_phases(self, count: Size) -> Size {
  claim every lane in 0..@lane_count() {
    @has(result, lane) == (lane < @signs.size and @signs[lane].phases >= count)
  }

  min(count, nobody_row(@max_phases)) * @tile_count
}

pub fn Block.everybody(self) -> Size {
  claim every lane in 0..@lane_count() { @has(result, lane) == (lane < @signs.size) }

  @with_phases(0)
}

pub fn Block.nobody(self) -> Size {
  claim every lane in 0..@lane_count() { not @has(result, lane) }

  @with_phases(nobody_row(@max_phases))
}

// The row of the signs that have no gaps.
pub fn Block.complete(self) -> Size {
  claim every lane in 0..@lane_count() {
    @has(result, lane) == (lane < @signs.size and not @signs[lane].codes.has(form.unrecorded))
  }

  complete_row(@max_phases) * @tile_count
}

// The row of the signs that have a recorded code at this place, other than this one.
pub fn Block.differing(self, place: Size, code: Code) -> Size {
  require code != form.unrecorded
  claim every lane in 0..@lane_count() {
    @has(result, lane) == (lane < @signs.size and differs(@signs[lane].codes, place, code))
  }

  column = @columns.get(place) else return if code == form.ended { @nobody() } else { @everybody() }
  if code < column.rows.size { column.rows[code] } else { column.first }
}

// The row of the signs that have nothing recorded at this place.
pub fn Block.lacking(self, place: Size) -> Size {
  claim every lane in 0..@lane_count() {
    @has(result, lane) == (lane < @signs.size and form.lacks(@signs[lane].codes, place))
  }

  column = @columns.get(place) else return @nobody()
  column.first + @tile_count
}

// The words that claims use for a block.

pub spec fn Block.lane_count(self) -> Int { tile_size * @tile_count }

pub spec fn Block.has(self, row: Int, lane: Int) -> Bool { bit(@tiles, row, lane) }

// Whether a sign has some other code recorded at this place.
pub spec fn differs(codes: [Code], place: Int, code: Code) -> Bool {
  not form.lacks(codes, place) and (codes.get(place) else form.ended) != code
}

pub spec fn begins_at_rest(shape: Shape, codes: [Code]) -> Bool {
  shape.hand > 0 and codes.get(0) == form.resting
}

pub spec fn kept_codes(all: Forms, sign: Int) -> [Code] {
  if begins_at_rest(all.shape, all.at(sign)) { all.shape.image(all.at(sign)) } else { all.at(sign) }
}

pub spec fn kept(all: Forms, sign: Int) -> Kept {
  Kept { codes: kept_codes(all, sign), phases: all.phases(sign) }
}

spec fn each_kept(all: Forms, signs: [u32]) -> [Kept] { signs.map(sign => kept(all, sign)) }

// Whether the blocks have just these signs, in order.
pub spec fn are_blocks_of(blocks: [Block], all: Forms, signs: [u32]) -> Bool {
  signs_before(blocks, blocks.size) == signs.size and every at, each in blocks {
    each.start == signs_before(blocks, at) and each.holds(all, signs)
  }
}

pub spec fn signs_before(blocks: [Block], at: Int) -> Int {
  if 0 < at <= blocks.size { blocks[at - 1].start + blocks[at - 1].signs.size } else { 0 }
}

pub spec fn Block.holds(self, all: Forms, signs: [u32]) -> Bool {
  @start + @signs.size <= signs.size
    and every lane, sign in @signs { sign == kept(all, signs[@start + lane]) }
}
