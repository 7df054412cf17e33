// Bitmaps of some thousands of signs, which let vector code compare a code with 512 signs at a
// time.
//
// For each place and each code, a block has a row with a bit for each sign, which is set if the
// sign has some other code recorded there. To compare a sign with a block, pick the row for each of
// its codes, and see which bits are set in two or more.
//
// A sign that begins with its right hand at rest is kept as its mirror image.
import parallel
import ./form { Code }
import ./forms { Forms, Shape }
import ./lanes { Tile, no_signs, tile_size }

pub const max_tiles = 32
const capacity = max_tiles * tile_size

// A row is `tile_count` tiles in a run, and is known by the index of its first.
pub type Block {
  pub readonly start: u32,  // How many signs are in the blocks before this one.
  pub readonly tiles: List<Tile>,
  pub readonly tile_count: Int where 1 <= it <= max_tiles,
  pub readonly max_phases: Size,
  columns: List<Column>,
}

// The rows for one place, which are together. `rows` has each code's, and `first` serves any code
// that no sign has there. The row for `unrecorded` has the signs that have a gap there.
type Column { first: Size, end: Size, rows: List<u32> }

// Divides these signs among blocks, in order.
pub fn blocks_of(all: Forms, signs: [u32]) -> List<Block> {
  // A core takes a block at a time, so they're of one size, and several come in fours.
  count = if signs.size <= capacity { 1 } else { signs.size.ceil_div(capacity).round_up(4) }
  size = max(signs.size, 1).ceil_div(count).round_up(tile_size)
  parallel.filled_by(signs.size.ceil_div(size), at => {
    Block.new(all, signs.chunk_up_to(at, size), u32(at * size))
  })
}

fn Block.new(all: Forms, signs: [u32], start: u32) -> Block {
  tile_count = signs.size.ceil_div(tile_size)
  max_phases = signs.map(sign => all.phase_count(sign)).max() else 0
  width = all.shape.width()

  // The first rows are those of `with_phases`, `nobody` and `complete`.
  var size: Size = (max_phases + 3) * tile_count
  var columns = new_columns(all, signs, max_phases * width, tile_count, edit size)

  // First each code's row gets the signs that have the code.
  var tiles = List.filled(size, no_signs)
  each_sign(all, signs, (lane, codes) => {
    (tile, word, bit) = (lane / tile_size, lane / 64 % 8, u64(1) << (lane % 64))
    for phases in 0..=all.phase_count(signs[lane]) {
      tiles[phases * tile_count + tile][word] |= bit
    }

    for place, code in codes { tiles[columns[place].rows[code] + tile][word] |= bit }
  })

  (nobody, complete) = ((max_phases + 1) * tile_count, (max_phases + 2) * tile_count)
  tiles.copy_items(0, complete, tile_count)
  for place, edit column in columns {
    turn_inside_out(edit tiles, column, (place / width + 1) * tile_count, complete, tile_count)

    // A code that every sign has, such as a resting hand's, needn't be compared.
    for edit row in column.rows {
      if tiles[row..][..tile_count].all(tile => lanes.is_empty(tile)) { row = u32(nobody) }
    }
  }

  Block { start, tiles, tile_count, max_phases, columns }
}

// Gives a row to each code that some sign has, at each place.
fn new_columns(
  all: Forms,
  signs: [u32],
  place_count: Size,
  tile_count: Size,
  edit size: Size,
) -> List<Column> {
  var used = List.filled(place_count, List.filled(form.ended + 1, false))
  each_sign(all, signs, (_, codes) => {
    for place, code in codes {
      edit is_used = used[place]
      if code >= is_used.size { is_used.grow_to(Int(code) + 1, false) }
      is_used[code] = true
    }
  })

  used.map(is_used => {
    first = size
    size += tile_count
    rows = List.filled_by(is_used.size, code => {
      if not (is_used[code] or code == form.unrecorded or code == form.ended) { return u32(first) }
      size += tile_count
      u32(size - tile_count)
    })

    Column { first, end: size, rows }
  })
}

inline fn each_sign(all: Forms, signs: [u32], visit: fn(Size, [Code])) {
  var image = List<Code>()
  for lane, sign in signs {
    codes = all.codes_of(sign)
    is_turned = is_kept_mirrored(all.shape, codes)
    if is_turned { all.shape.mirror(codes, edit image) }
    visit(lane, if is_turned { image[..] } else { codes })
  }
}

pub fn is_kept_mirrored(shape: Shape, codes: [Code]) -> Bool {
  shape.hand > 0 and codes[0] == form.resting
}

// Turns the signs that have each code into those that have another. `long_enough` is the row of
// those that have this place at all. Those with a gap here are taken out of the row `complete`.
simd fn turn_inside_out(
  edit tiles: [Tile],
  column: Column,
  long_enough: Size,
  complete: Size,
  tile_count: Size,
) {
  gaps = Int(column.rows[form.unrecorded])
  for tile in 0..tile_count {
    var recorded = copy tiles[tile], ended = copy tiles[tile]
    for k in 0..8 {
      recorded[k] ^= tiles[gaps + tile][k]
      ended[k] ^= tiles[long_enough + tile][k]
    }

    tiles[column.rows[form.ended] + tile] = ended
    for k in 0..8 { tiles[complete + tile][k] &= recorded[k] }
    var row = column.first
    while row < column.end {
      if row != gaps {
        edit bits = tiles[row + tile]
        for k in 0..8 { bits[k] ^= recorded[k] }
      }

      row += tile_count
    }
  }
}

// The row of the signs that have at least this many phases.
pub fn Block.with_phases(self, count: Size) -> Size { min(count, @max_phases + 1) * @tile_count }

pub fn Block.everybody(self) -> Size { @with_phases(0) }

pub fn Block.nobody(self) -> Size { @with_phases(@max_phases + 1) }

// The row of the signs that have no gaps.
pub fn Block.complete(self) -> Size { @nobody() + @tile_count }

// The row of the signs that have a recorded code at this place, other than this one.
pub fn Block.differing(self, place: Size, code: Code) -> Size {
  require code != form.unrecorded

  column = @columns.get(place) else return if code == form.ended { @nobody() } else { @everybody() }
  if code < column.rows.size { column.rows[code] } else { column.first }
}

// The row of the signs that have nothing recorded at this place.
pub fn Block.lacking(self, place: Size) -> Size {
  column = @columns.get(place) else return @nobody()
  column.first + @tile_count
}
