// The vector code, which compares one sign with 512 others at a time.
//
// The signs are kept in tiles of 512. For each place in a form and each code, a tile has a row with
// a bit for each sign, which is set if the sign has some other code recorded there. To compare a
// sign with a tile, pick the row for each of its codes, and see which bits are set in two or more.
// That takes a load and two bit operations for each code, and an unrecorded code picks no row.
//
// The sieve never drops a sign that's near. It may keep a few that aren't, so callers count
// exactly.
import masks
import parallel
import ./form { Code, Form }

const tile_size = 512

// A bit for each sign in a tile.
type Row = [u64; 8]

const no_signs: Row = [0; 8]
const all_signs: Row = [u64.max_value(); 8]

// Every tile begins with those two rows, which serve the places that no sign is long enough to
// have.
const nobody_differs: u32 = 0
const everybody_differs: u32 = 1

// Says which row each code picks at one place. A column's rows are together, and the first is for
// any code that no sign has there.
type Column { first_row: u32, end_row: u32, rows: List<u32> }

// The same in every tile.
type Layout { right: List<Column>, left: List<Column>, face: List<Column>, row_count: u32 }

// `complete` has the signs that have no unrecorded code.
type Tile { rows: List<Row>, present: Row, complete: Row }

// The rows that one code picks, for a sign as it's written and for its mirror image.
type Step { straight: u32, mirrored: u32 }

// A complete sign, ready to be compared with tiles.
type Probe { position: Size, steps: List<Step> }

// How much of a sign a form stands for.
type Extent = whole | beginning

// How many differences a sign may have, to be kept.
pub type Tolerance = no_difference | at_most_one | exactly_one

pub type Sieve { layout: Layout, tiles: List<Tile>, probes: List<Probe> }

pub fn Sieve.new(forms: [Form]) -> Sieve {
  layout = Layout.new(forms)
  tiles = parallel.map(forms.chunks(tile_size).list(), chunk => Tile.new(layout, chunk))
  var probes = List<Probe>()
  for position, sign in forms {
    if sign.is_complete() {
      probes.push(Probe { position, steps: layout.steps(sign, :whole) })
    }
  }

  Sieve { layout, tiles, probes }
}

// Returns, in order, the positions of the signs that may have at most one difference from this one.
pub fn Sieve.near(self, sign: Form) -> List<Size> {
  @near_any([@layout.steps(sign, :whole)], :at_most_one)
}

simd fn Sieve.near_any(self, searches: [List<Step>], tolerance: Tolerance) -> List<Size> {
  var found = List<Size>()
  for at, tile in @tiles {
    var near_any = no_signs
    for steps in searches {
      near = sift(tile.rows, steps, tile.present, tolerance)
      for k in 0..8 { near_any[k] |= near[k] }
    }

    each_lane(near_any, lane => found.push(at * tile_size + lane))
  }

  found
}

pub fn Sieve.tile_count(self) -> Size { @tiles.size }

// Returns, in order, the pairs of complete signs that may have exactly one difference, and whose
// earlier sign is in this tile. The tile stays in the cache while the later signs stream past it.
pub fn Sieve.near_pairs(self, tile: Size) -> List<(Size, Size)> {
  start = tile * tile_size
  later = @probes[@probes.partition_point(probe => probe.position <= start)..]
  var found = sift_many(@tiles[tile], start, later)
  found.sort_by_int(pair => pair.0)
  found
}

simd fn sift_many(tile: Tile, start: Size, probes: [Probe]) -> List<(Size, Size)> {
  var found = List<(Size, Size)>()
  for probe in probes {
    each_lane(sift(tile.rows, probe.steps, tile.complete, :exactly_one), lane => {
      if start + lane < probe.position { found.push((start + lane, probe.position)) }
    })
  }

  found
}

// Returns those of `among` that are within the tolerance, one way round or the other.
inline fn sift(rows: [Row], steps: [Step], among: Row, tolerance: Tolerance) -> Row {
  // To allow no difference, start as if every sign already had one.
  head_start = if tolerance is :no_difference { all_signs } else { no_signs }
  var once = head_start, twice = no_signs, once_mirrored = head_start, twice_mirrored = no_signs
  for step in steps {
    straight = rows[step.straight]
    mirrored = rows[step.mirrored]
    for k in 0..8 {
      twice[k] |= once[k] & straight[k]
      once[k] |= straight[k]
      twice_mirrored[k] |= once_mirrored[k] & mirrored[k]
      once_mirrored[k] |= mirrored[k]
    }
  }

  var near = no_signs
  for k in 0..8 { near[k] = among[k] & ~(twice[k] & twice_mirrored[k]) }
  if tolerance is :exactly_one {
    for k in 0..8 { near[k] &= once[k] & once_mirrored[k] }
  }

  near
}

inline fn each_lane(row: Row, visit: fn(Size)) {
  // Most rows are empty.
  var any_word = u64(0)
  for k in 0..8 { any_word |= row[k] }
  if any_word == 0 { return }

  for k in 0..8 {
    var word = row[k]
    for _ in 0..word.count_ones() {
      visit(64 * k + masks.first_set_bit(word))
      word = masks.clear_first_set_bit(word)
    }
  }
}

fn add_lane(edit row: Row, lane: Size) { row[lane / 64] |= u64(1) << (lane % 64) }

fn Layout.new(forms: [Form]) -> Layout {
  var row_count = everybody_differs + 1
  right = new_columns(forms.map(sign => sign.right[..]), edit row_count)
  left = new_columns(forms.map(sign => sign.left[..]), edit row_count)
  face = new_columns(forms.map(sign => sign.face[..]), edit row_count)
  Layout { right, left, face, row_count }
}

// Gives a row to each code that some sign has, at each place in one part of the body.
fn new_columns(signs: [[Code]], edit row_count: u32) -> List<Column> {
  var columns = List<Column>()
  for at in 0..(signs.map(codes => codes.size).max() else 0) {
    first_row = row_count
    row_count += 1
    var rows = List<u32>()
    for codes in signs {
      code = form.code_at(codes, at)
      if code >= rows.size { rows.grow_to(Int(code) + 1, first_row) }
      if code != form.unrecorded and rows[code] == first_row {
        rows[code] = row_count
        row_count += 1
      }
    }

    columns.push(Column { first_row, end_row: row_count, rows })
  }

  columns
}

fn Layout.steps(self, sign: Form, extent: Extent) -> List<Step> {
  var steps = List<Step>()
  add_steps(edit steps, sign.right, extent, @right, @left)
  add_steps(edit steps, sign.left, extent, @left, @right)
  add_steps(edit steps, sign.face, extent, @face, @face)
  steps
}

// This goes just one place past a whole sign's end, which is enough to drop nearly every longer
// sign, and to see a difference from every longer one that's complete. So one very long sign
// doesn't slow down all the others.
fn add_steps(
  edit steps: List<Step>,
  codes: [Code],
  extent: Extent,
  same_side: [Column],
  other_side: [Column],
) {
  for at in 0..codes.size + Int(extent is :whole) {
    code = form.code_at(codes, at)
    if code == form.unrecorded { continue }
    steps.push(Step {
      straight: row_for(same_side, at, code),
      mirrored: row_for(other_side, at, form.mirrored(code)),
    })
  }
}

fn row_for(columns: [Column], at: Size, code: Code) -> u32 {
  if columns.get(at) is some(column) { return column.rows.get(code) else column.first_row }
  if code == form.ended { nobody_differs } else { everybody_differs }
}

fn Tile.new(layout: Layout, forms: [Form]) -> Tile {
  var rows = List.filled(layout.row_count, no_signs)
  rows[everybody_differs] = all_signs
  fill_rows(edit rows, layout.right, forms.map(sign => sign.right[..]))
  fill_rows(edit rows, layout.left, forms.map(sign => sign.left[..]))
  fill_rows(edit rows, layout.face, forms.map(sign => sign.face[..]))

  var present = no_signs, complete = no_signs
  for lane, sign in forms {
    add_lane(edit present, lane)
    if sign.is_complete() { add_lane(edit complete, lane) }
  }

  Tile { rows, present, complete }
}

fn fill_rows(edit rows: [Row], columns: [Column], signs: [[Code]]) {
  for at, column in columns {
    // First each code's row gets the signs that have the code, and then it's turned inside out.
    var recorded = no_signs
    for lane, codes in signs {
      code = form.code_at(codes, at)
      if code == form.unrecorded { continue }
      add_lane(edit recorded, lane)
      add_lane(edit rows[column.rows[code]], lane)
    }

    for edit row in rows[column.first_row..column.end_row] {
      for k in 0..8 { row[k] ^= recorded[k] }
    }
  }
}
