// Rows of bits, end to end in a list of tiles. A row is `tile_count` tiles in a run, and is known
// by the index of its first.
import ./lanes { Tile, tile_size }

pub spec fn is_row(row: Int, tile_count: Int) -> Bool {
  opaque

  row >= 0 and tile_count > 0 and row % tile_count == 0
}

// Whether a lane's bit is set in a row.
pub spec fn bit(tiles: [Tile], row: Int, lane: Int) -> Bool {
  opaque

  lane >= 0
    and 0 <= row + lane / tile_size < tiles.size
    and lanes.has(tiles[row + lane / tile_size], lane % tile_size)
}

// How many of these rows have a lane's bit set.
pub spec fn hits(tiles: [Tile], picked: [u32], lane: Int) -> Int {
  opaque

  claim result >= 0

  picked.count(row => bit(tiles, row, lane))
}

// One tile of a row.
pub inline fn tile_of(tiles: [Tile], row: Size) -> Tile {
  claim every lane in 0..tile_size { lanes.has(result, lane) == bit(tiles, row, lane) } by {
    unfold bit(tiles, row, lane)
  }

  tiles[row]
}

pub fn empty(size: Size) -> List<Tile> {
  claim result.size == size and every row: Size {
    every lane: Size { not bit(result, row, lane) }
  }

  proof lanes.no_sign_is_set()
  List.filled(size, lanes.no_signs)
}

pub inline fn set(edit tiles: [Tile], tile_count: Size, to: Size, added: Size) {
  proved require is_row(to, tile_count), added < tile_size * tile_count
  claim every row in 0..tiles.size {
    every lane in 0..tile_size * tile_count {
      if is_row(row, tile_count) {
        bit(tiles, row, lane) == (bit(old tiles, row, lane) or (row == to and lane == added))
      }
    }
  } by {
    if is_row(row, tile_count) { rows_are_apart(row, to, tile_count) }
    unfold bit(tiles, row, lane)
    unfold bit(old tiles, row, lane)
  }

  lanes.add(edit tiles[to + added / tile_size], added % tile_size)
}

// Makes the row `to` have the signs that are in just one of two rows. It may be one of them.
pub inline fn set_to_just_one(edit tiles: [Tile], tile_count: Size, to: Size, a: Size, b: Size) {
  proved require is_row(to, tile_count), is_row(a, tile_count), is_row(b, tile_count)
  claim every row in 0..tiles.size {
    every lane in 0..tile_size * tile_count {
      if is_row(row, tile_count) {
        bit(tiles, row, lane)
          == if row == to {
            bit(old tiles, a, lane) != bit(old tiles, b, lane)
          } else {
            bit(old tiles, row, lane)
          }
      }
    }
  } by {
    if is_row(row, tile_count) { rows_are_apart(row, to, tile_count) }
    unfold bit(tiles, row, lane)
    unfold bit(old tiles, row, lane)
    unfold bit(old tiles, a, lane)
    unfold bit(old tiles, b, lane)
  }

  proof rows_are_apart(a, to, tile_count)
  proof rows_are_apart(b, to, tile_count)
  for tile in 0..tile_count {
    invariant tile == 0
      or (a + tile <= tiles.size and b + tile <= tiles.size and to + tile <= tiles.size)
    invariant every i in 0..tiles.size { to <= i < to + tile or tiles[i] == (old tiles)[i] }
    invariant every i in to..to + tile {
      every lane in 0..tile_size {
        lanes.has(tiles[i], lane)
          == (lanes.has((old tiles)[a + i - to], lane) != lanes.has((old tiles)[b + i - to], lane))
      }
    }

    tiles[to + tile] = lanes.just_one(tiles[a + tile], tiles[b + tile])
  }
}

pub inline fn is_empty(tiles: [Tile], tile_count: Size, row: Size) -> Bool {
  claim if result {
    every lane in 0..tile_size * tile_count { not bit(tiles, row, lane) }
  }

  tiles[row..][..tile_count].all(tile => lanes.is_empty(tile))
}

pub proof fn rows_are_apart(a: Int, b: Int, tile_count: Int) {
  require is_row(a, tile_count), is_row(b, tile_count)
  claim a >= 0 and b >= 0 and (a == b or a + tile_count <= b or b + tile_count <= a)

  unfold is_row(a, tile_count)
  unfold is_row(b, tile_count)
  scaling_keeps_order(a / tile_count, b / tile_count, tile_count)
}

pub proof fn nth_row(n: Int, tile_count: Int) {
  require n >= 0, tile_count > 0
  claim is_row(n * tile_count, tile_count)

  index_splits(n, 0, tile_count)
  unfold is_row(n * tile_count, tile_count)
}

pub proof fn next_row(row: Int, tile_count: Int) {
  require is_row(row, tile_count)
  claim is_row(row + tile_count, tile_count)

  unfold is_row(row, tile_count)
  nth_row(row / tile_count + 1, tile_count)
}

pub proof fn no_hits(tiles: [Tile], picked: [u32]) {
  claim every lane: Size { hits(tiles, picked[..0], lane) == 0 } by {
    unfold hits(tiles, picked[..0], lane)
  }
}

pub proof fn one_row_more(tiles: [Tile], picked: [u32], at: Int) {
  require 0 <= at < picked.size
  claim every lane: Size {
    hits(tiles, picked[..at + 1], lane)
      == hits(tiles, picked[..at], lane) + Int(bit(tiles, picked[at], lane))
  } by {
    unfold hits(tiles, picked[..at + 1], lane)
    unfold hits(tiles, picked[..at], lane)
  }
}

pub proof fn hits_add_up(tiles: [Tile], picked: [u32], more: [u32]) {
  claim every lane: Size {
    hits(tiles, picked + more, lane) == hits(tiles, picked, lane) + hits(tiles, more, lane)
  } by {
    unfold hits(tiles, picked + more, lane)
    unfold hits(tiles, picked, lane)
    unfold hits(tiles, more, lane)
  }
}

// Skipping some tiles moves each row along by as many.
pub proof fn bit_in_a_later_tile(tiles: [Tile], tile: Int, row: Int, lane: Int) {
  require 0 <= tile <= tiles.size, row >= 0, lane >= tile_size * tile
  claim bit(tiles[tile..], row, lane - tile_size * tile) == bit(tiles, row, lane)

  unfold bit(tiles[tile..], row, lane - tile_size * tile)
  unfold bit(tiles, row, lane)
}

pub proof fn hits_in_a_later_tile(tiles: [Tile], tile: Int, picked: [u32], lane: Int) {
  require 0 <= tile <= tiles.size, lane >= tile_size * tile
  claim hits(tiles[tile..], picked, lane - tile_size * tile) == hits(tiles, picked, lane)

  prove every row in picked {
    bit(tiles[tile..], row, lane - tile_size * tile) == bit(tiles, row, lane)
  } by {
    bit_in_a_later_tile(tiles, tile, row, lane)
  }

  unfold hits(tiles[tile..], picked, lane - tile_size * tile)
  unfold hits(tiles, picked, lane)
  count_same(
    picked,
    row => bit(tiles[tile..], row, lane - tile_size * tile),
    row => bit(tiles, row, lane),
  )
}
