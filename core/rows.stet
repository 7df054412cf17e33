// Rows of bits, end to end in a list of tiles. A row is `tile_count` tiles in a run, and is known
// by the index of its first.
import ./lanes { Tile, tile_size }

// Whether a row can start at this tile. Two rows never overlap.
pub spec fn is_row(row: Int, tile_count: Int) -> Bool {
  opaque

  row >= 0 and tile_count > 0 and row % tile_count == 0
}

// Whether a lane's bit is set in a row.
pub spec fn bit(tiles: [Tile], row: Int, lane: Int) -> Bool {
  opaque

  lane >= 0
    and 0 <= row + lane / tile_size < tiles.size
    and lanes.has(tiles[row + lane / tile_size], lane % tile_size)
}

// How many of these rows have a lane's bit set.
pub spec fn hits(tiles: [Tile], picked: [u32], lane: Int) -> Int {
  opaque

  claim result >= 0

  picked.count(row => bit(tiles, row, lane))
}

// One tile of a row.
pub inline fn tile_of(tiles: [Tile], row: Size) -> Tile {
  claim every lane in 0..tile_size { lanes.has(result, lane) == bit(tiles, row, lane) }

  tiles[row]
}

// Rows that have no signs.
pub fn empty(size: Size) -> List<Tile> {
  claim result.size == size and every row: Size {
    every lane: Size { not bit(result, row, lane) }
  }

  List.filled(size, lanes.no_signs)
}

// Adds a sign to the row `to`.
pub inline fn set(edit tiles: [Tile], tile_count: Size, to: Size, added: Size) {
  proved require is_row(to, tile_count), added < tile_size * tile_count
  claim every row in 0..tiles.size {
    every lane in 0..tile_size * tile_count {
      if is_row(row, tile_count) {
        bit(tiles, row, lane) == (bit(old tiles, row, lane) or (row == to and lane == added))
      }
    }
  }

  lanes.add(edit tiles[to + added / tile_size], added % tile_size)
}

// Makes the row `to` have the signs that are in just one of two rows. It may be one of them.
pub inline fn set_to_just_one(edit tiles: [Tile], tile_count: Size, to: Size, a: Size, b: Size) {
  proved require is_row(to, tile_count), is_row(a, tile_count), is_row(b, tile_count)
  claim every row in 0..tiles.size {
    every lane in 0..tile_size * tile_count {
      if is_row(row, tile_count) {
        bit(tiles, row, lane)
          == if row == to {
            bit(old tiles, a, lane) != bit(old tiles, b, lane)
          } else {
            bit(old tiles, row, lane)
          }
      }
    }
  }

  for tile in 0..tile_count {
    invariant tile == 0
      or (a + tile <= tiles.size and b + tile <= tiles.size and to + tile <= tiles.size)
    invariant every i in to..to + tile {
      every lane in 0..tile_size {
        lanes.has(tiles[i], lane)
          == (lanes.has((old tiles)[a + i - to], lane) != lanes.has((old tiles)[b + i - to], lane))
      }
    }

    tiles[to + tile] = lanes.just_one(tiles[a + tile], tiles[b + tile])
  }
}

pub inline fn is_empty(tiles: [Tile], tile_count: Size, row: Size) -> Bool {
  claim if result {
    every lane in 0..tile_size * tile_count { not bit(tiles, row, lane) }
  }

  tiles[row..][..tile_count].all(tile => lanes.is_empty(tile))
}

pub proof fn one_row_more(tiles: [Tile], picked: [u32], at: Int) {
  require 0 <= at < picked.size
  claim every lane: Size {
    hits(tiles, picked[..at + 1], lane)
      == hits(tiles, picked[..at], lane) + Int(bit(tiles, picked[at], lane))
  }
}

// Skipping some tiles moves each row along by as many.
pub proof fn hits_in_a_later_tile(tiles: [Tile], tile: Int, picked: [u32], lane: Int) {
  require 0 <= tile <= tiles.size, lane >= tile_size * tile
  claim hits(tiles[tile..], picked, lane - tile_size * tile) == hits(tiles, picked, lane)
}
