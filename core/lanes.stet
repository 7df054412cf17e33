// Sets of signs as bits, and how to list the signs in one.
part proofs/listing, proofs/tiles

import masks

pub const tile_size = 512

// A bit for each sign in a tile. It's one AVX-512 vector.
pub type Tile = [u64; 8]

pub const no_signs: Tile = [0; 8]

pub inline fn is_empty(tile: Tile) -> Bool {
  claim if result {
    every lane in 0..tile_size { not has(tile, lane) }
  }

  var any_word = u64(0)
  for k in 0..8 { any_word |= tile[k] }

  any_word == 0
}

// The signs that are in both sets.
pub inline fn both(a: Tile, b: Tile) -> Tile {
  claim every lane in 0..tile_size { has(result, lane) == (has(a, lane) and has(b, lane)) }

  var tile = a
  for k in 0..8 { tile[k] = a[k] & b[k] }

  tile
}

// The signs that are in one set or both.
pub inline fn either(a: Tile, b: Tile) -> Tile {
  claim every lane in 0..tile_size { has(result, lane) == (has(a, lane) or has(b, lane)) }

  var tile = a
  for k in 0..8 { tile[k] = a[k] | b[k] }

  tile
}

// The signs that are in the first set and not the second.
pub inline fn without(a: Tile, b: Tile) -> Tile {
  claim every lane in 0..tile_size { has(result, lane) == (has(a, lane) and not has(b, lane)) }

  var tile = a
  for k in 0..8 { tile[k] = a[k] & ~b[k] }

  tile
}

// The signs that are in just one of two sets.
pub inline fn just_one(a: Tile, b: Tile) -> Tile {
  claim every lane in 0..tile_size { has(result, lane) == (has(a, lane) != has(b, lane)) }

  var tile = a
  for k in 0..8 { tile[k] = a[k] ^ b[k] }

  tile
}

pub inline fn add(edit tile: Tile, added: Size) {
  require added < tile_size
  claim every lane in 0..tile_size { has(tile, lane) == (has(old tile, lane) or lane == added) }

  tile[added / 64] |= u64(1) << (added % 64)
}

// Writes a tile's bits among a longer run of them.
pub inline fn store(edit words: [u64], at: Size, tile: Tile) {
  claim every lane in 0..64 * words.size {
    has(words, lane)
      == if tile_size * at <= lane < tile_size * (at + 1) {
        has(tile, lane - tile_size * at)
      } else {
        has(old words, lane)
      }
  }

  edit own = words[8 * at..8 * at + 8]
  for k in 0..8 { own[k] = tile[k] }
}

// Whether a lane's bit is set.
pub spec fn has(words: [u64], lane: Int) -> Bool {
  opaque

  0 <= lane < 64 * words.size and has_bit(words[lane / 64], lane % 64)
}

// The lanes before `end` whose bits are set, in order.
pub spec fn listed(words: [u64], end: Int) -> [Int] {
  opaque

  range_list(0, end).filter(lane => has(words, lane))
}

// A sign's number in its block, which is the position of its bit.
pub type Lane = u16

// `list` writes lanes several at a time, so its output needs this much room to spare.
pub const slack = 64

// For each byte, the positions of its set bits.
const bits_of: List<[Lane; 8]> = List.filled_by(256, byte => set_bits(byte))

fn set_bits(byte: Size) -> [Lane; 8] {
  require byte < 256
  claim result[..u8(byte).count_ones()] == bits_below(u64(byte), 0, 8)

  var found = [Lane(0); 8], count = 0
  for bit in 0..8 {
    invariant 0 <= count <= bit and found[..count] == bits_below(u64(byte), 0, bit)

    if ((byte >> bit) & 1) == 1 {
      found[count] = Lane(bit)
      count += 1
    }
  }

  found
}

// Writes the lanes of the set bits to `out` in order, from `start` on. Returns where they end.
//
// A loop over each word's bits would end unpredictably, and cost more than all the comparing. So
// this writes a fixed number of lanes, and then moves on by as many as were real.
pub inline fn list(words: [u64], edit out: [Lane], start: Size) -> Size {
  require words.size % 64 == 0, words.size <= 512, start <= out.size
  claim start <= result <= out.size
    and out[..result] == (old out)[..start] + listed(words, 64 * words.size)

  spec before = out[..start]
  var end = start
  for group in 0..words.size / 64 {
    some_words = words[64 * group..64 * group + 64]
    var occupied = masks.bitmask_x64(k => some_words[k] != 0)
    if occupied.count_ones() > 60 {
      for k, word in some_words {
        invariant start <= end <= out.size
          and out[..end] == before + listed(words, 64 * (64 * group + k))

        proof one_word_more(words, 64 * group + k)
        end += list_many(word, 64 * (64 * group + k), edit out[end..end + slack])
      }

      continue
    }

    spec var next = 0
    while occupied != 0 {
      invariant 0 <= next <= 64 and start <= end <= out.size
      invariant out[..end] == before + listed(words, 64 * (64 * group + next))
      invariant every k in 0..64 { has_bit(occupied, k) == (k >= next and some_words[k] != 0) }

      k = masks.first_set_bit(occupied)
      proof nothing_is_listed(words, 64 * group + next, 64 * group + k)
      proof one_word_more(words, 64 * group + k)
      occupied = masks.clear_first_set_bit(occupied)
      end += list_few(some_words[k], 64 * (64 * group + k), edit out[end..end + slack])
      spec next = k + 1
    }

    proof nothing_is_listed(words, 64 * group + next, 64 * group + 64)
  }

  end
}

inline fn list_many(word: u64, first: Size, edit out: [Lane]) -> Size {
  require out.size == slack
  proved require first % 64 == 0, first < 1 << 15
  claim result <= slack and out[..result] == bits_below(word, first, 64)

  var count = 0, base = [Lane(first); 8]
  for at, byte in word.le_bytes() {
    invariant every k in 0..8 { base[k] == first + 8 * at }

    proof one_byte_more(word, first, at, byte)
    count += list_byte(byte, base, edit out[count..count + 8])
    for k in 0..8 { base[k] +%= 8 }
  }

  count
}

inline fn list_byte(byte: u8, base: [Lane; 8], edit out: [Lane]) -> Size {
  require out.size == 8
  proved require base[0] % 8 == 0, every k in 0..8 { base[k] == base[0] }
  claim result <= 8 and out[..result] == bits_below(byte, base[0], 8)

  bits = bits_of[byte]
  prove bits[..byte.count_ones()] == bits_below(byte, 0, 8)
  for k in 0..8 { out[k] = bits[k] | base[k] }
  proof bits_move_with_the_first(byte, base[0], 8)
  prove every k in 0..byte.count_ones() { out[k] == bits[k] + base[0] } by {
    or_adds(bits[k], base[0])
  }

  byte.count_ones()
}

inline fn list_few(word: u64, first: Size, edit out: [Lane]) -> Size {
  require out.size == slack, first < 1 << 15
  proved require first % 64 == 0
  claim result <= slack and out[..result] == bits_below(word, first, 64)

  count = word.count_ones()
  var rest = word
  spec var next = 0
  for k in 0..4 {
    invariant 0 <= next <= 64 and rest.count_ones() == max(count - k, 0)
    invariant out[..min(k, count)] == bits_below(word, first, next)
    invariant every bit in 0..64 { has_bit(rest, bit) == (bit >= next and has_bit(word, bit)) }

    bit = masks.first_set_bit(rest)
    proof one_bit_fewer(rest)
    proof no_bits_between(word, first, next, bit)
    spec next = if rest == 0 { 64 } else { bit + 1 }
    out[k] = Lane(first + bit)
    rest = masks.clear_first_set_bit(rest)
  }

  if count > 4 { return list_many(word, first, edit out) }
  proof no_bits_between(word, first, next, 64)
  count
}
