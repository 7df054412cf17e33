// Sets of signs as bits, and how to list the signs in one.
import masks

pub const tile_size = 512

// A bit for each sign in a tile. It's one AVX-512 vector.
pub type Tile = [u64; 8]

pub const no_signs: Tile = [0; 8]

pub inline fn is_empty(tile: Tile) -> Bool {
  var any_word = u64(0)
  for k in 0..8 { any_word |= tile[k] }
  any_word == 0
}

// A sign's number in its block, which is the position of its bit.
pub type Lane = u16

// `list` writes lanes several at a time, so its output needs this much room to spare.
pub const slack = 64

// For each byte, the positions of its set bits.
const bits_of: List<[Lane; 8]> = List.filled_by(256, byte => set_bits(byte))

fn set_bits(byte: Size) -> [Lane; 8] {
  var found = [Lane(0); 8], count = 0
  for bit in 0..8 {
    if ((byte >> bit) & 1) == 1 {
      found[count] = Lane(bit)
      count += 1
    }
  }

  found
}

// Writes the lanes of the set bits to `out` in order, from `start` on. Returns where they end.
//
// A loop over each word's bits would end unpredictably, and cost more than all the comparing. So
// this writes a fixed number of lanes, and then moves on by as many as were real.
pub inline fn list(words: [u64], edit out: [Lane], start: Size) -> Size {
  require words.size % 64 == 0, words.size <= 512

  var end = start
  for group in 0..words.size / 64 {
    some_words = words[64 * group..64 * group + 64]
    var occupied = masks.bitmask_x64(k => some_words[k] != 0)
    if occupied.count_ones() > 60 {
      for k, word in some_words {
        end += list_many(word, 64 * (64 * group + k), edit out[end..end + slack])
      }

      continue
    }

    while occupied != 0 {
      k = masks.first_set_bit(occupied)
      occupied = masks.clear_first_set_bit(occupied)
      end += list_few(some_words[k], 64 * (64 * group + k), edit out[end..end + slack])
    }
  }

  end
}

inline fn list_many(word: u64, first: Size, edit out: [Lane]) -> Size {
  require out.size == slack

  var count = 0, base = [Lane(first); 8]
  for byte in word.le_bytes() {
    bits = bits_of[byte]
    for k in 0..8 { out[count + k] = bits[k] | base[k] }
    for k in 0..8 { base[k] +%= 8 }
    count += byte.count_ones()
  }

  count
}

inline fn list_few(word: u64, first: Size, edit out: [Lane]) -> Size {
  require out.size == slack, first < 1 << 15

  count = word.count_ones()
  var rest = word
  for k in 0..4 {
    out[k] = Lane(first + masks.first_set_bit(rest))
    rest = masks.clear_first_set_bit(rest)
  }

  if count > 4 { return list_many(word, first, edit out) }
  count
}
