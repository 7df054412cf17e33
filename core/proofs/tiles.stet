// Lemmas on a tile's bits.
part of lanes

pub proof fn no_sign_is_set() {
  claim every lane in 0..tile_size { not has(no_signs, lane) } by { unfold has(no_signs, lane) }
}

proof fn bits_combine(a: Tile, b: Tile, tile: Tile, lane: Int) {
  require 0 <= lane < tile_size

  spec k = lane / 64
  claim if tile[k] == a[k] & b[k] { has(tile, lane) == (has(a, lane) and has(b, lane)) }
  claim if tile[k] == a[k] | b[k] { has(tile, lane) == (has(a, lane) or has(b, lane)) }
  claim if tile[k] == a[k] & ~b[k] { has(tile, lane) == (has(a, lane) and not has(b, lane)) }
  claim if tile[k] == a[k] ^ b[k] { has(tile, lane) == (has(a, lane) != has(b, lane)) }

  unfold has(a, lane)
  unfold has(b, lane)
  unfold has(tile, lane)
  words_combine(a[k], b[k], lane % 64)
}

proof fn words_combine(a: u64, b: u64, k: Int) {
  require 0 <= k < 64
  claim has_bit(a & b, k) == (has_bit(a, k) and has_bit(b, k))
  claim has_bit(a | b, k) == (has_bit(a, k) or has_bit(b, k))
  claim has_bit(a & ~b, k) == (has_bit(a, k) and not has_bit(b, k))
  claim has_bit(a ^ b, k) == (has_bit(a, k) != has_bit(b, k))
}

pub proof fn zeros_have_no_signs(words: [u64], from: Int, to: Int) {
  require 0 <= from <= to <= words.size, every at in from..to { words[at] == 0 }
  claim every lane in 64 * from..64 * to { not has(words, lane) } by { unfold has(words, lane) }
}

pub proof fn first_words_have_the_same(words: [u64], size: Int) {
  require 0 <= size <= words.size
  claim every lane in 0..64 * size { has(words[..size], lane) == has(words, lane) } by {
    unfold has(words, lane)
    unfold has(words[..size], lane)
  }
}
