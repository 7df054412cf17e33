// Lemmas on a tile's bits.
part of lanes

pub proof fn first_words_have_the_same(words: [u64], size: Int) {
  require 0 <= size <= words.size
  claim every lane in 0..64 * size { has(words[..size], lane) == has(words, lane) }
}
