// Lemmas on listing the bits that are set.
part of lanes

// The lanes of a word's set bits before `end`, if its lowest bit is the lane `first`.
spec fn bits_below(word: u64, first: Int, end: Int) -> [Int] {
  if end <= 0 { return [] }
  bits_below(word, first, end - 1) + if has_bit(word, end - 1) { [first + end - 1] } else { [] }
}

proof fn no_bits_between(word: u64, first: Int, from: Int, to: Int) {
  require 0 <= from <= to, every bit in from..to { not has_bit(word, bit) }
  claim bits_below(word, first, to) == bits_below(word, first, from)
}

proof fn bits_move_with_the_first(word: u64, first: Int, end: Int) {
  claim bits_below(word, first, end).size == bits_below(word, 0, end).size
  claim every at, bit in bits_below(word, 0, end) {
    0 <= bit < end and bits_below(word, first, end)[at] == first + bit
  }

  if end > 0 { bits_move_with_the_first(word, first, end - 1) }
}

proof fn or_adds(bit: Lane, base: Lane) {
  require bit < 8, base % 8 == 0
  claim (bit | base) == bit + base
}

proof fn one_bit_fewer(word: u64) {
  claim (word.count_ones() == 0) == (word == 0) by bits
  claim masks.clear_first_set_bit(word).count_ones() == max(word.count_ones() - 1, 0) by bits
}

proof fn one_byte_more(word: u64, first: Int, at: Int, byte: u8) {
  require 0 <= at < 8, byte == word.le_bytes()[at]
  claim bits_below(word, first, 8 * at + 8)
    == bits_below(word, first, 8 * at) + bits_below(byte, first + 8 * at, 8)

  bits_join(word, byte, first, 8 * at, 8)
}

proof fn bits_join(word: u64, high: u64, first: Int, start: Int, size: Int) {
  require start >= 0,
    size >= 0,
    every bit in 0..size { has_bit(high, bit) == has_bit(word, start + bit) }
  claim bits_below(word, first, start + size)
    == bits_below(word, first, start) + bits_below(high, first + start, size)

  if size > 0 { bits_join(word, high, first, start, size - 1) }
}

proof fn one_lane_more(words: [u64], lane: Int) {
  require lane >= 0
  claim listed(words, lane + 1) == listed(words, lane) + if has(words, lane) { [lane] } else { [] }
}

proof fn some_bits_more(words: [u64], at: Int, size: Int) {
  require 0 <= at < words.size, 0 <= size <= 64
  claim listed(words, 64 * at + size)
    == listed(words, 64 * at) + bits_below(words[at], 64 * at, size)

  if size > 0 {
    some_bits_more(words, at, size - 1)
    one_lane_more(words, 64 * at + size - 1)
  }
}

proof fn one_word_more(words: [u64], at: Int) {
  require 0 <= at < words.size
  claim listed(words, 64 * at + 64) == listed(words, 64 * at) + bits_below(words[at], 64 * at, 64)

  some_bits_more(words, at, 64)
}

proof fn nothing_is_listed(words: [u64], from: Int, to: Int) {
  require 0 <= from <= to <= words.size, every at in from..to { words[at] == 0 }
  claim listed(words, 64 * to) == listed(words, 64 * from) and listed(words, 0) == []

  if from < to {
    nothing_is_listed(words, from, to - 1)
    one_word_more(words, to - 1)
  }
}

pub spec fn is_rising(items: [Int]) -> Bool {
  every later in 0..items.size {
    every earlier in 0..later { items[earlier] < items[later] }
  }
}

pub proof fn what_is_listed(words: [u64], end: Int) {
  require end >= 0
  claim is_rising(listed(words, end))
  claim every lane in listed(words, end) { 0 <= lane < end and has(words, lane) }
  claim every lane in 0..end {
    if has(words, lane) { listed(words, end).has(lane) }
  }

  if end > 0 { what_is_listed(words, end - 1) }
}
