// What the tricks on a word do to its bits, and how runs lie in words.

part of runs

pub proof fn word_bits(bits: [u64], word: Int) {
  require 0 <= word < bits.size
  claim every at in word * 64..word * 64 + 64 {
    bit(bits, at) == has_bit(bits[word], at - word * 64)
  }
}

pub proof fn run_in_word(bits: [u64], from: Int) {
  require 0 <= from < bits.size * 64

  spec ones = ones_in(bits[from / 64], from % 64)
  claim run_at(bits, from)
    == ones + if from % 64 + ones == 64 { run_at(bits, from + ones) } else { 0 }

  word_bits(bits, from / 64)
  ones_in_bits(bits[from / 64], from % 64)
}

proof fn ones_in_bits(word: u64, k: Int) {
  require 0 <= k < 64
  claim 0 <= ones_in(word, k) <= 64 - k and not has_bit(word, k + ones_in(word, k)) by bits
  claim every j in 0..64 {
    if k <= j < k + ones_in(word, k) { has_bit(word, j) }
  } by bits
}

proof fn last_run(word: u64, k: Int) {
  require 0 <= k < 64
  claim (k + ones_in(word, k) == 64) == (k >= 64 - (~word).leading_zeros()) by bits
}

proof fn ends_of_ones(word: u64) {
  spec first = (~word).trailing_zeros()
  spec last = (~word).leading_zeros()
  claim (first == 64) == (word == all_ones)
    and (last == 64) == (word == all_ones)
    and (~word == 0) == (word == all_ones) by bits
  claim not has_bit(word, first) and not has_bit(word, 63 - last) by bits
  claim every k in 0..64 {
    if k < first or k >= 64 - last { has_bit(word, k) }
  } by bits
}

proof fn halves(word: u64, length: InWord, k: Int) {
  require 0 <= k < 64

  spec half = length / 2
  spec starts = word & (word >> half)
  claim (ones_in(starts, k) >= length - half) == (ones_in(word, k) >= length)

  ones_in_bits(word, k)
  ones_in_bits(starts, k)
  prove every j in 0..128 {
    has_bit(starts, j) == (has_bit(word, j) and has_bit(word, j + half))
  }
}

proof fn first_run(word: u64) {
  claim word.trailing_zeros() == 64 or ones_in(word, word.trailing_zeros()) >= 1 by bits
  claim every k in 0..64 { k >= word.trailing_zeros() or ones_in(word, k) == 0 } by bits
}

pub proof fn is_zero(bits: [u64], word: Int) {
  require 0 <= word < bits.size, every at in word * 64..word * 64 + 64 { not bit(bits, at) }
  claim bits[word] == 0
}

// If a long enough run starts at bit `at` of a word, then one starts where `find` says.
pub proof fn first_fit_in_word(bits: [u64], word: Int, found: Int, at: Int, length: Int) {
  require 0 <= word < bits.size, word * 64 <= at < word * 64 + 64, 1 <= length <= run_at(bits, at)
  require 0 <= found <= 64, found == 64 or may_fit(bits[word], found, length)
  require every k in 0..found { not may_fit(bits[word], k, length) }
  claim word * 64 + found <= at and run_at(bits, word * 64 + found) >= length

  run_in_word(bits, at)
}
