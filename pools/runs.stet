// Finds runs of 1s in a string of bits, 64 at a time. Bit `n` is bit `n % 64` of word `n / 64`.
//
// A string's first word and its last two have to stay 0, so that 64 bits can be read to either side
// of any run.
// Nothing here branches on where a run crosses into the next word, which is hard to predict.

const all_ones = u64.max_value()

type InWord = Int where 1 <= it <= 64

// Returns where the word's first run of at least `length` 1s starts. If there's none, it returns
// where the run that reaches the word's end does, since that one may go on in the next word.
pub inline fn find(word: u64, length: Size) -> Size {
  require length >= 1

  // Each pass halves the length that's left to check.
  var starts = word, left: InWord = min(length, 64)
  for _ in 0..6 {
    starts &= starts >> (left / 2)
    left -= left / 2
  }

  min(starts.trailing_zeros(), 64 - (~word).leading_zeros())
}

// Returns the length of the longest run of 1s that has its start in word `at`. A run that comes
// from the word before counts from this word's first bit.
pub inline fn longest_from(bits: [u64], at: Size) -> Size {
  word = bits[at]
  last = (~word).leading_zeros()
  beyond = ones_from(bits, (at + 1) * 64)
  max(longest_within(word), last + beyond * Int(last > 0))
}

// It takes four runs at a time, which is usually all of them.
inline fn longest_within(word: u64) -> Size {
  var rest = word, longest = 0
  loop {
    for _ in 0..4 {
      // Adding the lowest bit carries through the first run, and so clears it.
      later = rest & (rest +% (rest & (0 -% rest)))
      longest = max(longest, (rest ^ later).count_ones())
      rest = later
    }

    if rest == 0 { return longest }
  }
}

// Returns the number of 1s from bit `from` up to the next 0.
pub inline fn ones_from(bits: [u64], from: Size) -> Size {
  zeros = ~word_from(bits, from)
  if zeros != 0 { return zeros.trailing_zeros() }

  var at = from / 64 + 1
  while bits[at] == all_ones { at += 1 }
  at * 64 + (~bits[at]).trailing_zeros() - from
}

// Returns the number of 1s between bit `before` and the last 0 that comes before it.
pub inline fn ones_before(bits: [u64], before: Size) -> Size {
  zeros = ~word_from(bits, before - 64)
  if zeros != 0 { return zeros.leading_zeros() }

  var at = before / 64 - 1
  while bits[at] == all_ones { at -= 1 }
  before - (at + 1) * 64 + (~bits[at]).leading_zeros()
}

pub inline fn are_zeros(bits: [u64], from: Size, to: Size) -> Bool {
  var at = from
  while at < to {
    if (word_from(bits, at) & low_bits(to - at)) != 0 { return false }
    at += 64
  }

  true
}

pub inline fn flip(edit bits: [u64], from: Size, to: Size) {
  var at = from
  while at < to {
    mask = low_bits(to - at)
    bits[at / 64] ^= mask <<% (at % 64)
    bits[at / 64 + 1] ^= mask >> 1 >> (63 - at % 64)
    at += 64
  }
}

// Returns the 64 bits that start at any bit. The second word is shifted twice, since it may have to
// move by 64.
inline fn word_from(bits: [u64], from: Size) -> u64 {
  (bits[from / 64] >> (from % 64)) | (bits[from / 64 + 1] <<% 1 <<% (63 - from % 64))
}

inline fn low_bits(count: Size) -> u64 {
  require count >= 1

  all_ones >> max(64 - count, 0)
}
