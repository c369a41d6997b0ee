// Finds runs of 1s in a string of bits, 64 at a time. Bit `n` is bit `n % 64` of word `n / 64`.
//
// A string's first word and its last two have to stay 0, so that 64 bits can be read to either side
// of any run.
// Nothing here branches on where a run crosses into the next word, which is hard to predict.

part proofs/runs

const all_ones = u64.max_value()

type InWord = Int where 1 <= it <= 64

// A bit outside the string counts as 0.
pub spec fn bit(bits: [u64], at: Int) -> Bool {
  opaque

  claim if result { 0 <= at < bits.size * 64 }

  0 <= at < bits.size * 64 and has_bit(bits[at / 64], at % 64)
}

// The number of 1s from bit `from` up to the next 0.
pub spec fn run_at(bits: [u64], from: Int) -> Int {
  opaque

  decreases max(bits.size * 64 - from, 0)
  claim result >= 0 and not bit(bits, from + result)
  claim every at in from..from + result { bit(bits, at) }

  if bit(bits, from) { 1 + run_at(bits, from + 1) } else { 0 }
}

// Returns where the word's first run of at least `length` 1s starts. If there's none, it returns
// where the run that reaches the word's end does, since that one may go on in the next word.
pub inline fn find(word: u64, length: Size) -> Size {
  require length >= 1
  claim 0 <= result <= 64
  claim result == 64 or may_fit(word, result, length)
  claim every k in 0..result { not may_fit(word, k, length) }

  // Each pass halves the length that's left to check.
  var starts = word, left: InWord = min(length, 64)
  for pass in 0..6 {
    invariant left <= 64 >> pass
    invariant every k in 0..64 {
      (ones_in(starts, k) >= left) == (ones_in(word, k) >= min(length, 64))
    }

    prove every k in 0..64 {
      (ones_in(starts & (starts >> (left / 2)), k) >= left - left / 2)
        == (ones_in(starts, k) >= left)
    } by {
      halves(starts, left, k)
    }

    starts &= starts >> (left / 2)
    left -= left / 2
  }

  proof first_run(starts)
  prove every k in 0..64 {
    (k + ones_in(word, k) >= 64) == (k >= 64 - (~word).leading_zeros())
  } by {
    last_run(word, k)
    ones_in_bits(word, k)
  }

  min(starts.trailing_zeros(), 64 - (~word).leading_zeros())
}

// Returns the length of the longest run of 1s that has its start in word `at`. A run that comes
// from the word before counts from this word's first bit.
pub inline fn longest_from(bits: [u64], at: Size) -> Size {
  proved require at + 2 < bits.size and bits[bits.size - 1] == 0 and bits[bits.size - 2] == 0
  claim every from in at * 64..at * 64 + 64 { run_at(bits, from) <= result }
  claim any from in at * 64..at * 64 + 64 { run_at(bits, from) == result }

  word = bits[at]
  last = (~word).leading_zeros()
  beyond = ones_from(bits, (at + 1) * 64)
  within = longest_within(word)
  prove every from in at * 64..at * 64 + 64 {
    run_at(bits, from) <= max(within, last + beyond * Int(last > 0))
  } by {
    last_run(word, from % 64)
  }

  prove last == 0 or run_at(bits, at * 64 + 64 - last) == last + beyond by {
    if last > 0 { run_in_word(bits, at * 64 + 64 - last) }
  }

  prove every k in 0..64 { run_at(bits, at * 64 + k) >= ones_in(word, k) }

  max(within, last + beyond * Int(last > 0))
}

// It takes four runs at a time, which is usually all of them.
inline fn longest_within(word: u64) -> Size {
  claim every k in 0..64 { ones_in(word, k) <= result }
  claim any k in 0..64 { ones_in(word, k) >= result }
  claim result <= 64

  var rest = word, longest = 0
  spec var start = 0
  loop {
    invariant 0 <= start < 64 and 0 <= longest <= ones_in(word, start)
    invariant every k in 0..64 {
      ones_in(rest, k) <= ones_in(word, k) <= max(longest, ones_in(rest, k))
    }

    decreases rest

    spec before = rest
    for pass in 0..4 {
      invariant 0 <= start < 64 and 0 <= longest <= ones_in(word, start)
      invariant every k in 0..64 {
        ones_in(rest, k) <= ones_in(word, k) <= max(longest, ones_in(rest, k))
      }

      invariant rest <= before and (pass == 0 or rest == 0 or rest < before)

      (length, later) = split_first_run(rest)
      spec start = if length > longest { rest.trailing_zeros() } else { start }
      (longest, rest) = (max(longest, length), later)
    }

    if rest == 0 { return longest }
  }
}

// Returns the length of the word's first run, and the word without it.
inline fn split_first_run(word: u64) -> (Int, u64) {
  claim if word == 0 {
    result.0 == 0 and result.1 == 0
  } else {
    result.1 < word and result.0 == ones_in(word, word.trailing_zeros())
  } by bits

  claim every k in 0..64 {
    ones_in(result.1, k) <= ones_in(word, k) <= max(result.0, ones_in(result.1, k))
  } by bits

  // Adding the lowest bit carries through the first run, and so clears it.
  later = word & (word +% (word & (0 -% word)))
  ((word ^ later).count_ones(), later)
}

// Returns the number of 1s from bit `from` up to the next 0.
pub inline fn ones_from(bits: [u64], from: Size) -> Size {
  proved require from / 64 + 1 < bits.size and bits[bits.size - 1] == 0
  claim result == run_at(bits, from)

  zeros = ~word_from(bits, from)
  if zeros != 0 { return zeros.trailing_zeros() }

  var at = from / 64 + 1
  while bits[at] == all_ones {
    invariant from / 64 < at < bits.size and every k in from..at * 64 { bit(bits, k) }
    decreases bits.size - at

    at += 1
  }

  proof word_bits(bits, at)
  at * 64 + (~bits[at]).trailing_zeros() - from
}

// Returns the number of 1s between bit `before` and the last 0 that comes before it.
pub inline fn ones_before(bits: [u64], before: Size) -> Size {
  proved require 64 <= before < bits.size * 64 and bits[0] == 0
  claim not bit(bits, before - result - 1)
  claim every at in before - result..before { bit(bits, at) }

  zeros = ~word_from(bits, before - 64)
  proof ends_of_ones(word_from(bits, before - 64))
  if zeros != 0 { return zeros.leading_zeros() }

  var at = before / 64 - 1
  while bits[at] == all_ones {
    decreases at

    at -= 1
  }

  proof ends_of_ones(bits[at])
  before - (at + 1) * 64 + (~bits[at]).leading_zeros()
}

pub inline fn are_zeros(bits: [u64], from: Size, to: Size) -> Bool {
  proved require to <= bits.size * 64 - 64
  claim result == every at in from..to { not bit(bits, at) }

  var at = from
  while at < to {
    decreases to - at

    found = word_from(bits, at) & low_bits(to - at)
    if found != 0 { return false }

    at += 64
  }

  true
}

pub inline fn flip(edit bits: [u64], from: Size, to: Size) {
  proved require to <= bits.size * 64 - 64
  claim every at: Int { bit(bits, at) == (bit(old bits, at) != (from <= at < to)) }

  var at = from
  while at < to {
    decreases to - at

    flip_word(edit bits, at, low_bits(to - at))
    at += 64
  }
}

inline fn flip_word(edit bits: [u64], from: Size, mask: u64) {
  proved require from / 64 + 1 < bits.size
  claim every at: Int {
    bit(bits, at) == (bit(old bits, at) != has_bit(mask, at - from))
  }

  bits[from / 64] ^= mask <<% (from % 64)
  bits[from / 64 + 1] ^= mask >> 1 >> (63 - from % 64)
}

// Returns the 64 bits that start at any bit. The second word is shifted twice, since it may have to
// move by 64.
inline fn word_from(bits: [u64], from: Size) -> u64 {
  proved require from / 64 + 1 < bits.size
  claim every at in from..from + 64 { bit(bits, at) == has_bit(result, at - from) }

  (bits[from / 64] >> (from % 64)) | (bits[from / 64 + 1] <<% 1 <<% (63 - from % 64))
}

inline fn low_bits(count: Size) -> u64 {
  require count >= 1
  claim every k in 0..64 { has_bit(result, k) == (k < count) }

  all_ones >> max(64 - count, 0)
}

// The number of 1s from bit k up to the next 0, or to the word's end.
spec fn ones_in(word: u64, k: Int) -> Int {
  if 0 <= k < 64 { (~(word >> k)).trailing_zeros() } else { 0 }
}

// Whether the run at bit k is that long, or may go on in the next word.
pub spec fn may_fit(word: u64, k: Int, length: Int) -> Bool {
  ones_in(word, k) >= min(length, 64 - k)
}
