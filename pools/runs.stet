// Finds runs of 1s in a row of bits, a word at a time. Bit `n` is bit `n % 64` of word `n / 64`.

const all_ones = u64.max_value()

// Returns where the first run of at least `length` 1s starts.
pub fn find(row: [u64], length: Size) -> Size? {
  require length >= 1

  var carried = 0  // The length of the run that reaches the end of the previous word.
  for at, word in row {
    if carried + (~word).trailing_zeros() >= length { return at * 64 - carried }
    if length < 64 {
      starts = run_starts(word, length)
      if starts != 0 { return at * 64 + starts.trailing_zeros() }
    }

    carried = if word == all_ones { carried + 64 } else { (~word).leading_zeros() }
  }

  none
}

// Keeps the bits that start a run of `length` 1s. Each pass doubles the length that's been checked.
fn run_starts(word: u64, length: Size) -> u64 {
  require length < 64

  var starts = word, checked = 1
  while checked < length {
    step = min(checked, length - checked)
    starts &= starts >> step
    checked += step
  }

  starts
}

pub fn longest(row: [u64]) -> Size {
  var best = 0, carried = 0
  for word in row {
    if word == all_ones {
      carried += 64
      continue
    }

    low_ones = (~word).trailing_zeros()
    best = max(best, carried + low_ones)
    carried = (~word).leading_zeros()

    var rest = word >> low_ones
    while rest != 0 {
      rest >>= rest.trailing_zeros()
      ones = (~rest).trailing_zeros()
      best = max(best, ones)
      rest >>= ones
    }
  }

  max(best, carried)
}

// Returns the position of the first 0 at or after `from`, or the row's length if there's none.
pub fn end_of_run(row: [u64], from: Size) -> Size {
  var wanted = all_ones <<% (from % 64)
  for at in from / 64..row.size {
    zeros = ~row[at] & wanted
    if zeros != 0 { return at * 64 + zeros.trailing_zeros() }
    wanted = all_ones
  }

  row.size * 64
}

// Returns the position just after the last 0 that's before `before`, or 0 if there's none.
pub fn start_of_run(row: [u64], before: Size) -> Size {
  if before == 0 { return 0 }
  var wanted = all_ones >> (63 - (before - 1) % 64)
  for at in reverse 0..(before - 1) / 64 + 1 {
    zeros = ~row[at] & wanted
    if zeros != 0 { return at * 64 + 64 - zeros.leading_zeros() }
    wanted = all_ones
  }

  0
}

pub fn are_zeros(row: [u64], from: Size, to: Size) -> Bool {
  require from < to

  for at in from / 64..(to - 1) / 64 + 1 {
    if (row[at] & bits_within(at, from, to)) != 0 { return false }
  }

  true
}

pub fn flip(edit row: [u64], from: Size, to: Size) {
  require from < to

  for at in from / 64..(to - 1) / 64 + 1 { row[at] ^= bits_within(at, from, to) }
}

// Returns the bits of word `at` that are in `from..to`. There has to be at least one.
inline fn bits_within(at: Size, from: Size, to: Size) -> u64 {
  (all_ones <<% max(from - at * 64, 0)) & (all_ones >> max(at * 64 + 64 - to, 0))
}
