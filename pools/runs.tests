// Rows are built from runs, since random words would seldom have a long one.
type RunLength = Int where 0 <= it <= 140
type Position = Int where 64 <= it < row_end

const row_end = 384

// The runs are of 1s and 0s by turns, and the rest of the row is `filler`. It has padding around
// it.
fn bits_of(lengths: [RunLength], filler: Bool) -> List<Bool> {
  var bits = List.filled(64, false)
  for at, length in lengths { bits.grow_by(length, at % 2 == 0) }
  bits.grow_to(row_end, filler)
  bits.truncate(row_end)
  bits.grow_by(128, false)
  bits
}

fn packed(bits: [Bool]) -> List<u64> {
  var row = List.filled(bits.size / 64, u64(0))
  for at, bit in bits {
    if bit { row[at / 64] |= u64(1) << (at % 64) }
  }

  row
}

// Returns the number of 1s that start at each position.
fn plain_ones_from(bits: [Bool]) -> List<Int> {
  var ones = List.filled(bits.size + 1, 0)
  for at in reverse 0..bits.size {
    if bits[at] { ones[at] = ones[at + 1] + 1 }
  }

  ones
}

// These two search a whole row, a word at a time.
fn longest(row: [u64]) -> Size {
  List.filled_by(row.size - 2, at => longest_from(row, at)).max() else 0
}

fn first_run(row: [u64], length: Size) -> Int? {
  for at in 0..row.size - 2 {
    if longest_from(row, at) >= length { return at * 64 + find(row[at], length) }
  }

  none
}

test "searches agree with reading a bit at a time" (lengths: List<RunLength>, filler: Bool) {
  bits = bits_of(lengths, filler)
  row = packed(bits)
  ones = plain_ones_from(bits)
  for at in 0..row.size - 2 { expect longest_from(row, at) == ones[at * 64..][..64].max() }

  for length in [1, 2, 3, 31, 63, 64, 65, 128, 320] + lengths.map(length => length + 1) {
    expect first_run(row, length) == ones.find_where(count => count >= length)
  }

  var start = 0
  for at in 64..=row_end {
    if not bits[at - 1] { start = at }
    expect ones_from(row, at) == ones[at]
    expect ones_before(row, at) == at - start
  }
}

test "the longest of many short runs is found" (word: u64) {
  ones = plain_ones_from(List.filled_by(64, at => ((word >> at) & 1) == 1))
  expect longest_within(word) == ones.max()
}

test "a range is tested and flipped exactly" (lengths: List<RunLength>, a: Position, b: Position) {
  (from, to) = (min(a, b), max(a, b) + 1)
  var bits = bits_of(lengths, false), row = packed(bits)
  expect are_zeros(row, from, to) == not bits[from..to].has(true)

  flip(edit row, from, to)
  for at in from..to { bits[at] = not bits[at] }
  expect row == packed(bits)
}

test "a lone run is found wherever it lies in two words" {
  for from in 64..192 {
    for to in from + 1..=192 {
      var row = [u64(0); 5]
      flip(edit row, from, to)
      expect longest(row) == to - from
      expect first_run(row, to - from) == from and first_run(row, to - from + 1) is none
    }
  }
}
