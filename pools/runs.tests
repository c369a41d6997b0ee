// Rows are built from runs, since random words would seldom have a long one.
type RunLength = Int where 0 <= it <= 140
type Position = Int where 0 <= it < 320

const row_length = 320

// The runs are of 1s and 0s by turns, and the rest of the row is `filler`.
fn bits_of(lengths: [RunLength], filler: Bool) -> List<Bool> {
  var bits = List<Bool>()
  for at, length in lengths { bits.grow_by(length, at % 2 == 0) }
  bits.grow_to(row_length, filler)
  bits.truncate(row_length)
  bits
}

fn packed(bits: [Bool]) -> List<u64> {
  var row = List.filled(bits.size / 64, u64(0))
  for at, bit in bits {
    if bit { row[at / 64] |= u64(1) << (at % 64) }
  }

  row
}

// Returns the number of 1s that start at each position.
fn ones_from(bits: [Bool]) -> List<Int> {
  var ones = List.filled(bits.size + 1, 0)
  for at in reverse 0..bits.size {
    if bits[at] { ones[at] = ones[at + 1] + 1 }
  }

  ones
}

test "searches agree with reading a bit at a time" (lengths: List<RunLength>, filler: Bool) {
  bits = bits_of(lengths, filler)
  row = packed(bits)
  ones = ones_from(bits)
  expect longest(row) == ones.max()

  for length in [1, 2, 3, 31, 63, 64, 65, 128, 320] + lengths.map(length => length + 1) {
    expect find(row, length) == ones.find_where(count => count >= length)
  }

  var start = 0
  for at in 0..=row_length {
    if at > 0 and not bits[at - 1] { start = at }
    expect end_of_run(row, at) == at + ones[at]
    expect start_of_run(row, at) == start
  }
}

test "a range is tested and flipped exactly" (lengths: List<RunLength>, a: Position, b: Position) {
  (from, to) = (min(a, b), max(a, b) + 1)
  var bits = bits_of(lengths, false), row = packed(bits)
  expect are_zeros(row, from, to) == not bits[from..to].has(true)

  flip(edit row, from, to)
  for at in from..to { bits[at] = not bits[at] }
  expect row == packed(bits)
}

test "a lone run is found wherever it lies in two words" {
  for from in 0..128 {
    for to in from + 1..=128 {
      var row = [u64(0); 2]
      flip(edit row, from, to)
      expect longest(row) == to - from
      expect find(row, to - from) == from and find(row, to - from + 1) is none
    }
  }
}
