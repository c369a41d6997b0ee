// Why the bitmap and the tree of a bulk pool stay right.

part of bulk_pool

spec fn position(grid: Grid, row: Int, column: Int) -> Int {
  first_bit + row * (grid.width + 1) + column
}

spec fn words_for(grid: Grid) -> Int { position(grid, grid.rows, 0) / 64 + 3 }

// Whether a bit stands for one of the region's lines, and isn't padding.
spec fn is_line(grid: Grid, at: Int) -> Bool {
  opaque

  at >= first_bit
    and grid.has((at - first_bit) / (grid.width + 1), (at - first_bit) % (grid.width + 1))
}

spec fn is_within(grid: Grid, free: [u64]) -> Bool {
  every at in 0..free.size * 64 {
    if bit(free, at) { is_line(grid, at) }
  }
}

// Whether the tree may hold `length` for this word.
spec fn is_right(free: [u64], word: Int, length: Int) -> Bool {
  opaque

  (any at in word * 64..word * 64 + 64 { run_at(free, at) >= length })
    and every at in word * 64..word * 64 + 64 { bit(free, at - 1) or run_at(free, at) <= length }
}

proof fn no_bits(free: [u64]) {
  require every word in free { word == 0 }
  claim every at: Int { not bit(free, at) }
  claim every word in 0..free.size { is_right(free, word, 0) }
}

proof fn row_is(grid: Grid, row: Int) {
  require 0 <= row < grid.rows

  spec first = position(grid, row, 0)
  claim first >= first_bit and position(grid, row + 1, 0) == first + grid.width + 1
  claim first + grid.width < position(grid, grid.rows, 0)
  claim every at in first - 1..first + grid.width + 1 {
    is_line(grid, at) == grid.has(row, at - first)
  }
}

proof fn has_padding(grid: Grid, free: [u64]) {
  require free.size == words_for(grid), is_within(grid, free)
  claim every at: Int {
    if is_line(grid, at) { 64 <= at and at + 1 < (free.size - 2) * 64 }
  }

  claim free[0] == 0 and free[free.size - 2] == 0 and free[free.size - 1] == 0
}

proof fn run_is_in_a_row(grid: Grid, free: [u64], at: Int) {
  require is_within(grid, free)

  spec row = (at - first_bit) / (grid.width + 1)
  spec column = at - position(grid, row, 0)
  claim run_at(free, at) <= grid.width
  claim if run_at(free, at) > 0 {
    at >= first_bit and grid.has(row, column) and grid.has(row, column + run_at(free, at) - 1)
  }
}

proof fn fit_is_run(pool: BulkPool, row: Int, column: Int, lines: Int) {
  spec start = position(pool.grid, row, column)
  claim if pool.fits(row, column, lines) { run_at(pool.free, start) >= lines }

  if pool.fits(row, column, lines) and run_at(pool.free, start) < lines {
    prove pool.is_free(row, column + run_at(pool.free, start))
  }
}

// The tree knows of a run in the word where it starts.
proof fn tree_has_run(free: [u64], longest: MaxTree, at: Int, lines: Int) {
  require longest.size == free.size, lines > 0, run_at(free, at) >= lines
  require every word in 0..free.size { is_right(free, word, longest.get(word)) }
  claim any word in 0..free.size { word * 64 <= at and longest.get(word) >= lines }
  decreases max(at, 0)

  if bit(free, at - 1) {
    tree_has_run(free, longest, at - 1, lines)
  } else {
    prove is_right(free, at / 64, longest.get(at / 64))
  }
}

// The lines `start..end` were freed, and are now part of the run `first..last`.
proof fn stays_right_when_freed(
  before: [u64],
  after: [u64],
  start: Int,
  end: Int,
  first: Int,
  last: Int,
  word: Int,
  length: Int,
) {
  require 0 <= first <= start < end <= last, is_right(before, word, length)

  // A lemma's lists can be of any size, and `every at: Int` would only cover 64-bit positions.
  require every at in 0..max(before.size, after.size) * 64 {
    bit(after, at) == (bit(before, at) or start <= at < end)
  }

  require not bit(after, first - 1),
    not bit(after, last),
    every at in first..last { bit(after, at) }
  claim is_right(after, word, if word == first / 64 { max(length, last - first) } else { length })

  prove every at in word * 64..word * 64 + 64 { run_at(after, at) >= run_at(before, at) }
}
