// Why the bitmap and the tree of a bulk pool stay right.

part of bulk_pool

spec fn position(grid: Grid, row: Int, column: Int) -> Int {
  first_bit + row * (grid.width + 1) + column
}

// Whether a bit stands for one of the region's lines, and isn't padding.
spec fn is_line(grid: Grid, at: Int) -> Bool {
  opaque

  at >= first_bit
    and grid.has((at - first_bit) / (grid.width + 1), (at - first_bit) % (grid.width + 1))
}

spec fn is_within(grid: Grid, free: [u64]) -> Bool {
  every at in 0..free.size * 64 {
    if bit(free, at) { is_line(grid, at) }
  }
}

// Whether the tree may hold `length` for this word.
spec fn is_right(free: [u64], word: Int, length: Int) -> Bool {
  opaque

  (any at in word * 64..word * 64 + 64 { run_at(free, at) >= length })
    and every at in word * 64..word * 64 + 64 { bit(free, at - 1) or run_at(free, at) <= length }
}

proof fn no_bits(free: [u64]) {
  require every word in free { word == 0 }
  claim every at: Int { not bit(free, at) }
  claim every word in 0..free.size { is_right(free, word, 0) } by {
    prove run_at(free, word * 64) >= 0
  }
}

proof fn row_is(grid: Grid, row: Int) {
  require 0 <= row < grid.rows

  spec first = position(grid, row, 0)
  claim first >= first_bit and position(grid, row + 1, 0) == first + grid.width + 1
  claim first + grid.width < position(grid, grid.rows, 0)
  claim every at in first - 1..first + grid.width + 1 {
    is_line(grid, at) == grid.has(row, at - first)
  } by {
    if at >= first {
      index_splits(row, at - first, grid.width + 1)
    } else if row > 0 {
      index_splits(row - 1, grid.width, grid.width + 1)
    }
  }
}

proof fn rows_are_in_order(grid: Grid, row: Int) {
  claim every other in 0..grid.rows {
    (other >= row or position(grid, other, grid.width) < position(grid, row, 0))
      and (other <= row or position(grid, other, 0) > position(grid, row, grid.width))
  }
}

proof fn ends_after_rows(grid: Grid) {
  claim every at: Int {
    if is_line(grid, at) { first_bit <= at < position(grid, grid.rows, 0) }
  } by {
    if at >= first_bit { quotient_bound(at - first_bit, grid.width + 1, grid.rows) }
  }
}

proof fn has_padding(grid: Grid, free: [u64]) {
  require free.size == words_for(grid), is_within(grid, free)
  claim every at: Int {
    if is_line(grid, at) { 64 <= at and at + 1 < (free.size - 2) * 64 }
  }

  claim free[0] == 0 and free[free.size - 2] == 0 and free[free.size - 1] == 0

  ends_after_rows(grid)
  runs.is_zero(free, 0)
  runs.is_zero(free, free.size - 2)
  runs.is_zero(free, free.size - 1)
}

proof fn run_is_in_a_row(grid: Grid, free: [u64], at: Int) {
  require is_within(grid, free)

  spec row = (at - first_bit) / (grid.width + 1)
  spec column = at - position(grid, row, 0)
  claim run_at(free, at) <= grid.width
  claim if run_at(free, at) > 0 {
    at >= first_bit and grid.has(row, column) and grid.has(row, column + run_at(free, at) - 1)
  }

  if run_at(free, at) > 0 {
    prove bit(free, at) and is_line(grid, at)
    prove grid.has(row, column)
    row_is(grid, row)
    prove not bit(free, position(grid, row, grid.width))
    prove bit(free, at + run_at(free, at) - 1)
  }
}

proof fn fit_is_run(pool: BulkPool, row: Int, column: Int, lines: Int) {
  spec start = position(pool.grid, row, column)
  claim if pool.fits(row, column, lines) { run_at(pool.free, start) >= lines }

  if pool.fits(row, column, lines) and run_at(pool.free, start) < lines {
    prove pool.is_free(row, column + run_at(pool.free, start))
  }
}

// The tree knows of a run in the word where it starts.
proof fn tree_has_run(free: [u64], longest: MaxTree, at: Int, lines: Int) {
  require longest.size == free.size, lines > 0, run_at(free, at) >= lines
  require every word in 0..free.size { is_right(free, word, longest.get(word)) }
  claim any word in 0..free.size { word * 64 <= at and longest.get(word) >= lines }
  decreases max(at, 0)

  prove bit(free, at)

  if bit(free, at - 1) {
    runs.run_is(free, at - 1, run_at(free, at) + 1)
    tree_has_run(free, longest, at - 1, lines)
  } else {
    prove is_right(free, at / 64, longest.get(at / 64))
    prove longest.get(at / 64) >= lines
  }
}

// The lines `start..end` were freed, and are now part of the run `first..last`.
proof fn stays_right_when_freed(
  before: [u64],
  after: [u64],
  start: Int,
  end: Int,
  first: Int,
  last: Int,
  word: Int,
  length: Int,
) {
  require 0 <= first <= start < end <= last, is_right(before, word, length)
  require every at: Int { bit(after, at) == (bit(before, at) or start <= at < end) }
  require not bit(after, first - 1),
    not bit(after, last),
    every at in first..last { bit(after, at) }
  claim is_right(after, word, if word == first / 64 { max(length, last - first) } else { length })

  runs.run_is(after, first, last - first)
  prove every at in word * 64..word * 64 + 64 { run_at(after, at) >= run_at(before, at) }
  prove every at in word * 64..word * 64 + 64 {
    at == first or bit(after, at - 1) or run_at(after, at) <= length
  } by {
    prove run_at(after, at) <= run_at(before, at)
  }
}

// The lines `start..end` were taken from the front of a run.
proof fn stays_right_when_taken(
  before: [u64],
  after: [u64],
  start: Int,
  end: Int,
  word: Int,
  length: Int,
) {
  require 0 <= start < end,
    run_at(before, start) >= end - start,
    run_at(before, start - 1) < end - start
  require every at: Int {
    bit(after, at) == (bit(before, at) and not (start <= at < end))
  }

  require is_right(before, word, length)
  require word < start / 64 or word > end / 64 or (length == 0 and start / 64 < word < end / 64)
  claim is_right(after, word, length)

  prove not bit(before, start - 1) by {
    if bit(before, start - 1) { runs.run_is(before, start - 1, run_at(before, start) + 1) }
  }

  prove every at in word * 64..word * 64 + 64 {
    run_at(after, at) == if start <= at < end { 0 } else { run_at(before, at) }
  } by {
    runs.run_is(after, at, if start <= at < end { 0 } else { run_at(before, at) })
  }
}
