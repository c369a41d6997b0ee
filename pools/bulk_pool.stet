// Places the blocks of a bulk zone, each at the lowest address where it fits.
//
// All that it keeps is a bit for each line, and a tree that leads to the first word with enough
// room. That's small, which matters because it passes through the same cache as the hot blocks.

part proofs/bulk_pool

import cpu/simd512
import ../layout/shape { Width }
import ./grid { Column, Grid, Row, Spot }
import ./max_tree { MaxTree }
import ./runs { bit, run_at }

// The first word of `free` is padding.
const first_bit = 64

pub type BulkPool {
  pub readonly grid: Grid,
  // A bit is 1 if its line is in the region and free. The rows follow each other, with a 0 after
  // each one, so that no run goes on into the next.
  free: List<u64>,
  // For each word of `free`, that many lines are free from one of its bits on, and no run that
  // starts in it is longer. So when runs merge, only the word of the first has to be told.
  longest: MaxTree,
}
  claim @free.size == words_for(@grid) and @longest.size == @free.size
  claim is_within(@grid, @free)
  claim every word in 0..@free.size { is_right(@free, word, @longest.get(word)) }

// Whether this line is in the region, and no block has it.
pub spec fn BulkPool.is_free(self, row: Int, column: Int) -> Bool {
  @grid.has(row, column) and bit(@free, position(@grid, row, column))
}

pub spec fn BulkPool.fits(self, row: Int, column: Int, lines: Int) -> Bool {
  every at in column..column + lines { @is_free(row, at) }
}

pub fn BulkPool.new(grid: Grid) -> BulkPool {
  claim result.grid == grid
  claim every row in 0..grid.rows {
    every column in 0..grid.width { result.is_free(row, column) == grid.has(row, column) }
  }

  words = bit_of(grid, grid.rows, 0) / 64 + 3
  var free = List.filled(words, u64(0)), longest = MaxTree.new(words)
  proof no_bits(free)
  for row in 0..grid.rows {
    invariant every at: Int {
      bit(free, at) == (is_line(grid, at) and at < position(grid, row, 0))
    }

    invariant every word in 0..words { is_right(free, word, longest.get(word)) }

    (from, to) = grid.columns_in(row)
    proof row_is(grid, row)
    if from >= to { continue }
    start = bit_of(grid, row, from)
    spec (before, tree_before) = (free, longest)
    runs.flip(edit free, start, start + to - from)
    longest.raise(start / 64, u32(to - from))
    prove every word in 0..words { is_right(free, word, longest.get(word)) } by {
      stays_right_when_freed(
        before,
        free,
        start,
        start + to - from,
        start,
        start + to - from,
        word,
        tree_before.get(word),
      )
    }
  }

  BulkPool { grid, free, longest }
}

inline fn bit_of(grid: Grid, row: Row, column: Column) -> Size {
  claim result == position(grid, row, column)

  first_bit + row * (grid.width + 1) + column
}

// Returns none if no row has that many free lines together.
pub simd fn BulkPool.allocate(edit self, lines: Width) -> Spot? {
  claim never panics
  claim terminates
  claim @grid == old @grid
  claim if result is some(spot) { (old self).fits(spot.row, spot.column, lines) }

  // No earlier place would do, or none at all if the block is refused.
  claim every row in 0..@grid.rows {
    every column in 0..@grid.width {
      if (old self).fits(row, column, lines) {
        result is some(spot) and (spot.row < row or spot.row == row and spot.column <= column)
      }
    }
  }

  claim every row in 0..@grid.rows {
    every column in 0..@grid.width {
      @is_free(row, column)
        == ((old self).is_free(row, column)
          and not (result is some(spot) and spot.covers(lines, row, column)))
    }
  }

  simd512.enable()
  found = first_run(@free, @longest, lines)
  prove every row in 0..@grid.rows {
    every column in 0..@grid.width {
      if @fits(row, column, lines) { run_at(@free, position(@grid, row, column)) >= lines }
    }
  } by {
    fit_is_run(self, row, column, lines)
  }

  start = try found
  proof run_is_in_a_row(@grid, @free, start)
  row = (start - first_bit) / (@grid.width + 1)
  spot = Spot { row, column: start - bit_of(@grid, row, 0) }
  take_run(@grid, edit @free, edit @longest, start, lines)
  spot
}

// Returns the first bit at which that many lines are free.
inline fn first_run(free: [u64], longest: MaxTree, lines: Width) -> Size? {
  proved require longest.size == free.size
  proved require every word in 0..free.size { is_right(free, word, longest.get(word)) }
  claim never panics
  claim terminates
  claim if result is some(start) { run_at(free, start) >= lines }
  claim every at: Int {
    if run_at(free, at) >= lines { result is some(start) and start <= at }
  }

  found = longest.find(u32(lines))
  prove every at: Int {
    if run_at(free, at) >= lines { found is some(first) and first * 64 <= at }
  } by {
    tree_has_run(free, longest, at, lines)
  }

  word = try found
  offset = runs.find(free[word], lines)
  prove every at in word * 64..word * 64 + 64 {
    if run_at(free, at) >= lines {
      word * 64 + offset <= at and run_at(free, word * 64 + offset) >= lines
    }
  } by {
    runs.first_fit_in_word(free, word, offset, at, lines)
  }

  word * 64 + offset
}

inline fn take_run(grid: Grid, edit free: [u64], edit longest: MaxTree, start: Size, lines: Width) {
  proved require free.size == words_for(grid)
    and longest.size == free.size
    and is_within(grid, free)
  proved require every word in 0..free.size { is_right(free, word, longest.get(word)) }
  proved require run_at(free, start) >= lines and run_at(free, start - 1) < lines
  claim never panics
  claim terminates
  claim longest.size == free.size and is_within(grid, free)
  claim every word in 0..free.size { is_right(free, word, longest.get(word)) }
  claim every at: Int {
    bit(free, at) == (bit(old free, at) and not (start <= at < start + lines))
  }

  prove bit(free, start + lines - 1)
  proof has_padding(grid, free)
  runs.flip(edit free, start, start + lines)
  (word, last) = (start / 64, (start + lines) / 64)
  prove is_within(grid, free)
  proof has_padding(grid, free)

  // The block came from the front of a run, so no other word's runs have changed.
  prove every other in 0..free.size {
    if other != word
        and other != last
        and (other < word or other > last or longest.get(other) == 0) {
      is_right(free, other, longest.get(other))
    }
  }

  for at in word..last + 1 {
    invariant every other in 0..free.size {
      if word <= other < at {
        is_right(free, other, longest.get(other))
      } else {
        longest.get(other) == (old longest).get(other)
      }
    }

    // The words inside a long block seldom had a run of their own.
    if (word < at) & (at < last) and longest.is_zero(at) { continue }
    length = runs.longest_from(free, at)
    prove every from in at * 64..at * 64 + 64 { run_at(free, from) <= grid.width } by {
      run_is_in_a_row(grid, free, from)
    }

    prove is_right(free, at, length)
    longest.set(at, u32(length))
  }
}

// Returns false, and changes nothing, unless all of those lines are free.
pub fn BulkPool.allocate_at(edit self, spot: Spot, lines: Width) -> Bool {
  claim never panics
  claim terminates
  claim @grid == old @grid and result == (old self).fits(spot.row, spot.column, lines)
  claim every row in 0..@grid.rows {
    every column in 0..@grid.width {
      @is_free(row, column)
        == ((old self).is_free(row, column) and not (result and spot.covers(lines, row, column)))
    }
  }

  if not @grid.contains(spot, lines) { return false }
  start = bit_of(@grid, spot.row, spot.column)
  proof fit_is_run(self, spot.row, spot.column, lines)
  if runs.ones_from(@free, start) < lines { return false }

  // Lines can only be taken from the front of a run, so any before these are taken and given back.
  first = start - runs.ones_before(@free, start)
  proof run_is_in_a_row(@grid, @free, first)
  take_run(@grid, edit @free, edit @longest, first, start + lines - first)
  if first < start { free_run(@grid, edit @free, edit @longest, first, start) }
  true
}

// Returns false, and changes nothing, unless all of those lines are in use. `simd` keeps it from
// being inlined into the path of hot blocks.
pub simd fn BulkPool.release(edit self, spot: Spot, lines: Width) -> Bool {
  claim never panics
  claim terminates
  claim @grid == old @grid
  claim result == every column in spot.column..spot.column + lines {
    @grid.has(spot.row, column) and not (old self).is_free(spot.row, column)
  }

  claim every row in 0..@grid.rows {
    every column in 0..@grid.width {
      @is_free(row, column)
        == ((old self).is_free(row, column) or result and spot.covers(lines, row, column))
    }
  }

  if not @grid.contains(spot, lines) { return false }
  start = bit_of(@grid, spot.row, spot.column)
  end = start + lines
  proof has_padding(@grid, @free)
  prove is_line(@grid, end - 1)
  if not runs.are_zeros(@free, start, end) { return false }

  free_run(@grid, edit @free, edit @longest, start, end)
  true
}

// Returns what `release` would.
pub fn BulkPool.can_release(self, spot: Spot, lines: Width) -> Bool {
  claim never panics
  claim result == every column in spot.column..spot.column + lines {
    @grid.has(spot.row, column) and not @is_free(spot.row, column)
  }

  if not @grid.contains(spot, lines) { return false }
  start = bit_of(@grid, spot.row, spot.column)
  runs.are_zeros(@free, start, start + lines)
}

inline fn free_run(grid: Grid, edit free: [u64], edit longest: MaxTree, start: Size, end: Size) {
  proved require free.size == words_for(grid)
    and longest.size == free.size
    and is_within(grid, free)
  proved require every word in 0..free.size { is_right(free, word, longest.get(word)) }
  proved require start < end and every at in start..end { is_line(grid, at) and not bit(free, at) }
  claim never panics
  claim terminates
  claim longest.size == free.size and is_within(grid, free)
  claim every word in 0..free.size { is_right(free, word, longest.get(word)) }
  claim every at: Int { bit(free, at) == (bit(old free, at) or start <= at < end) }

  (first, last) = (start - runs.ones_before(free, start), end + runs.ones_from(free, end))
  runs.flip(edit free, start, end)
  proof run_is_in_a_row(grid, free, first)
  longest.raise(first / 64, u32(last - first))
  prove every word in 0..free.size { is_right(free, word, longest.get(word)) } by {
    stays_right_when_freed(old free, free, start, end, first, last, word, (old longest).get(word))
  }
}
