// Places the blocks of a bulk zone, each at the lowest address where it fits.
//
// All that it keeps is a bit for each line, and a tree that leads to the first word with enough
// room. That's small, which matters because it passes through the same cache as the hot blocks.

import cpu/simd512
import ../layout/shape { Width }
import ./grid { Column, Grid, Row, Spot }
import ./max_tree { MaxTree }
import ./runs

// The first word of `free` is padding.
const first_bit = 64

pub type BulkPool {
  pub readonly grid: Grid,
  // A bit is 1 if its line is in the region and free. The rows follow each other, with a 0 after
  // each one, so that no run goes on into the next.
  free: List<u64>,
  // For each word of `free`, that many lines are free from one of its bits on, and no run that
  // starts in it is longer. So when runs merge, only the word of the first has to be told.
  longest: MaxTree,
}

pub fn BulkPool.new(grid: Grid) -> BulkPool {
  words = (first_bit + grid.rows * (grid.width + 1)) / 64 + 3
  var pool = BulkPool { grid, free: List.filled(words, u64(0)), longest: MaxTree.new(words) }
  for row in 0..grid.rows {
    (from, to) = grid.columns_in(row)
    if from >= to { continue }
    start = pool.bit_of(row, from)
    runs.flip(edit pool.free, start, start + to - from)
    pool.longest.raise(start / 64, u32(to - from))
  }

  pool
}

inline fn BulkPool.bit_of(self, row: Row, column: Column) -> Size {
  first_bit + row * (@grid.width + 1) + column
}

// Returns none if no row has that many free lines together.
pub simd fn BulkPool.allocate(edit self, lines: Width) -> Spot? {
  simd512.enable()
  word = try @longest.find(u32(lines))
  start = word * 64 + runs.find(@free[word], lines)
  runs.flip(edit @free, start, start + lines)
  last = (start + lines) / 64
  for at in word..=last {
    // The words inside a long block seldom had a run of their own.
    if (word < at) & (at < last) and @longest.get(at) == 0 { continue }
    @longest.set(at, u32(runs.longest_from(@free, at)))
  }

  row = (start - first_bit) / (@grid.width + 1)
  Spot { row, column: start - @bit_of(row, 0) }
}

// Returns false, and changes nothing, unless all of those lines are in use.
pub fn BulkPool.release(edit self, spot: Spot, lines: Width) -> Bool {
  if not @grid.contains(spot, lines) { return false }
  start = @bit_of(spot.row, spot.column)
  end = start + lines
  if not runs.are_zeros(@free, start, end) { return false }

  (before, after) = (runs.ones_before(@free, start), runs.ones_from(@free, end))
  runs.flip(edit @free, start, end)
  @longest.raise((start - before) / 64, u32(before + lines + after))
  true
}
