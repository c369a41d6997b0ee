// The layout of a hot pool's tables, which have an entry for every run of up to 8 columns.
//
// A table has a strip for each length of run, with an entry for each first column. The runs that a
// short block overlaps start within 16 neighboring columns, so it changes one vector of each strip.
// That vector starts 7 columns before the block, so the strips have padding on both sides.

part proofs/short_runs

import ../layout/shape { Width, max_sets }
import ./grid { Column }

pub const max_short = 8
pub const lanes = 16

// How far before a column a short run can start, and still reach it.
pub const reach = max_short - 1

pub type Short = Int where 1 <= it <= max_short

// The distance from one strip to the next.
pub type Stride = Int where 2 * lanes <= it <= max_sets + lanes

pub fn stride_for(width: Width) -> Stride {
  claim result % lanes == 0 and width + lanes <= result < width + 2 * lanes

  width.round_up(lanes) + lanes
}

pub inline fn entry_of(stride: Stride, column: Column, lines: Short) -> Size {
  (lines - 1) * stride + lanes + column
}

// Returns the vector of each strip that a short block at `column` can change. The first is at 0,
// and the others follow at intervals of `stride`.
pub inline fn around(edit table: [u32], stride: Stride, column: Column) -> edit [u32] {
  table[lanes - reach + column..][..reach * stride + lanes]
}

// The number of columns that the run of `length` at `first` shares with a block.
pub spec fn overlap(first: Int, length: Int, column: Int, lines: Int) -> Int {
  max(min(first + length, column + lines) - max(first, column), 0)
}

// Where a run's entry is, in a list that has several tables.
pub spec fn slot(stride: Int, table: Int, first: Int, length: Int) -> Int {
  (table * max_short + length - 1) * stride + lanes + first
}

// Where what `around` returns starts, in such a list.
pub spec fn around_start(stride: Int, table: Int, column: Int) -> Int {
  table * max_short * stride + lanes - reach + column
}

// Whether the lists differ only in one vector of each strip, of which the first is at `start`.
pub spec fn differ_in_vectors(before: [u32], after: [u32], stride: Stride, start: Int) -> Bool {
  before.size == after.size and every at in 0..before.size {
    before[at] == after[at]
      or (start <= at < start + reach * stride + lanes and (at - start) % stride < lanes)
  }
}
