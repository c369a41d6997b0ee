// Where a block's vectors lie in a table.

part of short_runs

// A change around a column only reaches the entries of runs that start near it, in that table.
pub proof fn others_are_kept(
  before: [u32],
  after: [u32],
  stride: Stride,
  table: Int,
  column: Int,
  other: Int,
  first: Int,
  length: Int,
) {
  spec at = slot(stride, other, first, length)

  require 0 <= column < stride - lanes, 0 <= first < stride - lanes, 1 <= length <= max_short
  require 0 <= at < before.size,
    differ_in_vectors(before, after, stride, around_start(stride, table, column))

  claim if other != table or first < column - reach or first >= column - reach + lanes {
    after[at] == before[at]
  }
}

pub proof fn vector_of(stride: Stride, strip: Int) {
  require 0 <= strip < max_short
  claim 0 <= strip * stride <= reach * stride
  claim every at in strip * stride..strip * stride + lanes { at % stride < lanes }

  claim every earlier in 0..strip { earlier * stride + stride <= strip * stride }
}
