// Where a block's vectors lie in a table.

part of short_runs

pub proof fn vector_of(stride: Stride, strip: Int) {
  require 0 <= strip < max_short
  claim 0 <= strip * stride <= reach * stride
  claim every at in strip * stride..strip * stride + lanes { at % stride < lanes }

  claim every earlier in 0..strip { earlier * stride + stride <= strip * stride }
}
