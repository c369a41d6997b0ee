// Remembers which runs of a crowded hot pool have no room, so that they aren't searched again.
//
// Each column has a limit on how many free lines any row has from there on. A search that fails
// lowers it, a free raises it, and an allocation leaves it true. Keeping the limits costs each free
// some time, so they're only kept while searches keep failing. A block gets the same place either
// way.

part proofs/gaps

import ../layout/shape { Width, max_sets }
import ./bands { all_ones, band_count_of, fits, has_room, is_bitmap, is_free }
import ./grid { Grid, Spot, row_bit }
import ./short_runs { overlap }

const no_limit: u32 = max_sets

// Time is counted in what a free takes to look at one line. It takes about this much more in all.
const cost_of_free = 16

// A bitmap that's smaller than this is as quick to search as its limits would be to keep.
const few_words = 512

pub type Gaps {
  pub readonly width: Width,
  limits: List<u32>,
  // How much more time frees may spend on the limits. At 0, they mean nothing.
  credit: Size = 0,
}
  claim @limits.size == @width

pub spec fn Gaps.are_kept(self) -> Bool { @credit > 0 }

pub spec fn Gaps.limit(self, column: Int) -> Int {
  if @are_kept() { @limits.get(column) else no_limit } else { no_limit }
}

// Whether every limit is true of this bitmap.
pub spec fn Gaps.agree_with(self, grid: Grid, taken: [u64]) -> Bool {
  opaque

  every row in 0..grid.rows {
    every column in 0..grid.width { not fits(grid, taken, row, column, @limit(column) + 1) }
  }
}

// The same, but for the runs that overlap a block.
pub spec fn Gaps.agree_apart_from(self, grid: Grid, taken: [u64], spot: Spot, lines: Int) -> Bool {
  opaque

  every row in 0..grid.rows {
    every column in 0..grid.width {
      if fits(grid, taken, row, column, @limit(column) + 1) {
        row == spot.row and overlap(column, @limit(column) + 1, spot.column, lines) > 0
      }
    }
  }
}

pub fn Gaps.new(width: Width) -> Gaps {
  claim result.width == width and not result.are_kept()

  Gaps { width, limits: List.filled(width, u32(0)) }
}

pub inline fn Gaps.allow(self, column: Size, lines: Width) -> Bool {
  proved require column < @width
  claim never panics
  claim result == (lines <= @limit(column))

  @credit == 0 or lines <= @limits[column]
}

// Keeps the limits until frees have taken a small part of the time that it takes to search this
// many words. Returns whether they were being kept already.
pub inline fn Gaps.renew(edit self, words: Size) -> Bool {
  claim never panics
  claim @width == old @width and (@are_kept() or not result)
  claim every column in 0..@width { @limit(column) == (old self).limit(column) }

  if words < few_words { return false }
  were_kept = @credit > 0
  if not were_kept { @limits.fill(no_limit) }
  @credit = words / 32
  were_kept
}

pub inline fn Gaps.rule_out(edit self, first: Size, lines: Width) {
  proved require first < @width
  claim never panics
  claim @width == old @width and @are_kept() == (old self).are_kept()
  claim every column in 0..@width {
    @limit(column)
      == if @are_kept() and column == first {
        min((old self).limit(column), lines - 1)
      } else {
        (old self).limit(column)
      }
  }

  @limits[first] = min(@limits[first], u32(lines - 1))
}

// Rules out the run at each column whose item in `blocked` is all 1s.
pub simd fn Gaps.rule_out_all(edit self, blocked: [u64], lines: Width) {
  proved require blocked.size <= @width
  claim never panics
  claim @width == old @width
  claim every column in 0..@width {
    @limit(column)
      == if @are_kept() and column < blocked.size and blocked[column] == all_ones {
        min((old self).limit(column), lines - 1)
      } else {
        (old self).limit(column)
      }
  }

  if @credit == 0 { return }
  edit limits = @limits[..blocked.size]
  most = u32(lines - 1)
  for column in 0..blocked.size {
    limits[column] = if blocked[column] == all_ones {
      min(limits[column], most)
    } else {
      limits[column]
    }
  }
}

// Returns the first column of the least loaded run that isn't ruled out. The two slices have the
// total load before each run's start, and before its end.
pub simd fn Gaps.lightest_not_ruled_out(self, starts: [u32], ends: [u32], lines: Width) -> Size? {
  require starts.size == ends.size
  proved require @are_kept() and starts.size <= @width
  claim never panics
  claim if result is some(best) { best < starts.size and lines <= @limit(best) }
  claim every column in 0..starts.size {
    if lines <= @limit(column) {
      result is some(best)
        and ends[best] -% starts[best] <= ends[column] -% starts[column]
        and (best <= column or ends[best] -% starts[best] != ends[column] -% starts[column])
    }
  }

  (limits, needed) = (@limits[..starts.size], u32(lines))
  var least = u32.max_value()
  for column in 0..starts.size {
    invariant every seen in 0..column {
      limits[seen] < needed or least <= ends[seen] -% starts[seen]
    }

    invariant least == u32.max_value() or any seen in 0..column {
      limits[seen] >= needed and least == ends[seen] -% starts[seen]
    }

    load = ends[column] -% starts[column]
    least = min(least, if limits[column] >= needed { load } else { u32.max_value() })
  }

  // A loop that stopped at the first match wouldn't be vectorized.
  var first = u32.max_value()
  for column in 0..starts.size {
    invariant every seen in 0..column {
      limits[seen] < needed or ends[seen] -% starts[seen] != least or first <= seen
    }

    is_match = (limits[column] >= needed) & (ends[column] -% starts[column] == least)
    first = min(first, if is_match { u32.wrap(column) } else { u32.max_value() })
  }

  if first < starts.size { Int(first) } else { none }
}

// Makes the limits true again, once a block has been freed.
pub inline fn Gaps.after_free(edit self, grid: Grid, taken: [u64], spot: Spot, lines: Width) {
  proved require @width == grid.width and is_bitmap(grid, taken) and grid.has_block(spot, lines)
  proved require @agree_apart_from(grid, taken, spot, lines)
  claim never panics
  claim terminates
  claim @width == old @width and @agree_with(grid, taken)

  if @credit > 0 {
    @credit = max(@credit - cost_of_free, 0)
    if @credit > 0 { @widen(grid, taken, spot, lines) }
  }
}

// `simd` keeps this from being inlined into the path of short blocks.
simd fn Gaps.widen(edit self, grid: Grid, taken: [u64], spot: Spot, lines: Width) {
  proved require @width == grid.width and is_bitmap(grid, taken) and grid.has_block(spot, lines)
  proved require @are_kept() and @agree_apart_from(grid, taken, spot, lines)
  claim never panics
  claim terminates
  claim @width == old @width and (not @are_kept() or @agree_with(grid, taken))

  (from, to) = gap_around(grid, taken, spot, lines)
  for column in from..spot.column + lines {
    @limits[column] = max(@limits[column], u32(to - column))
  }

  @credit = max(@credit - (to - from), 0)
}

// Returns the columns `from..to` of a block together with the free lines on each side of it.
inline fn gap_around(grid: Grid, taken: [u64], spot: Spot, lines: Width) -> (Size, Size) {
  proved require is_bitmap(grid, taken) and grid.has_block(spot, lines)
  claim never panics
  claim terminates
  claim result.0 <= spot.column and spot.column + lines <= result.1 <= grid.width
  claim not is_free(grid, taken, spot.row, result.0 - 1)
    and not is_free(grid, taken, spot.row, result.1)

  words = taken[bands.word_of(grid, Spot { ..spot, column: 0 })..][..grid.width]
  var from = spot.column, to: Size = spot.column + lines
  while from > 0 and (words[from - 1] & row_bit(spot.row)) == 0 {
    decreases from

    from -= 1
  }

  while to < words.size and (words[to] & row_bit(spot.row)) == 0 {
    decreases words.size - to

    to += 1
  }

  (from, to)
}
