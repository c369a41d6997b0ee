// What a hot pool's bitmap means. The search and the tables are both proved against these terms.
//
// A band is 64 rows, and has a word for each column, with a bit for each row. So joining the words
// of a run of columns tests 64 rows at once. A bit is 0 if its line is in the region and free. So
// that the tables can read a whole window around any column, there are `reach` spare words before
// the first band, and the rest of a window after the last.

part proofs/bands

import ../layout/shape { Width }
import ./grid { Grid, Spot, row_bit }
import ./short_runs { overlap, reach }

// A region has fewer than 2^32 lines, and a band is 64 rows.
pub type Band = Int where 0 <= it <= 1 << 26

// The words of a band that the runs around a column cover. They start `reach` columns before it.
pub const window = 24

pub const all_ones = u64.max_value()

pub spec fn band_count_of(grid: Grid) -> Int { (grid.rows + 63) / 64 }

pub spec fn word_at(grid: Grid, band: Int, column: Int) -> Int {
  reach + band * grid.width + column
}

pub spec fn is_set(grid: Grid, taken: [u64], row: Int, column: Int) -> Bool {
  opaque

  has_bit(taken.get(word_at(grid, row / 64, column)) else 0, row % 64)
}

// Whether `taken` has the right size, and has a 1 for each line that's outside the region.
pub spec fn is_bitmap(grid: Grid, taken: [u64]) -> Bool {
  taken.size == band_count_of(grid) * grid.width + window
    and every row in 0..band_count_of(grid) * 64 {
      every column in 0..grid.width { grid.has(row, column) or is_set(grid, taken, row, column) }
    }
}

pub spec fn is_free(grid: Grid, taken: [u64], row: Int, column: Int) -> Bool {
  grid.has(row, column) and not is_set(grid, taken, row, column)
}

pub spec fn is_in_use(grid: Grid, taken: [u64], row: Int, column: Int) -> Bool {
  grid.has(row, column) and is_set(grid, taken, row, column)
}

pub spec fn fits(grid: Grid, taken: [u64], row: Int, column: Int, lines: Int) -> Bool {
  every at in column..column + lines { is_free(grid, taken, row, at) }
}

// The number of a column's lines that are in use.
pub spec fn load(grid: Grid, taken: [u64], column: Int) -> Int {
  opaque

  range_list(0, grid.rows).count(row => is_in_use(grid, taken, row, column))
}

// The total load of the columns before this one.
pub spec fn total(grid: Grid, taken: [u64], column: Int) -> Int {
  opaque

  decreases max(column, 0)

  if column <= 0 {
    0
  } else {
    total(grid, taken, column - 1) + load(grid, taken, column - 1)
  }
}

// A run may pass the last column.
pub spec fn run_load(grid: Grid, taken: [u64], column: Int, lines: Int) -> Int {
  total(grid, taken, min(column + lines, grid.width)) - total(grid, taken, column)
}

pub spec fn has_totals(grid: Grid, taken: [u64], load_before: [u32]) -> Bool {
  load_before.size == grid.width + 1
    and every column in 0..grid.width + 1 { load_before[column] == total(grid, taken, column) }
}

// Has a 1 for each row in which any of these words does.
pub spec fn joined(words: [u64], from: Int, count: Int) -> u64 {
  opaque

  decreases max(count, 0)

  if count <= 0 {
    0
  } else {
    joined(words, from, count - 1) | (words.get(from + count - 1) else 0)
  }
}

// Whether a run of columns is free in one of a band's rows.
pub spec fn has_room(grid: Grid, taken: [u64], band: Int, column: Int, lines: Int) -> Bool {
  joined(taken, word_at(grid, band, column), lines) != all_ones
}

// Whether `choice` is the first of the least loaded runs that have room, or none if none has.
pub spec fn is_best_choice(grid: Grid, taken: [u64], lines: Int, choice: Size?) -> Bool {
  opaque

  every band in 0..band_count_of(grid) {
    every column in 0..grid.width - lines + 1 {
      if has_room(grid, taken, band, column, lines) {
        choice is some(chosen) and prefers(grid, taken, chosen, column, lines)
      }
    }
  }
}

// Whether some run that's free in a row is less loaded than the one at `column`.
pub spec fn has_lighter(grid: Grid, taken: [u64], column: Int, lines: Int) -> Bool {
  any row in 0..grid.rows {
    any other in 0..grid.width {
      fits(grid, taken, row, other, lines)
        and run_load(grid, taken, other, lines) < run_load(grid, taken, column, lines)
    }
  }
}

// Whether the run at `a` is lighter than the one at `b`, or as light and no later.
pub spec fn prefers(grid: Grid, taken: [u64], a: Int, b: Int, lines: Int) -> Bool {
  (load_a, load_b) = (run_load(grid, taken, a, lines), run_load(grid, taken, b, lines))
  load_a < load_b or (load_a == load_b and a <= b)
}

// Whether `after` is `before` with a block added, in lines that were free.
pub spec fn adds_block(grid: Grid, before: [u64], after: [u64], spot: Spot, lines: Int) -> Bool {
  opaque

  first = word_at(grid, spot.row / 64, spot.column)
  lines >= 1
    and is_bitmap(grid, before)
    and fits(grid, before, spot.row, spot.column, lines)
    and is_flipped(before, after, first, lines, row_bit(spot.row))
}

pub spec fn is_flipped(before: [u64], after: [u64], first: Int, count: Int, bit: u64) -> Bool {
  before.size == after.size and every at in 0..before.size {
    after[at] == if first <= at < first + count { before[at] ^ bit } else { before[at] }
  }
}

// Whether a block was added, or else one that was there has been taken away.
pub spec fn changes_block(
  grid: Grid,
  before: [u64],
  after: [u64],
  spot: Spot,
  lines: Int,
  is_added: Bool,
) -> Bool {
  if is_added {
    adds_block(grid, before, after, spot, lines)
  } else {
    adds_block(grid, after, before, spot, lines)
  }
}

// Whether a block's lines are all free if it's to be added, and otherwise all in use.
pub spec fn can_change(grid: Grid, taken: [u64], spot: Spot, lines: Int, is_added: Bool) -> Bool {
  if is_added {
    fits(grid, taken, spot.row, spot.column, lines)
  } else {
    are_in_use(grid, taken, spot, lines)
  }
}

pub spec fn are_in_use(grid: Grid, taken: [u64], spot: Spot, lines: Int) -> Bool {
  every column in spot.column..spot.column + lines { is_in_use(grid, taken, spot.row, column) }
}

// Returns a bitmap in which every line of the region is free.
pub fn empty_bitmap(grid: Grid) -> List<u64> {
  claim is_bitmap(grid, result)
  claim every row in 0..grid.rows {
    every column in 0..grid.width { not is_in_use(grid, result, row, column) }
  }

  band_count = grid.rows.ceil_div(64)
  var taken = List.filled(band_count * grid.width + window, u64(0))
  prove every row in 0..band_count * 64 {
    every column in 0..grid.width { not is_set(grid, taken, row, column) }
  }

  if grid.rows == 0 { return taken }

  // Only the first row, the last and the padding after it can have lines outside the region.
  mark_outside(grid, edit taken, 0)
  for last in grid.rows - 1..band_count * 64 { mark_outside(grid, edit taken, last) }

  taken
}

fn mark_outside(grid: Grid, edit taken: [u64], row: Size) {
  proved require taken.size == band_count_of(grid) * grid.width + window
    and row < band_count_of(grid) * 64
  claim every other in 0..band_count_of(grid) * 64 {
    every column in 0..grid.width {
      is_set(grid, taken, other, column)
        == (is_set(grid, old taken, other, column) or (other == row and not grid.has(row, column)))
    }
  }

  for at in 0..grid.width {
    invariant every other in 0..band_count_of(grid) * 64 {
      every column in 0..grid.width {
        is_set(grid, taken, other, column)
          == (is_set(grid, old taken, other, column)
            or (other == row and column < at and not grid.has(row, column)))
      }
    }

    spot = Spot { row, column: at }
    if not grid.contains(spot, 1) { taken[word_of(grid, spot)] |= row_bit(row) }
  }
}

// Returns where the word of a block's first line is.
pub inline fn word_of(grid: Grid, spot: Spot) -> Size {
  reach + spot.row / 64 * grid.width + spot.column
}

// Returns whether `flip` may be called.
pub inline fn can_flip(grid: Grid, taken: [u64], spot: Spot, lines: Width, is_added: Bool) -> Bool {
  proved require is_bitmap(grid, taken) and grid.has_block(spot, lines)
  claim never panics
  claim result == can_change(grid, taken, spot, lines, is_added)

  proof words_of_row(grid, taken, spot.row, spot.column, lines)
  at = word_of(grid, spot)
  taken[at..at + lines].all(word => ((word & row_bit(spot.row)) == 0) == is_added)
}

// Marks a block's lines as taken or as free.
pub inline fn flip(grid: Grid, edit taken: [u64], spot: Spot, lines: Width, is_added: Bool) {
  proved require is_bitmap(grid, taken) and can_change(grid, taken, spot, lines, is_added)
  claim never panics
  claim changes_block(grid, old taken, taken, spot, lines, is_added)

  proof block_is_inside(grid, taken, spot, lines, is_added)
  at = word_of(grid, spot)
  for edit word in taken[at..at + lines] { word ^= row_bit(spot.row) }
  proof flip_changes_block(grid, old taken, taken, spot, lines, is_added)
}
