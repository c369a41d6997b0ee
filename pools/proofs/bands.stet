// How joined words, loads and totals follow from a bitmap, and how a block changes them.

part of bands

pub proof fn joined_has_bit(words: [u64], from: Int, count: Int, k: Int) {
  require 0 <= from, 0 <= count, from + count <= words.size, 0 <= k < 64
  claim has_bit(joined(words, from, count), k)
    == any at in from..from + count { has_bit(words[at], k) }
  decreases count

  if count > 0 { joined_has_bit(words, from, count - 1, k) }
}

proof fn joins_in_any_order(a: u64, b: u64, c: u64) {
  claim (a | c) | b == (a | b) | c
    and a | (b | c) == (a | b) | c
    and (a | c) | (b | c) == (a | b) | c by bits
  claim (a | b) | (b | c) == (a | b) | c by bits
}

proof fn joined_splits(words: [u64], from: Int, first: Int, second: Int) {
  require first >= 0, second >= 0
  claim joined(words, from, first + second)
    == joined(words, from, first) | joined(words, from + first, second)
  decreases second

  unfold joined(words, from + first, second)
  if second > 0 {
    joined_splits(words, from, first, second - 1)
    unfold joined(words, from, first + second)

    // Without this, the lemma is only proved for the values that code can hold, which isn't enough
    // in a program that adds the package.
    joins_in_any_order(
      joined(words, from, first),
      joined(words, from + first, second - 1),
      words.get(from + first + second - 1) else 0,
    )
  }
}

pub proof fn joined_overlaps(words: [u64], from: Int, count: Int, step: Int) {
  require 0 <= step <= count, 0 <= from, from + count + step <= words.size <= 1 << 48
  claim joined(words, from, count + step)
    == joined(words, from, count) | joined(words, from + step, count)

  joined_splits(words, from, step, count - step)
  joined_splits(words, from + step, count - step, step)
  joined_splits(words, from, count, step)
}

pub proof fn joined_is_same(a: [u64], from_a: Int, b: [u64], from_b: Int, count: Int) {
  require 0 <= from_a <= a.size - count, 0 <= from_b <= b.size - count, count >= 0
  require every at in from_a..from_a + count { a[at] == b[at - from_a + from_b] }
  claim joined(a, from_a, count) == joined(b, from_b, count)
  decreases count

  if count > 0 { joined_is_same(a, from_a, b, from_b, count - 1) }
}

// Each band's words lie together, after those of the bands before it.
pub proof fn band_is_inside(grid: Grid, band: Int) {
  require 0 <= band < band_count_of(grid)
  claim 0 <= band * grid.width
    and band * grid.width + grid.width <= band_count_of(grid) * grid.width
}

proof fn bands_are_apart(grid: Grid, a: Int, b: Int) {
  claim if a < b { word_at(grid, a, grid.width) <= word_at(grid, b, 0) }
  claim if b < a { word_at(grid, b, grid.width) <= word_at(grid, a, 0) }
}

pub proof fn row_bit_is(row: Size, word: u64, k: Int) {
  require 0 <= k < 64
  claim has_bit(word ^ row_bit(row), k) == (has_bit(word, k) != (k == row % 64)) by bits
  claim has_bit(word | row_bit(row), k) == (has_bit(word, k) or k == row % 64) by bits
  claim (word & row_bit(row) != 0) == has_bit(word, row % 64) by bits
  claim if not has_bit(word, row % 64) {
    word ^ row_bit(row) == word | row_bit(row) and word != all_ones
  } by bits
}

// A run fits in a row exactly when its joined words have a 0 there.
pub proof fn fits_if_clear(grid: Grid, taken: [u64], row: Int, column: Int, lines: Int) {
  require is_bitmap(grid, taken),
    0 <= row < band_count_of(grid) * 64,
    lines >= 1,
    0 <= column <= grid.width - lines

  spec first = word_at(grid, row / 64, column)
  claim fits(grid, taken, row, column, lines) == not has_bit(joined(taken, first, lines), row % 64)

  joined_has_bit(taken, first, lines, row % 64)
}

pub proof fn words_of_row(grid: Grid, taken: [u64], row: Int, column: Int, lines: Int) {
  spec first = word_at(grid, row / 64, column)

  require 0 <= first <= taken.size - lines

  claim every at in column..column + lines {
    is_set(grid, taken, row, at) == has_bit(taken[first + at - column], row % 64)
  }

  claim every at in first..first + lines {
    is_set(grid, taken, row, column + at - first) == has_bit(taken[at], row % 64)
  }
}

pub proof fn first_clear_row(rows: u64) {
  require rows != all_ones

  spec k = (~rows).trailing_zeros()
  claim k < 64 and not has_bit(rows, k) by bits
  claim ~rows & (rows +% 1) == u64(1) <<% k and (~rows & (rows +% 1)).trailing_zeros() == k by bits
}

// The lightest run with room is preferred to every run that fits in some row.
pub proof fn best_choice_beats(
  grid: Grid,
  taken: [u64],
  lines: Int,
  choice: Size?,
  row: Size,
  column: Int,
) {
  require is_bitmap(grid, taken), lines >= 1, is_best_choice(grid, taken, lines, choice)
  claim if fits(grid, taken, row, column, lines) {
    choice is some(chosen) and prefers(grid, taken, chosen, column, lines)
  }

  if fits(grid, taken, row, column, lines) {
    fits_if_clear(grid, taken, row, column, lines)
    prove has_room(grid, taken, row / 64, column, lines)
  }
}

// So a run only has to be compared with that one.
pub proof fn best_choice_decides(grid: Grid, taken: [u64], lines: Int, choice: Size?, column: Int) {
  require is_bitmap(grid, taken), lines >= 1, is_best_choice(grid, taken, lines, choice)
  require if choice is some(chosen) {
    chosen + lines <= grid.width
      and any band in 0..band_count_of(grid) { has_room(grid, taken, band, chosen, lines) }
  }

  claim has_lighter(grid, taken, column, lines)
    == (choice is some(chosen)
      and run_load(grid, taken, chosen, lines) < run_load(grid, taken, column, lines))

  if choice is some(chosen) { room_is_in_a_row(grid, taken, chosen, lines) }
  prove every row in 0..grid.rows {
    every other in 0..grid.width {
      if fits(grid, taken, row, other, lines) {
        choice is some(chosen) and prefers(grid, taken, chosen, other, lines)
      }
    }
  }
}

pub proof fn room_is_in_a_row(grid: Grid, taken: [u64], column: Int, lines: Int) {
  require is_bitmap(grid, taken), lines >= 1, 0 <= column <= grid.width - lines
  claim (any band in 0..band_count_of(grid) { has_room(grid, taken, band, column, lines) })
    == any row in 0..grid.rows { fits(grid, taken, row, column, lines) }

  prove every band in 0..band_count_of(grid) {
    if has_room(grid, taken, band, column, lines) {
      any row in 0..grid.rows { fits(grid, taken, row, column, lines) }
    }
  } by {
    band_has_row(grid, taken, band, column, lines)
  }

  prove every row in 0..grid.rows {
    if fits(grid, taken, row, column, lines) { has_room(grid, taken, row / 64, column, lines) }
  } by {
    fits_if_clear(grid, taken, row, column, lines)
  }
}

proof fn band_has_row(grid: Grid, taken: [u64], band: Int, column: Int, lines: Int) {
  require is_bitmap(grid, taken),
    lines >= 1,
    0 <= column <= grid.width - lines,
    0 <= band < band_count_of(grid)
  claim if has_room(grid, taken, band, column, lines) {
    any row in 0..grid.rows { fits(grid, taken, row, column, lines) }
  }

  spec rows = joined(taken, word_at(grid, band, column), lines)
  if rows != all_ones {
    spec row = band * 64 + (~rows).trailing_zeros()
    fits_if_clear(grid, taken, row, column, lines)
    prove fits(grid, taken, row, column, lines) and is_free(grid, taken, row, column)
  }
}

pub proof fn flip_changes_lines(grid: Grid, before: [u64], after: [u64], spot: Spot, lines: Int) {
  require before.size == band_count_of(grid) * grid.width + window,
    spot.row < grid.rows,
    spot.column + lines <= grid.width
  require is_flipped(
    before,
    after,
    word_at(grid, spot.row / 64, spot.column),
    lines,
    row_bit(spot.row),
  )
  claim every row in 0..band_count_of(grid) * 64 {
    every column in 0..grid.width {
      is_set(grid, after, row, column)
        == (is_set(grid, before, row, column) != spot.covers(lines, row, column))
    }
  }
}

// Flipping the bits of lines that are in use takes a block away.
proof fn flip_removes_block(grid: Grid, before: [u64], after: [u64], spot: Spot, lines: Int) {
  require is_bitmap(grid, before),
    lines >= 1,
    every column in spot.column..spot.column + lines { is_in_use(grid, before, spot.row, column) }
  require is_flipped(
    before,
    after,
    word_at(grid, spot.row / 64, spot.column),
    lines,
    row_bit(spot.row),
  )
  claim adds_block(grid, after, before, spot, lines)

  flip_changes_lines(grid, before, after, spot, lines)
  prove is_bitmap(grid, after)
  prove fits(grid, after, spot.row, spot.column, lines)
}

pub proof fn flip_changes_block(
  grid: Grid,
  before: [u64],
  after: [u64],
  spot: Spot,
  lines: Width,
  is_added: Bool,
) {
  require is_bitmap(grid, before), can_change(grid, before, spot, lines, is_added)
  require is_flipped(
    before,
    after,
    word_at(grid, spot.row / 64, spot.column),
    lines,
    row_bit(spot.row),
  )
  claim changes_block(grid, before, after, spot, lines, is_added)

  if is_added {} else { flip_removes_block(grid, before, after, spot, lines) }
}

pub proof fn block_is_inside(grid: Grid, taken: [u64], spot: Spot, lines: Width, is_added: Bool) {
  require is_bitmap(grid, taken), can_change(grid, taken, spot, lines, is_added)
  claim spot.row < grid.rows and spot.column + lines <= grid.width
  claim reach <= word_at(grid, spot.row / 64, 0)
    and word_at(grid, spot.row / 64, grid.width) + window - reach <= taken.size
}

pub proof fn block_changes_lines(grid: Grid, before: [u64], after: [u64], spot: Spot, lines: Int) {
  require adds_block(grid, before, after, spot, lines)
  claim is_bitmap(grid, before)
    and is_bitmap(grid, after)
    and fits(grid, before, spot.row, spot.column, lines)
  claim lines >= 1 and spot.row < grid.rows and spot.column + lines <= grid.width
  claim every row in 0..grid.rows {
    every column in 0..grid.width {
      is_free(grid, after, row, column)
        == (is_free(grid, before, row, column) and not spot.covers(lines, row, column))
    }
  }

  flip_changes_lines(grid, before, after, spot, lines)
}

pub proof fn block_changes_totals(grid: Grid, before: [u64], after: [u64], spot: Spot, lines: Int) {
  require adds_block(grid, before, after, spot, lines)
  claim every column in 0..grid.width + 1 {
    total(grid, after, column)
      == total(grid, before, column) + overlap(0, column, spot.column, lines)
  } by {
    block_changes_total(grid, before, after, spot, lines, column)
  }
}

proof fn block_changes_total(
  grid: Grid,
  before: [u64],
  after: [u64],
  spot: Spot,
  lines: Int,
  column: Int,
) {
  require adds_block(grid, before, after, spot, lines), 0 <= column <= grid.width
  claim total(grid, after, column)
    == total(grid, before, column) + overlap(0, column, spot.column, lines)
  decreases column

  unfold total(grid, after, column)
  unfold total(grid, before, column)
  if column > 0 {
    block_changes_total(grid, before, after, spot, lines, column - 1)
    block_changes_lines(grid, before, after, spot, lines)
    unfold load(grid, after, column - 1)
    unfold load(grid, before, column - 1)
    count_differs_at(
      range_list(0, grid.rows),
      spot.row,
      row => is_in_use(grid, after, row, column - 1),
      row => is_in_use(grid, before, row, column - 1),
    )
  }
}

pub proof fn block_changes_joined(
  grid: Grid,
  before: [u64],
  after: [u64],
  spot: Spot,
  lines: Int,
  band: Int,
  column: Int,
  length: Int,
) {
  require adds_block(grid, before, after, spot, lines),
    0 <= band < band_count_of(grid),
    length >= 0,
    0 <= column <= grid.width - length

  spec first = word_at(grid, band, column)
  claim joined(after, first, length)
    == if band == spot.row / 64 and overlap(column, length, spot.column, lines) > 0 {
      joined(before, first, length) | row_bit(spot.row)
    } else {
      joined(before, first, length)
    }

  decreases length

  if length > 0 {
    block_changes_joined(grid, before, after, spot, lines, band, column, length - 1)
    block_changes_word(grid, before, after, spot, lines, band, column + length - 1)
    joins_in_any_order(
      joined(before, first, length - 1),
      before[first + length - 1],
      row_bit(spot.row),
    )
  }
}

proof fn block_changes_word(
  grid: Grid,
  before: [u64],
  after: [u64],
  spot: Spot,
  lines: Int,
  band: Int,
  column: Int,
) {
  require adds_block(grid, before, after, spot, lines),
    0 <= band < band_count_of(grid),
    0 <= column < grid.width

  spec at = word_at(grid, band, column)
  claim 0 <= at < before.size and before.size == after.size
  claim after[at]
    == if band == spot.row / 64 and spot.column <= column < spot.column + lines {
      before[at] | row_bit(spot.row)
    } else {
      before[at]
    }

  prove is_free(grid, before, spot.row, spot.column + lines - 1)
  band_is_inside(grid, band)
  bands_are_apart(grid, band, spot.row / 64)
  row_bit_is(spot.row, before[at], 0)
  unfold is_set(grid, before, spot.row, column)
}

// A column has a line in each row, but for the first and the last if the region cuts them short.
proof fn load_is_limited(grid: Grid, taken: [u64], column: Int, rows: Int) {
  require 0 <= rows <= grid.rows

  spec count = range_list(0, rows).count(row => is_in_use(grid, taken, row, column))
  claim 0
    <= count
    <= max(
      rows
        - Int(column < grid.first_row_from)
        - Int(rows == grid.rows and column >= grid.last_row_to),
      0,
    )

  decreases rows

  if rows > 0 { load_is_limited(grid, taken, column, rows - 1) }
}

pub proof fn run_load_is_limited(grid: Grid, taken: [u64], from: Int, to: Int) {
  require 0 <= from <= to
  claim 0 <= total(grid, taken, to) - total(grid, taken, from) <= (to - from) * grid.rows
  decreases to

  if from < to { run_load_is_limited(grid, taken, from, to - 1) }
}

proof fn total_is_limited(grid: Grid, taken: [u64], column: Int) {
  require 0 <= column <= grid.width
  claim total(grid, taken, column)
    <= if grid.rows == 0 or (grid.rows == 1 and grid.last_row_to < grid.first_row_from) {
      0
    } else {
      column * grid.rows - min(column, grid.first_row_from) - max(column - grid.last_row_to, 0)
    }

  decreases column

  if column > 0 {
    total_is_limited(grid, taken, column - 1)
    load_is_limited(grid, taken, column - 1, grid.rows)
  }
}

pub proof fn totals_are_limited(grid: Grid, taken: [u64]) {
  claim total(grid, taken, 0) == 0
  claim every column in 0..grid.width + 1 {
    0 <= total(grid, taken, column) <= grid.line_count()
  } by {
    total_is_limited(grid, taken, grid.width)
  }
}

pub proof fn empty_has_no_load(grid: Grid, taken: [u64], column: Int) {
  require 0 <= column <= grid.width
  require every row in 0..grid.rows {
    every at in 0..grid.width { not is_in_use(grid, taken, row, at) }
  }

  claim total(grid, taken, column) == 0
  decreases column

  if column > 0 { empty_has_no_load(grid, taken, column - 1) }
}
