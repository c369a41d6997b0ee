// What it means for the tables to be right, and how they follow a change to the bitmap.

part of tables

spec fn are_for(run_loads: RunLoads, vacancies: Vacancies, grid: Grid) -> Bool {
  run_loads.width == grid.width
    and grid.rows * max_short < run_loads.limit()
    and vacancies.width == grid.width
    and vacancies.band_count == band_count_of(grid)
}

spec fn has_loads(run_loads: RunLoads, grid: Grid, taken: [u64]) -> Bool {
  run_loads.is_ready() and every length in 1..max_short + 1 {
    every first in 0..grid.width {
      run_loads.load(first, length) == run_load(grid, taken, first, length)
    }
  }
}

spec fn has_vacancies(vacancies: Vacancies, grid: Grid, taken: [u64]) -> Bool {
  every band in 0..band_count_of(grid) {
    every first in 0..grid.width {
      every length in 1..max_short + 1 { is_right(vacancies, grid, taken, band, first, length) }
    }
  }
}

spec fn is_right(
  vacancies: Vacancies,
  grid: Grid,
  taken: [u64],
  band: Int,
  first: Int,
  length: Int,
) -> Bool {
  first + length > grid.width
    or vacancies.has(band, first, length) == has_room(grid, taken, band, first, length)
}

spec fn load_after(
  run_loads: RunLoads,
  first: Int,
  length: Int,
  from: Int,
  to: Int,
  is_added: Bool,
) -> Int {
  shared = overlap(first, length, from, to - from)
  run_loads.load(first, length) + if is_added { shared } else { -shared }
}

proof fn load_fits(grid: Grid, taken: [u64], first: Int, length: Int) {
  require 0 <= first < grid.width, 1 <= length <= max_short
  claim 0 <= run_load(grid, taken, first, length) <= grid.rows * max_short

  bands.run_load_is_limited(grid, taken, first, min(first + length, grid.width))
}

proof fn keys_have_total(run_loads: RunLoads, grid: Grid, taken: [u64], column: Int) {
  require has_loads(run_loads, grid, taken), 0 <= column <= grid.width
  claim run_loads.total(column) == total(grid, taken, column)
  decreases column

  if column >= max_short {
    keys_have_total(run_loads, grid, taken, column - max_short)
  } else if column > 0 {
    // These columns are one short run, whose load has a key of its own.
    prove run_loads.load(0, column) == run_load(grid, taken, 0, column)
  }
}

proof fn window_has_runs(grid: Grid, taken: [u64], band: Int, column: Int, words: [u64]) {
  spec start = band * grid.width + column

  require 0 <= start <= taken.size - window, words == taken[start..start + window]

  claim every first in column - reach..column + 9 {
    every length in 1..max_short + 1 {
      joined(words, first - column + reach, length)
        == joined(taken, word_at(grid, band, first), length)
    }
  }
}

proof fn loads_follow(grid: Grid, before: [u64], after: [u64], spot: Spot, lines: Int) {
  require adds_block(grid, before, after, spot, lines)
  claim every length in 1..max_short + 1 {
    every first in 0..grid.width {
      run_load(grid, after, first, length)
          == run_load(grid, before, first, length) + overlap(first, length, spot.column, lines)
        and 0 <= run_load(grid, before, first, length)
        and run_load(grid, after, first, length) <= grid.rows * max_short
    }
  } by {
    load_fits(grid, before, first, length)
    load_fits(grid, after, first, length)
  }

  bands.block_changes_totals(grid, before, after, spot, lines)
}

// The keys change before the bitmap does, so this asks what the bitmap's loads are going to be.
proof fn loads_can_change(grid: Grid, taken: [u64], spot: Spot, lines: Short, is_added: Bool) {
  require is_bitmap(grid, taken),
    taken.size <= 1 << 48,
    can_change(grid, taken, spot, lines, is_added)
  claim every length in 1..max_short + 1 {
    every first in 0..grid.width {
      if is_added {
        run_load(grid, taken, first, length) + overlap(first, length, spot.column, lines)
          <= grid.rows * max_short
      } else {
        run_load(grid, taken, first, length) >= overlap(first, length, spot.column, lines)
      }
    }
  }

  spec start = word_at(grid, spot.row / 64, spot.column)
  spec after = range_list(0, taken.size)
    .map(at => if start <= at < start + lines { taken[at] ^ row_bit(spot.row) } else { taken[at] })
  bands.flip_changes_block(grid, taken, after, spot, lines, is_added)
  if is_added {
    loads_follow(grid, taken, after, spot, lines)
  } else {
    loads_follow(grid, after, taken, spot, lines)
  }
}

proof fn room_follows(
  grid: Grid,
  before: [u64],
  after: [u64],
  spot: Spot,
  lines: Int,
  band: Int,
  first: Int,
  length: Int,
) {
  require adds_block(grid, before, after, spot, lines),
    0 <= band < band_count_of(grid),
    first >= 0,
    length >= 0

  spec rows = joined(before, word_at(grid, band, first), length)
  spec is_lost = band == spot.row / 64
    and overlap(first, length, spot.column, lines) > 0
    and rows == ~row_bit(spot.row)
  claim if first + length <= grid.width {
    has_room(grid, after, band, first, length) == (rows != all_ones and not is_lost)
  }

  if first + length <= grid.width {
    bands.block_changes_joined(grid, before, after, spot, lines, band, first, length)
    fills_last_row(rows, spot.row)
  }
}

proof fn fills_last_row(rows: u64, row: Size) {
  claim (rows | row_bit(row) == all_ones) == (rows == all_ones or rows == ~row_bit(row)) by bits
  claim not has_bit(~row_bit(row), row % 64) and has_bit(all_ones, row % 64) by bits
}

// `left` has the row's bits from the window around a block, once the block has been taken away.
proof fn room_returns(
  grid: Grid,
  before: [u64],
  after: [u64],
  spot: Spot,
  lines: Short,
  left: u32,
  band: Int,
  first: Int,
  length: Int,
) {
  spec start = spot.row / 64 * grid.width + spot.column

  require adds_block(grid, after, before, spot, lines),
    0 <= band < band_count_of(grid),
    first >= 0,
    1 <= length <= max_short
  require start + window <= after.size,
    every k in 0..window {
      has_bit32(left, k) == has_bit(after[start + k], spot.row % 64)
    }

  spec is_opened = band == spot.row / 64
    and is_near(first, spot.column)
    and is_clear(left, first - spot.column + reach, length)
  claim if first + length <= grid.width {
    has_room(grid, after, band, first, length)
      == (has_room(grid, before, band, first, length) or is_opened)
  }

  spec at = word_at(grid, band, first)
  room_follows(grid, after, before, spot, lines, band, first, length)
  if band == spot.row / 64 and is_near(first, spot.column) {
    bands.joined_has_bit(after, at, length, spot.row % 64)
    prove every word in at..at + length {
      has_bit32(left, word - start) == has_bit(after[word], spot.row % 64)
    }
  }
}

proof fn block_bits(row: u32, lines: Short) {
  spec block = ((u32(1) <<% lines) -% 1) <<% reach
  claim (row & block == block)
    == every k in 0..32 { not (reach <= k < reach + lines) or has_bit32(row, k) } by bits
  claim every k in 0..32 {
    has_bit32(row ^ block, k) == (has_bit32(row, k) != (reach <= k < reach + lines))
  } by bits
}
