// Places a hot pool's short blocks by looking up their colors and their band, with no search.
//
// Every block has to be entered in the tables, and for a long one that's slower than searching. So
// they're only built once enough short blocks have been allocated to pay for that, and they're set
// aside again if long blocks take over. A block gets the same place either way.

part proofs/tables

import masks
import cpu/simd512
import ../layout/shape { Width }
import ./bands {
  Band, adds_block, all_ones, band_count_of, can_change, changes_block, has_room, has_totals,
  is_best_choice, is_bitmap, is_flipped, joined, run_load, total, window, word_at,
}
import ./grid { Column, Grid, Row, Spot, row_bit }
import ./run_loads { RunLoads, has_keys_for, load_between }
import ./short_runs { Short, max_short, overlap, reach }
import ./vacancies { Vacancies, is_clear, is_near }

// Time is counted in what it takes to enter one line of a long block. This is roughly what the
// tables save on a short block.
const saving = 32

pub type Tables {
  pub readonly grid: Grid,
  run_loads: RunLoads,
  vacancies: Vacancies,
  pub readonly are_in_use: Bool = false,
  // What they've saved lately, or would have, up to what it takes to build them.
  credit: Size = 0,
  price: Size,
}
  claim @run_loads.width == @grid.width and @grid.rows * max_short < @run_loads.limit()
  claim @vacancies.width == @grid.width and @vacancies.band_count == band_count_of(@grid)

// Whether every entry is right for this bitmap.
pub spec fn Tables.agree_with(self, taken: [u64]) -> Bool {
  is_bitmap(@grid, taken)
    and has_loads(@run_loads, @grid, taken)
    and has_vacancies(@vacancies, @grid, taken)
}

// Returns none for a zone that's too large for them, which has at least 2^27 lines.
pub fn Tables.new(grid: Grid) -> Tables? {
  claim if result is some(tables) { tables.grid == grid and not tables.are_in_use }

  if not has_keys_for(grid) { return none }
  band_count = grid.rows.ceil_div(64)
  Tables {
    grid,
    run_loads: RunLoads.new(grid.width),
    vacancies: Vacancies.new(grid.width, band_count),
    price: (band_count + max_short) * grid.width,
  }
}

// Counts a block that the pool is about to search for, and decides whether to use the tables from
// now on. It also brings `load_before` up to date, which the pool doesn't do while they're in use.
pub fn Tables.before_search(edit self, lines: Width, taken: [u64], edit load_before: [u32]) {
  proved require is_bitmap(@grid, taken)
    and @grid.line_count() < 1 << 32
    and load_before.size == @grid.width + 1
  proved require if @are_in_use {
    @agree_with(taken) and @grid.width >= max_short
  } else {
    has_totals(@grid, taken, load_before)
  }

  claim never panics
  claim terminates
  claim @grid == old @grid and has_totals(@grid, taken, load_before)
  claim if @are_in_use { @agree_with(taken) }

  if @are_in_use {
    @run_loads.total_up(edit load_before)
    proof bands.totals_are_limited(@grid, taken)
    prove every column in 0..@grid.width + 1 {
      load_before[column] == total(@grid, taken, column)
    } by {
      keys_have_total(@run_loads, @grid, taken, column)
    }
  }

  @credit = max(min(@credit + if lines <= max_short { saving } else { -lines }, @price), 0)
  if @credit == 0 {
    @are_in_use = false
  } else if @credit == @price and not @are_in_use {
    @build(taken, load_before)
  }
}

simd fn Tables.build(edit self, taken: [u64], load_before: [u32]) {
  proved require is_bitmap(@grid, taken) and has_totals(@grid, taken, load_before)
  claim never panics
  claim terminates
  claim @grid == old @grid and @agree_with(taken)

  simd512.enable()
  prove every length in 1..max_short + 1 {
    every first in 0..@grid.width {
      load_between(load_before, first, length) == run_load(@grid, taken, first, length)
        and 0 <= run_load(@grid, taken, first, length) < @run_loads.limit()
    }
  } by {
    load_fits(@grid, taken, first, length)
  }

  @run_loads.reset(load_before)
  refresh_all(edit @vacancies, @grid, taken)
  @are_in_use = true
}

inline fn refresh_all(edit vacancies: Vacancies, grid: Grid, taken: [u64]) {
  proved require is_bitmap(grid, taken)
    and vacancies.width == grid.width
    and vacancies.band_count == band_count_of(grid)
  claim never panics
  claim terminates
  claim vacancies.width == grid.width
    and vacancies.band_count == band_count_of(grid)
    and has_vacancies(vacancies, grid, taken)

  for band in 0..vacancies.band_count { refresh(edit vacancies, grid, taken, band, 0, grid.width) }
}

// Works out a band's vacancies again, for every run that overlaps the columns `from..to`.
inline fn refresh(
  edit vacancies: Vacancies,
  grid: Grid,
  taken: [u64],
  band: Band,
  from: Size,
  to: Size,
) {
  proved require is_bitmap(grid, taken)
    and vacancies.width == grid.width
    and vacancies.band_count == band_count_of(grid)
  proved require band < band_count_of(grid) and from < to <= grid.width
  claim never panics
  claim terminates
  claim vacancies.width == grid.width and vacancies.band_count == band_count_of(grid)
  claim every other in 0..band_count_of(grid) {
    every first in 0..grid.width {
      every length in 1..max_short + 1 {
        if is_right(old vacancies, grid, taken, other, first, length)
            or (other == band and from - reach <= first < to) {
          is_right(vacancies, grid, taken, other, first, length)
        }
      }
    }
  }

  var column = from
  while column < to {
    invariant every other in 0..band_count_of(grid) {
      every first in 0..grid.width {
        every length in 1..max_short + 1 {
          if is_right(old vacancies, grid, taken, other, first, length)
              or (other == band and column > from and from - reach <= first < column) {
            is_right(vacancies, grid, taken, other, first, length)
          }
        }
      }
    }

    decreases to - column

    words = taken[band * grid.width + column..][..window]
    proof window_has_runs(grid, taken, band, column, words)
    vacancies.refresh(band, column, words)
    column += max_short
  }
}

// Takes the lines that the pool's search would, if it began at the band `from`.
pub simd fn Tables.allocate(edit self, edit taken: [u64], from: Band, lines: Short) -> Spot? {
  proved require @agree_with(taken) and from < max(band_count_of(@grid), 1) and lines <= @grid.width
  claim never panics
  claim terminates
  claim @grid == old @grid and @are_in_use == old @are_in_use and @agree_with(taken)
  claim is_best_choice(@grid, old taken, lines, result?.column)
  claim if result is some(spot) {
    adds_block(@grid, old taken, taken, spot, lines)
  } else {
    taken == old taken
  }

  simd512.enable()
  @credit = min(@credit + saving, @price)
  var column = @run_loads.lightest(lines)
  band = @vacancies.next_band(from, column, lines) else {
    column = try @lightest_with_room(lines, proof_only(taken))
    @vacancies.next_band(from, column, lines) else panic("those columns have room")
  }

  take_run(edit @run_loads, edit @vacancies, @grid, edit taken, band, column, lines)
}

// Takes the band's first row in which the run is free.
inline fn take_run(
  edit run_loads: RunLoads,
  edit vacancies: Vacancies,
  grid: Grid,
  edit taken: [u64],
  band: Band,
  column: Column,
  lines: Short,
) -> Spot {
  proved require are_for(run_loads, vacancies, grid)
    and is_bitmap(grid, taken)
    and has_loads(run_loads, grid, taken)
    and has_vacancies(vacancies, grid, taken)
  proved require band < band_count_of(grid)
    and column + lines <= grid.width
    and has_room(grid, taken, band, column, lines)
  claim never panics
  claim are_for(run_loads, vacancies, grid)
    and is_bitmap(grid, taken)
    and has_loads(run_loads, grid, taken)
    and has_vacancies(vacancies, grid, taken)
  claim result.column == column and adds_block(grid, old taken, taken, result, lines)

  spec words_before = taken[band * grid.width + column..][..window]
  proof window_has_runs(grid, taken, band, column, words_before)
  edit words = taken[band * grid.width + column..][..window]
  rows = join_block(words, lines)
  bit = ~rows & (rows +% 1)
  proof bands.first_clear_row(rows)
  spot = Spot { row: band * 64 + bit.trailing_zeros(), column }
  proof bands.fits_if_clear(grid, old taken, spot.row, column, lines)

  proof loads_can_change(grid, old taken, spot, lines, true)
  run_loads.add(column, lines)
  vacancies.close(band, column, lines, bit, words)
  flip(edit words, lines, bit)
  proof bands.block_changes_lines(grid, old taken, taken, spot, lines)
  proof loads_follow(grid, old taken, taken, spot, lines)
  prove every other in 0..band_count_of(grid) {
    every first in 0..grid.width {
      every length in 1..max_short + 1 { is_right(vacancies, grid, taken, other, first, length) }
    }
  } by {
    room_follows(grid, old taken, taken, spot, lines, other, first, length)
  }

  spot
}

// Joins the words of the block that a window is around.
inline fn join_block(words: [u64], lines: Short) -> u64 {
  require words.size == window
  claim result == joined(words, reach, lines)

  var rows: u64 = 0
  for k in 0..max_short {
    invariant rows == joined(words, reach, min(k, lines))

    rows |= words[reach + min(k, lines - 1)]
  }

  rows
}

simd fn Tables.lightest_with_room(edit self, lines: Short, taken: ProofOnly<List<u64>>) -> Column? {
  proved require @agree_with(taken)
  claim never panics
  claim terminates
  claim @grid == old @grid and @are_in_use == old @are_in_use and @agree_with(taken)
  claim is_best_choice(@grid, taken, lines, result)
  claim if result is some(column) {
    column + lines <= @grid.width
      and any band in 0..band_count_of(@grid) { @vacancies.has(band, column, lines) }
  }

  simd512.enable()
  @vacancies.merge_shelves(lines)
  @run_loads.lightest_among(lines, @vacancies.anywhere(lines))
}

// Returns whether some place is less loaded than the run at `column`.
pub simd fn Tables.has_lighter(
  edit self,
  taken: ProofOnly<List<u64>>,
  column: Column,
  lines: Short,
) -> Bool {
  proved require @agree_with(taken) and column + lines <= @grid.width
  claim never panics
  claim terminates
  claim @grid == old @grid and @are_in_use == old @are_in_use and @agree_with(taken)
  claim result == bands.has_lighter(@grid, taken, column, lines)

  simd512.enable()
  first_choice = @run_loads.lightest(lines)
  if not @run_loads.is_lighter(first_choice, column, lines) { return false }
  best = if @vacancies.next_band(0, first_choice, lines) is none {
    @lightest_with_room(lines, taken)
  } else {
    first_choice
  }

  proof bands.best_choice_decides(@grid, taken, lines, best, column)
  best is some(other) and @run_loads.is_lighter(other, column, lines)
}

// Returns false, and changes nothing, unless all of those lines are in use.
pub simd fn Tables.release(
  edit self,
  edit taken: [u64],
  row: Row,
  column: Column,
  lines: Short,
) -> Bool {
  spec spot = Spot { row, column }
  proved require @agree_with(taken) and @grid.has_block(spot, lines)
  claim never panics
  claim terminates
  claim @grid == old @grid and @are_in_use == old @are_in_use and @agree_with(taken)
  claim result == bands.are_in_use(@grid, old taken, spot, lines)
  claim if result { adds_block(@grid, taken, old taken, spot, lines) } else { taken == old taken }

  simd512.enable()
  (band, bit) = (row / 64, row_bit(row))
  proof bands.words_of_row(@grid, taken, row, column, lines)
  edit words = taken[band * @grid.width + column..][..window]
  (in_use, block) = (row_in(words, row), ((u32(1) << lines) - 1) << reach)
  proof block_bits(in_use, lines)
  if (in_use & block) != block { return false }

  proof loads_can_change(@grid, old taken, spot, lines, false)
  @run_loads.remove(column, lines)
  flip(edit words, lines, bit)
  proof bands.flip_changes_block(@grid, old taken, taken, spot, lines, false)

  proof loads_follow(@grid, taken, old taken, spot, lines)
  @vacancies.open(band, column, in_use ^ block)
  prove every other in 0..band_count_of(@grid) {
    every first in 0..@grid.width {
      every length in 1..max_short + 1 { is_right(@vacancies, @grid, taken, other, first, length) }
    }
  } by {
    room_returns(@grid, old taken, taken, spot, lines, in_use ^ block, other, first, length)
  }

  true
}

// Returns a row's bit from each word of a window.
inline fn row_in(words: [u64], row: Row) -> u32 {
  require words.size == window
  claim never panics
  claim every k in 0..window { has_bit32(result, k) == has_bit(words[k], row % 64) }

  bit = row_bit(row)
  low = masks.bitmask_x16(k => (words[k] & bit) != 0)
  var high: u8 = 0
  for k in 0..window - 16 {
    invariant every j in 0..8 { has_bit(high, j) == (j < k and (words[16 + j] & bit) != 0) }

    high |= if (words[16 + k] & bit) != 0 { u8(1) << k } else { 0 }
  }

  u32(low) | (u32(high) << 16)
}

// Flips a row's bit for each line of the block that a window is around.
inline fn flip(edit words: [u64], lines: Short, bit: u64) {
  require words.size == window
  claim is_flipped(old words, words, reach, lines, bit)

  for k in 0..max_short {
    words[reach + k] ^= if k < lines { bit } else { 0 }
  }
}

// Marks a block of any length as taken or as free, and enters it a piece at a time.
pub simd fn Tables.enter(edit self, edit taken: [u64], spot: Spot, lines: Width, is_added: Bool) {
  proved require @agree_with(taken) and can_change(@grid, taken, spot, lines, is_added)
  claim never panics
  claim terminates
  claim @grid == old @grid and @are_in_use == old @are_in_use and @agree_with(taken)
  claim changes_block(@grid, old taken, taken, spot, lines, is_added)

  simd512.enable()
  bands.flip(@grid, edit taken, spot, lines, is_added)
  spec (without, within) = if is_added { (old taken, taken) } else { (taken, old taken) }
  proof bands.block_changes_lines(@grid, without, within, spot, lines)
  proof loads_follow(@grid, without, within, spot, lines)
  enter_load(edit @run_loads, spot.column, spot.column + lines, is_added)
  prove has_loads(@run_loads, @grid, taken)

  refresh(edit @vacancies, @grid, taken, spot.row / 64, spot.column, spot.column + lines)
  prove every other in 0..band_count_of(@grid) {
    every first in 0..@grid.width {
      every length in 1..max_short + 1 { is_right(@vacancies, @grid, taken, other, first, length) }
    }
  } by {
    room_follows(@grid, without, within, spot, lines, other, first, length)
  }
}

// Adds 1 to the load of each of the columns `from..to`, or takes it away.
inline fn enter_load(edit run_loads: RunLoads, from: Size, to: Size, is_added: Bool) {
  proved require run_loads.is_ready() and from <= to <= run_loads.width
  proved require every length in 1..max_short + 1 {
    every first in 0..run_loads.width {
      0 <= load_after(run_loads, first, length, from, to, is_added) < run_loads.limit()
    }
  }

  claim never panics
  claim terminates
  claim run_loads.is_ready() and run_loads.width == old run_loads.width
  claim every length in 1..max_short + 1 {
    every first in 0..run_loads.width {
      run_loads.load(first, length) == load_after(old run_loads, first, length, from, to, is_added)
    }
  }

  var column = from
  while column < to {
    invariant from <= column <= to
      and run_loads.is_ready()
      and run_loads.width == old run_loads.width
    invariant every length in 1..max_short + 1 {
      every first in 0..run_loads.width {
        run_loads.load(first, length)
          == load_after(old run_loads, first, length, from, column, is_added)
      }
    }

    decreases to - column

    piece = min(to - column, max_short)
    if is_added { run_loads.add(column, piece) } else { run_loads.remove(column, piece) }
    column += piece
  }
}
