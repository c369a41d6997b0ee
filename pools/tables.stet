// Places a hot pool's short blocks by looking up their colors and their band, with no search.
//
// Every block has to be entered in the tables, and for a long one that's slower than searching. So
// they're only built once enough short blocks have been allocated to pay for that, and they're set
// aside again if long blocks take over. A block gets the same place either way.

import masks
import cpu/simd512
import ../layout/shape { Width }
import ./bands { Band, window }
import ./grid { Column, Grid, Row, Spot, row_bit }
import ./run_loads { RunLoads, has_keys_for }
import ./short_runs { Short, max_short, reach }
import ./vacancies { Vacancies }

// Time is counted in what it takes to enter one line of a long block. This is roughly what the
// tables save on a short block.
const saving = 32

pub type Tables {
  width: Width,
  run_loads: RunLoads,
  vacancies: Vacancies,
  pub readonly are_in_use: Bool = false,
  // What they've saved lately, or would have, and what it takes to build them.
  credit: Int = 0,
  price: Size,
}

// Returns none for a zone that's too large for them, which has at least 2^27 lines.
pub fn Tables.new(grid: Grid, band_count: Band) -> Tables? {
  if not has_keys_for(grid) { return none }
  Tables {
    width: grid.width,
    run_loads: RunLoads.new(grid.width),
    vacancies: Vacancies.new(grid.width, band_count),
    price: (band_count + max_short) * grid.width,
  }
}

// Counts a block that the pool is about to search for, and decides whether to use the tables from
// now on. It also brings `load_before` up to date, which the pool doesn't do while they're in use.
pub fn Tables.before_search(edit self, lines: Width, taken: [u64], edit load_before: [u32]) {
  if @are_in_use { @run_loads.total_up(edit load_before) }

  @credit = max(min(@credit, @price) + if lines <= max_short { saving } else { -lines }, 0)
  if @credit == 0 {
    @are_in_use = false
  } else if @credit >= @price and not @are_in_use {
    @build(taken, load_before)
  }
}

simd fn Tables.build(edit self, taken: [u64], load_before: [u32]) {
  simd512.enable()
  @run_loads.reset(load_before)
  for band in 0..(taken.size - window) / @width {
    for column in 0..@width by max_short {
      @vacancies.refresh(band, column, taken[band * @width + column..][..window])
    }
  }

  @are_in_use = true
}

// Takes the lines that the pool's search would, if it began at the band `from`.
pub simd fn Tables.allocate(edit self, edit taken: [u64], from: Band, lines: Short) -> Spot? {
  simd512.enable()
  @credit += saving
  var column = @run_loads.lightest(lines)
  band = @vacancies.next_band(from, column, lines) else {
    column = try @lightest_with_room(lines)
    @vacancies.next_band(from, column, lines) else panic("those columns have room")
  }

  edit words = taken[band * @width + column..][..window]
  var rows: u64 = 0
  for k in 0..max_short { rows |= words[reach + min(k, lines - 1)] }
  bit = ~rows & (rows +% 1)

  @run_loads.add(column, lines)
  @vacancies.close(band, column, lines, bit, words)
  flip(edit words, lines, bit)
  Spot { row: band * 64 + bit.trailing_zeros(), column }
}

simd fn Tables.lightest_with_room(edit self, lines: Short) -> Column? {
  simd512.enable()
  @vacancies.merge_shelves(lines)
  @run_loads.lightest_among(lines, @vacancies.anywhere(lines))
}

// Returns false, and changes nothing, unless all of those lines are in use.
pub simd fn Tables.release(
  edit self,
  edit taken: [u64],
  row: Row,
  column: Column,
  lines: Short,
) -> Bool {
  simd512.enable()
  (band, bit) = (row / 64, row_bit(row))
  edit words = taken[band * @width + column..][..window]
  low = masks.bitmask_x16(k => (words[k] & bit) != 0)
  var high: u8 = 0
  for k in 0..window - 16 {
    high |= if (words[16 + k] & bit) != 0 { u8(1) << k } else { 0 }
  }

  (in_use, block) = (u32(low) | (u32(high) << 16), ((u32(1) << lines) - 1) << reach)
  if (in_use & block) != block { return false }

  @run_loads.remove(column, lines)
  flip(edit words, lines, bit)
  @vacancies.open(band, column, in_use ^ block)
  true
}

// Flips a row's bit for each line of the block that a window is around.
inline fn flip(edit words: [u64], lines: Short, bit: u64) {
  require words.size == window

  for k in 0..max_short {
    words[reach + k] ^= if k < lines { bit } else { 0 }
  }
}

// Enters a long block that has just been marked in `taken`, or cleared from it, a piece at a time.
pub simd fn Tables.enter(edit self, taken: [u64], spot: Spot, lines: Width, is_added: Bool) {
  simd512.enable()
  (band, end) = (spot.row / 64, spot.column + lines)
  for column in spot.column..end by max_short {
    piece = min(end - column, max_short)
    if is_added { @run_loads.add(column, piece) } else { @run_loads.remove(column, piece) }
    @vacancies.refresh(band, column, taken[band * @width + column..][..window])
  }
}
