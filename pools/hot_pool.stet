// Places the blocks of a hot zone, each on the least loaded colors that have room for it.
//
// A color's load is the number of live blocks that have a line in it. The colors are chosen first,
// and then a row where they're all free. Only in a zone that's nearly full can there be no such
// row, and then every row is searched.

import ../layout/shape { Width }
import ./grid { Grid, Spot }

const all_ones = u64.max_value()

// The loads are added up in 32 bits, so that a vector holds more of them.
pub const max_lines = (1 << 32) - 1

pub type HotPool {
  pub readonly grid: Grid,
  // Item c is the total load of the columns before c, so a run's load takes one subtraction.
  load_before: List<u32>,
  // A band is 64 rows, and has a word for each column, with a bit for each row. So joining the
  // words of a run of columns tests 64 rows at once. A bit is 0 if its line is in the region and
  // free.
  taken: List<u64>,
  band_count: Size,
  // The band that the last block went into. Searches start here, and so skip those that filled up.
  current_band: Size,
  // These are only used within `lightest_with_room`, and are kept so that it needn't allocate.
  joined: List<u64>,
  blocked: List<u64>,
}

// The grid can have at most `max_lines` lines in the region.
pub fn HotPool.new(grid: Grid) -> HotPool {
  band_count = grid.rows.ceil_div(64)
  var taken = List.filled(band_count * grid.width, u64(0))

  // Only the first row, the last and the padding after it can have lines outside the region.
  if grid.rows > 0 {
    mark_outside(edit taken, grid, 0)
    for row in grid.rows - 1..band_count * 64 { mark_outside(edit taken, grid, row) }
  }

  HotPool {
    grid,
    load_before: List.filled(grid.width + 1, u32(0)),
    taken,
    band_count,
    current_band: 0,
    joined: List.filled(grid.width, u64(0)),
    blocked: List.filled(grid.width, u64(0)),
  }
}

fn mark_outside(edit taken: [u64], grid: Grid, row: Size) {
  for column in 0..grid.width {
    if not grid.contains(Spot { row, column }, 1) {
      taken[row / 64 * grid.width + column] |= row_bit(row)
    }
  }
}

fn row_bit(row: Size) -> u64 { u64(1) << (row % 64) }

// Of equally loaded runs, it takes the first. Returns none if no row has that many free lines
// together.
pub fn HotPool.allocate(edit self, lines: Width) -> Spot? {
  require lines <= @grid.width

  spot = @free_spot(lightest(@load_before, lines), lines) else {
    column = try @lightest_with_room(lines)
    @free_spot(column, lines) else panic("those columns have room")
  }

  @current_band = spot.row / 64
  at = @word_of(spot)
  for edit word in @taken[at..at + lines] { word |= row_bit(spot.row) }
  add_load(edit @load_before[spot.column + 1..], lines, 1)
  spot
}

// Returns false, and changes nothing, unless all of those lines are in use.
pub fn HotPool.release(edit self, spot: Spot, lines: Width) -> Bool {
  if not @grid.contains(spot, lines) { return false }
  at = @word_of(spot)
  bit = row_bit(spot.row)
  if @taken[at..at + lines].any(word => (word & bit) == 0) { return false }

  for edit word in @taken[at..at + lines] { word &= ~bit }
  add_load(edit @load_before[spot.column + 1..], lines, minus_one)
  true
}

fn HotPool.word_of(self, spot: Spot) -> Size { spot.row / 64 * @grid.width + spot.column }

// Finds a row in which the run of columns that starts at `column` is free.
fn HotPool.free_spot(self, column: Size, lines: Width) -> Spot? {
  var band = @current_band
  for _ in 0..@band_count {
    at = band * @grid.width + column
    var rows: u64 = 0
    for word in @taken[at..at + lines] { rows |= word }
    if rows != all_ones {
      return Spot { row: band * 64 + (~rows).trailing_zeros(), column }
    }

    band = if band + 1 == @band_count { 0 } else { band + 1 }
  }

  none
}

// Returns the first column of the least loaded run, among those that are free in some row.
fn HotPool.lightest_with_room(edit self, lines: Width) -> Size? {
  width = @grid.width
  edit blocked = @blocked[..width - lines + 1]
  blocked.fill(all_ones)
  for band in 0..@band_count {
    @joined.copy_from(@taken[band * width..(band + 1) * width])
    unblock_free_runs(edit blocked, edit @joined, lines)
  }

  var best: Size? = none, best_load = Int.max_value()
  for column, rows in blocked {
    load = Int(@load_before[column + lines] - @load_before[column])
    if rows != all_ones and load < best_load { (best, best_load) = (column, load) }
  }

  best
}

// Clears a bit of `blocked[c]` for each row of the band in which the run at column c is free. Each
// pass doubles the number of columns that have been joined into each of the band's words.
simd fn unblock_free_runs(edit blocked: [u64], edit band: [u64], lines: Width) {
  require blocked.size == band.size - lines + 1

  var joined = 1
  while joined < lines {
    step = min(joined, lines - joined)
    for column in 0..band.size - step { band[column] |= band[column + step] }
    joined += step
  }

  for column in 0..blocked.size { blocked[column] &= band[column] }
}

// Returns the first column of the least loaded run, whether or not it has room.
simd fn lightest(load_before: [u32], lines: Width) -> Size {
  require lines < load_before.size

  count = load_before.size - lines
  (starts, ends) = (load_before[..count], load_before[lines..])

  // The totals never fall, so these differences don't wrap.
  var least = u32.max_value()
  for column in 0..count { least = min(least, ends[column] -% starts[column]) }
  for column in 0..count {
    if ends[column] -% starts[column] == least { return column }
  }

  panic("some run has the least load")
}

const minus_one = u32.max_value()

// Adds `change`, modulo 2^32, to the load of a run of columns. `totals` starts with the total that
// includes the run's first column.
simd fn add_load(edit totals: [u32], lines: Width, change: u32) {
  for at in 0..totals.size { totals[at] +%= min(u32.wrap(at + 1), u32(lines)) *% change }
}
