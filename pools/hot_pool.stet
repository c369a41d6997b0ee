// Places the blocks of a hot zone, each on the least loaded colors that have room for it.
//
// A color's load is the number of live blocks that have a line in it. The colors are chosen first,
// and then a row where they're all free. Only in a zone that's nearly full can there be no such
// row, and then every row is searched. Short blocks usually skip the searches, by way of tables.

import ../layout/shape { Width }
import ./bands { Band, all_ones, window }
import ./grid { Grid, Spot, row_bit }
import ./short_runs { Short, reach }
import ./tables { Tables }

// The loads are added up in 32 bits, so that a vector holds more of them.
pub const max_lines = (1 << 32) - 1

pub type HotPool {
  pub readonly grid: Grid,
  // Item c is the total load of the columns before c, so a run's load takes one subtraction. It
  // isn't kept up to date while the tables are in use.
  load_before: List<u32>,
  // A bit for each line, laid out as bands.stet says.
  taken: List<u64>,
  band_count: Band,
  // The band that the last block went into. Searches start here, and so skip those that filled up.
  current_band: Band,
  tables: Tables?,
  // These are only used within `lightest_with_room`, and are kept so that it needn't allocate.
  joined: List<u64>,
  blocked: List<u64>,
}

// The grid can have at most `max_lines` lines in the region.
pub fn HotPool.new(grid: Grid) -> HotPool {
  band_count = grid.rows.ceil_div(64)
  var taken = List.filled(band_count * grid.width + window, u64(0))

  // Only the first row, the last and the padding after it can have lines outside the region.
  if grid.rows > 0 {
    mark_outside(edit taken[reach..], grid, 0)
    for row in grid.rows - 1..band_count * 64 { mark_outside(edit taken[reach..], grid, row) }
  }

  HotPool {
    grid,
    load_before: List.filled(grid.width + 1, u32(0)),
    taken,
    band_count,
    current_band: 0,
    tables: Tables.new(grid),
    joined: List.filled(grid.width, u64(0)),
    blocked: List.filled(grid.width, u64(0)),
  }
}

fn mark_outside(edit taken: [u64], grid: Grid, row: Size) {
  for column in 0..grid.width {
    if not grid.contains(Spot { row, column }, 1) {
      taken[row / 64 * grid.width + column] |= row_bit(row)
    }
  }
}

// Of equally loaded runs, it takes the first. Returns none if no row has that many free lines
// together.
pub inline fn HotPool.allocate(edit self, lines: Width) -> Spot? {
  require lines <= @grid.width

  spot = try if edit @tables is some(tables)
      and tables.are_in_use
      and Short.of(lines) is some(short) {
    tables.allocate(edit @taken, @current_band, short)
  } else {
    @allocate_by_search(lines)
  }

  @current_band = spot.row / 64
  spot
}

// `simd` also keeps this and `release_by_words` from being inlined into the path of short blocks.
simd fn HotPool.allocate_by_search(edit self, lines: Width) -> Spot? {
  require lines <= @grid.width

  if edit @tables is some(tables) { tables.before_search(lines, @taken, edit @load_before) }
  first_choice = lightest(@load_before[..@load_before.size - lines], @load_before[lines..])
  spot = @free_spot(first_choice, lines) else {
    column = try @lightest_with_room(lines)
    @free_spot(column, lines) else panic("those columns have room")
  }

  @flip(spot, lines, is_added: true)
  spot
}

// Returns false, and changes nothing, unless all of those lines are in use.
pub inline fn HotPool.release(edit self, spot: Spot, lines: Width) -> Bool {
  if not @grid.contains(spot, lines) { return false }
  if edit @tables is some(tables) and tables.are_in_use and Short.of(lines) is some(short) {
    return tables.release(edit @taken, spot.row, spot.column, short)
  }

  @release_by_words(spot, lines)
}

simd fn HotPool.release_by_words(edit self, spot: Spot, lines: Width) -> Bool {
  at = bands.word_of(@grid, spot)
  if @taken[at..at + lines].any(word => (word & row_bit(spot.row)) == 0) { return false }
  @flip(spot, lines, is_added: false)
  true
}

// Marks a block's lines as taken or as free, and changes the loads to match.
fn HotPool.flip(edit self, spot: Spot, lines: Width, is_added: Bool) {
  if edit @tables is some(tables) and tables.are_in_use {
    tables.enter(edit @taken, spot, lines, is_added)
  } else {
    bands.flip(@grid, edit @taken, spot, lines, is_added)
    add_load(edit @load_before[spot.column + 1..], lines, if is_added { 1 } else { minus_one })
  }
}

// Finds a row in which the run of columns that starts at `column` is free.
fn HotPool.free_spot(self, column: Size, lines: Width) -> Spot? {
  var band = @current_band
  for _ in 0..@band_count {
    at = reach + band * @grid.width + column
    var rows: u64 = 0
    for word in @taken[at..at + lines] { rows |= word }
    if rows != all_ones {
      return Spot { row: band * 64 + (~rows).trailing_zeros(), column }
    }

    band = if band + 1 == @band_count { 0 } else { band + 1 }
  }

  none
}

// Returns the first column of the least loaded run, among those that are free in some row.
fn HotPool.lightest_with_room(edit self, lines: Width) -> Size? {
  width = @grid.width
  edit blocked = @blocked[..width - lines + 1]
  blocked.fill(all_ones)
  for band in 0..@band_count {
    @joined.copy_from(@taken[reach + band * width..][..width])
    unblock_free_runs(edit blocked, edit @joined, lines)
  }

  var best: Size? = none, best_load = Int.max_value()
  for column, rows in blocked {
    load = Int(@load_before[column + lines] - @load_before[column])
    if rows != all_ones and load < best_load { (best, best_load) = (column, load) }
  }

  best
}

// Clears a bit of `blocked[c]` for each row of the band in which the run at column c is free. Each
// pass doubles the number of columns that have been joined into each of the band's words.
simd fn unblock_free_runs(edit blocked: [u64], edit band: [u64], lines: Width) {
  require blocked.size == band.size - lines + 1

  var joined = 1
  while joined < lines {
    step = min(joined, lines - joined)
    for column in 0..band.size - step { band[column] |= band[column + step] }
    joined += step
  }

  for column in 0..blocked.size { blocked[column] &= band[column] }
}

// Returns the first column of the least loaded run, whether or not it has room. The two slices have
// the total load before each run's start, and before its end.
simd fn lightest(starts: [u32], ends: [u32]) -> Size {
  require starts.size == ends.size

  // The totals never fall, so these differences don't wrap.
  var least = u32.max_value()
  for column in 0..starts.size { least = min(least, ends[column] -% starts[column]) }

  // A loop that stops at the first match isn't vectorized, so this one tests 32 runs at a time.
  var at: Size = 0
  while at + 32 <= starts.size {
    var found: u32 = 0
    for k in 0..32 {
      found |= if ends[at + k] -% starts[at + k] == least { u32(1) << k } else { 0 }
    }

    if found != 0 { return at + found.trailing_zeros() }
    at += 32
  }

  for column in at..starts.size {
    if ends[column] -% starts[column] == least { return column }
  }

  panic("there's at least one run")
}

const minus_one = u32.max_value()

// Adds `change`, modulo 2^32, to the load of each column of a run. `totals` starts with the first
// total that includes the run's first column.
simd fn add_load(edit totals: [u32], lines: Width, change: u32) {
  var added: u32 = 0
  for edit total in totals[..lines] {
    added +%= change
    total +%= added
  }

  for edit total in totals[lines..] { total +%= added }
}
