// Places the blocks of a hot zone, each on the least loaded colors that have room for it.
//
// A color's load is the number of live blocks that have a line in it. The colors are chosen first,
// and then a row where they're all free. hot_search.stet has that search, which short blocks
// usually skip by way of tables.stet.

part hot_search, proofs/hot_pool

import ../layout/shape { Width, max_lines }
import ./bands {
  Band, adds_block, all_ones, are_in_use, band_count_of, can_change, changes_block, has_room,
  has_totals, is_best_choice, is_bitmap, joined, run_load,
}
import ./full_scan
import ./gaps { Gaps }
import ./grid { Grid, Spot }
import ./short_runs { Short, max_short, reach }
import ./tables { Tables }
import ./totals { add_load, minus_one }

pub type HotPool {
  pub readonly grid: Grid,
  // Item c is the total load of the columns before c, so a run's load takes one subtraction. It
  // isn't kept up to date while the tables are in use.
  load_before: List<u32>,
  // A bit for each line, laid out as bands.stet says.
  taken: List<u64>,
  band_count: Band,
  // The band that the last block went into. Searches start here, and so skip those that filled up.
  pub readonly current_band: Band,
  tables: Tables?,
  gaps: Gaps,
  // These are only used within `choice_by_full_scan`, and are kept so that it needn't allocate.
  band_words: List<u64>,
  blocked: List<u64>,
}
  claim @grid.line_count() <= max_lines and is_bitmap(@grid, @taken)
  claim @band_count == band_count_of(@grid) and @current_band < max(@band_count, 1)
  claim @load_before.size == @grid.width + 1
  claim @band_words.size == @grid.width and @blocked.size == @grid.width
  claim if @tables is some(tables) { tables.grid == @grid }
  claim @gaps.width == @grid.width and @gaps.agree_with(@grid, @taken)

  // Whichever way the next block is placed, the loads that it goes by are the true ones.
  claim if @tables is some(tables) and tables.are_in_use {
    tables.agree_with(@taken)
  } else {
    has_totals(@grid, @taken, @load_before)
  }

// Whether this line is in the region, and no block has it.
pub spec fn HotPool.is_free(self, row: Int, column: Int) -> Bool {
  bands.is_free(@grid, @taken, row, column)
}

pub spec fn HotPool.fits(self, row: Int, column: Int, lines: Int) -> Bool {
  bands.fits(@grid, @taken, row, column, lines)
}

// The number of lines that are in use, in the run of `lines` columns that starts at `column`.
pub spec fn HotPool.load(self, column: Int, lines: Int) -> Int {
  run_load(@grid, @taken, column, lines)
}

pub spec fn HotPool.has_lighter(self, column: Int, lines: Int) -> Bool {
  bands.has_lighter(@grid, @taken, column, lines)
}

pub fn HotPool.new(grid: Grid) -> HotPool {
  proved require grid.line_count() <= max_lines
  claim result.grid == grid
  claim every row in 0..grid.rows {
    every column in 0..grid.width { result.is_free(row, column) == grid.has(row, column) }
  }

  taken = bands.empty_bitmap(grid)

  HotPool {
    grid,
    load_before: List.filled(grid.width + 1, u32(0)),
    taken,
    band_count: grid.rows.ceil_div(64),
    current_band: 0,
    tables: Tables.new(grid),
    gaps: Gaps.new(grid.width),
    band_words: List.filled(grid.width, u64(0)),
    blocked: List.filled(grid.width, u64(0)),
  }
}

// Of equally loaded runs, it takes the first. Returns none if no row has that many free lines
// together.
pub inline fn HotPool.allocate(edit self, lines: Width) -> Spot? {
  require lines <= @grid.width
  claim never panics
  claim terminates
  claim @grid == old @grid
  claim if result is some(spot) { (old self).fits(spot.row, spot.column, lines) }

  // No place that would do is lighter, and if the block is refused, there's none.
  claim every row in 0..@grid.rows {
    every column in 0..@grid.width {
      if (old self).fits(row, column, lines) {
        result is some(spot)
          and (old self).load(spot.column, lines) <= (old self).load(column, lines)
          and (spot.column <= column
            or (old self).load(spot.column, lines) < (old self).load(column, lines))
      }
    }
  } by {
    bands.best_choice_beats(@grid, old @taken, lines, result?.column, row, column)
  }

  claim every row in 0..@grid.rows {
    every column in 0..@grid.width {
      @is_free(row, column)
        == ((old self).is_free(row, column)
          and not (result is some(spot) and spot.covers(lines, row, column)))
    }
  }

  spot = try if edit @tables is some(tables)
      and tables.are_in_use
      and Short.of(lines) is some(short) {
    tables.allocate(edit @taken, @current_band, short)
  } else {
    @allocate_by_search(lines)
  }

  proof bands.block_changes_lines(@grid, old @taken, @taken, spot, lines)
  proof gaps.block_keeps_limits(@gaps, @grid, old @taken, @taken, spot, lines)
  @current_band = spot.row / 64
  spot
}

// Returns false, and changes nothing, unless all of those lines are free. The next search begins
// where it would have, so this undoes a `release`.
pub fn HotPool.allocate_at(edit self, spot: Spot, lines: Width) -> Bool {
  claim never panics
  claim terminates
  claim @grid == old @grid and result == (old self).fits(spot.row, spot.column, lines)
  claim every row in 0..@grid.rows {
    every column in 0..@grid.width {
      @is_free(row, column)
        == ((old self).is_free(row, column) and not (result and spot.covers(lines, row, column)))
    }
  }

  if not @are_free(spot, lines) { return false }
  @flip(spot, lines, is_added: true)
  proof bands.block_changes_lines(@grid, old @taken, @taken, spot, lines)
  true
}

fn HotPool.are_free(self, spot: Spot, lines: Width) -> Bool {
  claim never panics
  claim result == @fits(spot.row, spot.column, lines)
  claim if result { @grid.has_block(spot, lines) }

  @grid.contains(spot, lines) and bands.can_flip(@grid, @taken, spot, lines, is_added: true)
}

// Returns whether those lines are free, and no place for as many is less loaded. It changes no
// later answer.
pub simd fn HotPool.is_lightest_place(edit self, spot: Spot, lines: Width) -> Bool {
  claim never panics
  claim terminates
  claim @grid == old @grid and @taken == old @taken and @current_band == old @current_band
  claim result == (@fits(spot.row, spot.column, lines) and not @has_lighter(spot.column, lines))

  if not @are_free(spot, lines) { return false }
  if edit @tables is some(tables) and tables.are_in_use and Short.of(lines) is some(short) {
    return not tables.has_lighter(proof_only(@taken), spot.column, short)
  }

  best = @search(lines)
  proof if best is some(other) { bands.room_is_in_a_row(@grid, @taken, other.column, lines) }
  proof bands.best_choice_decides(@grid, @taken, lines, best?.column, spot.column)
  not (best is some(other) and @load_of(other.column, lines) < @load_of(spot.column, lines))
}

fn HotPool.load_of(self, column: Size, lines: Width) -> Int {
  proved require column + lines <= @grid.width and has_totals(@grid, @taken, @load_before)
  claim never panics
  claim result == @load(column, lines)

  Int(@load_before[column + lines]) - Int(@load_before[column])
}

// Has the next search begin at a band that an earlier one did.
pub fn HotPool.restart_search(edit self, band: Band) {
  proved require band < max(band_count_of(@grid), 1)
  claim never panics
  claim identical(self, HotPool { ..old self, current_band: band })

  @current_band = band
}

// `simd` also keeps this and `release_by_words` from being inlined into the path of short blocks.
simd fn HotPool.allocate_by_search(edit self, lines: Width) -> Spot? {
  require lines <= @grid.width
  proved require if @tables is some(tables) and tables.are_in_use { lines > max_short }
  claim never panics
  claim terminates
  claim @grid == old @grid and is_best_choice(@grid, old @taken, lines, result?.column)
  claim if result is some(spot) {
    adds_block(@grid, old @taken, @taken, spot, lines)
  } else {
    @taken == old @taken
  }

  spot = try @search(lines)
  @flip(spot, lines, is_added: true)
  spot
}

// Returns false, and changes nothing, unless all of those lines are in use.
pub inline fn HotPool.release(edit self, spot: Spot, lines: Width) -> Bool {
  claim never panics
  claim terminates
  claim @grid == old @grid
  claim result == every column in spot.column..spot.column + lines {
    @grid.has(spot.row, column) and not (old self).is_free(spot.row, column)
  }

  claim every row in 0..@grid.rows {
    every column in 0..@grid.width {
      @is_free(row, column)
        == ((old self).is_free(row, column) or result and spot.covers(lines, row, column))
    }
  }

  if not @grid.contains(spot, lines) { return false }
  if edit @tables is some(tables) and tables.are_in_use and Short.of(lines) is some(short) {
    if not tables.release(edit @taken, spot.row, spot.column, short) { return false }
    proof bands.block_changes_lines(@grid, @taken, old @taken, spot, lines)
    proof gaps.block_keeps_limits(@gaps, @grid, @taken, old @taken, spot, lines)
    @gaps.after_free(@grid, @taken, spot, lines)
    return true
  }

  was_in_use = @release_by_words(spot, lines)
  proof if was_in_use {
    bands.block_changes_lines(@grid, @taken, old @taken, spot, lines)
  }

  was_in_use
}

simd fn HotPool.release_by_words(edit self, spot: Spot, lines: Width) -> Bool {
  proved require @grid.has_block(spot, lines)
  claim never panics
  claim terminates
  claim @grid == old @grid and result == are_in_use(@grid, old @taken, spot, lines)
  claim if result {
    adds_block(@grid, @taken, old @taken, spot, lines)
  } else {
    @taken == old @taken
  }

  if not bands.can_flip(@grid, @taken, spot, lines, is_added: false) { return false }
  @flip(spot, lines, is_added: false)
  true
}

// Returns what `release` would.
pub fn HotPool.can_release(self, spot: Spot, lines: Width) -> Bool {
  claim never panics
  claim result == every column in spot.column..spot.column + lines {
    @grid.has(spot.row, column) and not @is_free(spot.row, column)
  }

  @grid.contains(spot, lines) and bands.can_flip(@grid, @taken, spot, lines, is_added: false)
}

// Marks a block's lines as taken or as free, and changes the loads and the gaps to match.
inline fn HotPool.flip(edit self, spot: Spot, lines: Width, is_added: Bool) {
  proved require can_change(@grid, @taken, spot, lines, is_added)
  claim never panics
  claim terminates
  claim @grid == old @grid and changes_block(@grid, old @taken, @taken, spot, lines, is_added)

  if edit @tables is some(tables) and tables.are_in_use {
    tables.enter(edit @taken, spot, lines, is_added)
  } else {
    bands.flip(@grid, edit @taken, spot, lines, is_added)
    spec (without, within) = if is_added { (old @taken, @taken) } else { (@taken, old @taken) }
    proof bands.block_changes_lines(@grid, without, within, spot, lines)
    proof bands.block_changes_totals(@grid, without, within, spot, lines)
    proof bands.totals_are_limited(@grid, @taken)
    add_load(edit @load_before[spot.column + 1..], lines, if is_added { 1 } else { minus_one })
    prove has_totals(@grid, @taken, @load_before)
  }

  proof if is_added {
    gaps.block_keeps_limits(@gaps, @grid, old @taken, @taken, spot, lines)
  } else {
    gaps.block_keeps_limits(@gaps, @grid, @taken, old @taken, spot, lines)
  }

  if not is_added { @gaps.after_free(@grid, @taken, spot, lines) }
}
