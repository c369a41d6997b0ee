// A zone's pool, of either heat, with what the two kinds promise in the same terms.

part proofs/pool

import ../layout/division { Heat }
import ../layout/shape { Width, max_lines }
import ./bands { Band, band_count_of }
import ./bulk_pool { BulkPool }
import ./grid { Grid, Spot }
import ./hot_pool { HotPool }

pub type Pool = hot(HotPool) | bulk(BulkPool)

pub spec fn Pool.heat(self) -> Heat {
  if self is :hot(_) { :hot } else { :bulk }
}

pub spec fn Pool.grid(self) -> Grid {
  match self {
    :hot(pool) => pool.grid
    :bulk(pool) => pool.grid
  }
}

// Whether this line is in the region, and a block has it.
pub spec fn Pool.is_in_use(self, row: Int, column: Int) -> Bool {
  opaque

  claim if result { @grid().has(row, column) }

  match self {
    :hot(pool) => pool.grid.has(row, column) and not pool.is_free(row, column)
    :bulk(pool) => pool.grid.has(row, column) and not pool.is_free(row, column)
  }
}

pub spec fn Pool.is_unused(self) -> Bool {
  every row in 0..@grid().rows {
    every column in 0..@grid().width { not @is_in_use(row, column) }
  }
}

pub spec fn Pool.fits(self, row: Int, column: Int, lines: Int) -> Bool {
  opaque

  every at in column..column + lines { @grid().has(row, at) and not @is_in_use(row, at) }
}

// Whether a block should go at `spot` rather than in this row and column, or either would do.
pub spec fn Pool.prefers(self, spot: Spot, row: Int, column: Int, lines: Int) -> Bool {
  match self {
    :hot(pool) => pool.load(spot.column, lines) < pool.load(column, lines)
      or (pool.load(spot.column, lines) == pool.load(column, lines) and spot.column <= column)
    :bulk(_) => spot.row < row or (spot.row == row and spot.column <= column)
  }
}

// Whether `found` is the best place for a block, or none if there's no place.
pub spec fn Pool.is_best(self, found: Spot?, lines: Int) -> Bool {
  (if found is some(spot) { @fits(spot.row, spot.column, lines) } else { true })
    and every row in 0..@grid().rows {
      every column in 0..@grid().width {
        if @fits(row, column, lines) { found is some(spot) and @prefers(spot, row, column, lines) }
      }
    }
}

// Whether those lines are a place in a hot pool, and none is less loaded. Unlike `is_best`, it
// holds for each of the places that tie.
pub spec fn Pool.is_lightest(self, row: Int, column: Int, lines: Int) -> Bool {
  self is :hot(pool) and @fits(row, column, lines) and not pool.has_lighter(column, lines)
}

// Whether the lines at `changed` are now in use, or are now free, and all others are as they were.
pub spec fn Pool.follows(self, before: Pool, changed: Spot?, lines: Int, are_in_use: Bool) -> Bool {
  @heat() == before.heat() and @grid() == before.grid() and every row in 0..@grid().rows {
    every column in 0..@grid().width {
      @is_in_use(row, column)
        == if changed is some(spot) and spot.covers(lines, row, column) {
          are_in_use
        } else {
          before.is_in_use(row, column)
        }
    }
  }
}

pub fn Pool.new(heat: Heat, grid: Grid) -> Pool {
  proved require grid.line_count() <= max_lines
  claim result.heat() == heat and result.grid() == grid and result.is_unused()

  match heat {
    :hot => :hot(HotPool.new(grid))
    :bulk => :bulk(BulkPool.new(grid))
  }
}

pub inline fn Pool.allocate(edit self, lines: Width) -> Spot? {
  proved require lines <= @grid().width
  claim never panics
  claim terminates
  claim (old self).is_best(result, lines) and @follows(old self, result, lines, true)

  prove every row in 0..@grid().rows {
    every column in 0..@grid().width {
      @fits(row, column, lines) == fits_in(self, row, column, lines)
    }
  } by {
    fits_is(self, row, column, lines)
  }

  found = match edit self {
    :hot(pool) => pool.allocate(lines)
    :bulk(pool) => pool.allocate(lines)
  }

  proof if found is some(spot) { fits_is(old self, spot.row, spot.column, lines) }
  found
}

// Returns false, and changes nothing, unless all of those lines are free.
pub fn Pool.allocate_at(edit self, spot: Spot, lines: Width) -> Bool {
  claim never panics
  claim terminates
  claim result == (old self).fits(spot.row, spot.column, lines)
  claim @follows(old self, if result { spot } else { none }, lines, true)

  proof fits_is(self, spot.row, spot.column, lines)
  match edit self {
    :hot(pool) => pool.allocate_at(spot, lines)
    :bulk(pool) => pool.allocate_at(spot, lines)
  }
}

// Returns whether this is a hot pool in which those lines are free, and no place is less loaded.
pub fn Pool.is_lightest_place(edit self, spot: Spot, lines: Width) -> Bool {
  claim never panics
  claim terminates
  claim result == (old self).is_lightest(spot.row, spot.column, lines)
  claim @follows(old self, none, lines, false)

  proof fits_is(self, spot.row, spot.column, lines)
  match edit self {
    :hot(pool) => pool.is_lightest_place(spot, lines)
    :bulk(_) => false
  }
}

// Returns false, and changes nothing, unless all of those lines are in use.
pub inline fn Pool.release(edit self, spot: Spot, lines: Width) -> Bool {
  claim never panics
  claim terminates
  claim result
    == every column in spot.column..spot.column + lines { (old self).is_in_use(spot.row, column) }
  claim @follows(old self, if result { spot } else { none }, lines, false)

  match edit self {
    :hot(pool) => pool.release(spot, lines)
    :bulk(pool) => pool.release(spot, lines)
  }
}

// Returns what `release` would.
pub fn Pool.can_release(self, spot: Spot, lines: Width) -> Bool {
  claim never panics
  claim result == every column in spot.column..spot.column + lines { @is_in_use(spot.row, column) }

  match self {
    :hot(pool) => pool.can_release(spot, lines)
    :bulk(pool) => pool.can_release(spot, lines)
  }
}

pub fn Pool.row_count(self) -> Size {
  claim result == @grid().rows

  match self {
    :hot(pool) => pool.grid.rows
    :bulk(pool) => pool.grid.rows
  }
}

// Which row a hot block gets depends on where its search begins, and each allocation moves that. So
// to undo some allocations, release their lines, and pass `restart_search` what this was before.
pub fn Pool.search_start(self) -> Band {
  claim result < max(band_count_of(@grid()), 1)

  if self is :hot(pool) { pool.current_band } else { 0 }
}

pub fn Pool.restart_search(edit self, band: Band) {
  proved require band < max(band_count_of(@grid()), 1)
  claim never panics
  claim @follows(old self, none, 1, false) and (@heat() is :bulk or @search_start() == band)

  if edit self is :hot(pool) { pool.restart_search(band) }
}
