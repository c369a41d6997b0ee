// A slow and obvious pool, for the real ones to be compared with.

import ./grid { Grid, Spot }

pub type Line = outside | free | taken

pub data PlainPool {
  rows: List<List<Line>>,
  loads: List<Int>,
  live: List<(Spot, Int)> = [],
  // The row that the last block went into.
  last_row: Size = 0,
}

// The last `cut_end` lines and the first `cut_start` are outside the region.
pub fn pool_and_grid(width: Int, rows: Int, cut_start: Int, cut_end: Int) -> (PlainPool, Grid) {
  lines = List.filled_by(rows, row => List.filled_by(width, column => {
    at = row * width + column
    if cut_start <= at < rows * width - cut_end { Line.free } else { Line.outside }
  }))

  grid = Grid { width, rows, first_row_from: cut_start, last_row_to: width - cut_end }
  (PlainPool { rows: lines, loads: List.filled(width, 0) }, grid)
}

pub fn PlainPool.fits(self, spot: Spot, lines: Int) -> Bool {
  row = @rows.get(spot.row) else return false
  spot.column + lines <= row.size
    and row[spot.column..spot.column + lines].all(line => line is :free)
}

pub fn PlainPool.first_fit(self, lines: Int) -> Spot? {
  for row in 0..@rows.size {
    for column in 0..@rows[row].size {
      if @fits(Spot { row, column }, lines) { return Spot { row, column } }
    }
  }

  none
}

pub fn PlainPool.add(edit self, spot: Spot, lines: Int) {
  @rows[spot.row][spot.column..spot.column + lines].fill(:taken)
  for edit load in @loads[spot.column..spot.column + lines] { load += 1 }
  @live.push((spot, lines))
  @last_row = spot.row
}

// Takes those lines if they're free, and leaves `last_row` as it was.
pub fn PlainPool.add_if_free(edit self, spot: Spot, lines: Int) -> Bool {
  if not @fits(spot, lines) { return false }
  last_row = @last_row
  @add(spot, lines)
  @last_row = last_row
  true
}

pub fn PlainPool.remove(edit self, index: Size) -> (Spot, Int) {
  (spot, lines) = @live.swap_remove(index)
  @rows[spot.row][spot.column..spot.column + lines].fill(:free)
  for edit load in @loads[spot.column..spot.column + lines] { load -= 1 }
  (spot, lines)
}

// Goes once around the rows, from the first of the 64 that the last block went into.
fn PlainPool.next_fit(self, column: Size, lines: Int) -> Spot? {
  for step in 0..@rows.size {
    spot = Spot { row: (@last_row / 64 * 64 + step) % @rows.size, column }
    if @fits(spot, lines) { return spot }
  }

  none
}

pub fn PlainPool.load(self, column: Size, lines: Int) -> Int {
  @loads[column..column + lines].sum()
}

// Returns a place in the first of the least loaded runs that are free in some row.
pub fn PlainPool.lightest_fit(self, lines: Int) -> Spot? {
  columns = List.filled_by(@loads.size - lines + 1, column => column)
  for column in columns.sorted_by(first => @load(first, lines)) {
    if @next_fit(column, lines) is some(spot) { return spot }
  }

  none
}
