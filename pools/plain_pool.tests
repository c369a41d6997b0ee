// A slow and obvious pool, for the real ones to be compared with.

import ./grid { Grid, Spot }

pub type Line = outside | free | taken
pub data PlainPool { rows: List<List<Line>>, live: List<(Spot, Int)> = [] }

// The last `cut_end` lines and the first `cut_start` are outside the region.
pub fn pool_and_grid(width: Int, rows: Int, cut_start: Int, cut_end: Int) -> (PlainPool, Grid) {
  lines = List.filled_by(rows, row => List.filled_by(width, column => {
    at = row * width + column
    if cut_start <= at < rows * width - cut_end { Line.free } else { Line.outside }
  }))

  grid = Grid { width, rows, first_row_from: cut_start, last_row_to: width - cut_end }
  (PlainPool { rows: lines }, grid)
}

pub fn PlainPool.fits(self, spot: Spot, lines: Int) -> Bool {
  row = @rows.get(spot.row) else return false
  spot.column + lines <= row.size
    and row[spot.column..spot.column + lines].all(line => line is :free)
}

pub fn PlainPool.first_fit(self, lines: Int) -> Spot? {
  for row in 0..@rows.size {
    for column in 0..@rows[row].size {
      if @fits(Spot { row, column }, lines) { return Spot { row, column } }
    }
  }

  none
}

pub fn PlainPool.add(edit self, spot: Spot, lines: Int) {
  @rows[spot.row][spot.column..spot.column + lines].fill(:taken)
  @live.push((spot, lines))
}

pub fn PlainPool.remove(edit self, index: Size) -> (Spot, Int) {
  (spot, lines) = @live.swap_remove(index)
  @rows[spot.row][spot.column..spot.column + lines].fill(:free)
  (spot, lines)
}

// Returns the first of the least loaded runs that are free in some row.
pub fn PlainPool.lightest_column(self, lines: Int) -> Int? {
  width = @rows.first()?.size else 0
  loads = List.filled_by(width, column => @rows.count(row => row[column] is :taken))
  var best: (Int, Int)? = none
  for column in 0..width - lines + 1 {
    load = loads[column..column + lines].sum()
    if best is some((_, best_load)) and best_load <= load { continue }
    if any row in 0..@rows.size { @fits(Spot { row, column }, lines) } { best = (column, load) }
  }

  best.map(((column, _)) => column)
}
