// The lines of the region that have one zone's colors.
//
// Picture memory folded into rows of one line for each color. A zone then owns some neighboring
// columns of every row, and a block is a run of lines within one row.

import ../layout/shape { Width, max_sets }

// The region may start and end partway through a row. So the first row only has the columns from
// `first_row_from` on, and the last only has those before `last_row_to`.
pub data Grid { width: Width, rows: Row, first_row_from: Size, last_row_to: Size }
  where first_row_from <= width and last_row_to <= width

// A region has fewer than 2^32 lines, but may start partway through a row.
pub type Row = Int where 0 <= it <= 1 << 32
pub type Column = Int where 0 <= it < max_sets

// Where a block starts. Column 0 is the zone's first color.
pub data Spot { row: Size, column: Size }

// Whether this line belongs to a block of `lines` lines that starts here.
pub spec fn Spot.covers(self, lines: Int, row: Int, column: Int) -> Bool {
  row == @row and @column <= column < @column + lines
}

// Returns the columns `from..to` that the region has in a row. It has none if `from >= to`.
pub fn Grid.columns_in(self, row: Size) -> (Size, Size) {
  (if row == 0 { @first_row_from } else { 0 }, if row == @rows - 1 { @last_row_to } else { @width })
}

// Whether this line is in the region.
pub spec fn Grid.has(self, row: Int, column: Int) -> Bool {
  0 <= row < @rows
    and 0 <= column < @width
    and (row > 0 or column >= @first_row_from)
    and (row < @rows - 1 or column < @last_row_to)
}

pub spec fn Grid.line_count(self) -> Int {
  if @rows == 0 {
    0
  } else {
    max((@rows - 1) * @width + @last_row_to - @first_row_from, 0)
  }
}

pub spec fn Grid.has_block(self, spot: Spot, lines: Int) -> Bool {
  @has(spot.row, spot.column) and @has(spot.row, spot.column + lines - 1)
}

pub fn Grid.contains(self, spot: Spot, lines: Width) -> Bool {
  claim result == @has_block(spot, lines)

  (from, to) = @columns_in(spot.row)
  spot.row < @rows and from <= spot.column and spot.column + lines <= to
}

// A hot pool keeps a band of 64 rows in each word.
pub fn row_bit(row: Size) -> u64 { u64(1) << (row % 64) }
