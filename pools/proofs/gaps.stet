// Why the limits stay true as blocks come and go, and what they say about room.

part of gaps

pub proof fn block_keeps_limits(
  gaps: Gaps,
  grid: Grid,
  without: [u64],
  within: [u64],
  spot: Spot,
  lines: Int,
) {
  require bands.adds_block(grid, without, within, spot, lines)
  claim if gaps.agree_with(grid, without) { gaps.agree_with(grid, within) }
  claim if gaps.agree_with(grid, within) { gaps.agree_apart_from(grid, without, spot, lines) }

  bands.block_changes_lines(grid, without, within, spot, lines)
}

pub proof fn room_is_within_limits(gaps: Gaps, grid: Grid, taken: [u64], lines: Width) {
  require is_bitmap(grid, taken), gaps.agree_with(grid, taken)
  claim every band in 0..band_count_of(grid) {
    every column in 0..grid.width - lines + 1 {
      if has_room(grid, taken, band, column, lines) { lines <= gaps.limit(column) }
    }
  } by {
    bands.room_is_in_a_row(grid, taken, column, lines)
  }
}

// The limits stay true if only runs that have no room are ruled out.
pub proof fn can_rule_out(before: Gaps, after: Gaps, grid: Grid, taken: [u64], lines: Width) {
  require is_bitmap(grid, taken), before.agree_with(grid, taken)
  require every column in 0..grid.width {
    after.limit(column) == before.limit(column)
      or (after.limit(column) == lines - 1
        and column + lines <= grid.width
        and every band in 0..band_count_of(grid) { not has_room(grid, taken, band, column, lines) })
  }

  claim after.agree_with(grid, taken)

  prove every row in 0..grid.rows {
    every column in 0..grid.width { not fits(grid, taken, row, column, after.limit(column) + 1) }
  } by {
    if column + lines <= grid.width { bands.room_is_in_a_row(grid, taken, column, lines) }
  }
}
