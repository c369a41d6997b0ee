// What a hot pool's load means, in the terms that the arena's proofs use.

part of hot_pool

pub proof fn load_counts_lines(pool: HotPool, column: Int, lines: Int) {
  require column >= 0, lines >= 0, column + lines <= pool.grid.width

  spec last = column + lines - 1
  claim pool.load(column, lines)
    == if lines == 0 {
      0
    } else {
      pool.load(column, lines - 1) + range_list(0, pool.grid.rows)
        .count(row => pool.grid.has(row, last) and not pool.is_free(row, last))
    }

  unfold bands.total(pool.grid, pool.taken, column + lines)
}
