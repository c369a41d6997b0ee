// A pool agrees with its hot or bulk one about where a block fits.

part of pool

spec fn fits_in(either: Pool, row: Int, column: Int, lines: Int) -> Bool {
  match either {
    :hot(pool) => pool.fits(row, column, lines)
    :bulk(pool) => pool.fits(row, column, lines)
  }
}

proof fn fits_is(pool: Pool, row: Int, column: Int, lines: Int) {
  claim pool.fits(row, column, lines) == fits_in(pool, row, column, lines)
}
