import random
import ./run_loads { has_keys_for }
import ./plain_pool { PlainPool, pool_and_grid }

fn whole_rows(width: Width, rows: Size) -> HotPool {
  HotPool.new(Grid { width, rows, first_row_from: 0, last_row_to: width })
}

test "blocks use every color once before any is used twice" {
  var pool = whole_rows(6, 4)
  for row in 0..2 {
    for column in [0, 2, 4] { expect pool.allocate(2) == Spot { row, column } }
  }
}

test "the colors of a freed block are the next to be used" {
  var pool = whole_rows(4, 4)
  for _ in 0..8 { _ = pool.allocate(1) }
  expect pool.release(Spot { row: 0, column: 2 }, 1)
  expect pool.allocate(1) == Spot { row: 0, column: 2 }
}

test "the lightest colors are passed over if no row has them all free" {
  var pool = whole_rows(4, 2)
  for _ in 0..8 { _ = pool.allocate(1) }
  for (row, column) in [(0, 0), (1, 1), (0, 2), (0, 3)] {
    expect pool.release(Spot { row, column }, 1)
  }

  expect pool.allocate(2) == Spot { row: 0, column: 2 }
  expect pool.allocate(2) is none
}

test "a search wraps around to the bands that it has passed" {
  var pool = whole_rows(1, 130)
  for row in 0..130 { expect pool.allocate(1) == Spot { row, column: 0 } }
  expect pool.allocate(1) is none
  expect pool.release(Spot { row: 70, column: 0 }, 1)
  expect pool.allocate(1) == Spot { row: 70, column: 0 }
}

test "lines that aren't in use can't be released" {
  var pool = HotPool.new(Grid { width: 4, rows: 2, first_row_from: 1, last_row_to: 3 })
  expect pool.allocate(2) == Spot { row: 1, column: 0 }
  before = copy pool
  for (row, column) in [(0, 0), (0, 2), (1, 1), (1, 3), (2, 0)] {
    expect not pool.release(Spot { row, column }, 2)
  }

  expect pool == before
}

test "a hot pool takes the places that a plain search does" (seed: u32) {
  var rng = random.new(seed)
  (width, rows) =
    [(1, 0), (5, 1), (8, 3), (19, 4), (70, 2), (2, 64), (3, 66), (2, 129)][rng.below(8)]
  var (plain, grid) = pool_and_grid(width, rows, rng.below(width + 1), rng.below(width + 1))
  var pool = HotPool.new(grid)
  if each(false, true) { pool.tables = none }  // The largest zones have none.

  // There are enough steps to fill the pool, and then to go on while it's nearly full.
  for _ in 0..80 + 3 * rows {
    if plain.live.size > 0 and rng.below(5) == 0 {
      (spot, lines) = plain.remove(rng.below(plain.live.size))
      expect pool.release(spot, lines)
    } else {
      lines = 1 + rng.below(if rows > 60 { width } else { 1 + rng.below(width) })
      spot = pool.allocate(lines)
      expect spot == plain.lightest_fit(lines)
      if spot is some(found) {
        expect plain.fits(found, lines)
        plain.add(found, lines)
      }
    }
  }
}

fn HotPool.uses_tables(self) -> Bool { @tables is some(tables) and tables.are_in_use }

fn allocate_in_both(edit pool: HotPool, edit plain: PlainPool, lines: Width) -> Bool {
  found = pool.allocate(lines)
  expect found == plain.lightest_fit(lines)
  plain.add(found else return false, lines)
  true
}

// It also tries to release the block with a free neighbor, and to release it twice.
fn release_in_both(edit pool: HotPool, edit plain: PlainPool, index: Size) {
  (spot, lines) = plain.live[index]
  if plain.fits(Spot { ..spot, column: spot.column + lines }, 1) {
    expect not pool.release(spot, lines + 1)
  }

  _ = plain.remove(index)
  expect pool.release(spot, lines) and not pool.release(spot, lines)
}

test "places are the same while the tables are built, used and set aside" (seed: u32) {
  var rng = random.new(seed)
  (width, rows) = [(9, 70), (15, 20), (16, 9), (17, 30), (24, 12), (32, 8), (47, 5)][rng.below(7)]
  var (plain, grid) = pool_and_grid(width, rows, rng.below(width + 1), rng.below(width + 1))
  var pool = HotPool.new(grid)

  for (long_in_ten, steps) in [(0, 60), (2, 90), (10, 50), (0, 60)] {
    for _ in 0..steps {
      if plain.live.size > 0 and rng.below(3) == 0 {
        release_in_both(edit pool, edit plain, rng.below(plain.live.size))
      }

      lines = if rng.below(10) < long_in_ten { rng.between(9, width) } else { rng.between(1, 8) }
      _ = allocate_in_both(edit pool, edit plain, lines)
    }

    if long_in_ten != 2 { expect pool.uses_tables() == (long_in_ten == 0) }
  }
}

test "given lines are taken exactly when they're free, with or without the tables" (seed: u32) {
  var rng = random.new(seed)
  (width, rows) = [(9, 70), (16, 9), (24, 12), (47, 5)][rng.below(4)]
  var (plain, grid) = pool_and_grid(width, rows, rng.below(width + 1), rng.below(width + 1))
  var pool = HotPool.new(grid)
  has_tables = each(false, true)
  if not has_tables { pool.tables = none }

  for _ in 0..80 {
    spot = Spot { row: rng.below(rows + 1), column: rng.below(width + 1) }
    lines = 1 + rng.below(1 + rng.below(width))
    expect pool.allocate_at(spot, lines) == plain.add_if_free(spot, lines)
    _ = allocate_in_both(edit pool, edit plain, rng.between(1, 8))
    if rng.below(3) > 0 {
      release_in_both(edit pool, edit plain, rng.below(plain.live.size))
    }
  }

  expect pool.uses_tables() == has_tables
}

test "a place is the lightest exactly when a new block's would be no lighter" (seed: u32) {
  var rng = random.new(seed)
  (width, rows) = [(9, 70), (16, 9), (24, 6), (47, 3)][rng.below(4)]
  var (plain, grid) = pool_and_grid(width, rows, rng.below(width + 1), rng.below(width + 1))
  var pool = HotPool.new(grid)
  if each(false, true) { pool.tables = none }
  while allocate_in_both(edit pool, edit plain, rng.between(1, 8)) {}

  for _ in 0..20 {
    (spot, freed) = plain.remove(rng.below(plain.live.size))
    expect pool.release(spot, freed)
    lines = rng.between(1, min(freed + 3, width))
    expected = plain.fits(spot, lines)
      and plain.lightest_fit(lines) is some(best)
      and plain.load(best.column, lines) == plain.load(spot.column, lines)
    expect pool.is_lightest_place(spot, lines) == expected
    expect allocate_in_both(edit pool, edit plain, rng.between(1, freed))
  }
}

test "the tables lead to the only room, in any of several thousand rows" {
  set_time_limit(120s)
  var rng = random.new(1)
  var (plain, grid) = pool_and_grid(3, each(2048, 2049, 6200), 1, 1)
  var pool = HotPool.new(grid)
  for lines in [2, 1] {
    while allocate_in_both(edit pool, edit plain, lines) {}
  }

  expect pool.uses_tables()
  for _ in 0..60 {
    for _ in 0..2 {
      release_in_both(edit pool, edit plain, rng.below(plain.live.size))
    }

    for _ in 0..2 {
      _ = allocate_in_both(edit pool, edit plain, rng.between(1, 2))
    }
  }
}

// Above 2,048 rows the tables have several shelves. The zone is full, so each hole that's made has
// to be found, and the holes that long blocks leave are missed unless the tables are built again.
test "a tall zone's tables are set aside and built again, with blocks of every length" {
  set_time_limit(120s)
  var rng = random.new(2)
  (width, rows) = each((11, 4200), (18, 2100))
  var (plain, grid) = pool_and_grid(width, rows, 3, 2)
  var pool = HotPool.new(grid)
  while allocate_in_both(edit pool, edit plain, rng.between(1, width)) {}

  for (least, most, steps) in [(1, 8, 80), (1, width, 40), (9, width, 160), (1, 8, 80)] {
    for _ in 0..steps {
      release_in_both(edit pool, edit plain, rng.below(plain.live.size))
      _ = allocate_in_both(edit pool, edit plain, rng.between(least, most))
    }

    expect pool.uses_tables() == (least == 1)
  }
}

// These zones are large enough to keep their gaps. A few frees widen them, and many make the
// pool forget them. The short blocks bring in the tables, whose frees take another path.
test "places are the same while a crowded zone's gaps are learned, widened and forgotten" {
  set_time_limit(120s)
  var rng = random.new(each(0..3))
  (width, rows) = each((40, 1700), (520, 200), (4000, 5))
  var (plain, grid) = pool_and_grid(width, rows, rng.below(width), rng.below(width))
  var pool = HotPool.new(grid)
  loop {
    lines = rng.between(5, 24)
    plain.add(pool.allocate(lines) else break, lines)
  }

  for (least, most, most_freed) in [(9, 24, 1), (1, 12, 2), (9, 24, 4), (1, 24, 1)] {
    while least == 1 and not pool.uses_tables() { _ = allocate_in_both(edit pool, edit plain, 1) }
    for _ in 0..15 {
      for _ in 0..rng.between(1, most_freed) {
        release_in_both(edit pool, edit plain, rng.below(plain.live.size))
      }

      for _ in 0..3 {
        _ = allocate_in_both(edit pool, edit plain, rng.between(least, most))
      }

      expect allocate_in_both(edit pool, edit plain, 40) or not pool.gaps.allow(0, 40)
    }
  }
}

test "a zone has tables exactly when its loads fit in their keys" {
  for (width, rows) in [(1, 1 << 28), (24, 1 << 23), (1 << 20, 1 << 8)] {
    grid = Grid { width, rows, first_row_from: 0, last_row_to: width }
    expect has_keys_for(Grid { ..grid, rows: rows - 1 }) and not has_keys_for(grid)
    expect Tables.new(grid) is none
  }
}
