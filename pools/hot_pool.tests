import random
import ./plain_pool { pool_and_grid }

fn whole_rows(width: Width, rows: Size) -> HotPool {
  HotPool.new(Grid { width, rows, first_row_from: 0, last_row_to: width })
}

test "blocks use every color once before any is used twice" {
  var pool = whole_rows(6, 4)
  for row in 0..2 {
    for column in [0, 2, 4] { expect pool.allocate(2) == Spot { row, column } }
  }
}

test "the colors of a freed block are the next to be used" {
  var pool = whole_rows(4, 4)
  for _ in 0..8 { _ = pool.allocate(1) }
  expect pool.release(Spot { row: 0, column: 2 }, 1)
  expect pool.allocate(1) == Spot { row: 0, column: 2 }
}

test "the lightest colors are passed over if no row has them all free" {
  var pool = whole_rows(4, 2)
  for _ in 0..8 { _ = pool.allocate(1) }
  for (row, column) in [(0, 0), (1, 1), (0, 2), (0, 3)] {
    expect pool.release(Spot { row, column }, 1)
  }

  expect pool.allocate(2) == Spot { row: 0, column: 2 }
  expect pool.allocate(2) is none
}

test "a search wraps around to the bands that it has passed" {
  var pool = whole_rows(1, 130)
  for row in 0..130 { expect pool.allocate(1) == Spot { row, column: 0 } }
  expect pool.allocate(1) is none
  expect pool.release(Spot { row: 70, column: 0 }, 1)
  expect pool.allocate(1) == Spot { row: 70, column: 0 }
}

test "lines that aren't in use can't be released" {
  var pool = HotPool.new(Grid { width: 4, rows: 2, first_row_from: 1, last_row_to: 3 })
  expect pool.allocate(2) == Spot { row: 1, column: 0 }
  before = copy pool
  for (row, column) in [(0, 0), (0, 2), (1, 1), (1, 3), (2, 0)] {
    expect not pool.release(Spot { row, column }, 2)
  }

  expect pool == before
}

test "it takes the places that a plain search does" (seed: u32) {
  var rng = random.new(seed)
  (width, rows) =
    [(1, 0), (5, 1), (8, 3), (19, 4), (70, 2), (2, 64), (3, 66), (2, 129)][rng.below(8)]
  var (plain, grid) = pool_and_grid(width, rows, rng.below(width + 1), rng.below(width + 1))
  var pool = HotPool.new(grid)

  // There are enough steps to fill the pool, and then to go on while it's nearly full.
  for _ in 0..80 + 3 * rows {
    if plain.live.size > 0 and rng.below(5) == 0 {
      (spot, lines) = plain.remove(rng.below(plain.live.size))
      expect pool.release(spot, lines)
    } else {
      lines = 1 + rng.below(if rows > 60 { width } else { 1 + rng.below(width) })
      spot = pool.allocate(lines)
      expect spot == plain.lightest_fit(lines)
      if spot is some(found) {
        expect plain.fits(found, lines)
        plain.add(found, lines)
      }
    }
  }
}
