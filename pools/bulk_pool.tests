import random
import ./plain_pool { pool_and_grid }

fn whole_rows(width: Width, rows: Size) -> BulkPool {
  BulkPool.new(Grid { width, rows, first_row_from: 0, last_row_to: width })
}

test "freed neighbors merge into one run" {
  var pool = whole_rows(6, 1)
  for column in [0, 2, 4] { expect pool.allocate(2) == Spot { row: 0, column } }
  expect pool.release(Spot { row: 0, column: 0 }, 2) and pool.release(Spot { row: 0, column: 4 }, 2)
  expect pool.allocate(3) is none
  expect pool.release(Spot { row: 0, column: 2 }, 2)
  expect pool.allocate(6) == Spot { row: 0, column: 0 }
}

test "lines that aren't in use can't be released" {
  var pool = BulkPool.new(Grid { width: 4, rows: 2, first_row_from: 1, last_row_to: 3 })
  expect pool.allocate(2) == Spot { row: 0, column: 1 }
  before = copy pool
  for (row, column) in [(0, 0), (0, 2), (1, 0), (1, 3), (2, 0)] {
    expect not pool.release(Spot { row, column }, 2)
  }

  expect pool == before
}

test "a bulk pool agrees with a plain first fit" (seed: u32) {
  var rng = random.new(seed)
  width = [1, 2, 7, 32, 63, 64, 65, 128, 150, 300][rng.below(10)]
  var (plain, grid) = pool_and_grid(width, rng.below(7), rng.below(width + 1), rng.below(width + 1))
  var pool = BulkPool.new(grid)

  for _ in 0..150 {
    if plain.live.size > 0 and rng.below(5) < 2 {
      (spot, lines) = plain.remove(rng.below(plain.live.size))
      expect pool.release(spot, lines)
    } else {
      lines = 1 + rng.below(1 + rng.below(width))
      spot = pool.allocate(lines)
      expect spot == plain.first_fit(lines)
      if spot is some(found) { plain.add(found, lines) }
    }
  }
}

// Both zones have over 256 words, so their trees have three levels.
test "a bulk pool agrees with a plain first fit in a tall zone that's full" {
  set_time_limit(120s)
  var rng = random.new(1)
  (width, rows) = each((9, 1700), (150, 120))
  var (plain, grid) = pool_and_grid(width, rows, 3, 2)
  var pool = BulkPool.new(grid)
  for row in 1..rows - 1 {
    expect pool.allocate(width) == Spot { row, column: 0 }
    cut = rng.between(1, width - 1)
    plain.add(Spot { row, column: 0 }, cut)
    plain.add(Spot { row, column: cut }, width - cut)
  }

  for _ in 0..200 {
    (freed, freed_lines) = plain.remove(rng.below(plain.live.size))
    expect pool.release(freed, freed_lines) and not pool.release(freed, freed_lines)

    lines = rng.between(1, width)
    spot = pool.allocate(lines)
    expect spot == plain.first_fit(lines)
    if spot is some(found) { plain.add(found, lines) }
  }
}

test "a run that was merged across words isn't offered again once it's taken" {
  var pool = whole_rows(300, 1)
  for column in [0, 100, 200] { expect pool.allocate(100) == Spot { row: 0, column } }
  for column in [200, 100, 0] { expect pool.release(Spot { row: 0, column }, 100) }
  expect pool.allocate(290) == Spot { row: 0, column: 0 }
  expect pool.allocate(11) is none
  expect pool.allocate(10) == Spot { row: 0, column: 290 }
}

test "lines from the middle of a run leave a run on each side" {
  var pool = whole_rows(300, 1)
  for column in [0, 100, 200] { expect pool.allocate(100) == Spot { row: 0, column } }
  for column in [200, 100, 0] { expect pool.release(Spot { row: 0, column }, 100) }
  expect pool.allocate_at(Spot { row: 0, column: 140 }, 10)
  expect pool.allocate(151) is none
  expect pool.allocate(141) == Spot { row: 0, column: 150 }
  expect pool.allocate(140) == Spot { row: 0, column: 0 }
}

test "given lines are taken exactly when they're free, and later blocks go around them" (
  seed: u32,
) {
  var rng = random.new(seed)
  (width, rows) = ([1, 7, 63, 64, 65, 150, 300][rng.below(7)], rng.below(5))
  var (plain, grid) = pool_and_grid(width, rows, rng.below(width + 1), rng.below(width + 1))
  var pool = BulkPool.new(grid)

  for _ in 0..100 {
    lines = 1 + rng.below(1 + rng.below(width))
    if plain.live.size > 0 and rng.below(3) == 0 {
      (spot, freed_lines) = plain.remove(rng.below(plain.live.size))
      expect pool.release(spot, freed_lines)
    } else if rng.below(3) > 0 {
      spot = Spot { row: rng.below(rows + 1), column: rng.below(width + 1) }
      expect pool.allocate_at(spot, lines) == plain.add_if_free(spot, lines)
    } else {
      spot = pool.allocate(lines)
      expect spot == plain.first_fit(lines)
      if spot is some(found) { plain.add(found, lines) }
    }
  }
}
