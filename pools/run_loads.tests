import random

// The rows are the most that `has_keys_for` allows, so eight full columns only just fit in a key.
test "the lightest run is found when the loads are the most that a key can hold" (seed: u32) {
  var rng = random.new(seed)
  (width, rows) = each((8, (1 << 25) - 1), (24, (1 << 23) - 1), (33, (1 << 22) - 1))
  expect has_keys_for(Grid { width, rows, first_row_from: 0, last_row_to: width })

  var loads = List.filled(width, Int(rows)), run_loads = RunLoads.new(width)
  run_loads.reset(totals_of(loads))
  for _ in 0..10 {
    lines = rng.between(1, max_short)
    column = rng.between(0, width - lines)
    is_added = loads[column..column + lines].all(load => load < rows)
    if is_added { run_loads.add(column, lines) } else { run_loads.remove(column, lines) }
    for edit load in loads[column..column + lines] {
      load += if is_added { 1 } else { -1 }
    }

    for length in 1..=max_short {
      runs = List.filled_by(width - length + 1, first => loads[first..first + length].sum())
      expect run_loads.lightest(length) == runs.find_min_by(load => load)
    }

    var totals = List.filled(width + 1, u32(0))
    run_loads.total_up(edit totals)
    expect totals == totals_of(loads)
  }
}

fn totals_of(loads: [Int]) -> List<u32> {
  List.filled_by(loads.size + 1, column => u32(loads[..column].sum()))
}
