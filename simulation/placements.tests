type Shift = Int where 0 <= it <= 56

test "every field comes back as it went in, whatever the widths" (
  shifts: [Shift; 4],
  draws: List<[u64; 4]>,
) {
  largest = placed_of(field => 1 << shifts[field])
  var blocks = draws.map(draw => placed_of(field => Int(draw[field] % (u64(1) << shifts[field]))))
  blocks.push(largest)

  var placements = Placements.new(blocks.size, largest)
  for block in blocks { placements.push(block) }
  for index in 0..=blocks.size { expect placements.get(index) == blocks.get(index) }
}

test "a field that's always 0 takes no room" {
  only_sizes = placed_of(field => if field == 1 { 255 } else { 0 })
  var placements = Placements.new(2, only_sizes)
  for _ in 0..2 { placements.push(only_sizes) }
  expect placements.record_size == 1
  for index in 0..2 { expect placements.get(index) == only_sizes }
}

fn placed_of(value_of: fn(Int) -> Int) -> Placed {
  Placed { group: value_of(0), size: value_of(1), color: value_of(2), lines_before: value_of(3) }
}
