test "a 48 KiB cache with 12 ways has 64 colors, which repeat every 4 KiB" {
  shape = Shape.new(48 * 1024, 64, ways: 12)
  expect shape.sets == 64
  expect [0, 63, 64, 4095, 4096, 4160].map(at => shape.color_of(at)) == [0, 0, 1, 63, 0, 1]
}

test "the number of sets needn't be a power of two" {
  shape = Shape.new(3 * 32, 32)
  expect [64, 96].map(at => shape.color_of(at)) == [2, 0]
}

test "a block's size is rounded up to whole lines" {
  shape = Shape.new(4096, 64)
  expect [0, 1, 64, 65, 1 << 56].map(size => shape.lines_in(size)) == [0, 1, 1, 2, 1 << 50]
}

test "a shape that no cache has is refused" {
  expect Shape.new(4096, 0) fails :bad_line_size
  expect Shape.new(4800, 48) fails :bad_line_size
  expect Shape.new(4096, 64, ways: 0) fails :bad_ways
  expect Shape.new(0, 64) fails :bad_capacity
  expect Shape.new(4100, 64) fails :bad_capacity
  expect Shape.new(4096, 64, ways: 3) fails :bad_capacity
  expect Shape.new(4096, 64, ways: 128) fails :bad_capacity
  expect Shape.new(max_sets * 64, 64).sets == max_sets
  expect Shape.new((max_sets + 1) * 64, 64) fails :too_many_sets
}

test "a line's row and color are a quotient and a remainder" (line: u32) {
  sets = each(1, 3, 64, 100, max_sets)
  expect Shape.new(sets * 64, 64).row_and_color(line) == (Int(line) / sets, Int(line) % sets)
}
