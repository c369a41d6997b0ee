// A program with a claim of its own, which rests on those of `allocate`.

import coloring { Arena, Block, Group, Region, Shape }

fn allocate_prices(edit arena: Arena) -> Block {
  claim if succeeds { result.size == 1024 and result.end() <= arena.region.size }

  arena.allocate(arena.group("prices"), 1024)
}

fn main() {
  shape = Shape.new(capacity: 48 * 1024, line_size: 64, ways: 12)
  groups = [Group { name: "prices", heat: :hot, blocks: [1024] }]
  var arena = Arena.new(shape, groups, Region { size: 65_536 })
  block = allocate_prices(edit arena)
  Console.print("{block.offset}")
  arena.free(block)
}
