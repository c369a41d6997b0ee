// The least that a program can do with the package. It doesn't import the simulation.

import coloring { Arena, Group, Region, Shape }

fn main() {
  shape = Shape.new(capacity: 48 * 1024, line_size: 64, ways: 12)
  groups = [Group { name: "prices", heat: :hot, blocks: [1024] }]
  var arena = Arena.new(shape, groups, Region { size: 65_536 })
  block = arena.allocate(arena.group("prices"), 1024)
  Console.print("{block.offset}")
  arena.free(block)
}
