#!/bin/sh
# Releases small programs that use their memory with no bounds test, and have to prove that safe.
set -e
. test/users/project.sh

using_memory() {
  strictly <<END
import desk/coloring { Arena, Group, Region, Shape }

fn main() {
  groups = [Group { name: "prices", heat: :hot, blocks: [1024] }]
  var memory = List.filled(65_536, u8(0))
  var arena = Arena.new(Shape.new(48 * 1024, 64, 12), groups, Region { size: memory.size })$1
}
END
}

echo 0 | release_prints block "$(using_memory '
  block = arena.allocate(arena.group("prices"), 1024)
  memory[block.offset..block.end()].fill(7)
  Console.print("{block.offset}")')"

echo 0 | release_prints resized "$(using_memory '
  first = arena.allocate(arena.group("prices"), 1024)
  block = arena.resize(first, 2048)
  memory[block.offset..block.end()].fill(7)
  Console.print("{block.offset}")')"

echo 784 | release_prints record "$(using_memory '
  buffer = arena.allocate_buffer(arena.group("prices"), record_size: 16, count: 50)
  memory[buffer.offset_of(49)] = 7
  Console.print("{buffer.offset_of(49)}")')"
