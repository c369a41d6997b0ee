// Makes every call in README.md's tables of calls, for a hot group and for a bulk one.

import coloring { Arena, BufferGroup, Group, ListedBuffer, Region, Shape }
import conflicts { Simulation }

fn use_block(edit arena: Arena, name: Str) {
  group = arena.group(name)
  colors = arena.colors(group)
  longest = arena.longest_block(group)
  Console.print("{name} has {colors.count} colors from {colors.first}, for {longest} bytes")

  blocks = [arena.allocate(group, 1024)]
  var simulation = Simulation.new(arena, blocks)
  simulation.touch(0, offset: 60, size: 8)
  simulation.touch_all(0)
  Console.print("a block at {blocks[0].offset} had {simulation.report.total().accesses} accesses")

  for block in take blocks { arena.free(block) }

  resized = arena.resize(arena.allocate(group, 100), 300)
  Console.print("a block at {resized.offset} grew to {resized.size} bytes")
  arena.free(resized)
}

fn use_buffer(edit arena: Arena, name: Str, listed: ListedBuffer) {
  buffer = arena.allocate_buffer(arena.group(name), listed.record_size, listed.count)
  last = buffer.page(buffer.page_count() - 1)
  Console.print("{name} has {buffer.page_count()} pages, and the last has {last.size} bytes")
  Console.print("record 9 is at {buffer.offset_of(9)}")

  buffers = [buffer]
  var simulation = Simulation.new(arena, [], buffers)
  simulation.touch_record(0, record: 9, offset: 0, size: 8)
  simulation.touch_buffer(0)
  Console.print("the buffer had {simulation.report.total().accesses} accesses")

  for done in take buffers { arena.free_buffer(done) }
}

fn main() {
  shape = Shape.new(capacity: 48 * 1024, line_size: 64, ways: 12)
  groups = [
    Group { name: "prices", heat: :hot, is_exclusive: true, blocks: [1024] },
    Group { name: "log", heat: :bulk, blocks: [2048, 2048] },
  ]

  var of_blocks = Arena.new(shape, groups, Region { size: 65_536 })
  use_block(edit of_blocks, "prices")
  use_block(edit of_blocks, "log")

  quotes = ListedBuffer { record_size: 16, count: 512 }
  entries = ListedBuffer { record_size: 128, count: 8192, least_per_page: 8 }
  buffer_groups = [
    BufferGroup { name: "prices", heat: :hot, is_exclusive: true, buffers: [quotes] },
    BufferGroup { name: "log", heat: :bulk, buffers: [entries] },
  ]

  var of_buffers = Arena.with_buffers(shape, buffer_groups, Region { size: 4 * 1024 * 1024 })
  use_buffer(edit of_buffers, "prices", quotes)
  use_buffer(edit of_buffers, "log", entries)
}
