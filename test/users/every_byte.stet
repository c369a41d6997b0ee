// Uses the bytes of every kind of place that an arena gives, for any cache, groups and sizes, with
// no bounds test. It makes every call too, since one that spoils the proofs spoils them all.

import coloring { Arena, BufferGroup, Group, NotResized, Region, Shape }
import conflicts { Simulation }

fn use_block(shape: Shape, groups: [Group], start: Size, edit memory: [u8], sizes: (Size, Size)) {
  var arena = Arena.new(shape, groups, Region { start, size: memory.size })
  block = arena.allocate(arena.group("prices"), sizes.0)
  memory[block.offset..block.end()].fill(7)

  (old_offset, old_size) = (block.offset, block.size)
  resized = arena.resize(block, sizes.1) catch NotResized(refusal) { refusal.block }
  if resized.offset != old_offset { memory.copy_items(old_offset, resized.offset, old_size) }
  memory[resized.end() - 1] = 8
  Console.print("a block of {resized.size} bytes starts with {memory[resized.offset]}")

  blocks = [resized]
  var simulation = Simulation.new(arena, blocks)
  simulation.touch(0, offset: 0, size: 1)
  simulation.touch_all(0)
  for done in take blocks { arena.free(done) }
}

fn use_buffer(shape: Shape, groups: [BufferGroup], edit memory: [u8], size: Size, count: Size) {
  var arena = Arena.with_buffers(shape, groups, Region { size: memory.size })
  buffer = arena.allocate_buffer(arena.group("log"), size, count)
  for record in 0..count {
    memory[buffer.offset_of(record)..][..buffer.record_size].fill(9)
  }

  for index in 0..buffer.page_count() {
    page = buffer.page(index)
    written = memory[page.offset..][..page.size].count(byte => byte == 9)
    Console.print("page {index} has {written} bytes of records")
  }

  buffers = [buffer]
  var simulation = Simulation.new(arena, [], buffers)
  simulation.touch_record(0, record: 0, offset: 0, size: 1)
  simulation.touch_buffer(0)
  for done in take buffers { arena.free_buffer(done) }
}

fn main() {
  shape = Shape.new(capacity: 48 * 1024, line_size: 64, ways: 12)
  var memory = List.filled(65_536, u8(0))
  use_block(shape, [Group { name: "prices", heat: :hot, blocks: [] }], 70, edit memory, (100, 300))
  use_buffer(shape, [BufferGroup { name: "log", heat: :bulk }], edit memory, 100, 50)
}
