// A desk makes its arena again each day, over the same memory and with a start one row further on.

import coloring { Arena, Buffer, ForeignBlock, ForeignBuffer, Group, Region, Shape }

const row = 4096

fn arena_at(start: Size) -> Arena {
  groups = [
    Group { name: "prices", heat: :hot, is_exclusive: true, blocks: [1024] },
    Group { name: "log", heat: :bulk, blocks: [2048, 2048] },
  ]

  Arena.new(Shape.new(48 << 10, 64, ways: 12), groups, Region { start, size: 65_536 })
}

fn page_offsets(buffer: Buffer) -> List<Size> {
  List.filled_by(buffer.page_count(), index => buffer.page(index).offset)
}

test "the next day's arena refuses the old buffer and id, and hands out no live byte" {
  var arena = arena_at(0)
  old_log = arena.group("log")
  stale = arena.allocate_buffer(old_log, 128, 48)
  expect page_offsets(stale) == [1024, 5120]

  arena = arena_at(row)
  log = arena.group("log")
  expect page_offsets(arena.allocate_buffer(log, 128, 48)) == [1024, 5120]
  expect arena.free_buffer(stale) fails ForeignBuffer { .. }
  expect arena.allocate_buffer(old_log, 128, 48) fails :foreign_group
  expect page_offsets(arena.allocate_buffer(log, 128, 48)) == [9216, 13_312]
}

type BlockSize = Int where 1 <= it <= 1024

test "any later day has the same offsets and colors, and refuses the old blocks" (
  start: u32,
  days_between: u16,
  requests: List<(Bool, BlockSize)>,
) {
  var earlier = arena_at(start), later = arena_at(Int(start) + (Int(days_between) + 1) * row)
  for (is_hot, size) in requests {
    name = if is_hot { "prices" } else { "log" }
    stale = earlier.allocate(earlier.group(name), size) catch :no_room {
      expect later.allocate(later.group(name), size) fails :no_room
      continue
    }

    block = later.allocate(later.group(name), size)
    expect block.offset == stale.offset
    expect later.shape.color_of(block.address) == earlier.shape.color_of(stale.address)
    expect later.free(stale) fails ForeignBlock { .. }
  }
}
