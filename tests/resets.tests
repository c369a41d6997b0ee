// A desk makes its arena again each day, over the same memory and with a start one row further on.

import coloring { ForeignBlock, ForeignBuffer }
import ./desk { pages_of, venue }

const row = 4096

test "the next day's arena refuses the old buffer and id, and hands out no live byte" {
  var arena = venue()
  old_log = arena.group("log")
  stale = arena.allocate_buffer(old_log, 128, 48)
  expect pages_of(stale) == [(1024, 3072), (5120, 3072)]

  arena = venue(start: row)
  log = arena.group("log")
  expect pages_of(arena.allocate_buffer(log, 128, 48)) == [(1024, 3072), (5120, 3072)]
  expect arena.free_buffer(stale) fails ForeignBuffer { .. }
  expect arena.allocate_buffer(old_log, 128, 48) fails :foreign_group
  expect pages_of(arena.allocate_buffer(log, 128, 48)) == [(9216, 3072), (13_312, 3072)]
}

type BlockSize = Int where 1 <= it <= 1024

test "any later day has the same offsets and colors, and refuses the old blocks" (
  start: u32,
  days_between: u16,
  requests: List<(Bool, BlockSize)>,
) {
  var earlier = venue(start: start)
  var later = venue(start: Int(start) + (Int(days_between) + 1) * row)
  for (is_hot, size) in requests {
    name = if is_hot { "prices" } else { "log" }
    stale = earlier.allocate(earlier.group(name), size) catch :no_room {
      expect later.allocate(later.group(name), size) fails :no_room
      continue
    }

    block = later.allocate(later.group(name), size)
    expect block.offset == stale.offset
    expect later.shape.color_of(block.address) == earlier.shape.color_of(stale.address)
    expect later.free(stale) fails ForeignBlock { .. }
  }
}
