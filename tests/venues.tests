// A desk keeps an arena for each venue, and sizes each region by hand. These are its mistakes.

import coloring { Arena, Block, ForeignBlock, Group, Region, RegionTooLarge, RegionTooSmall, Shape }
import conflicts { Simulation }
import sim
import tasks
import ./desk { log, prices, venue }

const spare = Group { name: "spare", heat: :bulk, blocks: [] }

test "a group id from an arena with another start gets no block" {
  var a = venue(), b = venue([log, prices], start: 65_536)
  for size in [512, 0, 100_000] { expect a.allocate(b.group("log"), size) fails :foreign_group }
  expect a.allocate(a.group("log"), 512).address == 1024
  expect b.allocate(b.group("log"), 512).address == 65_536
}

test "ids from arenas with different starts aren't equal" {
  (a, b) = (venue(), venue([log, prices], start: 65_536))
  expect a.group("prices") != b.group("log")
  expect a.group("prices") == a.group("prices")
}

test "an id past the last group gets no block, but others with the same start pass for its own" {
  var a = venue()
  c = venue([prices, log, spare])
  expect a.allocate(c.group("spare"), each(64, 0, 100_000)) fails :foreign_group
  expect a.allocate(c.group("log"), 64).address == 1024
}

test "colors and longest_block don't answer for a foreign id" {
  a = venue()
  (b, c) = (venue([log, prices], start: 65_536), venue([prices, log, spare]))
  id = each(b.group("log"), c.group("spare"))

  sim.allow_panics(2)
  expect tasks.isolated(() => a.colors(id)) fails tasks.StopReport { .. }
  expect tasks.isolated(() => a.longest_block(id)) fails tasks.StopReport { .. }
}

// The block is in the colors that the first arena's prices have, and its group is first too.
test "another arena's log isn't simulated as this one's prices" {
  a = venue()
  var b = venue([log, prices], start: 65_536)
  blocks = [b.allocate(b.group("log"), 512)]

  sim.allow_panics(1)
  expect tasks.isolated(() => Simulation.new(b, blocks).report) succeeds
  expect tasks.isolated(() => Simulation.new(a, blocks).report) fails tasks.StopReport { .. }
}

// Returns the block that the caller has after a `free` that has to be refused.
fn refused_by(edit arena: Arena, take block: Block) -> Block {
  arena.free(block) catch ForeignBlock { block: back } { return back }
  panic("the block was accepted")
}

test "a block that's freed into the wrong arena comes back, and its own arena can free it" {
  var a = venue(), d = venue(start: 131_072, size: 4096)
  id = d.group("prices")
  block = d.allocate(id, 1024)
  expect block.address == 131_072

  back = refused_by(edit a, block)
  expect (back.group, back.address, back.offset, back.size) == (id, 131_072, 0, 1024)
  expect d.allocate(id, 1) fails :no_room
  d.free(back)
  expect d.allocate(id, 1024).address == 131_072
}

// There are 2,048 colors, of which the prices get 16. A row is 131,072 bytes.
fn venue_with_large_cache(groups: [Group], size: Size) -> Arena {
  Arena.new(Shape.new(2 << 20, 64, ways: 16), groups, Region { size })
}

test "a region that ends before the prices' colors do is refused" {
  for size in [65_536, 131_071] {
    expect venue_with_large_cache([log, prices], size) fails RegionTooSmall {
      group: "prices",
      least_size: 131_072,
    }
  }

  var arena = venue_with_large_cache([log, prices], 131_072)
  expect arena.allocate(arena.group("prices"), 1024).address == 130_048
  expect venue_with_large_cache([prices, log], 65_536) succeeds
}

test "a region needs a place for each group's longest block, but not for all blocks at once" {
  expect venue(size: 0) fails RegionTooSmall { group: "prices", least_size: 3072 }
  expect venue(size: 3071) fails RegionTooSmall { group: "log", least_size: 3072 }

  var arena = venue(size: 3072)
  expect arena.allocate(arena.group("log"), 2048).address == 1024
  expect arena.allocate(arena.group("log"), 2048) fails :no_room
}

test "a group that lists no blocks, or only empty ones, needs a place for one line" {
  idle_log = Group { ..log, blocks: List.filled(each(0, 2), Size(0)) }
  expect venue([prices, idle_log], size: 1024) fails RegionTooSmall {
    group: "log",
    least_size: 1088,
  }

  expect venue([prices, idle_log], size: 1088) succeeds
}

test "a region that starts partway through a group's colors may have to reach the next row" {
  expect venue(start: 64, size: 4096) fails RegionTooSmall { group: "prices", least_size: 5056 }

  var arena = venue(start: 64, size: 5056)
  block = arena.allocate(arena.group("prices"), 1024)
  expect (block.address, block.offset) == (4096, 4032)
}

test "a block doesn't wrap past the last color, even if its group has them all" {
  everything = Group { name: "all", heat: :bulk, blocks: [4096] }
  expect venue([everything], start: 64, size: 4096) fails RegionTooSmall {
    group: "all",
    least_size: 8128,
  }

  var arena = venue([everything], start: 64, size: 8128)
  expect arena.allocate(arena.group("all"), 4096).address == 4096
}

test "the failure's message has the group and the size" {
  expect "{RegionTooSmall { group: "log", least_size: 3072 }}"
    == "the region is too small for a block or a buffer of log, and needs 3072 bytes to suit every group"

  expect venue(size: 1000) fails RegionTooSmall(refusal)
    and "{refusal}"
      == "the region is too small for a block or a buffer of prices, and needs 3072 bytes to suit every group"
}

test "the least size may be past the limits on a region" {
  top = 1 << 56
  expect venue(start: top - 64, size: 64) fails RegionTooSmall { group: "prices", least_size: 3136 }

  huge = Shape.new(top, top)
  expect Arena.new(huge, [log], Region { start: 1, size: 0 }) fails RegionTooSmall {
    group: "log",
    least_size: 0x1ff_ffff_ffff_ffff,
  }
}

test "Arena.new's other failures come before a region that's too small" {
  expect venue([prices, prices], size: 0) fails :repeated_name("prices")
  expect venue([], size: 0) fails :no_groups
  expect venue([Group { ..log, blocks: [4097] }], size: 0) fails :block_too_long("log")
  expect venue([prices, Group { ..log, blocks: [4096] }], size: 0) fails :too_few_colors(80)
  expect venue(start: 1 << 56, size: 1) fails RegionTooLarge {}
}
