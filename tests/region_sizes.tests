// A desk sizes each region by hand, and sometimes makes one too small for the blocks that it lists.

import coloring { Arena, Group, Region, RegionTooLarge, RegionTooSmall, Shape }
import ./desk { log, prices, venue }

// There are 2,048 colors, of which the prices get 16. A row is 131,072 bytes.
fn venue_with_large_cache(groups: [Group], size: Size) -> Arena {
  Arena.new(Shape.new(2 << 20, 64, ways: 16), groups, Region { size })
}

test "a region that ends before the prices' colors do is refused" {
  for size in [65_536, 131_071] {
    expect venue_with_large_cache([log, prices], size) fails RegionTooSmall {
      group: "prices",
      least_size: 131_072,
    }
  }

  var arena = venue_with_large_cache([log, prices], 131_072)
  expect arena.allocate(arena.group("prices"), 1024).address == 130_048
  expect venue_with_large_cache([prices, log], 65_536) succeeds
}

test "a region needs a place for each group's longest block, but not for all blocks at once" {
  expect venue(size: 0) fails RegionTooSmall { group: "prices", least_size: 3072 }
  expect venue(size: 3071) fails RegionTooSmall { group: "log", least_size: 3072 }

  var arena = venue(size: 3072)
  expect arena.allocate(arena.group("log"), 2048).address == 1024
  expect arena.allocate(arena.group("log"), 2048) fails :no_room
}

test "a group that lists no blocks, or only empty ones, needs a place for one line" {
  idle_log = Group { ..log, blocks: List.filled(each(0, 2), Size(0)) }
  expect venue([prices, idle_log], size: 1024) fails RegionTooSmall {
    group: "log",
    least_size: 1088,
  }

  expect venue([prices, idle_log], size: 1088) succeeds
}

test "a region that starts partway through a group's colors may have to reach the next row" {
  expect venue(start: 64, size: 4096) fails RegionTooSmall { group: "prices", least_size: 5056 }

  var arena = venue(start: 64, size: 5056)
  block = arena.allocate(arena.group("prices"), 1024)
  expect (block.address, block.offset) == (4096, 4032)
}

test "a block doesn't wrap past the last color, even if its group has them all" {
  everything = Group { name: "all", heat: :bulk, blocks: [4096] }
  expect venue([everything], start: 64, size: 4096) fails RegionTooSmall {
    group: "all",
    least_size: 8128,
  }

  var arena = venue([everything], start: 64, size: 8128)
  expect arena.allocate(arena.group("all"), 4096).address == 4096
}

test "the message for a region that's too small has the group and the size" {
  expect "{RegionTooSmall { group: "log", least_size: 3072 }}"
    == "the region is too small for a block or a buffer of log, and needs 3072 bytes to suit every group"

  expect venue(size: 1000) fails RegionTooSmall(refusal)
    and "{refusal}"
      == "the region is too small for a block or a buffer of prices, and needs 3072 bytes to suit every group"
}

test "the least size may be past the limits on a region" {
  top = 1 << 56
  expect venue(start: top - 64, size: 64) fails RegionTooSmall { group: "prices", least_size: 3136 }

  huge = Shape.new(top, top)
  expect Arena.new(huge, [log], Region { start: 1, size: 0 }) fails RegionTooSmall {
    group: "log",
    least_size: 0x1ff_ffff_ffff_ffff,
  }
}

test "Arena.new's other failures come before a region that's too small" {
  expect venue([prices, prices], size: 0) fails :repeated_name("prices")
  expect venue([], size: 0) fails :no_groups
  expect venue([Group { ..log, blocks: [4097] }], size: 0) fails :block_too_long("log")
  expect venue([prices, Group { ..log, blocks: [4096] }], size: 0) fails :too_few_colors(80)
  expect venue(start: 1 << 56, size: 1) fails RegionTooLarge {}
}
