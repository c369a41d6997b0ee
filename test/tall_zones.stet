// Checks each answer against the rules, in an optimized build and in zones that are too tall for
// the tests' plain pools. One has as many rows as the trading day, and the others are on each side
// of the limit for a hot pool's tables, with loads that are close to the most that a key can hold.

import coloring { Arena, Block, Group, GroupId, Heat, Region, Shape }
import random
import ./support/checks { insist }

// A line is one byte and the one group has every color, so an address is `row * colors + color`.
const colors = 24

// The rows before `first_row` are taken for good. They add the same load to every color, so the
// model leaves them out.
type Trial {
  arena: Arena,
  group: GroupId,
  heat: Heat,
  first_row: Size,
  // Each row has a bit for each color, which is 1 if that line is in use.
  rows: List<u32>,
  loads: [Int; colors] = [0; colors],
  blocks: List<Block> = [],
}

fn Trial.new(heat: Heat, first_row: Size, row_count: Size) -> Trial {
  region = Region { size: row_count * colors }
  var arena = Arena.new(Shape.new(colors, 1), [Group { name: "all", heat, blocks: [] }], region)
  group = arena.group("all")
  for row in 0..first_row {
    insist(arena.allocate(group, colors).address == row * colors, "whole rows go in order")
  }

  Trial { arena, group, heat, first_row, rows: List.filled(row_count - first_row, u32(0)) }
}

fn mask(color: Size, lines: Size) -> u32 { ((u32(1) << lines) - 1) << color }

fn Trial.load(self, color: Size, lines: Size) -> Int { @loads[color..color + lines].sum() }

// Returns whether one of the model's first `count` rows has these colors free.
fn Trial.has_room(self, count: Size, color: Size, lines: Size) -> Bool {
  wanted = mask(color, lines)
  @rows[..count].any(row => (row & wanted) == 0)
}

fn Trial.mark(edit self, block: Block, change: Int) {
  color = block.address % colors
  @rows[block.address / colors - @first_row] ^= mask(color, block.size)
  for edit load in @loads[color..color + block.size] { load += change }
}

// Returns false if the block was refused.
fn Trial.allocate(edit self, lines: Size) -> Bool {
  block = @arena.allocate(@group, lines) catch :no_room {
    for color in 0..=colors - lines {
      insist(not @has_room(@rows.size, color, lines), "a refused block has no place")
    }

    return false
  }

  (row, color) = (block.address / colors - @first_row, block.address % colors)
  insist(0 <= row < @rows.size and color + lines <= colors, "a block is within one open row")
  insist((@rows[row] & mask(color, lines)) == 0, "no line is in two blocks")
  for other in 0..=colors - lines {
    if @heat is :bulk {
      count = if other < color { row + 1 } else { row }
      insist(not @has_room(count, other, lines), "a bulk block takes the lowest address")
    } else if (@load(other, lines), other) < (@load(color, lines), color) {
      insist(not @has_room(@rows.size, other, lines), "a hot block takes the least loaded colors")
    }
  }

  @mark(block, 1)
  @blocks.push(block)
  true
}

// Short blocks bring a hot pool's tables into use, and long ones set them aside.
fn Trial.churn(edit self, steps: Size) {
  // Even the tallest zone's tables are built within 100,000 short blocks.
  for _ in 0..120_000 { @arena.free(@arena.allocate(@group, 1)) }

  var rng = random.new(1)
  while @allocate(rng.between(1, 8)) {}
  for (least, most) in [(1, 8), (9, colors), (1, 8), (1, 12)] {
    for _ in 0..steps {
      for _ in 0..min(rng.between(1, 2), @blocks.size) {
        block = @blocks.swap_remove(rng.below(@blocks.size))
        @mark(block, -1)
        @arena.free(block)
      }

      for _ in 0..2 { _ = @allocate(rng.between(least, most)) }
    }
  }
}

fn main() {
  var day = Trial.new(:hot, 0, 65_536), bulk = Trial.new(:bulk, 63_000, 65_536)
  day.churn(1500)
  bulk.churn(1500)

  // Only the first of these has tables.
  for row_count in [(1 << 23) - 1, 1 << 23] {
    var tallest = Trial.new(:hot, row_count - 100, row_count)
    tallest.churn(40)
  }
}
