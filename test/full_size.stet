// Fills a large region to its last line, and then tries the largest cache and region there can be.

import bitset { BitSet }
import coloring { Arena, Block, Group, NotResized, Region, Shape }
import conflicts { Simulation }
import random
import ./support/checks { Broken, insist }

// The hot group gets the first quarter of the colors, and the bulk group gets the rest.
fn new_arena(shape: Shape, region: Region) -> Arena {
  groups = [
    Group { name: "hot", heat: :hot, blocks: [shape.sets / 4 * shape.line_size] },
    Group { name: "bulk", heat: :bulk, blocks: [] },
  ]

  Arena.new(shape, groups, region)
}

// Allocates blocks of mixed sizes, and ever smaller ones, until not even one line is left.
fn fill(edit arena: Arena, name: Str, edit blocks: List<Block>) {
  group = arena.group(name)
  var rng = random.new(1)
  for longest in [1024, 256, 64] {
    loop {
      blocks.push(arena.allocate(group, 1 + rng.below(longest)) catch :no_room { break })
    }
  }
}

fn fill_and_empty(shape: Shape, region: Region) {
  var arena = new_arena(shape, region)
  for _ in 0..2 {
    var blocks = List<Block>(), used = BitSet.new()
    for name in ["hot", "bulk"] { fill(edit arena, name, edit blocks) }

    for block in take blocks {
      insist(block.end() <= region.size, "a block is inside the region")
      for line in block.address / 64..(block.address + block.size).ceil_div(64) {
        insist(used.add(line), "no line is in two blocks")
        is_hot_color = line % shape.sets < shape.sets / 4
        insist(is_hot_color == (block.group.index == 0), "a line has its group's colors")
      }

      arena.free(block)
    }

    whole_lines = (region.start + region.size) / 64 - region.start.ceil_div(64)
    insist(used.count() == whole_lines, "every whole line can be used")
  }
}

fn use_the_limits() {
  var arena = new_arena(Shape.new(64 << 24, 64), Region { size: (64 << 32) - 1 })
  for name in ["hot", "bulk"] {
    group = arena.group(name)
    size = arena.longest_block(group)
    first = arena.allocate(group, size)
    second = arena.allocate(group, size)
    insist(second.address == first.address + (64 << 24), "the longest blocks take a row each")
    arena.free(first)
    arena.free(second)
  }
}

// Each group's buffer has every line of its colors, once one with a record more has been refused.
fn fill_with_buffers(shape: Shape, rows: Size) {
  row_size = shape.sets * 64
  var arena = new_arena(shape, Region { size: rows * row_size })
  for name in ["hot", "bulk"] {
    group = arena.group(name)
    count = rows * arena.colors(group).count
    for too_many in [count + 1, 1 << 56] {
      _ = arena.allocate_buffer(group, 64, too_many) catch :no_room { continue }
      fail Broken { rule: "a buffer that's larger than its group's lines is refused" }
    }

    buffers = [arena.allocate_buffer(group, 64, count)]
    last = (rows - 1) * row_size + arena.colors(group).first * 64 + arena.longest_block(group) - 64
    insist(buffers[0].offset_of(count - 1) == last, "the last record is in the last row")

    var simulation = Simulation.new(arena, [], buffers)
    simulation.touch_buffer(0)
    simulation.touch_record(0, 0, 0, 64)
    total = simulation.report.total()
    insist(total.accesses == count + 1 and total.colored_conflicts == 1, "each line is counted")

    for buffer in take buffers { arena.free_buffer(buffer) }
    insist(arena.allocate_buffer(group, 64, count).page_count() == rows, "every page was freed")
  }
}

// Every block of a full region is resized twice, and then the region has to be whole again.
fn resize_when_full(shape: Shape, region: Region) {
  var arena = new_arena(shape, region), blocks = List<Block>(), rng = random.new(2)
  for name in ["hot", "bulk"] { fill(edit arena, name, edit blocks) }
  for _ in 0..2 {
    var resized = List<Block>(), used = BitSet.new()
    for block in take blocks {
      resized.push(arena.resize(block, rng.between(1, 512)) catch NotResized { block: back, .. } {
        back
      })
    }

    blocks = resized
    for block in blocks {
      for line in block.address / 64..(block.address + block.size).ceil_div(64) {
        insist(used.add(line), "no line is in two blocks")
      }
    }
  }

  for block in take blocks { arena.free(block) }
  var again = List<Block>()
  for name in ["hot", "bulk"] { fill(edit arena, name, edit again) }
  whole_lines = (region.start + region.size) / 64 - region.start.ceil_div(64)
  insist(again.sum(block => block.size.ceil_div(64)) == whole_lines, "no line was lost")
}

fn resize_at_the_limits() {
  var arena = new_arena(Shape.new(64 << 24, 64), Region { size: (64 << 32) - 1 })
  for name in ["hot", "bulk"] {
    group = arena.group(name)
    longest = arena.longest_block(group)
    var block = arena.allocate(group, 1)
    address = block.address
    for size in [longest, 1] {
      block = arena.resize(block, size)
      insist(block.address == address, "a block with free lines after it stays")
    }

    _ = arena.allocate(group, 1)
    insist(arena.resize(block, longest).address == address + (64 << 24), "it moves to the next row")
  }
}

fn main() {
  region = Region { start: 70_001, size: 64 << 20 }
  fill_and_empty(Shape.new(48 << 10, 64, ways: 12), region)
  fill_and_empty(Shape.new(2 << 20, 64, ways: 16), region)
  use_the_limits()
  resize_when_full(Shape.new(48 << 10, 64, ways: 12), region)
  resize_when_full(Shape.new(2 << 20, 64, ways: 16), region)
  resize_at_the_limits()
  fill_with_buffers(Shape.new(48 << 10, 64, ways: 12), 1 << 20)
  fill_with_buffers(Shape.new(64 << 24, 64), 3)
}
