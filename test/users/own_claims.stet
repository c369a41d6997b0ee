// A program only proves those of the package's claims that its own rest on. So this one has claims
// on every call, which say what README.md does in the terms that a user has.

import coloring {
  Arena, Block, Buffer, BufferGroup, BufferTooLarge, ForeignBlock, ForeignBuffer, Group, GroupId,
  ListedBuffer, NotResized, Region, RegionTooLarge, RegionTooSmall, Shape,
}
import conflicts { Simulation }

fn describe_cache(capacity: Size, line_size: Size, ways: Size) -> Shape {
  claim if succeeds { result.sets * ways * result.line_size == capacity }

  Shape.new(capacity, line_size, ways)
}

fn open(shape: Shape, groups: [Group], region: Region) -> Arena {
  claim if succeeds { result.shape == shape and result.region == region }
  claim if succeeds {
    every line: Int { not result.is_in_use(line) }
  }

  claim if fails RegionTooLarge(_) {
    region.start + region.size > 1 << 56 or region.size / shape.line_size >= 1 << 32
  }

  claim if fails RegionTooSmall(refusal) { refusal.least_size > region.size }

  Arena.new(shape, groups, region)
}

fn list_names(shape: Shape, groups: [BufferGroup], region: Region) -> List<Text> {
  claim if succeeds {
    result.size == groups.size and every at, group in groups { result[at] == group.name }
  }

  claim if fails BufferTooLarge(refusal) { groups.any(group => group.name == refusal.group) }
  claim if fails RegionTooSmall(refusal) { groups.any(group => group.name == refusal.group) }

  Arena.with_buffers(shape, groups, region).group_names()
}

fn is_shared(shape: Shape, groups: [Group], region: Region, a: Size, b: Size, color: Size) -> Bool {
  require b < a < groups.size
  claim if succeeds and (groups[a].is_exclusive or groups[a].heat != groups[b].heat) { not result }

  arena = Arena.new(shape, groups, region)
  arena.colors(arena.group(groups[a].name)).has(color)
    and arena.colors(arena.group(groups[b].name)).has(color)
}

fn longest_block(shape: Shape, groups: [BufferGroup], region: Region, at: Size) -> Size {
  require at < groups.size
  claim if succeeds {
    every size in groups[at].blocks { size <= result }
  }

  arena = Arena.with_buffers(shape, groups, region)
  arena.longest_block(arena.group(groups[at].name))
}

fn take_listed_block(shape: Shape, region: Region) {
  claim succeeds

  groups = [Group { name: "prices", heat: :hot, blocks: [1024] }]
  var arena = Arena.new(shape, groups, region) catch _ { return }
  _ = arena.allocate(arena.group("prices"), 1024)
}

fn has_least_page(
  shape: Shape,
  groups: [BufferGroup],
  region: Region,
  at: Size,
  listed: ListedBuffer,
) -> Bool {
  require at < groups.size, groups[at].buffers.has(listed), not listed.is_empty()
  claim succeeds
  claim if succeeds { result }

  var arena = Arena.with_buffers(shape, groups, region) catch _ { return true }
  buffer = arena.allocate_buffer(arena.group(groups[at].name), listed.record_size, listed.count)
  buffer.per_page >= min(listed.least_per_page, listed.count)
}

fn place(edit arena: Arena, group: GroupId, size: Size) -> Block {
  spec shape = old arena.shape
  spec lines = (size + shape.line_size - 1) / shape.line_size
  claim never allocates
  claim never panics
  claim terminates
  claim (fails :foreign_group) == not arena.has_group(group)
  claim (fails :empty) == (arena.has_group(group) and size == 0)
  claim (fails :too_long) == (arena.has_group(group) and size > arena.longest_block(group))
  claim if succeeds { result.size == size and result.end() <= arena.region.size }
  claim if succeeds {
    every byte in result.address..result.address + size {
      arena.colors(group).has(byte / shape.line_size % shape.sets)
    }
  }

  claim if size > 0 {
    every line: Int {
      if (old arena).is_place(group, line, lines) {
        succeeds and (old arena).prefers(group, result.address / shape.line_size, line, lines)
      }
    }
  }

  arena.allocate(group, size)
}

fn place_two(edit arena: Arena, a: GroupId, b: GroupId, size: Size) -> (Block, Block) {
  claim if succeeds {
    result.0.end() <= result.1.offset or result.1.end() <= result.0.offset
  }

  first = arena.allocate(a, size)
  second = arena.allocate(b, size)

  // If they overlapped, the later one's first line would be in both.
  spec line = max(first.address, second.address) / arena.shape.line_size
  prove not (first.covers(arena.shape, line) and second.covers(arena.shape, line))
  (first, second)
}

fn borrow_block(edit arena: Arena, group: GroupId, size: Size) {
  claim never panics
  claim terminates
  claim never fails ForeignBlock
  claim every line: Int { arena.is_in_use(line) == (old arena).is_in_use(line) }

  arena.free(arena.allocate(group, size))
}

fn give_back(edit arena: Arena, take block: Block) {
  claim never allocates
  claim if block.group.start != arena.region.start { fails ForeignBlock }
  claim if fails ForeignBlock(refusal) { identical(refusal.block, old block) }

  arena.free(block)
}

fn change_size(edit arena: Arena, take block: Block, size: Size) -> Block {
  spec given = old block
  spec shape = old arena.shape
  spec lines = (size + shape.line_size - 1) / shape.line_size
  claim never allocates
  claim never panics
  claim terminates
  claim if fails NotResized(refusal) {
    identical(refusal.block, given)
      and (refusal.reason is :foreign_block) == not (old arena).holds(given)
      and every line: Int { arena.is_in_use(line) == (old arena).is_in_use(line) }
  }

  claim if succeeds {
    result.group == given.group and result.size == size and result.end() <= arena.region.size
  }

  claim if succeeds {
    every byte in result.address..result.address + size {
      arena.colors(given.group).has(byte / shape.line_size % shape.sets)
    }
  }

  claim if (old arena).holds(given) and 0 < size <= given.size {
    succeeds and result.offset == given.offset
  }

  claim if (old arena).holds(given) and size > 0 {
    every line: Int {
      if (old arena).is_place_without(given, line, lines) {
        succeeds
          and (result.offset == given.offset
            or (old arena).prefers_without(given, result.address / shape.line_size, line, lines))
      }
    }
  }

  claim if succeeds and arena.heat(given.group) is :hot and size >= given.size + shape.line_size {
    (old arena).is_lightest_without(given, result.address / shape.line_size, lines)
  }

  arena.resize(block, size)
}

fn borrow_and_resize(edit arena: Arena, group: GroupId, size: Size, new_size: Size) {
  claim never fails ForeignBlock
  claim every line: Int { arena.is_in_use(line) == (old arena).is_in_use(line) }

  block = arena.allocate(group, size)
  arena.free(arena.resize(block, new_size) catch NotResized { block: back, .. } { back })
}

fn place_buffer(edit arena: Arena, group: GroupId, record_size: Size, count: Size) -> Buffer {
  claim never panics
  claim terminates
  claim (fails :foreign_group) == not arena.has_group(group)
  claim (fails :empty) == (arena.has_group(group) and (record_size == 0 or count == 0))
  claim if fails :too_long { record_size > arena.longest_block(group) }
  claim if succeeds { result.count == count }
  claim if succeeds {
    (result.per_page + 1) * record_size > arena.longest_block(group)
  }

  arena.allocate_buffer(group, record_size, count)
}

fn record_end(edit arena: Arena, group: GroupId, size: Size, count: Size, record: Size) -> Int {
  claim never panics
  claim if succeeds { record < count and result <= arena.region.size }

  arena.allocate_buffer(group, size, count).offset_of(record) + size
}

fn distance(buffer: Buffer, r: Size, s: Size) -> Int {
  require r < s < buffer.count
  claim succeeds and result >= buffer.record_size

  (buffer.offset_of(r) - buffer.offset_of(s)).abs()
}

fn page_size(buffer: Buffer, index: Size) -> Size {
  claim never panics
  claim succeeds == (index < buffer.page_count())
  claim if succeeds { result >= 1 }

  buffer.page(index).size
}

fn borrow_buffer(edit arena: Arena, group: GroupId, record_size: Size, count: Size) {
  claim never panics
  claim terminates
  claim never fails ForeignBuffer
  claim every line: Int { arena.is_in_use(line) == (old arena).is_in_use(line) }

  arena.free_buffer(arena.allocate_buffer(group, record_size, count))
}

fn give_back_buffer(edit arena: Arena, take buffer: Buffer) {
  claim never allocates
  claim if fails ForeignBuffer(refusal) {
    identical(refusal.buffer, old buffer) and identical(arena, old arena)
  }

  arena.free_buffer(buffer)
}

fn touch_byte(arena: Arena, blocks: [Block], index: Size, offset: Size) -> Int {
  claim succeeds == (index < blocks.size and offset < blocks[index].size)
  claim if succeeds { result == 1 }

  var simulation = Simulation.new(arena, blocks)
  simulation.touch(index, offset, 1)
  simulation.report.groups[blocks[index].group.index].accesses
}

fn touch_all(arena: Arena, blocks: [Block], index: Size) -> List<Text> {
  claim succeeds == (index < blocks.size)
  claim if succeeds { result.size == arena.group_names().size }

  var simulation = Simulation.new(arena, blocks)
  simulation.touch_all(index)
  simulation.report.groups.map(tally => tally.name)
}

fn touch_record(arena: Arena, buffers: [Buffer], index: Size, record: Size, size: Size) {
  claim succeeds
    == (buffers.get(index) is some(buffer) and record < buffer.count and size <= buffer.record_size)

  var simulation = Simulation.new(arena, [], buffers)
  simulation.touch_record(index, record, 0, size)
}

fn touch_buffer(arena: Arena, buffers: [Buffer], index: Size) {
  claim succeeds == (index < buffers.size)

  var simulation = Simulation.new(arena, [], buffers)
  simulation.touch_buffer(index)
}

// An access that's refused isn't counted.
fn touch_each_way(edit simulation: Simulation, way: Size, index: Size, at: Size, size: Size) {
  claim if fails { simulation.report == (old simulation).report }

  match way {
    0 => simulation.touch(index, at, size)
    1 => simulation.touch_all(index)
    2 => simulation.touch_record(index, at, 0, size)
    else => simulation.touch_buffer(index)
  }
}

fn main() {
  groups = [Group { name: "prices", heat: :hot, blocks: [1024] }]
  var arena = open(describe_cache(48 * 1024, 64, 12), groups, Region { size: 65_536 })
  block = place(edit arena, arena.group("prices"), 1024)
  Console.print("{block.offset}")
  give_back(edit arena, block)
}
