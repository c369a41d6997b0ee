// This file is only here for its proofs, and the package's users can't import it. The claims on
// `allocate`, `free` and `resize` are each about one call. Those here are about any run of calls,
// and say what a user mustn't ever see in the blocks and buffers that they hold.

part proofs/proved

import ./coloring {
  Arena, Block, Buffer, BufferGroup, BufferTooLarge, ForeignBlock, ForeignBuffer, Group, GroupId,
  ListedBuffer, NotResized, Region, ResizeRefusal, Shape, covers_lines,
}
import ./layout/division { must_be_apart }
import ./layout/room
import ./layout/shape { lines_of }

// An arena, with every block and buffer that it has handed out and hasn't been given back.
pub unique type Ledger {
  groups: List<BufferGroup>,
  arena: Arena,
  live: List<Block>,
  buffers: List<Buffer>,
}
  claim has_groups(@arena, @groups) and every block in @live { is_placed(@arena, block) }
  claim every a in 0..@live.size {
    every b in 0..a { share_no_line(@arena.shape, @live[a], @live[b]) }
  }

  claim every buffer in @buffers { has_placed_pages(@arena, buffer) }
  claim every buffer in @buffers {
    every block in @live {
      every line: Int {
        not (has_line(@arena.shape, buffer, line) and block.covers(@arena.shape, line))
      }
    }
  }

  claim every a in 0..@buffers.size {
    every b in 0..a {
      every line: Int {
        not (has_line(@arena.shape, @buffers[a], line)
          and has_line(@arena.shape, @buffers[b], line))
      }
    }
  }

  // No line leaks, so the loads and the room that `allocate` goes by are those of the live blocks
  // and pages.
  claim every line: Int {
    @arena.is_in_use(line)
      == ((any block in @live { block.covers(@arena.shape, line) })
        or any buffer in @buffers { has_line(@arena.shape, buffer, line) })
  }

pub fn Ledger.new(shape: Shape, groups: [BufferGroup], region: Region) -> Ledger {
  Ledger { groups, arena: Arena.with_buffers(shape, groups, region), live: [], buffers: [] }
}

pub fn Ledger.allocate(edit self, group: GroupId, size: Size) {
  block = @arena.allocate(group, size)
  proof lines_are_apart(@arena.shape, block, @live)
  prove is_placed(@arena, block)
  @live.push(block)
}

// A block that's live can always be freed.
pub fn Ledger.free(edit self, index: Size) {
  require index < @live.size
  claim succeeds and @live.size == old @live.size - 1

  block = @live.swap_remove(index)
  proof lines_are_apart(@arena.shape, block, @live)
  @arena.free(block)
}

// A block of an arena whose region starts somewhere else is refused, however the two overlap. So
// the mistake can't free a line that a live block has. Nor does it lose the block: the other ledger
// is whole again, so `Ledger.free` can free it there. Returns whether it was refused.
pub fn Ledger.free_foreign(edit self, edit other: Ledger, index: Size) -> Bool {
  require index < other.live.size, other.arena.region.start != @arena.region.start
  claim result and identical(other.live, old other.live)

  @arena.free(other.live.remove(index)) catch ForeignBlock { block } {
    other.live.insert(index, block)
    return true
  }

  false
}

// A resized block is as live as any other, so the ledger's claims hold for it, and no line that it
// once had is left in use. A refused one is live as it was. A live block is never foreign, and can
// always shrink.
pub fn Ledger.resize(edit self, index: Size, size: Size) -> ResizeRefusal? {
  require index < @live.size
  claim succeeds and @live.size == old @live.size and result != :foreign_block
  claim if result is none { @live[index].size == size } else { identical(@live, old @live) }
  claim if 0 < size <= (old @live)[index].size {
    result is none and @live[index].offset == (old @live)[index].offset
  }

  block = @live.remove(index)
  proof lines_are_apart(@arena.shape, block, @live)
  resized = @arena.resize(block, size) catch NotResized { reason, block: back } {
    @live.insert(index, back)
    return reason
  }

  proof lines_are_apart(@arena.shape, resized, @live)
  prove is_placed(@arena, resized)
  @live.insert(index, resized)
  none
}

// A block of an arena whose region starts somewhere else is refused as foreign, whatever the size,
// and isn't lost to its own. Returns whether it was.
pub fn Ledger.resize_foreign(edit self, edit other: Ledger, index: Size, size: Size) -> Bool {
  require index < other.live.size, other.arena.region.start != @arena.region.start
  claim result and identical(other.live, old other.live)

  _ = @arena.resize(other.live.remove(index), size) catch NotResized { reason, block } {
    other.live.insert(index, block)
    return reason is :foreign_block
  }

  false
}

pub fn Ledger.allocate_buffer(edit self, group: GroupId, record_size: Size, count: Size) {
  spec before = @arena
  buffer = @arena.allocate_buffer(group, record_size, count)
  proof pages_were_free(before, buffer)
  prove has_placed_pages(@arena, buffer)
  @buffers.push(buffer)
}

// A buffer that's live can always be freed.
pub fn Ledger.free_buffer(edit self, index: Size) {
  require index < @buffers.size
  claim succeeds and @buffers.size == old @buffers.size - 1

  buffer = @buffers.swap_remove(index)
  proof pages_are_held(@arena, buffer)
  @arena.free_buffer(buffer)
}

// One of an arena whose region starts somewhere else is refused, and isn't lost to its own.
pub fn Ledger.free_foreign_buffer(edit self, edit other: Ledger, index: Size) -> Bool {
  require index < other.buffers.size, other.arena.region.start != @arena.region.start
  claim result and identical(other.buffers, old other.buffers)

  prove not @arena.holds(other.buffers[index].as_block(0))
  @arena.free_buffer(other.buffers.remove(index)) catch ForeignBuffer { buffer } {
    other.buffers.insert(index, buffer)
    return true
  }

  false
}

// A group of an arena whose region starts somewhere else gets no block, whatever its position or
// the size.
pub fn Ledger.allocate_foreign(edit self, other: Arena, name: Str, size: Size) {
  require other.region.start != @arena.region.start
  claim fails and @live.size == old @live.size

  @allocate(other.group(name), size)
}

// Nor can its id be mistaken for one of this arena's, by a caller or by a call that requires
// `has_group`.
pub proof fn ids_are_apart(arena: Arena, other: Arena, name: Str, other_name: Str) {
  require other.region.start != arena.region.start
  require arena.group(name) succeeds, other.group(other_name) succeeds
  claim arena.has_group(arena.group(name)) and not arena.has_group(other.group(other_name))
  claim arena.group(name) != other.group(other_name)
}

// If `Arena.new` succeeds, each group can have any one block that it lists, or a single byte.
pub fn new_has_listed_block(shape: Shape, groups: [Group], region: Region, at: Size, size: Size) {
  require at < groups.size, size > 0, size == 1 or groups[at].blocks.has(size)
  claim succeeds

  var arena = Arena.new(shape, groups, region) catch _ { return }
  proof is_within_longest(shape, coloring.with_no_buffers(groups)[at], size)
  _ = arena.allocate(arena.group(groups[at].name), size)
}

// The same goes for `Arena.with_buffers`. Each of the two is claimed of the call that a user makes.
pub fn with_buffers_has_listed_block(
  shape: Shape,
  groups: [BufferGroup],
  region: Region,
  at: Size,
  size: Size,
) {
  require at < groups.size, size > 0, size == 1 or groups[at].blocks.has(size)
  claim succeeds

  var arena = Arena.with_buffers(shape, groups, region) catch _ { return }
  proof is_within_longest(shape, groups[at], size)
  _ = arena.allocate(arena.group(groups[at].name), size)
}

// A group can also have any one buffer that it lists, with as many records to a page as it asked
// for. Returns whether it got them.
pub fn with_buffers_has_listed_buffer(
  shape: Shape,
  groups: [BufferGroup],
  region: Region,
  at: Size,
  listed: ListedBuffer,
) -> Bool {
  require at < groups.size, groups[at].buffers.has(listed), listed.record_size > 0, listed.count > 0
  claim succeeds and result

  var arena = Arena.with_buffers(shape, groups, region) catch _ { return true }
  buffer = arena.allocate_buffer(arena.group(groups[at].name), listed.record_size, listed.count)
  buffer.per_page >= min(listed.least_per_page, listed.count)
}

// `Arena.new` panics at the one failure that it doesn't pass on, which it can't get.
pub proof fn no_buffer_is_too_large(shape: Shape, groups: [Group], region: Region) {
  claim not (Arena.with_buffers(
    shape,
    coloring.with_no_buffers(groups),
    region,
  ) fails BufferTooLarge)
}

// Take a byte of one live block and a byte of another. Both are in the region, and they're in
// different lines. If the blocks' groups have to be kept apart, they're in different sets too.
pub proof fn blocks_do_no_harm(ledger: Ledger, i: Size, j: Size, x: Size, y: Size) {
  require i < ledger.live.size, j < ledger.live.size, i != j

  spec (a, b) = (ledger.live[i], ledger.live[j])
  spec (shape, region) = (ledger.arena.shape, ledger.arena.region)

  require a.address <= x < a.address + a.size, b.address <= y < b.address + b.size

  claim region.start <= x < region.start + region.size
  claim x / shape.line_size != y / shape.line_size
  claim if a.group != b.group
      and must_be_apart(ledger.groups[a.group.index], ledger.groups[b.group.index]) {
    x / shape.line_size % shape.sets != y / shape.line_size % shape.sets
  }

  byte_is_in_lines(shape, a, x)
  byte_is_in_lines(shape, b, y)
}

// A user finds a block's bytes at `offset..end()` of their memory. That's the size that they asked
// for, it's inside the memory, and it's apart from every other live block's.
pub proof fn slices_are_apart(ledger: Ledger, i: Size, j: Size) {
  require i < ledger.live.size, j < ledger.live.size

  spec (a, b) = (ledger.live[i], ledger.live[j])
  claim a.end() - a.offset == a.size and a.end() <= ledger.arena.region.size
  claim i == j or a.end() <= b.offset or b.end() <= a.offset

  // If they overlapped, the later one's first byte would be in both.
  spec byte = max(a.address, b.address)
  if i != j and byte < a.address + a.size and byte < b.address + b.size {
    blocks_do_no_harm(ledger, i, j, byte, byte)
  }
}

// A user finds a record's bytes at `offset_of(record)` of their memory. Each of them is inside the
// region and has one of its group's colors, and no live block has a byte in the same line.
pub proof fn records_do_no_harm(ledger: Ledger, i: Size, record: Size, byte: Size) {
  require i < ledger.buffers.size

  spec (buffer, arena) = (ledger.buffers[i], ledger.arena)

  require record < buffer.count, byte < buffer.record_size

  spec line = (arena.region.start + buffer.offset_of(record) + byte) / arena.shape.line_size
  claim buffer.offset_of(record) + byte < arena.region.size
  claim arena.colors(buffer.group).has(line % arena.shape.sets)
  claim every block in ledger.live { not block.covers(arena.shape, line) }

  byte_is_in_page(arena, buffer, record, byte)
}

// Nor does a record share a byte with another, in the same buffer or a different one.
pub proof fn records_are_apart(ledger: Ledger, i: Size, j: Size, r: Size, s: Size) {
  require i < ledger.buffers.size, j < ledger.buffers.size, i != j or r != s

  spec (a, b) = (ledger.buffers[i], ledger.buffers[j])

  require r < a.count, s < b.count

  spec (x, y) = (a.offset_of(r), b.offset_of(s))
  claim x + a.record_size <= y or y + b.record_size <= x

  if i != j and x < y + b.record_size and y < x + a.record_size {
    // The later one's first byte would be in both.
    byte_is_in_page(ledger.arena, a, r, max(x, y) - x)
    byte_is_in_page(ledger.arena, b, s, max(x, y) - y)
  }
}

// `Simulation.new` checks each block that it's given, and a live one always passes.
pub proof fn live_block_can_be_simulated(ledger: Ledger, index: Size) {
  require index < ledger.live.size
  claim ledger.arena.is_colored(ledger.live[index])
}

// A block of an arena whose region starts somewhere else never does.
pub proof fn foreign_block_is_not_simulated(arena: Arena, other: Ledger, index: Size) {
  require index < other.live.size, other.arena.region.start != arena.region.start
  claim not arena.is_colored(other.live[index])
}

// The same goes for buffers.
pub proof fn only_own_buffer_is_simulated(arena: Arena, ledger: Ledger, index: Size) {
  require index < ledger.buffers.size
  claim ledger.arena.has_colored_pages(ledger.buffers[index])
  claim arena.region.start == ledger.arena.region.start
    or not arena.has_colored_pages(ledger.buffers[index])

  prove is_placed(ledger.arena, ledger.buffers[index].as_block(0))
}

spec fn has_groups(arena: Arena, groups: [BufferGroup]) -> Bool {
  (every group: GroupId {
    arena.has_group(group) == (group.start == arena.region.start and group.index < groups.size)
  })
    and every a: GroupId {
      every b: GroupId {
        if a != b
            and arena.has_group(a)
            and arena.has_group(b)
            and must_be_apart(groups[a.index], groups[b.index]) {
          arena.colors(a).is_apart_from(arena.colors(b))
        }
      }
    }
}

spec fn is_placed(arena: Arena, block: Block) -> Bool {
  block.size > 0
    and block.address % arena.shape.line_size == 0
    and block.address == arena.region.start + block.offset
    and block.offset + block.size <= arena.region.size
    and arena.has_colors(
      block.group,
      first_line(arena.shape, block),
      lines_of(arena.shape, block.size),
    )
}

spec fn has_placed_pages(arena: Arena, buffer: Buffer) -> Bool {
  buffer.page_count() > 0
    and every index in 0..buffer.page_count() { is_placed(arena, buffer.as_block(index)) }
}

spec fn has_line(shape: Shape, buffer: Buffer, line: Int) -> Bool {
  opaque

  buffer.covers(shape, buffer.page_count(), line)
}

spec fn first_line(shape: Shape, block: Block) -> Int { block.address / shape.line_size }

spec fn share_no_line(shape: Shape, a: Block, b: Block) -> Bool {
  first_line(shape, a) + lines_of(shape, a.size) <= first_line(shape, b)
    or first_line(shape, b) + lines_of(shape, b.size) <= first_line(shape, a)
}
