// An order book's block, which follows its price levels up and down.

import coloring { Arena, Block, Group, Heat, NotResized, Region, ResizeRefusal, Shape }
import conflicts { Simulation }
import ./desk { allocated_at, log, pages_of, venue }

// In a region of one row, a block's offset decides its colors.
const one_row = 4096

fn resized_at(edit arena: Arena, take block: Block, size: Size, offset: Size) -> Block {
  group = block.group
  resized = arena.resize(block, size)
  expect (resized.group, resized.offset, resized.size) == (group, offset, size)
  expect resized.address == arena.region.start + offset
  resized
}

// Returns the block that the refusal hands back.
fn refused(edit arena: Arena, take block: Block, size: Size, expected: ResizeRefusal) -> Block {
  before = (block.group, block.address, block.offset, block.size)
  _ = arena.resize(block, size) catch NotResized { reason, block: back } {
    expect reason == expected and (back.group, back.address, back.offset, back.size) == before
    return back
  }

  panic("the block was resized")
}

test "a block grows where it is, within its lines and into those after them" {
  var a = venue(size: one_row), book = allocated_at(edit a, "prices", 100, 0)
  for size in [128, 300] { book = resized_at(edit a, book, size, 0) }
  expect a.allocate(a.group("prices"), 64).offset == 320
}

test "a block that shrinks gives back the lines that it no longer needs" {
  var a = venue(size: one_row)
  book = resized_at(edit a, allocated_at(edit a, "prices", 1024, 0), 130, 0)
  other = allocated_at(edit a, "prices", 832, 192)
  a.free(book)
  a.free(other)
  expect a.allocate(a.group("prices"), 1024).offset == 0
}

test "a block that can't grow where it is moves, and is simulated at its new size" {
  var a = venue(size: one_row)
  (first, second) =
    (allocated_at(edit a, "prices", 128, 0), allocated_at(edit a, "prices", 128, 128))
  blocks = [resized_at(edit a, first, 192, 256), second, allocated_at(edit a, "prices", 128, 0)]

  var simulation = Simulation.new(a, blocks)
  simulation.touch_all(0)
  expect simulation.report.total().accesses == 3
}

test "a bulk block stays where it can grow, though a lower address is free" {
  var a = venue(size: one_row)
  (first, second) = (allocated_at(edit a, "log", 512, 1024), allocated_at(edit a, "log", 64, 1536))
  a.free(first)
  _ = resized_at(edit a, second, 256, 1536)
}

test "a block can move to a place that overlaps its old one" {
  var a = venue(size: one_row)
  (first, second) = (allocated_at(edit a, "log", 128, 1024), allocated_at(edit a, "log", 128, 1152))
  _ = allocated_at(edit a, "log", 2816, 1280)
  a.free(first)
  _ = resized_at(edit a, second, 256, 1024)
  expect a.allocate(a.group("log"), 1) fails :no_room
}

test "a refused resize gives its reason, and the block is still live" {
  var a = venue(size: one_row), first = allocated_at(edit a, "prices", 512, 0)
  second = allocated_at(edit a, "prices", 512, 512)
  refusals: List<(Size, ResizeRefusal)> = [
    (0, :empty),
    (1025, :too_long),
    (1 << 56, :too_long),
    (513, :no_room),
  ]
  for (size, reason) in refusals {
    first = refused(edit a, first, size, reason)
    expect a.allocate(a.group("prices"), 1) fails :no_room
  }

  a.free(second)
  _ = resized_at(edit a, first, 1024, 0)
}

test "another arena's block is foreign whatever the size, and its own arena can resize it" {
  var a = venue(size: one_row)
  var b = venue(start: 4096, size: one_row)
  var block = allocated_at(edit a, "log", 64, 1024)
  if each(false, true) { _ = allocated_at(edit b, "log", 64, 1024) }
  for size in [128, 0, 64, 1 << 56] { block = refused(edit b, block, size, :foreign_block) }
  _ = resized_at(edit a, block, 128, 1024)
}

test "a block of an arena with the same start is foreign, unless all of its lines are in use" {
  (name, offset) = each(("prices", 0), ("log", 1024))
  var a = venue(size: one_row)
  var twin = venue(size: one_row)
  var block = allocated_at(edit twin, name, 128, offset)
  _ = allocated_at(edit a, name, 64, offset)
  for size in [0, 64, 128, 192] { block = refused(edit a, block, size, :foreign_block) }
  expect a.allocate(a.group(name), 64).offset == offset + 64
}

// Returns the accesses and the colored conflicts.
fn ten_passes(arena: Arena, blocks: [Block]) -> (Int, Int) {
  var simulation = Simulation.new(arena, blocks)
  for _ in 0..10 {
    for index in 0..blocks.size { simulation.touch_all(index) }
  }

  total = simulation.report.total()
  (total.accesses, total.colored_conflicts)
}

test "a hot block that could grow onto a neighbor's colors moves to idle ones" {
  var a = venue(size: 65_536)
  first = allocated_at(edit a, "prices", 256, 0)
  second = allocated_at(edit a, "prices", 256, 256)
  third = allocated_at(edit a, "prices", 512, 512)
  last = allocated_at(edit a, "prices", 256, 4096)
  a.free(first)
  a.free(third)
  blocks = [second, resized_at(edit a, last, 512, 8 * 64)]
  expect ten_passes(a, blocks) == (120, 0)
}

test "a growing hot block moves to the colors that a neighbor gave up by shrinking" {
  var a = venue(size: 65_536)
  first = allocated_at(edit a, "prices", 1024, 0)
  second = allocated_at(edit a, "prices", 64, 4096)
  blocks = [resized_at(edit a, first, 256, 0), resized_at(edit a, second, 256, 4 * 64)]
  expect ten_passes(a, blocks) == (80, 0)
}

test "a page's load counts when a hot block grows" {
  var a = venue()
  buffer = a.allocate_buffer(a.group("prices"), record_size: 64, count: 20)
  expect pages_of(buffer) == [(0, 1024), (4096, 256)]
  filler = allocated_at(edit a, "prices", 768, 4352)
  block = allocated_at(edit a, "prices", 64, 8192)
  a.free(filler)

  is_buffer_freed = each(false, true)
  if is_buffer_freed { a.free_buffer(buffer) }
  _ = resized_at(edit a, block, 128, if is_buffer_freed { 8192 } else { 4352 })
}

test "hot groups that share colors share their loads" {
  var a = venue(["bids", "asks"].map(name => Group { name, heat: :hot, blocks: [512] }) + [log])
  (bids, asks) = (allocated_at(edit a, "bids", 1024, 0), allocated_at(edit a, "asks", 64, 4096))
  _ = resized_at(edit a, bids, 256, 0)
  _ = resized_at(edit a, asks, 256, 256)
  _ = allocated_at(edit a, "bids", 512, 512)
}

test "a growing hot block stays on a tie, though a new block would take lower colors" {
  var a = venue(size: 65_536)
  first = allocated_at(edit a, "prices", 256, 0)
  second = allocated_at(edit a, "prices", 64, 256)
  a.free(first)
  _ = resized_at(edit a, second, 256, 256)
}

test "a growing hot block stays if the lighter colors have no room" {
  var a = venue(size: 8448)
  first = allocated_at(edit a, "prices", 1024, 0)
  _ = allocated_at(edit a, "prices", 1024, 4096)
  third = allocated_at(edit a, "prices", 64, 8192)
  _ = resized_at(edit a, first, 960, 0)
  _ = resized_at(edit a, third, 128, 8192)
}

test "a hot block that gains no line stays, though other colors are idle" {
  var a = venue(size: 65_536)
  first = allocated_at(edit a, "prices", 1024, 0)
  var second = allocated_at(edit a, "prices", 100, 4096)
  _ = resized_at(edit a, first, 256, 0)
  for size in [128, 64] { second = resized_at(edit a, second, size, 4096) }
}

test "a growing bulk block stays, though other colors are idle" {
  var a = venue(size: 65_536)
  first = allocated_at(edit a, "log", 3072, 1024)
  second = allocated_at(edit a, "log", 64, 5120)
  _ = resized_at(edit a, first, 256, 1024)
  _ = resized_at(edit a, second, 256, 5120)
}

test "a block doesn't grow into another group's colors, though those lines are free" {
  var a = venue(size: 8192)
  _ = allocated_at(edit a, "prices", 960, 0)

  // Its own color is the only one with no other block, so it moves to a run that ends there.
  _ = resized_at(edit a, allocated_at(edit a, "prices", 64, 960), 128, 4096 + 896)
}

test "a block doesn't grow past the last color, or into a line that's partly outside the region" {
  groups = [Group { name: "all", heat: each(Heat.all), blocks: [] }]
  var a = Arena.new(Shape.new(256, 64), groups, Region { size: 256 + 191 })
  _ = allocated_at(edit a, "all", 192, 0)
  moved = resized_at(edit a, allocated_at(edit a, "all", 64, 192), 128, 256)
  _ = refused(edit a, moved, 129, :no_room)
}

test "in a region that starts partway through a line, blocks only grow into its whole lines" {
  var a = venue(start: 70, size: 8192)
  _ = resized_at(edit a, allocated_at(edit a, "prices", 100, 4026), 1024, 4026)
  block = refused(edit a, allocated_at(edit a, "prices", 896, 58), 897, :no_room)
  _ = allocated_at(edit a, "prices", 1, 8122)
  expect a.allocate(a.group("prices"), 1) fails :no_room

  a.free(block)
  _ = allocated_at(edit a, "prices", 896, 58)
}

test "a block doesn't grow into a buffer's page" {
  var a = venue(size: one_row)
  block = allocated_at(edit a, "log", 64, 1024)
  buffer = a.allocate_buffer(a.group("log"), record_size: 64, count: 2)
  _ = resized_at(edit a, block, 65, 1216)
  a.free_buffer(buffer)
}

test "a refused resize says why in words" {
  var a = venue(size: one_row)
  (reason, words) = each(
    (ResizeRefusal.foreign_block, "the block didn't come from this arena"),
    (ResizeRefusal.empty, "a block needs at least one byte"),
    (ResizeRefusal.too_long, "the block has more lines than its group has colors"),
    (ResizeRefusal.no_room, "the region has no room for the block in its group's colors"),
  )

  expect "{NotResized { reason, block: a.allocate(a.group("log"), 1) }}" == words
}
