// A desk's tables and logs, which are longer than their groups' colors.

import coloring { Arena, Buffer, ForeignBuffer, Group, OutsideBuffer, Region, Shape }
import conflicts { OutsideBlock, Simulation, Tally }
import sim
import tasks
import ./desk { pages_of, venue }

test "a bulk buffer's pages each take the lowest address where they fit" {
  var a = venue()
  log = a.group("log")
  expect a.allocate(log, 128).offset == 1024

  buffer = a.allocate_buffer(log, record_size: 100, count: 70)
  expect (buffer.group, buffer.record_size, buffer.count) == (log, 100, 70)
  expect pages_of(buffer) == [(5120, 3000), (9216, 3000), (1152, 1000)]
  for (record, offset) in [(29, 8020), (30, 9216), (60, 1152), (69, 2052)] {
    expect buffer.offset_of(record) == offset
  }

  expect buffer.offset_of(each(70, 1 << 56)) fails OutsideBuffer {}
  expect buffer.page(3) fails OutsideBuffer {}
  expect a.allocate(log, 64).offset == 2176
}

test "a hot buffer's pages each take the least loaded colors" {
  var a = venue()
  prices = a.group("prices")
  expect a.allocate(prices, 256).offset == 0

  pages = pages_of(a.allocate_buffer(prices, record_size: 32, count: 40))
  expect pages.map(((offset, size)) => (offset % 4096, size)) == [(0, 1024), (4 * 64, 256)]
}

test "a buffer gets the first refusal that applies, and a refusal takes no room" {
  var a = venue()
  log = a.group("log")
  expect a.allocate_buffer(venue(start: 65_536).group("log"), 0, 0) fails :foreign_group
  expect a.allocate_buffer(log, record_size: 5000, count: 0) fails :empty
  expect a.allocate_buffer(log, record_size: 0, count: 5) fails :empty
  expect a.allocate_buffer(log, record_size: 3073, count: 1) fails :too_long
  expect a.allocate_buffer(log, record_size: 1 << 56, count: 1 << 56) fails :too_long
  expect a.allocate_buffer(log, record_size: 3072, count: 17) fails :no_room
  expect a.allocate_buffer(log, record_size: 3072, count: 1 << 56) fails :no_room
  expect a.allocate_buffer(log, record_size: 1, count: 1 << 56) fails :no_room

  // Only the last of these 17 pages, which has one byte, has no room.
  expect a.allocate_buffer(log, record_size: 1, count: 16 * 3072 + 1) fails :no_room

  buffer = a.allocate_buffer(log, record_size: 3072, count: 16)
  expect (buffer.page(0).offset, buffer.page(15).offset) == (1024, 62_464)
}

test "a short last page can go in a row that the region only has part of" {
  var a = venue(start: 3072, size: 1024 + 4096)
  buffer = a.allocate_buffer(a.group("log"), record_size: 1024, count: 4)
  expect pages_of(buffer) == [(2048, 3072), (0, 1024)]
}

// A hot block's search begins in the 64 rows that the last one went into.
test "a hot buffer that's refused many rows on doesn't move the next block" {
  var a = venue(size: 200 * 4096)
  prices = a.group("prices")
  expect a.allocate(prices, 64).offset == 0
  expect a.allocate_buffer(prices, record_size: 1024, count: 200) fails :no_room
  expect a.allocate(prices, 64).offset == 64
}

// Returns the buffer that the caller has after a `free_buffer` that has to be refused.
fn refused_by(edit arena: Arena, take buffer: Buffer) -> Buffer {
  arena.free_buffer(buffer) catch ForeignBuffer { buffer: back } { return back }
  panic("the buffer was accepted")
}

test "a buffer that's freed into the wrong arena comes back, and its own arena can free it" {
  var a = venue(), d = venue(start: 131_072, size: 8192)
  log = d.group("log")
  buffer = d.allocate_buffer(log, record_size: 128, count: 48)
  expect (buffer.offset_of(0), buffer.offset_of(24)) == (1024, 5120)

  back = refused_by(edit a, buffer)
  expect (back.group, back.record_size, back.count) == (log, 128, 48)
  expect (back.offset_of(0), back.offset_of(24)) == (1024, 5120)
  expect d.allocate(log, 1) fails :no_room
  d.free_buffer(back)
  expect pages_of(d.allocate_buffer(log, 128, 48)) == [(1024, 3072), (5120, 3072)]
}

test "no page is freed if a later one isn't in use" {
  var a = venue(), e = venue()
  (name, size, first) = each(("log", 3072, 1024), ("prices", 1024, 0))
  group = a.group(name)
  expect a.allocate(group, size).offset == first
  buffer = e.allocate_buffer(group, record_size: size, count: 2)
  pages = [(first, size), (first + 4096, size)]
  expect pages_of(buffer) == pages

  back = refused_by(edit a, buffer)
  expect pages_of(back) == pages
  expect a.allocate(group, 64).offset == first + 4096

  // One of the second page's lines is now in use, which isn't enough.
  e.free_buffer(refused_by(edit a, back))
}

test "a buffer is refused if its pages aren't on this arena's lines, or in its colors" {
  groups = [Group { name: "all", heat: each(:hot, :bulk), blocks: [] }]
  var fine = Arena.new(Shape.new(256, 32), groups, Region { size: 1024 })
  all = fine.group("all")
  _ = fine.allocate(all, 32)
  buffer = fine.allocate_buffer(all, record_size: 32, count: 6)
  expect pages_of(buffer) == [(32, 192)]

  var other = Arena.new(each(Shape.new(256, 64), Shape.new(128, 32)), groups, Region { size: 1024 })
  loop {
    _ = other.allocate(all, 1) catch :no_room { break }
  }

  fine.free_buffer(refused_by(edit other, buffer))
  expect other.allocate(all, 1) fails :no_room
}

// A block of prices, and a log of 70 records of 100 bytes.
fn simulated_desk() -> Simulation {
  var a = venue()
  blocks = [a.allocate(a.group("prices"), 1024)]
  buffers = [a.allocate_buffer(a.group("log"), record_size: 100, count: 70)]
  Simulation.new(a, blocks, buffers)
}

test "a whole buffer is simulated a page after another" {
  var simulation = simulated_desk()
  for _ in 0..10 {
    simulation.touch_all(0)
    simulation.touch_buffer(0)
  }

  expect simulation.report.groups == [
    Tally { name: "prices", accesses: 160, colored_conflicts: 0, plain_conflicts: 144 },
    Tally { name: "log", accesses: 1100, colored_conflicts: 990, plain_conflicts: 972 },
  ]
}

test "an access to a record is counted, and one that isn't within a record is refused" {
  var simulation = simulated_desk()
  for record in [1, 31, 1] { simulation.touch_record(0, record, offset: 0, size: 100) }
  simulation.touch_record(0, record: 69, offset: each(5, 100), size: 0)

  expect simulation.touch_record(0, record: 70, offset: 0, size: each(0, 1)) fails OutsideBuffer {}
  expect simulation.touch_record(0, record: 0, offset: 99, size: 2) fails OutsideBuffer {}
  expect simulation.touch_record(0, 1 << 56, 1 << 56, 1 << 56) fails OutsideBuffer {}
  expect simulation.touch_record(0, 0, 1 << 56, 1 << 56) fails OutsideBuffer {}
  expect simulation.touch_record(1, record: 0, offset: 0, size: 1) fails OutsideBuffer {}
  expect simulation.touch_buffer(1) fails OutsideBuffer {}

  // A page isn't the block after the last.
  expect simulation.touch(1, 0, 1) fails OutsideBlock {}
  expect simulation.touch_all(1) fails OutsideBlock {}

  expect simulation.report.groups == [
    Tally { name: "prices" },
    Tally { name: "log", accesses: 9, colored_conflicts: 3, plain_conflicts: 0 },
  ]
}

test "another arena's buffer isn't simulated" {
  a = venue()
  var d = venue(start: 131_072)
  buffers = [d.allocate_buffer(d.group("log"), record_size: 100, count: 70)]

  sim.allow_panics(1)
  expect tasks.isolated(() => Simulation.new(d, [], buffers).report) succeeds
  expect tasks.isolated(() => Simulation.new(a, [], buffers).report) fails tasks.StopReport { .. }
}
