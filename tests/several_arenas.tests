// A desk keeps an arena for each venue, and gives one of them another's ids and blocks.

import coloring { Arena, Block, ForeignBlock, Group }
import conflicts { Simulation }
import sim
import tasks
import ./desk { allocated_at, log, prices, venue }

const spare = Group { name: "spare", heat: :bulk, blocks: [] }

test "a group id from an arena with another start gets no block" {
  var a = venue(), b = venue([log, prices], start: 65_536)
  for size in [512, 0, 100_000] { expect a.allocate(b.group("log"), size) fails :foreign_group }
  expect a.allocate(a.group("log"), 512).address == 1024
  expect b.allocate(b.group("log"), 512).address == 65_536
}

test "ids from arenas with different starts aren't equal" {
  (a, b) = (venue(), venue([log, prices], start: 65_536))
  expect a.group("prices") != b.group("log")
  expect a.group("prices") == a.group("prices")
}

test "an id past the last group gets no block, but others with the same start pass for its own" {
  var a = venue()
  c = venue([prices, log, spare])
  expect a.allocate(c.group("spare"), each(64, 0, 100_000)) fails :foreign_group
  expect a.allocate(c.group("log"), 64).address == 1024
}

test "colors and longest_block don't answer for a foreign id" {
  a = venue()
  (b, c) = (venue([log, prices], start: 65_536), venue([prices, log, spare]))
  id = each(b.group("log"), c.group("spare"))

  sim.allow_panics(2)
  expect tasks.isolated(() => a.colors(id)) fails tasks.StopReport { .. }
  expect tasks.isolated(() => a.longest_block(id)) fails tasks.StopReport { .. }
}

// The block is in the colors that the first arena's prices have, and its group is first too.
test "another arena's log isn't simulated as this one's prices" {
  a = venue()
  var b = venue([log, prices], start: 65_536)
  blocks = [b.allocate(b.group("log"), 512)]

  sim.allow_panics(1)
  expect tasks.isolated(() => Simulation.new(b, blocks).report) succeeds
  expect tasks.isolated(() => Simulation.new(a, blocks).report) fails tasks.StopReport { .. }
}

// Returns the block that the caller has after a `free` that has to be refused.
fn refused_by(edit arena: Arena, take block: Block) -> Block {
  arena.free(block) catch ForeignBlock { block: back } { return back }
  panic("the block was accepted")
}

test "a block that's freed into the wrong arena comes back, and its own arena can free it" {
  var a = venue(), d = venue(start: 131_072, size: 4096)
  id = d.group("prices")
  block = d.allocate(id, 1024)
  expect block.address == 131_072

  back = refused_by(edit a, block)
  expect (back.group, back.address, back.offset, back.size) == (id, 131_072, 0, 1024)
  expect d.allocate(id, 1) fails :no_room
  d.free(back)
  expect d.allocate(id, 1024).address == 131_072
}

test "an arena can't tell its blocks from those of another with the same start" {
  var first = venue(), second = venue()
  own = allocated_at(edit first, "prices", 1024, 0)
  first.free(allocated_at(edit second, "prices", 256, 0))
  expect first.free(own) fails ForeignBlock { .. }
  _ = allocated_at(edit first, "prices", 256, 0)
}
