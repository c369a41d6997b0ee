// The words in which making an arena and using one fail.

import coloring { Group, Shape }
import conflicts { Simulation }
import ./desk { log, prices, venue }

fn message_of<T, E: Shown>(call: fn() -> T fails E) -> Text {
  _ = call() catch failure { return "{failure}" }
  panic("the call succeeded")
}

test "a shape that no cache has says why in words" {
  expect message_of(() => Shape.new(4800, 48)) == "a cache's line size has to be a power of two"
  expect message_of(() => Shape.new(4096, 64, ways: 0)) == "a cache needs at least one way"
  expect message_of(() => Shape.new(4100, 64))
    == "a cache's capacity has to be a positive multiple of line size times ways"
  expect message_of(() => Shape.new(2 << 30, 64)) == "a cache can have at most 16777216 sets"
}

test "an arena that can't be made says why in words" {
  expect message_of(() => venue([])) == "there has to be at least one group"
  expect message_of(() => venue([prices, prices])) == "two groups are named prices"
  expect message_of(() => venue([prices, Group { ..log, blocks: [4097] }]))
    == "a block of log has more lines than the cache has colors"
  expect message_of(() => venue([prices, Group { ..log, blocks: [4096] }]))
    == "the groups' longest blocks need 80 colors, which is too many"
  expect message_of(() => venue(size: 256 << 30))
    == "a region can have at most 4294967295 lines, and has to end by 2^56"
}

test "an unknown name, and another arena's id or block, are refused in words" {
  var a = venue(), other = venue(start: 4096)
  foreign = other.group("prices")
  expect message_of(() => a.group("trades")) == "no group is named trades"
  expect message_of(() => a.allocate(foreign, 64)) == "the group's id didn't come from this arena"
  expect message_of(() => a.free(other.allocate(foreign, 64)))
    == "the block didn't come from this arena"
}

test "a record or a simulated block that doesn't exist is refused in words" {
  var a = venue(), simulation = Simulation.new(a, [])
  buffer = a.allocate_buffer(a.group("log"), record_size: 128, count: 48)
  expect message_of(() => buffer.offset_of(48)) == "no such part of a buffer exists"
  expect message_of(() => simulation.touch_all(0))
    == "the access isn't within one of the simulation's blocks"
}
