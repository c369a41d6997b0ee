// There are 8 colors, of which prices gets 0..4 and log gets 4..8. A row is 512 bytes.
fn small_arena(region: Region) -> Arena {
  groups = [
    Group { name: "prices", heat: :hot, is_exclusive: true, blocks: [128, 128] },
    Group { name: "log", heat: :bulk, blocks: [64] },
  ]

  Arena.new(Shape.new(512, 64), groups, region)
}

// Allocates single lines until there's no room, and returns their addresses in order.
fn fill(edit arena: Arena, name: Str) -> List<Size> {
  group = arena.group(name)
  var addresses = List<Size>()
  loop {
    block = arena.allocate(group, 1) catch :no_room { return addresses.sorted() }
    addresses.push(block.address)
  }
}

test "each group's blocks step over the other's colors" {
  var arena = small_arena(Region { size: 2048 })
  (prices, log) = (arena.group("prices"), arena.group("log"))
  expect arena.colors(log) == Colors { first: 4, count: 4 }
  for offset in [0, 128, 512] { expect arena.allocate(prices, 100).offset == offset }
  for offset in [256, 768, 1280] { expect arena.allocate(log, 129).offset == offset }
  expect arena.group("trades") fails UnknownGroup { name: "trades" }
}

test "a block that's empty or too long for its colors is refused" {
  var arena = small_arena(Region { size: 512 })
  for name in arena.group_names() {
    group = arena.group(name)
    expect arena.longest_block(group) == 256
    expect arena.allocate(group, 0) fails :empty
    expect arena.allocate(group, 257) fails :too_long
    expect arena.allocate(group, 1 << 56) fails :too_long
    expect arena.allocate(group, 256).size == 256
    expect arena.allocate(group, 1) fails :no_room
  }
}

test "a freed block's bytes can be used again" {
  var arena = small_arena(Region { size: 512 })
  group = arena.group(each("prices", "log"))
  block = arena.allocate(group, 200)
  (offset, end) = (block.offset, block.end())
  expect end == offset + 200
  arena.free(block)
  expect arena.allocate(group, 256).offset == offset
}

test "colors follow the address, and only whole lines of the region are used" {
  var arena = small_arena(Region { start: 5120 + 130, size: 700 })
  expect fill(edit arena, "prices") == [5312, 5632, 5696, 5760, 5824]
  expect fill(edit arena, "log") == [5376, 5440, 5504, 5568]
}

test "a region without a whole line is refused" {
  (start, needed) = each((0, 320), (1, 319), (448, 192))
  expect small_arena(Region { start, size: each(0, 1, 63) }) fails RegionTooSmall {
    group: "prices",
    least_size,
  } and least_size == needed
}

test "a region can reach the last address, but not pass it or have too many lines" {
  top = 1 << 56
  var arena = small_arena(Region { start: top - 384, size: 384 })
  expect fill(edit arena, "log") == [top - 256, top - 192, top - 128, top - 64]
  expect small_arena(Region { start: top - 384, size: 385 }) fails RegionTooLarge {}
  expect small_arena(Region { size: 64 << 32 }) fails RegionTooLarge {}
}

test "a block from another arena is refused" {
  name = each("prices", "log")
  var arena = small_arena(Region { start: 1024, size: 512 })
  expect fill(edit arena, name).size == 4
  var other = small_arena(Region { start: each(512, 1536), size: 512 })
  expect arena.free(other.allocate(other.group(name), 64)) fails ForeignBlock { .. }
  expect fill(edit arena, name).is_empty()
}

test "a block from an arena with other groups or another shape is refused" {
  groups = ["a", "b", "c"].map(name => Group { name, heat: :bulk, blocks: [] })
  var other = Arena.new(Shape.new(1 << 40, 1 << 40), groups, Region { size: 1 << 42 })
  var twin = Arena.new(Shape.new(512, 64), groups, Region { size: 512 })
  var arena = small_arena(Region { size: 512 })
  expect fill(edit arena, "prices").size == 4 and fill(edit arena, "log").size == 4

  expect arena.free(other.allocate(other.group("a"), 1 << 40)) fails ForeignBlock { .. }
  expect arena.free(twin.allocate(twin.group("b"), 1)) fails ForeignBlock { .. }
  expect arena.free(twin.allocate(twin.group("c"), 1)) fails ForeignBlock { .. }
  expect fill(edit arena, "prices").is_empty() and fill(edit arena, "log").is_empty()
}

// The block's address is inside a line of this arena's size, just before one that's in use.
test "a block from a neighboring region with shorter lines is refused" {
  groups = ["a", "b"].map(name => Group { name, heat: :bulk, blocks: [] })
  var other = Arena.new(Shape.new(64, 8), groups, Region { start: 1000, size: 24 })
  var arena = small_arena(Region { start: 1024, size: 512 })
  expect fill(edit arena, "prices").size == 4

  expect arena.free(other.allocate(other.group("a"), 8)) fails ForeignBlock { .. }
  expect fill(edit arena, "prices").is_empty()
}

test "a block from a region with the same start is refused if it begins partway through a line" {
  groups = ["a", "b"].map(name => Group { name, heat: :bulk, blocks: [] })
  var other = Arena.new(Shape.new(64, 8), groups, Region { size: 64 })
  var arena = small_arena(Region { size: 512 })
  expect fill(edit arena, "prices").size == 4

  _ = other.allocate(other.group("a"), 8)
  expect arena.free(other.allocate(other.group("a"), 8)) fails ForeignBlock { .. }
  expect fill(edit arena, "prices").is_empty()
}

// The inner arena divides one of the outer's blocks, so the outer has all of its lines in use.
test "a block from an arena inside one of this arena's blocks is refused" {
  name = each("prices", "log")
  var outer = small_arena(Region { size: 1024 })
  _ = outer.allocate(outer.group(name), 256)
  page = outer.allocate(outer.group(name), 256)
  groups = outer.group_names().map(each_name => Group { name: each_name, heat: :bulk, blocks: [] })
  var inner = Arena.new(outer.shape, groups, Region { start: page.address, size: page.size })

  expect outer.free(inner.allocate(inner.group(name), 64)) fails ForeignBlock { .. }
  expect fill(edit outer, name).is_empty()
}
