// The arena that most tests use, and the helpers that several of them share.

import coloring { Arena, Block, Buffer, Colors, Group, Region, Shape }

pub const prices = Group { name: "prices", heat: :hot, is_exclusive: true, blocks: [1024] }
pub const log = Group { name: "log", heat: :bulk, blocks: [2048, 2048] }

// There are 64 colors, so a row is 4,096 bytes.
pub fn cache() -> Shape { Shape.new(48 << 10, 64, ways: 12) }

// With the usual groups, the prices get the first 1,024 bytes of each row, and the log the rest.
pub fn venue(groups: [Group] = [prices, log], start: Size = 0, size: Size = 65_536) -> Arena {
  Arena.new(cache(), groups, Region { start, size })
}

pub fn allocated_at(edit arena: Arena, name: Str, size: Size, offset: Size) -> Block {
  block = arena.allocate(arena.group(name), size)
  expect block.offset == offset
  block
}

// Returns each page's offset and size.
pub fn pages_of(buffer: Buffer) -> List<(Int, Int)> {
  var pages = List<(Int, Int)>()
  for index in 0..buffer.page_count() {
    page = buffer.page(index)
    pages.push((page.offset, page.size))
  }

  pages
}

// Returns the least size at `start` that has a place for `bytes` in that many rows, by trying one
// line after another.
pub fn size_for(shape: Shape, colors: Colors, start: Size, bytes: Int, rows: Int) -> Int {
  var line = start.ceil_div(shape.line_size), run = 0, rows_with_place = Set<Int>()
  while rows_with_place.size < rows {
    if line % shape.sets == 0 { run = 0 }
    run = if colors.has(line % shape.sets) { run + 1 } else { 0 }
    if run * shape.line_size >= bytes { _ = rows_with_place.add(line / shape.sets) }
    line += 1
  }

  line * shape.line_size - start
}
