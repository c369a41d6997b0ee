// The terms that the simulation's claims are written in. simulation/history.stet has those for what
// a cache does.

part of conflicts

spec fn is_paged(buffer: PlacedBuffer, shape: Shape) -> Bool {
  buffer.record_size >= 1
    and buffer.per_page >= 1
    and buffer.count <= buffer.pages.size * buffer.per_page
    and every at, page in buffer.pages {
      page.size == bytes_in_page(buffer.record_size, buffer.count, buffer.per_page, at)
        and page.lines_before + lines_of(shape, page.size) <= max_lines
    }
}

spec fn is_tally_of(tally: Tally, so_far: [Access], group: Int) -> Bool {
  tally.accesses == accesses(so_far, group) and has_conflicts_of(tally, so_far, group)
}

spec fn has_conflicts_of(tally: Tally, so_far: [Access], group: Int) -> Bool {
  tally.colored_conflicts == conflicts(so_far, :colored, group)
    and tally.plain_conflicts == conflicts(so_far, :plain, group)
}

// The access to a block's line. A block's colors never wrap around, but its plain sets can.
spec fn access_to(block: Placed, line: Int, first_plain_line: Int, sets: Width) -> Access {
  number = block.lines_before + line
  Access {
    group: block.group,
    line: number,
    colored_set: block.color + line,
    plain_set: (first_plain_line + number) % sets,
  }
}

// Whether the history is that of `before`, and then an access to each of a block's lines
// `from..to`.
spec fn Simulation.adds_lines(self, before: Simulation, index: Int, from: Int, to: Int) -> Bool {
  @blocks.items.get(index) is some(block)
    and extends(before.history, @history, block, from, to, @first_plain_line, @shape.sets)
}

// The same, for the lines of `size` bytes at `offset` in a buffer's record.
spec fn Simulation.adds_bytes(
  self,
  before: Simulation,
  buffer: PlacedBuffer,
  record: Int,
  offset: Int,
  size: Int,
) -> Bool {
  if buffer.per_page == 0 { return false }
  index = record / buffer.per_page
  byte = (record - index * buffer.per_page) * buffer.record_size + offset
  (from, to) = (byte / @shape.line_size, lines_of(@shape, byte + size))
  buffer.pages.get(index) is some(page)
    and extends(before.history, @history, page, from, to, @first_plain_line, @shape.sets)
}

spec fn extends(
  before: [Access],
  after: [Access],
  block: Placed,
  from: Int,
  to: Int,
  first_plain_line: Int,
  sets: Width,
) -> Bool {
  after.size == before.size + to - from and every at in 0..after.size {
    after[at]
      == if at < before.size {
        before[at]
      } else {
        access_to(block, from + at - before.size, first_plain_line, sets)
      }
  }
}

// An access to each line of each of these pages, in order.
spec fn accesses_to(pages: [Placed], shape: Shape, first_plain_line: Int) -> [Access] {
  pages.flat_map(
    page => range_list(0, lines_of(shape, page.size))
      .map(line => access_to(page, line, first_plain_line, shape.sets))
  )
}

spec fn is_placed(placed: Placed, shape: Shape, blocks: [Block], at: Int) -> Bool {
  blocks.get(at) is some(block)
    and placed.group == block.group.index
    and placed.size == block.size
    and placed.color == block.address / shape.line_size % shape.sets
    and placed.lines_before == blocks[..at].sum(earlier => lines_of(shape, earlier.size))
}

// `first` is the number of the buffer's first line.
spec fn is_placed_buffer(placed: PlacedBuffer, shape: Shape, buffer: Buffer, first: Int) -> Bool {
  opaque

  placed.record_size == buffer.record_size
    and placed.count == buffer.count
    and placed.per_page == buffer.per_page
    and placed.pages.size == buffer.page_count()
    and every at, page in placed.pages { is_placed_page(page, shape, buffer, at, first) }
}

spec fn is_placed_page(placed: Placed, shape: Shape, buffer: Buffer, at: Int, first: Int) -> Bool {
  0 <= at < buffer.page_count()
    and placed.group == buffer.group.index
    and placed.size == buffer.as_block(at).size
    and placed.lines_before == first + lines_in_pages(shape, buffer, at)
    and follows_addresses(placed, shape, buffer.as_block(at))
}

// The lines of a buffer's first `pages` pages.
spec fn lines_in_pages(shape: Shape, buffer: Buffer, pages: Int) -> Int {
  range_list(0, pages).sum(
    at => lines_of(shape, bytes_in_page(buffer.record_size, buffer.count, buffer.per_page, at))
  )
}

spec fn lines_in_buffers(shape: Shape, buffers: [Buffer]) -> Int {
  buffers.sum(buffer => lines_in_pages(shape, buffer, buffer.page_count()))
}

// Whether each of a block's bytes is simulated in the line and the set that its address is in.
spec fn follows_addresses(placed: Placed, shape: Shape, block: Block) -> Bool {
  block.address % shape.line_size == 0 and every line in 0..lines_of(shape, block.size) {
    access_to(placed, line, 0, shape.sets).colored_set
      == (block.address / shape.line_size + line) % shape.sets
  }
}
