// How the lines of the ledger's blocks and pages follow from their bytes.

part of proved

// The ledger's claims compare two blocks' first and last lines, and the arena's go line by line.
proof fn lines_are_apart(shape: Shape, block: Block, others: [Block]) {
  require block.address % shape.line_size == 0
  require every other in others { other.address % shape.line_size == 0 }
  claim every line: Int {
    block.covers(shape, line)
      == (0 <= line - first_line(shape, block) < lines_of(shape, block.size))
  }

  claim every other in others {
    share_no_line(shape, block, other) == every line: Int {
      not (block.covers(shape, line) and other.covers(shape, line))
    }
  } by {
    covers_lines(shape, other)
  }

  covers_lines(shape, block)
}

proof fn is_within_longest(shape: Shape, group: BufferGroup, size: Size) {
  require size > 0, size == 1 or group.blocks.has(size)
  claim 1 <= lines_of(shape, size) <= room.lines_needed(shape, group)
}

proof fn byte_is_in_lines(shape: Shape, block: Block, byte: Size) {
  require block.address % shape.line_size == 0, block.address <= byte < block.address + block.size
  claim 0 <= byte / shape.line_size - first_line(shape, block) < lines_of(shape, block.size)
}

proof fn byte_is_in_page(arena: Arena, buffer: Buffer, record: Size, byte: Size) {
  require has_placed_pages(arena, buffer), record < buffer.count, byte < buffer.record_size

  spec address = arena.region.start + buffer.offset_of(record) + byte
  spec line = address / arena.shape.line_size
  claim buffer.offset_of(record) + byte < arena.region.size and has_line(arena.shape, buffer, line)
  claim arena.has_group(buffer.group) and arena.colors(buffer.group).has(line % arena.shape.sets)

  spec page = buffer.as_block(record / buffer.per_page)
  prove is_placed(arena, page)
  byte_is_in_lines(arena.shape, page, address)
}

proof fn pages_were_free(arena: Arena, buffer: Buffer) {
  require every index in 0..buffer.page_count() { arena.could_place(buffer.as_block(index)) }
  claim every line: Int {
    not (has_line(arena.shape, buffer, line) and arena.is_in_use(line))
  }
}

proof fn pages_are_held(arena: Arena, buffer: Buffer) {
  require has_placed_pages(arena, buffer)
  require every line: Int {
    not has_line(arena.shape, buffer, line) or arena.is_in_use(line)
  }

  claim arena.holds_pages(buffer)

  prove every index in 0..buffer.page_count() { arena.holds(buffer.as_block(index)) }
}
