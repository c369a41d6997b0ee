// How a resize follows from what the pools do to some lines, and from the claims on `allocate`.

part of coloring

// Whether a block's first line is in the region, and has one of its group's colors.
spec fn Arena.starts_within(self, block: Block) -> Bool {
  first = block.address / @shape.line_size
  @has_colors(block.group, first, 1) and @has_line(first)
}

proof fn held_block_is_in_region(arena: Arena, block: Block) {
  require arena.holds(block)

  spec first = block.address / arena.shape.line_size
  spec count = (block.size + arena.shape.line_size - 1) / arena.shape.line_size
  claim every line in first..first + count { arena.has_line(line) }

  spec row = first / arena.shape.sets - arena.first_row
  spec column = first % arena.shape.sets - arena.members[block.group.index].colors.first
  prove every line in first..first + count { arena.has_line(line) } by {
    line_is(arena, block.group, row, column + line - first)
  }
}

// What a group's pool says of the lines `from..to`, counting from the line `first`.
proof fn run_is_free(arena: Arena, group: GroupId, first: Int, from: Size, to: Size) {
  require arena.has_colors(group, first, 1), from < to <= arena.members[group.index].colors.count

  spec row = first / arena.shape.sets - arena.first_row
  spec column = first % arena.shape.sets - arena.members[group.index].colors.first + from
  spec pool = arena.pool_of(group)
  claim pool.fits(row, column, to - from)
    == (arena.has_colors(group, first, to) and every line in first + from..first + to {
      arena.has_line(line) and not arena.is_in_use(line)
    })

  claim if pool.fits(row, column, to - from) { row < pool.grid().rows }

  if pool.fits(row, column, to - from) { fit_is_inside(pool, row, column, to - from) }
  if arena.has_colors(group, first, to) { place_is(arena, group, row, column, to - from) }
}

// A block that stays has its group's colors at its new size.
proof fn place_has_bytes(arena: Arena, block: Block, size: Size) {
  spec (line_size, sets) = (arena.shape.line_size, arena.shape.sets)
  spec (first, count) = (block.address / line_size, (size + line_size - 1) / line_size)

  require block.address % line_size == 0, arena.has_colors(block.group, first, count)

  claim every byte in block.address..block.address + size {
    arena.members[block.group.index].colors.has(byte / line_size % sets)
  } by {
    color_in_row(byte, line_size, sets, first / sets, first % sets, count)
  }
}

spec fn has_freed(before: Arena, after: Arena, block: Block) -> Bool {
  is_same_region(before, after) and every line: Int {
    after.is_in_use(line) == before.is_in_use_without(block, line)
  }
}

proof fn freed_is_without(before: Arena, after: Arena, block: Block, count: Size) {
  require has_freed(before, after, block)
  claim every line: Int {
    after.is_place(block.group, line, count) == before.is_place_without(block, line, count)
  }

  claim every color in 0..before.shape.sets {
    after.load(color, count) == before.load_without(block, color, count)
  } by {
    freed_has_load(before, after, block, color, count)
  }
}

proof fn freed_has_load(before: Arena, after: Arena, block: Block, color: Size, count: Size) {
  require has_freed(before, after, block)
  claim after.load(color, count) == before.load_without(block, color, count)
  decreases count

  if count > 0 { freed_has_load(before, after, block, color, count - 1) }
}
