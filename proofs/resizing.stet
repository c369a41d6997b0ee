// How a resize follows from what the pools do to some lines, and from the claims on `allocate`.

part of coloring

// What a group's pool says of the lines `from..to`, counting from the line `first`.
proof fn run_is_free(arena: Arena, group: GroupId, first: Int, from: Size, to: Size) {
  require arena.has_colors(group, first, 1), from < to <= arena.members[group.index].colors.count

  spec row = first / arena.shape.sets - arena.first_row
  spec column = first % arena.shape.sets - arena.members[group.index].colors.first + from
  spec pool = arena.pool_of(group)
  claim pool.fits(row, column, to - from)
    == (arena.has_colors(group, first, to) and every line in first + from..first + to {
      arena.has_line(line) and not arena.is_in_use(line)
    })

  claim if pool.fits(row, column, to - from) { row < pool.grid().rows }

  if pool.fits(row, column, to - from) { fit_is_inside(pool, row, column, to - from) }
  if arena.has_colors(group, first, to) { place_is(arena, group, row, column, to - from) }
}

spec fn Arena.is_lightest(self, group: GroupId, first: Int, count: Int) -> Bool {
  @is_place(group, first, count) and every line: Int {
    if @is_place(group, line, count) {
      @load(first % @shape.sets, count) <= @load(line % @shape.sets, count)
    }
  }
}

// The arena and a hot group's pool agree on whether a place is one of the least loaded.
proof fn lightest_is(arena: Arena, group: GroupId, first: Int, count: Width) {
  require arena.has_colors(group, first, 1),
    count <= arena.members[group.index].colors.count,
    arena.heat(group) is :hot

  spec sets = arena.shape.sets
  spec row = first / sets - arena.first_row
  spec column = first % sets - arena.members[group.index].colors.first
  claim arena.is_lightest(group, first, count)
    == arena.pool_of(group).is_lightest(row, column, count)

  run_is_free(arena, group, first, 0, count)
  if arena.pool_of(group) is :hot(pool) and arena.is_place(group, first, count) {
    place_is_in_pool(arena, group, first, count)
    prove every line: Int {
      if arena.is_place(group, line, count)
          and arena.load(line % sets, count) < pool.load(column, count) {
        pool.has_lighter(column, count)
      }
    } by {
      place_is_in_pool(arena, group, line, count)
    }

    prove every other_row in 0..pool.grid.rows {
      every other in 0..pool.grid.width {
        if pool.fits(other_row, other, count)
            and pool.load(other, count) < pool.load(column, count) {
          not arena.is_lightest(group, first, count)
        }
      }
    } by {
      place_is_in_arena(arena, group, other_row, other, count)
    }
  }
}

proof fn place_is_in_pool(arena: Arena, group: GroupId, line: Int, count: Width) {
  require arena.has_group(group)

  spec row = line / arena.shape.sets - arena.first_row
  spec column = line % arena.shape.sets - arena.members[group.index].colors.first
  claim if arena.pool_of(group) is :hot(pool) and arena.is_place(group, line, count) {
    pool.grid.has(row, column)
      and pool.fits(row, column, count)
      and pool.load(column, count) == arena.load(line % arena.shape.sets, count)
  }

  if arena.is_place(group, line, count) {
    prove line == arena.line_at(group, row, column)
    place_is(arena, group, row, column, count)
    fit_is_inside(arena.pool_of(group), row, column, count)
    load_is(arena, group, column, count)
  }
}

proof fn place_is_in_arena(arena: Arena, group: GroupId, row: Size, column: Size, count: Width) {
  require arena.has_group(group)

  spec line = arena.line_at(group, row, column)
  claim if arena.pool_of(group) is :hot(pool) and pool.fits(row, column, count) {
    0 <= line <= 1 << 56
      and arena.is_place(group, line, count)
      and pool.load(column, count) == arena.load(line % arena.shape.sets, count)
  }

  if arena.pool_of(group) is :hot(pool) and pool.fits(row, column, count) {
    line_is(arena, group, row, column)
    place_is(arena, group, row, column, count)
    load_is(arena, group, column, count)
    prove arena.has_line(line)
  }
}

// A block that stays has its group's colors at its new size.
proof fn place_has_bytes(arena: Arena, block: Block, size: Size) {
  spec (line_size, sets) = (arena.shape.line_size, arena.shape.sets)
  spec (first, count) = (block.address / line_size, lines_of(arena.shape, size))

  require block.address % line_size == 0, arena.has_colors(block.group, first, count)

  claim every byte in block.address..block.address + size {
    arena.members[block.group.index].colors.has(byte / line_size % sets)
  } by {
    color_in_row(byte, line_size, sets, first / sets, first % sets, count)
  }
}

spec fn has_freed(before: Arena, after: Arena, block: Block) -> Bool {
  is_same_region(before, after) and every line: Int {
    after.is_in_use(line) == before.is_in_use_without(block, line)
  }
}

proof fn freed_is_without(before: Arena, after: Arena, block: Block, count: Size) {
  require has_freed(before, after, block)
  claim every line: Int {
    after.is_place(block.group, line, count) == before.is_place_without(block, line, count)
  }

  claim every color in 0..before.shape.sets {
    after.load(color, count) == before.load_without(block, color, count)
  } by {
    freed_has_load(before, after, block, color, count)
  }
}

proof fn freed_has_load(before: Arena, after: Arena, block: Block, color: Size, count: Size) {
  require has_freed(before, after, block)
  claim after.load(color, count) == before.load_without(block, color, count)
  decreases count

  if count > 0 { freed_has_load(before, after, block, color, count - 1) }
}
