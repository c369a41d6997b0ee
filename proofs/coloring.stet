// How the arena's lines correspond to the rows and columns of its pools.

part of coloring

spec fn first_line_of(shape: Shape, region: Region) -> Int {
  opaque

  claim result >= 0

  lines_of(shape, region.start)
}

spec fn end_line_of(shape: Shape, region: Region) -> Int {
  opaque

  claim result >= 0

  (region.start + region.size) / shape.line_size
}

spec fn row_count(shape: Shape, region: Region) -> Int {
  (first, end) = (first_line_of(shape, region), end_line_of(shape, region))
  if first >= end { 0 } else { (end - 1) / shape.sets - first / shape.sets + 1 }
}

spec fn is_grid_of(grid: Grid, colors: Colors, sets: Width, first: Int, end: Int) -> Bool {
  grid.width == colors.count
    and if first >= end {
      grid.rows == 0
    } else {
      grid.rows == (end - 1) / sets - first / sets + 1
        and grid.first_row_from == min(max(first % sets - colors.first, 0), grid.width)
        and grid.last_row_to == min(max((end - 1) % sets + 1 - colors.first, 0), grid.width)
    }
}

spec fn is_pool_for(pool: Pool, shape: Shape, region: Region, heat: Heat, colors: Colors) -> Bool {
  pool.heat() == heat
    and is_grid_of(
      pool.grid(),
      colors,
      shape.sets,
      first_line_of(shape, region),
      end_line_of(shape, region),
    )
}

spec fn is_laid_out(
  shape: Shape,
  region: Region,
  first_row: Int,
  members: [Member],
  pools: [Pool],
) -> Bool {
  Size.of(region.start + region.size) is not none
    and first_row == first_line_of(shape, region) / shape.sets
    and (every member in members {
      member.pool < pools.size
        and is_pool_for(pools[member.pool], shape, region, member.heat, member.colors)
    })
    and every a in members {
      every b in members {
        if a.pool == b.pool { a.colors == b.colors } else { a.colors.is_apart_from(b.colors) }
      }
    }
}

spec fn is_same_region(a: Arena, b: Arena) -> Bool {
  a.members == b.members and a.shape == b.shape and a.region == b.region
}

spec fn Arena.pool_of(self, group: GroupId) -> Pool {
  require @has_group(group)

  @pools[@members[group.index].pool]
}

spec fn Arena.line_at(self, group: GroupId, row: Int, column: Int) -> Int {
  require @has_group(group)

  (@first_row + row) * @shape.sets + @members[group.index].colors.first + column
}

// Whether a block's first line is in the region, and has one of its group's colors.
spec fn Arena.starts_within(self, block: Block) -> Bool {
  first = block.address / @shape.line_size
  @has_colors(block.group, first, 1) and @has_line(first)
}

// Whether a block starts on the line that has this row and column in its group's pool.
spec fn Arena.starts_at(self, block: Block, spot: Spot) -> Bool {
  first = block.address / @shape.line_size
  @has_group(block.group)
    and block.address % @shape.line_size == 0
    and spot.row == first / @shape.sets - @first_row
    and spot.column == first % @shape.sets - @members[block.group.index].colors.first
}

proof fn lines_of_region(shape: Shape, region: Region, first: Int) {
  require (first - 1) * shape.line_size < region.start <= first * shape.line_size
  claim first == first_line_of(shape, region)
    and end_line_of(shape, region) == (region.start + region.size) / shape.line_size
  claim end_line_of(shape, region) - first <= region.size / shape.line_size
}

proof fn region_has_line(arena: Arena, line: Int) {
  claim arena.has_line(line)
    == (first_line_of(arena.shape, arena.region) <= line < end_line_of(arena.shape, arena.region))
}

// While no line is in use, the place that `check_room` found for a group is one that it can have.
proof fn unused_has_place(arena: Arena, at: Size, group: BufferGroup) {
  require at < arena.members.size, every line: Int { not arena.is_in_use(line) }

  spec (shape, region, colors) = (arena.shape, arena.region, arena.members[at].colors)
  spec lines = lines_needed(shape, group)

  require room.has_place(shape, group, colors, region.start, region.size)

  claim any line: Int { arena.is_place(arena.id_at(at), line, lines) }

  prove every first: Int {
    if room.is_run(shape, colors, region.start, first, lines)
        and (first + lines) * shape.line_size <= region.start + region.size {
      arena.is_place(arena.id_at(at), first, lines)
    }
  }
}

// Lines are in order of their rows, and then of their colors.
proof fn lines_are_in_order(sets: Int, a: Int, b: Int) {
  require sets >= 1, a >= 0, b >= 0
  claim (a <= b) == (a / sets < b / sets or (a / sets == b / sets and a % sets <= b % sets))
}

// The arena and a group's pool agree about each line that has one of the group's colors.
proof fn line_is(arena: Arena, group: GroupId, row: Int, column: Int) {
  require arena.has_group(group),
    arena.first_row + row >= 0,
    0 <= column < arena.members[group.index].colors.count

  spec (line, sets) = (arena.line_at(group, row, column), arena.shape.sets)
  claim line >= 0
    and line / sets == arena.first_row + row
    and line % sets == arena.members[group.index].colors.first + column
  claim arena.has_line(line) == arena.pool_of(group).grid().has(row, column)
  claim arena.is_in_use(line) == arena.pool_of(group).is_in_use(row, column)

  spec (first, end) =
    (first_line_of(arena.shape, arena.region), end_line_of(arena.shape, arena.region))
  index_splits(arena.first_row + row, arena.members[group.index].colors.first + column, sets)
  region_has_line(arena, line)
  if end > 0 { lines_are_in_order(sets, line, end - 1) }
}

proof fn place_is(arena: Arena, group: GroupId, row: Int, column: Int, lines: Int) {
  require arena.has_group(group),
    arena.first_row + row >= 0,
    lines >= 1,
    0 <= column <= arena.members[group.index].colors.count - lines

  spec (first, pool) = (arena.line_at(group, row, column), arena.pool_of(group))
  claim arena.is_place(group, first, lines) == pool.fits(row, column, lines)
  claim (every line in first..first + lines { arena.is_in_use(line) })
    == every at in column..column + lines { pool.is_in_use(row, at) }

  line_is(arena, group, row, column)
  prove every line in first..first + lines {
    arena.has_line(line) == pool.grid().has(row, column + line - first)
      and arena.is_in_use(line) == pool.is_in_use(row, column + line - first)
  } by {
    line_is(arena, group, row, column + line - first)
  }
}

proof fn load_is(arena: Arena, group: GroupId, column: Int, lines: Int) {
  require arena.has_group(group),
    lines >= 0,
    0 <= column <= arena.members[group.index].colors.count - lines

  spec color = arena.members[group.index].colors.first + column
  claim if arena.pool_of(group) is :hot(pool) {
    arena.load(color, lines) == pool.load(column, lines)
  }

  decreases lines

  if arena.pool_of(group) is :hot(pool) {
    hot_pool.load_counts_lines(pool, column, lines)
    if lines > 0 {
      spec last = column + lines - 1
      load_is(arena, group, column, lines - 1)
      prove pool.grid.rows == row_count(arena.shape, arena.region)
      prove every row in 0..pool.grid.rows {
        arena.is_in_use((arena.first_row + row) * arena.shape.sets + color + lines - 1)
          == (pool.grid.has(row, last) and not pool.is_free(row, last))
      } by {
        line_is(arena, group, row, last)
      }
    }
  }
}

proof fn takes_best_place(arena: Arena, group: GroupId, lines: Width, found: Spot?) {
  require arena.has_group(group), arena.pool_of(group).is_best(found, lines)
  claim if found is some(spot) {
    spot.column + lines <= arena.members[group.index].colors.count
      and arena.is_place(group, arena.line_at(group, spot.row, spot.column), lines)
  }

  claim every line: Int {
    if arena.is_place(group, line, lines) {
      found is some(spot)
        and arena.prefers(group, arena.line_at(group, spot.row, spot.column), line, lines)
    }
  } by {
    beats_place(arena, group, lines, found, line)
  }

  if found is some(spot) {
    fit_is_inside(arena.pool_of(group), spot.row, spot.column, lines)
  }
}

proof fn fit_is_inside(pool: Pool, row: Int, column: Int, lines: Width) {
  require pool.fits(row, column, lines)
  claim pool.grid().has(row, column) and pool.grid().has(row, column + lines - 1)
}

proof fn beats_place(arena: Arena, group: GroupId, lines: Width, found: Spot?, line: Int) {
  require arena.has_group(group), arena.pool_of(group).is_best(found, lines)
  claim if arena.is_place(group, line, lines) {
    found is some(spot)
      and arena.prefers(group, arena.line_at(group, spot.row, spot.column), line, lines)
  }

  if arena.is_place(group, line, lines) {
    spec row = line / arena.shape.sets - arena.first_row
    spec column = line % arena.shape.sets - arena.members[group.index].colors.first
    prove line == arena.line_at(group, row, column)
    place_is(arena, group, row, column, lines)
    fit_is_inside(arena.pool_of(group), row, column, lines)
    if found is some(spot) {
      fit_is_inside(arena.pool_of(group), spot.row, spot.column, lines)
      line_is(arena, group, spot.row, spot.column)
      prove arena.pool_of(group).prefers(spot, row, column, lines)
      load_is(arena, group, spot.column, lines)
      load_is(arena, group, column, lines)
    }
  }
}

proof fn run_is_in_use(arena: Arena, group: GroupId, first: Size, lines: Width) {
  require arena.has_group(group)

  spec row = first / arena.shape.sets - arena.first_row
  spec column = first % arena.shape.sets - arena.members[group.index].colors.first
  spec are_in_use = every at in column..column + lines { arena.pool_of(group).is_in_use(row, at) }
  claim first == arena.line_at(group, row, column)
  claim are_in_use
    == (arena.has_colors(group, first, lines)
      and every line in first..first + lines { arena.is_in_use(line) })
  claim if are_in_use { row >= 0 and column >= 0 }

  prove if are_in_use {
    arena.pool_of(group).is_in_use(row, column)
      and arena.pool_of(group).is_in_use(row, column + lines - 1)
  }

  if arena.has_colors(group, first, lines) { place_is(arena, group, row, column, lines) }
}

proof fn held_block_is_in_region(arena: Arena, block: Block) {
  require arena.holds(block)

  spec first = block.address / arena.shape.line_size
  spec count = lines_of(arena.shape, block.size)
  claim every line in first..first + count { arena.has_line(line) }

  spec row = first / arena.shape.sets - arena.first_row
  spec column = first % arena.shape.sets - arena.members[block.group.index].colors.first
  prove every line in first..first + count { arena.has_line(line) } by {
    line_is(arena, block.group, row, column + line - first)
  }
}

// A change to some lines of one group's pool changes those lines of the arena, and no others.
proof fn one_pool_changes(
  before: Arena,
  after: Arena,
  group: GroupId,
  changed: Spot?,
  lines: Width,
  are_in_use: Bool,
) {
  require before.has_group(group), differ_in_pool(before, after, before.members[group.index].pool)
  require after.pool_of(group).follows(before.pool_of(group), changed, lines, are_in_use)
  require if changed is some(spot) {
    spot.row < before.pool_of(group).grid().rows
      and spot.column + lines <= before.members[group.index].colors.count
  }

  claim every line: Int {
    after.is_in_use(line)
      == if changed is some(spot)
          and 0 <= line - before.line_at(group, spot.row, spot.column) < lines {
            are_in_use
          } else {
            before.is_in_use(line)
          }
  } by {
    one_line_changes(before, after, group, changed, lines, are_in_use, line)
  }
}

spec fn differ_in_pool(before: Arena, after: Arena, pool: Int) -> Bool {
  after.members == before.members
    and after.shape == before.shape
    and after.region == before.region
    and after.pools.size == before.pools.size
    and every at in 0..before.pools.size {
      at == pool or identical(after.pools[at], before.pools[at])
    }
}

proof fn one_line_changes(
  before: Arena,
  after: Arena,
  group: GroupId,
  changed: Spot?,
  lines: Width,
  are_in_use: Bool,
  line: Int,
) {
  require before.has_group(group), differ_in_pool(before, after, before.members[group.index].pool)
  require after.pool_of(group).follows(before.pool_of(group), changed, lines, are_in_use)
  require if changed is some(spot) {
    spot.row < before.pool_of(group).grid().rows
      and spot.column + lines <= before.members[group.index].colors.count
  }

  spec is_changed =
    changed is some(spot) and 0 <= line - before.line_at(group, spot.row, spot.column) < lines
  claim after.is_in_use(line) == if is_changed { are_in_use } else { before.is_in_use(line) }

  spec colors = before.members[group.index].colors
  spec (row, column) =
    (line / before.shape.sets - before.first_row, line % before.shape.sets - colors.first)
  if changed is some(spot) and is_changed {
    line_is(
      before,
      group,
      spot.row,
      spot.column + line - before.line_at(group, spot.row, spot.column),
    )
  }

  if line >= 0 and 0 <= column < colors.count { line_is(after, group, row, column) }
}

// A block that starts at the line `first` covers `count` lines.
proof fn block_is_at(arena: Arena, first: Int, size: Int, count: Int) {
  spec line_size = arena.shape.line_size

  require first >= 0, (count - 1) * line_size < size <= count * line_size

  claim first * line_size / line_size == first and first * line_size % line_size == 0
  claim every line: Int {
    (first * line_size <= line * line_size < first * line_size + size)
      == (first <= line < first + count)
  }

  claim if arena.has_line(first + count - 1) {
    first * line_size + size <= arena.region.start + arena.region.size
  }
}

internal proof fn covers_lines(shape: Shape, block: Block) {
  require block.address % shape.line_size == 0, block.size > 0

  spec first = block.address / shape.line_size
  spec count = lines_of(shape, block.size)
  claim count > 0 and block.covers(shape, first)
  claim every line: Int { block.covers(shape, line) == (first <= line < first + count) }
}

// Of two blocks that start on lines, and overlap, the later one's first line is in both.
proof fn overlap_has_line(shape: Shape, a: Block, b: Block) {
  require a.address % shape.line_size == 0, b.address % shape.line_size == 0, a.size > 0, b.size > 0

  spec line = max(a.address, b.address) / shape.line_size
  claim a.address + a.size <= b.address
    or b.address + b.size <= a.address
    or (a.covers(shape, line) and b.covers(shape, line))
}

// Lines that start at `color` in some row, and end within that row, have consecutive colors.
proof fn color_in_row(address: Int, line_size: Int, sets: Int, row: Int, color: Int, lines: Int) {
  require line_size >= 1, row >= 0, color >= 0, color + lines <= sets
  require (row * sets + color) * line_size <= address < (row * sets + color + lines) * line_size
  claim color <= address / line_size % sets < color + lines
}
