// How a buffer's pages follow from the claims on each block's `allocate` and `free`.

part of coloring

internal proof fn record_is_in_page(
  record_size: Int,
  count: Int,
  per_page: Int,
  pages: Int,
  record: Int,
) {
  require record_size >= 1, per_page >= 1, 0 <= record < count <= pages * per_page

  spec (index, before) = (record / per_page, record % per_page * record_size)
  claim index < pages and before == (record - index * per_page) * record_size
  claim 0 <= before <= bytes_in_page(record_size, count, per_page, index) - record_size
}

// Another page, after some that are full, leaves their sizes as they were.
proof fn pages_are_kept(record_size: Int, count: Int, per_page: Int, pages: Int, records: Int) {
  require count == pages * per_page, 1 <= records <= per_page
  claim bytes_in_page(record_size, count + records, per_page, pages) == records * record_size
  claim every index in 0..pages {
    bytes_in_page(record_size, count + records, per_page, index)
      == bytes_in_page(record_size, count, per_page, index)
  }
}

// Whether `after` is `before` with a buffer's pages, in places that were free.
spec fn has_added(before: Arena, after: Arena, buffer: Buffer) -> Bool {
  (every index in 0..buffer.offsets.size { before.could_place(buffer.as_block(index)) })
    and every line: Int {
      after.is_in_use(line)
        == (before.is_in_use(line) or buffer.covers(before.shape, buffer.offsets.size, line))
    }
}

spec fn has_added_block(before: Arena, after: Arena, block: Block) -> Bool {
  is_same_region(before, after)
    and block.size > 0
    and before.could_place(block)
    and every line: Int {
      after.is_in_use(line) == (before.is_in_use(line) or block.covers(before.shape, line))
    }
}

proof fn added_pages_are_held(before: Arena, after: Arena, buffer: Buffer) {
  require is_same_region(before, after), has_added(before, after, buffer)
  claim after.holds_pages(buffer)

  prove every index in 0..buffer.offsets.size { after.holds(buffer.as_block(index)) } by {
    covers_lines(before.shape, buffer.as_block(index))
  }
}

proof fn page_is_apart(first: Arena, before: Arena, buffer: Buffer, page: Block) {
  require is_same_region(first, before), has_added(first, before, buffer)
  require page.size > 0, page.group == buffer.group, before.could_place(page)
  claim every index in 0..buffer.offsets.size {
    page.offset + page.size <= buffer.offsets[index]
      or buffer.offsets[index] + buffer.as_block(index).size <= page.offset
  } by {
    covers_lines(first.shape, page)
    overlap_has_line(first.shape, page, buffer.as_block(index))
  }
}

proof fn page_is_added(
  first: Arena,
  before: Arena,
  after: Arena,
  shorter: Buffer,
  longer: Buffer,
  page: Block,
) {
  spec pages = shorter.offsets.size

  require is_same_region(first, before), has_added(first, before, shorter)
  require has_added_block(before, after, page)
  require longer.offsets.size == pages + 1, identical(longer.as_block(pages), page)
  require every index in 0..pages { identical(longer.as_block(index), shorter.as_block(index)) }

  claim has_added(first, after, longer)

  prove every line: Int {
    longer.covers(first.shape, pages + 1, line)
      == (shorter.covers(first.shape, pages, line) or page.covers(first.shape, line))
  }
}

// Freeing the earlier pages leaves this one in use.
proof fn page_is_still_held(before: Arena, after: Arena, buffer: Buffer, index: Size) {
  require is_same_region(before, after), before.holds_pages(buffer), index < buffer.offsets.size
  require every line: Int {
    after.is_in_use(line)
      == (before.is_in_use(line) and not buffer.covers(before.shape, index, line))
  }

  claim after.holds(buffer.as_block(index))

  covers_lines(before.shape, buffer.as_block(index))
  prove every line: Int {
    if buffer.as_block(index).covers(before.shape, line) {
      not buffer.covers(before.shape, index, line)
    }
  }
}

proof fn rows_are_in_pool(arena: Arena, group: GroupId, lines: Int) {
  require arena.has_group(group)
  claim arena.rows_with_place(group, lines) <= arena.pool_of(group).grid().rows
}

// A place for the first page is one for any page.
proof fn row_has_room(arena: Arena, group: GroupId, lines: Int, size: Int) {
  spec count = lines_of(arena.shape, size)

  require size >= 1, count <= lines

  claim if arena.rows_with_place(group, lines) > 0 {
    any line: Int { arena.is_place(group, line, count) }
  }

  prove every line: Int {
    if arena.is_place(group, line, lines) { arena.is_place(group, line, count) }
  }
}

// A block is within one row, so every other row keeps its places.
proof fn takes_one_row(before: Arena, after: Arena, block: Block, lines: Int) {
  require has_added_block(before, after, block), lines >= 1

  spec group = block.group
  claim after.rows_with_place(group, lines) >= before.rows_with_place(group, lines) - 1

  spec taken = block.address / before.shape.line_size / before.shape.sets - before.first_row
  spec rows = row_count(before.shape, before.region)
  prove every row in 0..rows {
    if row != taken and before.has_place_in_row(group, row, lines) {
      after.has_place_in_row(group, row, lines)
    }
  } by {
    row_keeps_place(before, after, block, row, lines)
  }

  loses_one(
    rows,
    taken,
    row => before.has_place_in_row(group, row, lines),
    row => after.has_place_in_row(group, row, lines),
  )
}

proof fn row_keeps_place(before: Arena, after: Arena, block: Block, row: Int, lines: Int) {
  spec (sets, first) = (before.shape.sets, block.address / before.shape.line_size)
  spec start = (before.first_row + row) * sets

  require has_added_block(before, after, block), lines >= 1, first / sets != before.first_row + row

  claim if before.has_place_in_row(block.group, row, lines) {
    after.has_place_in_row(block.group, row, lines)
  }

  spec count = lines_of(before.shape, block.size)
  covers_lines(before.shape, block)
  prove first + count <= start or start + sets <= first
  prove every line in start..start + sets {
    if before.is_place(block.group, line, lines) { after.is_place(block.group, line, lines) }
  }
}

proof fn loses_one(count: Int, lost: Int, before: fn(Int) -> Bool, after: fn(Int) -> Bool) {
  require count >= 0, every at in 0..count { at == lost or not before(at) or after(at) }
  claim range_list(0, count).count(after) >= range_list(0, count).count(before) - Int(lost < count)
  decreases count

  if count > 0 { loses_one(count - 1, lost, before, after) }
}

proof fn counts_run(count: Int, from: Int, to: Int, passes: fn(Int) -> Bool) {
  require count >= 0, from >= 0, every at in from..to { passes(at) }
  claim range_list(0, count).count(passes) >= min(to, count) - from
  decreases count

  if count > 0 { counts_run(count - 1, from, to, passes) }
}

// While no line is in use, the rows that `check_room` found for a buffer are ones that it can have.
proof fn unused_has_rows(arena: Arena, at: Size, buffer: ListedBuffer) {
  require at < arena.members.size, every line: Int { not arena.is_in_use(line) }

  spec (shape, region, colors) = (arena.shape, arena.region, arena.members[at].colors)

  require room.has_rows(shape, buffer, colors, region.start, region.size)

  claim buffer.is_empty() or arena.has_rows_for(arena.id_at(at), buffer.record_size, buffer.count)

  if not buffer.is_empty() {
    spec longest = colors.count * shape.line_size
    spec lines = room.first_page_lines(shape, buffer.record_size, buffer.count, longest)
    spec pages = room.pages_needed(buffer.record_size, buffer.count, longest)
    prove every from: Int {
      if every row in from..from + pages {
        room.row_has_place(shape, colors, region.start, region.size, row, lines)
      } {
        arena.rows_with_place(arena.id_at(at), lines) >= pages
      }
    } by {
      unused_rows_count(arena, at, from, pages, lines)
    }
  }
}

proof fn unused_rows_count(arena: Arena, at: Size, from: Int, pages: Int, lines: Int) {
  require at < arena.members.size,
    pages >= 1,
    lines >= 1,
    every line: Int { not arena.is_in_use(line) }

  spec (shape, region, colors) = (arena.shape, arena.region, arena.members[at].colors)

  require every row in from..from + pages {
    room.row_has_place(shape, colors, region.start, region.size, row, lines)
  }

  claim arena.rows_with_place(arena.id_at(at), lines) >= pages

  spec first = from - arena.first_row

  // Each of those rows has a place in the arena, and the first and the last are in the region.
  prove every row in first..first + pages {
    arena.has_place_in_row(arena.id_at(at), row, lines)
  } by {
    unused_row_has_place(arena, at, row, lines)
  }

  unused_row_has_place(arena, at, first, lines)
  unused_row_has_place(arena, at, first + pages - 1, lines)
  counts_run(
    row_count(shape, region),
    first,
    first + pages,
    row => arena.has_place_in_row(arena.id_at(at), row, lines),
  )
}

proof fn unused_row_has_place(arena: Arena, at: Size, row: Int, lines: Int) {
  require at < arena.members.size, lines >= 1, every line: Int { not arena.is_in_use(line) }

  spec (shape, region, colors) = (arena.shape, arena.region, arena.members[at].colors)
  spec start = (arena.first_row + row) * shape.sets

  require room.row_has_place(shape, colors, region.start, region.size, arena.first_row + row, lines)

  claim 0 <= row < row_count(shape, region) and arena.has_place_in_row(arena.id_at(at), row, lines)

  prove every first in start..start + shape.sets {
    if room.is_run(shape, colors, region.start, first, lines)
        and (first + lines) * shape.line_size <= region.start + region.size {
      arena.is_place(arena.id_at(at), first, lines) and 0 <= row < row_count(shape, region)
    }
  } by {
    region_has_line(arena, first)
    index_splits(arena.first_row + row, first - start, shape.sets)
    lines_are_in_order(shape.sets, first_line_of(shape, region), first)
  }
}
