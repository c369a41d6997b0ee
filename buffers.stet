// Buffers, which hold more records than one block can. Each page is allocated and freed as a block.

part of coloring

// `count` records of `record_size` bytes. Every page but the last has `per_page` of them, back to
// back. A Buffer can't be copied, so it can't be freed twice.
pub unique type Buffer {
  pub readonly group: GroupId,
  pub readonly record_size: Size,
  pub readonly count: Size,
  pub readonly per_page: Size,
  // This is read to find each record, through the same cache as the records. So it has just each
  // page's offset, and not its Block, which is five times the size.
  offsets: List<Size>,
}
  claim @record_size >= 1 and @per_page >= 1
  claim (@offsets.size - 1) * @per_page < @count <= @offsets.size * @per_page
  claim every index, offset in @offsets {
    @group.start + offset + bytes_in_page(@record_size, @count, @per_page, index) <= 1 << 56
  }

  // No two pages share a byte.
  claim every a in 0..@offsets.size {
    every b in 0..a {
      @offsets[a] + bytes_in_page(@record_size, @count, @per_page, a) <= @offsets[b]
        or @offsets[b] + bytes_in_page(@record_size, @count, @per_page, b) <= @offsets[a]
    }
  }

// Where one of a buffer's pages is. `offset` counts from the start of the region.
pub data Page { offset: Size, size: Size }

pub data OutsideBuffer {}

// Hands back the buffer that `free_buffer` refused, so that its own arena can still free it.
pub data ForeignBuffer { buffer: Buffer }

OutsideBuffer is Shown {
  fn text(self) -> Text { "no such part of a buffer exists" }
}

ForeignBuffer is Shown {
  fn text(self) -> Text { "the buffer didn't come from this arena" }
}

// A page has the records from `index * per_page` up to the next page's first, or the last of all.
pub spec fn bytes_in_page(record_size: Int, count: Int, per_page: Int, index: Int) -> Int {
  opaque

  claim if record_size >= 1 and per_page >= 1 and index * per_page < count { result >= 1 }

  (min((index + 1) * per_page, count) - index * per_page) * record_size
}

// A page as a block, so that the rules for blocks can be said of it.
pub spec fn Buffer.as_block(self, index: Int) -> Block {
  require 0 <= index < @offsets.size
  claim result.size >= 1

  Block {
    group: @group,
    address: @group.start + @offsets[index],
    offset: @offsets[index],
    size: bytes_in_page(@record_size, @count, @per_page, index),
  }
}

// Whether one of the first `pages` pages has a byte in this line.
pub spec fn Buffer.covers(self, shape: Shape, pages: Int, line: Int) -> Bool {
  any index in 0..min(pages, @offsets.size) { @as_block(index).covers(shape, line) }
}

pub spec fn Arena.holds_pages(self, buffer: Buffer) -> Bool {
  every index in 0..buffer.offsets.size { @holds(buffer.as_block(index)) }
}

// Whether the group has a place for `count` lines in a row. Rows count from the region's first.
pub spec fn Arena.has_place_in_row(self, group: GroupId, row: Int, count: Int) -> Bool {
  opaque

  first = (@first_row + row) * @shape.sets
  any line in first..first + @shape.sets { @is_place(group, line, count) }
}

pub spec fn Arena.rows_with_place(self, group: GroupId, count: Int) -> Int {
  opaque

  range_list(0, row_count(@shape, @region)).count(row => @has_place_in_row(group, row, count))
}

// Whether there's a place for such a buffer's first page in as many rows as it would have pages.
pub spec fn Arena.has_rows_for(self, group: GroupId, record_size: Int, count: Int) -> Bool {
  if not @has_group(group) { return false }
  longest = @members[group.index].colors.count * @shape.line_size
  1 <= record_size <= longest
    and @rows_with_place(group, room.first_page_lines(@shape, record_size, count, longest))
      >= room.pages_needed(record_size, count, longest)
}

pub fn Buffer.page_count(self) -> Size { @offsets.size }

pub fn Buffer.page(self, index: Size) -> Page fails OutsideBuffer {
  claim never panics
  claim succeeds == (index < @page_count())
  claim if succeeds {
    result.offset == @as_block(index).offset and result.size == @as_block(index).size
  }

  if index >= @offsets.size { fail OutsideBuffer {} }
  Page { offset: @offsets[index], size: @page_size(index) }
}

fn Buffer.page_size(self, index: Size) -> Size {
  proved require index < @offsets.size
  claim never panics
  claim result == @as_block(index).size

  min(@per_page, @count - index * @per_page) * @record_size
}

// Returns the offset in the region of a record's first byte, in constant time. Records count
// from 0.
pub fn Buffer.offset_of(self, record: Size) -> Size fails OutsideBuffer {
  spec index = record / @per_page
  claim never allocates
  claim never panics
  claim succeeds == (record < @count)

  // A page's records follow each other from its first byte, and each ends within it.
  claim if succeeds {
    index < @page_count()
      and result == @as_block(index).offset + (record - index * @per_page) * @record_size
      and @as_block(index).offset <= result
      and result + @record_size <= @as_block(index).offset + @as_block(index).size
  }

  if record >= @count { fail OutsideBuffer {} }
  @offsets[record / @per_page] + record % @per_page * @record_size
}

// A caller must never get one of these, since `free` would take it.
fn Buffer.block(self, index: Size) -> Block {
  proved require index < @offsets.size
  claim never panics
  claim identical(result, @as_block(index))

  offset = @offsets[index]
  Block { group: @group, address: @group.start + offset, offset, size: @page_size(index) }
}

// Whether each page starts on a line, and lies within its group's colors.
internal spec fn Buffer.is_colored_in(self, arena: Arena) -> Bool {
  line_size = arena.shape.line_size
  every index in 0..@offsets.size {
    page = @as_block(index)
    page.address % line_size == 0
      and arena.has_colors(@group, page.address / line_size, lines_of(arena.shape, page.size))
  }
}

internal fn Arena.has_colored_pages(self, buffer: Buffer) -> Bool {
  claim never panics
  claim result == buffer.is_colored_in(self)
  claim result == every index in 0..buffer.page_count() { @is_colored(buffer.as_block(index)) }

  every index in 0..buffer.page_count() { @is_colored(buffer.block(index)) }
}

// Returns a buffer of `count` records. A full page has as many as fit in the group's longest block,
// and the pages go where they would if they were allocated as blocks, in order. It fails with
// `:too_long` if one record is, and with `:no_room` if some page has none.
pub fn Arena.allocate_buffer(edit self, group: GroupId, record_size: Size, count: Size) -> Buffer
    fails Refusal {
  claim never panics
  claim terminates
  claim (fails :foreign_group) == not @has_group(group)
  claim (fails :empty) == (@has_group(group) and (record_size == 0 or count == 0))
  claim (fails :too_long)
    == (@has_group(group) and count > 0 and record_size > @longest_block(group))
  claim if count > 0 and (old self).has_rows_for(group, record_size, count) { succeeds }
  claim if succeeds {
    result.group == group and result.record_size == record_size and result.count == count
  }

  // A full page has as many records as fit in the longest block. A caller's proof may need either
  // form of that.
  claim if succeeds { result.per_page == @longest_block(group) / record_size }
  claim if succeeds {
    0 <= @longest_block(group) - result.per_page * record_size < record_size
  }

  claim if succeeds {
    every index in 0..result.page_count() { (old self).could_place(result.as_block(index)) }
  }

  // Only its own lines change, and a refusal changes none.
  claim every line: Int {
    @is_in_use(line)
      == ((old self).is_in_use(line)
        or succeeds and result.covers(@shape, result.page_count(), line))
  }

  member = @member(group) else fail :foreign_group
  if record_size == 0 or count == 0 { fail :empty }
  per_page = @longest_block(group) / record_size
  if per_page == 0 { fail :too_long }

  spec first_lines = room.first_page_lines(@shape, record_size, count, @longest_block(group))
  spec pages = room.pages_needed(record_size, count, @longest_block(group))
  spec rows = @rows_with_place(group, first_lines)
  prove (pages - 1) * per_page < count <= pages * per_page
  proof rows_are_in_pool(self, group, first_lines)

  // A full page takes over half of the group's colors, so no row has two. Without this, a huge
  // count would only be refused after it had filled the region.
  pool = member.pool
  if count / per_page > @pools[pool].row_count() { fail :no_room }

  search_start = @pools[pool].search_start()
  var buffer = Buffer { group, record_size, count: 0, per_page, offsets: [] }
  while buffer.count < count {
    invariant @members == old @members and @shape == old @shape and @region == old @region
    invariant buffer.group == group
      and buffer.record_size == record_size
      and buffer.per_page == per_page
    invariant buffer.count == min(buffer.offsets.size * per_page, count)
    invariant has_added(old self, self, buffer)
    invariant @rows_with_place(group, first_lines) >= rows - buffer.offsets.size
    decreases count - buffer.count

    records = min(per_page, count - buffer.count)
    prove buffer.offsets.size < pages
    prove 1 <= records * record_size <= min(per_page, count) * record_size <= @longest_block(group)
    spec (before, shorter) = (self, buffer)
    proof row_has_room(self, group, first_lines, records * record_size)
    page = @allocate(group, records * record_size) catch refusal {
      proof added_pages_are_held(old self, self, buffer)
      @free_pages(buffer)
      @restart_search(group, search_start)
      fail refusal
    }

    proof takes_one_row(before, self, page, first_lines)
    proof page_is_apart(old self, before, buffer, page)
    proof pages_are_kept(record_size, buffer.count, per_page, buffer.offsets.size, records)
    buffer.offsets.push(page.offset)
    buffer.count += records
    proof page_is_added(old self, before, self, shorter, buffer, page)
  }

  buffer
}

fn Arena.restart_search(edit self, group: GroupId, band: Band) {
  proved require @has_group(group) and band < max(band_count_of(@pool_of(group).grid()), 1)
  claim never panics
  claim @members == old @members and @shape == old @shape and @region == old @region
  claim every line: Int { @is_in_use(line) == (old self).is_in_use(line) }

  @pools[@members[group.index].pool].restart_search(band)
}

// Frees every page. If `free` would refuse any of them, it frees none, and the failure holds the
// buffer.
pub fn Arena.free_buffer(edit self, take buffer: Buffer) fails ForeignBuffer {
  claim never allocates
  claim never panics
  claim terminates
  claim succeeds == (old self).holds_pages(old buffer)
  claim if fails ForeignBuffer(refusal) {
    identical(refusal.buffer, old buffer) and identical(self, old self)
  }

  claim if succeeds {
    every line: Int {
      @is_in_use(line)
        == ((old self).is_in_use(line) and not buffer.covers(@shape, buffer.page_count(), line))
    }
  }

  for index in 0..buffer.page_count() {
    if @spot_if_held(buffer.block(index)) is none { fail ForeignBuffer { buffer } }
  }

  @free_pages(buffer)
}

fn Arena.free_pages(edit self, buffer: Buffer) {
  proved require @holds_pages(buffer)
  claim never panics
  claim terminates
  claim @members == old @members and @shape == old @shape and @region == old @region
  claim every line: Int {
    @is_in_use(line)
      == ((old self).is_in_use(line) and not buffer.covers(@shape, buffer.page_count(), line))
  }

  for index in 0..buffer.page_count() {
    // The earlier pages' lines have been freed, and no others.
    invariant every line: Int {
      @is_in_use(line) == ((old self).is_in_use(line) and not buffer.covers(@shape, index, line))
    }

    proof page_is_still_held(old self, self, buffer, index)
    @free(buffer.block(index)) catch _ { panic("each page is in use") }
  }
}
