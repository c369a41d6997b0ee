// Buffers, which hold more records than one block can. Each page is allocated and freed as a block.

part of coloring

// `count` records of `record_size` bytes. Every page but the last has `per_page` of them, back to
// back. A Buffer can't be copied, so it can't be freed twice.
pub unique type Buffer {
  pub readonly group: GroupId,
  pub readonly record_size: Size,
  pub readonly count: Size,
  pub readonly per_page: Size,
  // This is read to find each record, through the same cache as the records. So it has just each
  // page's offset, and not its Block, which is five times the size.
  offsets: List<Size>,
}
  claim @record_size >= 1 and @per_page >= 1
  claim (@offsets.size - 1) * @per_page < @count <= @offsets.size * @per_page

// Where one of a buffer's pages is. `offset` counts from the start of the region.
pub data Page { offset: Size, size: Size }

pub data OutsideBuffer {}

// Hands back the buffer that `free_buffer` refused, so that its own arena can still free it.
pub data ForeignBuffer { buffer: Buffer }

OutsideBuffer is Shown {
  fn text(self) -> Text { "no such part of a buffer exists" }
}

ForeignBuffer is Shown {
  fn text(self) -> Text { "the buffer didn't come from this arena" }
}

pub fn Buffer.page_count(self) -> Size { @offsets.size }

pub fn Buffer.page(self, index: Size) -> Page fails OutsideBuffer {
  if index >= @offsets.size { fail OutsideBuffer {} }
  Page { offset: @offsets[index], size: @page_size(index) }
}

fn Buffer.page_size(self, index: Size) -> Size {
  min(@per_page, @count - index * @per_page) * @record_size
}

// Returns the offset in the region of a record's first byte. Records count from 0.
pub fn Buffer.offset_of(self, record: Size) -> Size fails OutsideBuffer {
  if record >= @count { fail OutsideBuffer {} }
  @offsets[record / @per_page] + record % @per_page * @record_size
}

// A caller must never get one of these, since `free` would take it.
fn Buffer.block(self, index: Size) -> Block {
  offset = @offsets[index]
  Block { group: @group, address: @group.start + offset, offset, size: @page_size(index) }
}

internal fn Arena.has_colored_pages(self, buffer: Buffer) -> Bool {
  every index in 0..buffer.page_count() { @is_colored(buffer.block(index)) }
}

// Returns a buffer of `count` records. A full page has as many as fit in the group's longest block,
// and the pages go where they would if they were allocated as blocks, in order. It fails with
// `:too_long` if one record is, and with `:no_room` if some page has none.
pub fn Arena.allocate_buffer(edit self, group: GroupId, record_size: Size, count: Size) -> Buffer
    fails Refusal {
  member = @member(group) else fail :foreign_group
  if record_size == 0 or count == 0 { fail :empty }
  per_page = @longest_block(group) / record_size
  if per_page == 0 { fail :too_long }

  // A full page takes over half of the group's colors, so no row has two. Without this, a huge
  // count would only be refused after it had filled the region.
  pool = member.pool
  if count / per_page > @pools[pool].row_count() { fail :no_room }

  search_start = @pools[pool].search_start()
  var buffer = Buffer { group, record_size, count: 0, per_page, offsets: [] }
  while buffer.count < count {
    records = min(per_page, count - buffer.count)
    page = @allocate(group, records * record_size) catch refusal {
      @free_pages(buffer)
      @pools[pool].restart_search(search_start)
      fail refusal
    }

    buffer.offsets.push(page.offset)
    buffer.count += records
  }

  buffer
}

// Frees every page. If `free` would refuse any of them, it frees none, and the failure holds the
// buffer.
pub fn Arena.free_buffer(edit self, take buffer: Buffer) fails ForeignBuffer {
  for index in 0..buffer.page_count() {
    if not @can_free(buffer.block(index)) { fail ForeignBuffer { buffer } }
  }

  @free_pages(buffer)
}

fn Arena.can_free(self, block: Block) -> Bool {
  if not @is_colored(block) { return false }
  member = @members[block.group.index]
  (row_in_memory, color) = @shape.row_and_color(@shape.line_of(block.address))
  row = Size.of(row_in_memory - @first_row) else return false
  spot = Spot { row, column: color - member.colors.first }
  @pools[member.pool].can_release(spot, @shape.lines_in(block.size))
}

fn Arena.free_pages(edit self, buffer: Buffer) {
  for index in 0..buffer.page_count() {
    @free(buffer.block(index)) catch _ { panic("each page is in use") }
  }
}
