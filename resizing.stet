// Gives a live block a new size, in the same place if it can.

part of coloring

// This isn't a Refusal, since here it's the block that's foreign, and a new case would break
// callers that match them all.
pub type ResizeRefusal = foreign_block | empty | too_long | no_room

// Hands back the block that `resize` refused. It's still live, with its old place and size.
pub data NotResized { reason: ResizeRefusal, block: Block }

NotResized is Shown {
  fn text(self) -> Text {
    match @reason {
      :foreign_block => "the block didn't come from this arena"
      :empty => "{Refusal.empty}"
      :too_long => "{Refusal.too_long}"
      :no_room => "{Refusal.no_room}"
    }
  }
}

// Returns the block at `size` bytes, in the same group. It stays where it is if it needs no more
// lines, or if those after it are free and have its group's colors. Otherwise it goes where a new
// block would if it had just been freed. The two places may overlap, and no bytes are copied.
pub fn Arena.resize(edit self, take block: Block, size: Size) -> Block fails NotResized {
  if not @can_free(block) { fail NotResized { reason: :foreign_block, block } }
  if size == 0 { fail NotResized { reason: :empty, block } }
  if size > @longest_block(block.group) { fail NotResized { reason: :too_long, block } }

  (lines, needed) = (@shape.lines_in(block.size), @shape.lines_in(size))
  if needed < lines { @release_lines(block, needed, lines) }
  if needed <= lines or @allocate_lines(block, lines, needed) {
    return Block { group: block.group, address: block.address, offset: block.offset, size }
  }

  @release_lines(block, 0, lines)
  @allocate(block.group, size) catch _ {
    // The checks above leave only a lack of room, and nothing has taken the block's lines.
    _ = @allocate_lines(block, 0, lines)
    fail NotResized { reason: :no_room, block }
  }
}

// Takes the lines `from..to`, counting from the block's first. Returns false, and changes nothing,
// unless they're free, and a block that starts there could reach them.
fn Arena.allocate_lines(edit self, block: Block, from: Size, to: Size) -> Bool {
  spot = @spot_in(block, from)
  @pools[@members[block.group.index].pool].allocate_at(spot, to - from)
}

// Frees the block's lines `from..to`.
fn Arena.release_lines(edit self, block: Block, from: Size, to: Size) {
  spot = @spot_in(block, from)
  _ = @pools[@members[block.group.index].pool].release(spot, to - from)
}

// Returns the spot in a block's pool that's `lines` after its first line, in the same row.
fn Arena.spot_in(self, block: Block, lines: Size) -> Spot {
  (row_in_memory, color) = @shape.row_and_color(@shape.line_of(block.address))
  Spot {
    row: row_in_memory - @first_row,
    column: color - @members[block.group.index].colors.first + lines,
  }
}
