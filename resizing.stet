// Gives a live block a new size, and moves it if it has to.

part of coloring

// This isn't a Refusal, since here it's the block that's foreign, and a new case would break
// callers that match them all.
pub type ResizeRefusal = foreign_block | empty | too_long | no_room

// Hands back the block that `resize` refused. It's still live, with its old place and size.
pub data NotResized { reason: ResizeRefusal, block: Block }

NotResized is Shown {
  fn text(self) -> Text {
    match @reason {
      :foreign_block => "the block didn't come from this arena"
      :empty => "{Refusal.empty}"
      :too_long => "{Refusal.too_long}"
      :no_room => "{Refusal.no_room}"
    }
  }
}

// These five are what the arena's terms would be if the block had just been freed.

pub spec fn Arena.is_in_use_without(self, block: Block, line: Int) -> Bool {
  @is_in_use(line) and not block.covers(@shape, line)
}

pub spec fn Arena.is_place_without(self, block: Block, first: Int, count: Int) -> Bool {
  @has_colors(block.group, first, count) and every line in first..first + count {
    @has_line(line) and not @is_in_use_without(block, line)
  }
}

pub spec fn Arena.load_without(self, block: Block, color: Int, count: Int) -> Int {
  opaque

  decreases max(count, 0)

  if count <= 0 { return 0 }
  @load_without(block, color, count - 1) + range_list(0, row_count(@shape, @region))
    .count(row => @is_in_use_without(block, (@first_row + row) * @shape.sets + color + count - 1))
}

pub spec fn Arena.prefers_without(self, block: Block, a: Int, b: Int, count: Int) -> Bool {
  (color_a, color_b) = (a % @shape.sets, b % @shape.sets)
  (load_a, load_b) = (@load_without(block, color_a, count), @load_without(block, color_b, count))
  match @heat(block.group) {
    :hot => load_a < load_b or (load_a == load_b and color_a <= color_b)
    :bulk => a <= b
  }
}

// Whether no place for `count` lines is less loaded than those from the line `first` on.
pub spec fn Arena.is_lightest_without(self, block: Block, first: Int, count: Int) -> Bool {
  every line: Int {
    if @is_place_without(block, line, count) {
      @load_without(block, first % @shape.sets, count)
        <= @load_without(block, line % @shape.sets, count)
    }
  }
}

// Returns the block at `size` bytes, in the same group. It stays where it is if it needs no more
// lines. One that gains lines stays if those after it are free and have its group's colors, unless
// it's hot and another place is less loaded. Otherwise it goes where a new block would if it had
// just been freed. The two places may overlap, and no bytes are copied.
pub fn Arena.resize(edit self, take block: Block, size: Size) -> Block fails NotResized {
  spec before = old self
  spec given = old block
  spec line_size = before.shape.line_size
  spec first = given.address / line_size
  spec count = lines_of(before.shape, size)
  spec gains_lines = count > lines_of(before.shape, given.size)
  spec is_hot = before.heat(given.group) is :hot
  spec stays = not gains_lines
    or (before.is_place_without(given, first, count)
      and (not is_hot or before.is_lightest_without(given, first, count)))
  claim never allocates
  claim never panics
  claim terminates
  claim if fails NotResized(refusal) {
    identical(refusal.block, given)
      and refusal.reason
        == if not before.holds(given) {
          :foreign_block
        } else if size == 0 {
          :empty
        } else if size > @longest_block(given.group) {
          :too_long
        } else {
          :no_room
        }
  }

  claim if succeeds {
    before.holds(given) and result.group == given.group and result.size == size
  }

  claim if succeeds {
    result.address % line_size == 0
      and result.offset + size <= @region.size
      and before.is_place_without(given, result.address / line_size, count)
  }

  claim if succeeds {
    every byte in result.address..result.address + size {
      @colors(given.group).has(byte / line_size % @shape.sets)
    }
  }

  // A hot block never gains lines on busier colors than it could have had.
  claim if succeeds and gains_lines and is_hot {
    before.is_lightest_without(given, result.address / line_size, count)
  }

  claim if before.holds(given) and size > 0 and stays {
    succeeds and result.address == given.address
  }

  // Otherwise it takes the best place that there is without it, and is only refused if there's
  // none.
  claim if before.holds(given) and size > 0 and not stays {
    every line: Int {
      if before.is_place_without(given, line, count) {
        succeeds and before.prefers_without(given, result.address / line_size, line, count)
      }
    }
  }

  // Only its old lines and its new ones change, and a refusal changes none.
  claim every line: Int {
    @is_in_use(line)
      == if succeeds {
        before.is_in_use_without(given, line) or result.covers(@shape, line)
      } else {
        before.is_in_use(line)
      }
  }

  start = @spot_if_held(block) else fail NotResized { reason: :foreign_block, block }
  if size == 0 { fail NotResized { reason: :empty, block } }
  if size > @longest_block(block.group) { fail NotResized { reason: :too_long, block } }

  (lines, needed) = (@shape.lines_in(block.size), @shape.lines_in(size))
  proof held_block_is_in_region(self, block)
  proof covers_lines(@shape, block)
  proof block_is_at(self, first, size, needed)
  if needed < lines { @release_lines(block, start, needed, lines) }
  if needed <= lines or @grow_or_release(block, start, lines, needed) {
    proof place_has_bytes(before, block, size)
    return Block { group: block.group, address: block.address, offset: block.offset, size }
  }

  proof freed_is_without(before, self, block, needed)
  @allocate(block.group, size) catch _ {
    // The checks above leave only a lack of room, and nothing has taken the block's lines.
    _ = @allocate_lines(block, start, 0, lines)
    fail NotResized { reason: :no_room, block }
  }
}

// Makes a block of `lines` lines longer where it is, if it should stay. Otherwise it frees them,
// and returns false. Here and below, `start` is the spot of the block's first line.
inline fn Arena.grow_or_release(
  edit self,
  block: Block,
  start: Spot,
  lines: Size,
  needed: Size,
) -> Bool {
  spec before = old self
  spec first = block.address / before.shape.line_size
  proved require @starts_at(block, start)
  proved require @holds(block) and lines == lines_of(@shape, block.size)
  proved require lines < needed <= @members[block.group.index].colors.count
  claim never panics
  claim terminates
  claim is_same_region(self, before)
  claim result
    == (before.is_place_without(block, first, needed)
      and (@heat(block.group) is :bulk or before.is_lightest_without(block, first, needed)))
  claim every line: Int {
    @is_in_use(line)
      == (before.is_in_use_without(block, line) or result and 0 <= line - first < needed)
  }

  proof held_block_is_in_region(self, block)
  proof covers_lines(@shape, block)
  if @members[block.group.index].heat is :bulk {
    if @allocate_lines(block, start, lines, needed) { return true }
    @release_lines(block, start, 0, lines)
    return false
  }

  // A hot block is freed first, so that its own lines count as free and add no load.
  @release_lines(block, start, 0, lines)
  proof freed_is_without(before, self, block, needed)
  @is_lightest_place(block, start, needed) and @allocate_lines(block, start, 0, needed)
}

// Returns whether a hot block's first `count` lines would be a place, and none is less loaded.
fn Arena.is_lightest_place(edit self, block: Block, start: Spot, count: Width) -> Bool {
  spec first = block.address / old @shape.line_size
  proved require @starts_at(block, start)
  proved require @starts_within(block) and @heat(block.group) is :hot
  proved require count <= @members[block.group.index].colors.count
  claim never panics
  claim terminates
  claim is_same_region(self, old self)
  claim result == (old self).is_lightest(block.group, first, count)
  claim every line: Int { @is_in_use(line) == (old self).is_in_use(line) }

  proof lightest_is(self, block.group, first, count)
  @pools[@members[block.group.index].pool].is_lightest_place(start, count)
}

// Takes the lines `from..to`, counting from the block's first. Returns false, and changes nothing,
// unless they're free, and a block that starts there could reach them.
fn Arena.allocate_lines(edit self, block: Block, start: Spot, from: Size, to: Size) -> Bool {
  spec first = block.address / old @shape.line_size
  proved require @starts_at(block, start)
  proved require @starts_within(block) and from < to <= @members[block.group.index].colors.count
  claim never panics
  claim terminates
  claim is_same_region(self, old self)
  claim result
    == (@has_colors(block.group, first, to) and every line in first + from..first + to {
      @has_line(line) and not (old self).is_in_use(line)
    })

  claim every line: Int {
    @is_in_use(line) == ((old self).is_in_use(line) or result and from <= line - first < to)
  }

  spot = Spot { ..start, column: start.column + from }
  proof run_is_free(self, block.group, first, from, to)
  were_free = @pools[@members[block.group.index].pool].allocate_at(spot, to - from)
  proof one_pool_changes(
    old self,
    self,
    block.group,
    if were_free { spot } else { none },
    to - from,
    true,
  )
  were_free
}

// Frees the block's lines `from..to`.
fn Arena.release_lines(edit self, block: Block, start: Spot, from: Size, to: Size) {
  spec first = block.address / old @shape.line_size
  proved require @starts_at(block, start)
  proved require @starts_within(block) and from < to and @has_colors(block.group, first, to)
  proved require every line in first + from..first + to { @is_in_use(line) }
  claim never panics
  claim terminates
  claim is_same_region(self, old self)
  claim every line: Int {
    @is_in_use(line) == ((old self).is_in_use(line) and not (from <= line - first < to))
  }

  spot = Spot { ..start, column: start.column + from }
  proof place_is(self, block.group, spot.row, spot.column, to - from)
  _ = @pools[@members[block.group.index].pool].release(spot, to - from)
  proof one_pool_changes(old self, self, block.group, spot, to - from, false)
}
