// The terms that the claims on an arena and its blocks are written in. Line n is the one at the
// address `n * line_size`, and its color is `n % sets`.

part of coloring

// Whether all of a line's bytes are in the region.
pub spec fn Arena.has_line(self, line: Int) -> Bool {
  @region.start <= line * @shape.line_size
    and (line + 1) * @shape.line_size <= @region.start + @region.size
}

// Whether a line has been allocated, and hasn't been freed since.
pub spec fn Arena.is_in_use(self, line: Int) -> Bool {
  opaque

  line >= 0 and any member in @members {
    @pools[member.pool].is_in_use(
      line / @shape.sets - @first_row,
      line % @shape.sets - member.colors.first,
    )
  }
}

// Whether `count` lines from `first` on have the group's colors, without wrapping around.
pub spec fn Arena.has_colors(self, group: GroupId, first: Int, count: Int) -> Bool {
  if not @has_group(group) { return false }
  colors = @members[group.index].colors
  first >= 0 and colors.first <= first % @shape.sets <= colors.first + colors.count - count
}

// Whether the group could have a block of `count` lines at the line `first`.
pub spec fn Arena.is_place(self, group: GroupId, first: Int, count: Int) -> Bool {
  @has_colors(group, first, count)
    and every line in first..first + count { @has_line(line) and not @is_in_use(line) }
}

// The number of lines in use that have any of the `count` colors from `color` on. The rows are all
// those that the region reaches.
pub spec fn Arena.load(self, color: Int, count: Int) -> Int {
  opaque

  decreases max(count, 0)

  if count <= 0 { return 0 }
  @load(color, count - 1) + range_list(0, row_count(@shape, @region))
    .count(row => @is_in_use((@first_row + row) * @shape.sets + color + count - 1))
}

// Whether a block in this group should go at the line `a` rather than `b`, or either would do.
pub spec fn Arena.prefers(self, group: GroupId, a: Int, b: Int, count: Int) -> Bool {
  (color_a, color_b) = (a % @shape.sets, b % @shape.sets)
  match @heat(group) {
    :hot => @load(color_a, count) < @load(color_b, count)
      or (@load(color_a, count) == @load(color_b, count) and color_a <= color_b)
    :bulk => a <= b
  }
}

// Whether an id isn't foreign.
pub spec fn Arena.has_group(self, group: GroupId) -> Bool {
  group.start == @region.start and group.index < @members.size
}

// The id of the group at this position.
pub spec fn Arena.id_at(self, index: Size) -> GroupId { GroupId { index, start: @region.start } }

pub spec fn Arena.heat(self, group: GroupId) -> Heat {
  if @members.get(group.index) is some(member) { member.heat } else { :bulk }
}

// Whether one of a block's bytes is in this line. The block has to start on a line.
pub spec fn Block.covers(self, shape: Shape, line: Int) -> Bool {
  @address <= line * shape.line_size < @address + @size
}

// Whether a block starts on a line, in a place that its group could have.
pub spec fn Arena.could_place(self, block: Block) -> Bool {
  // Users' proofs need this to be spelled out. See `lines_of`.
  count = (block.size + @shape.line_size - 1) / @shape.line_size
  block.address % @shape.line_size == 0
    and block.offset + block.size <= @region.size
    and @is_place(block.group, block.address / @shape.line_size, count)
}

// Whether `free` would accept a block.
pub spec fn Arena.holds(self, block: Block) -> Bool {
  first = block.address / @shape.line_size
  count = lines_of(@shape, block.size)
  block.size > 0
    and block.address % @shape.line_size == 0
    and @has_colors(block.group, first, count)
    and every line in first..first + count { @is_in_use(line) }
}
