// An allocator that keeps hot blocks out of each other's cache sets, and confines bulk data to the
// sets that remain.
//
// An Arena decides where blocks go in a region of bytes that its caller owns, and never touches
// those bytes itself.

pub module

part buffers, resizing, specs/coloring, proofs/buffers, proofs/coloring, proofs/resizing

import ./layout/division { divide, must_be_apart }
import ./layout/listed_buffer
import ./layout/room {
  check_buffer_limits, check_room, have_places, is_right_refusal, lines_needed,
}
import ./layout/shape { lines_of, max_lines }
import ./pools/bands { Band, band_count_of }
import ./pools/grid { Grid, Spot }
import ./pools/hot_pool
import ./pools/pool { Pool }

pub type Shape = shape.Shape
pub type ShapeError = shape.ShapeError
pub type Width = shape.Width
pub type Heat = division.Heat
pub type BufferGroup = division.BufferGroup
pub type ListedBuffer = listed_buffer.ListedBuffer
pub type GroupError = division.GroupError
pub type Colors = division.Colors
pub type RegionTooSmall = room.RegionTooSmall
pub type BufferTooLarge = room.BufferTooLarge

// `blocks` has the size in bytes of each block that the group expects to hold at once. They decide
// how many colors it gets, and don't limit what it may allocate later. A group that lists buffers
// too is a BufferGroup, since another field here would break callers that take a Group apart.
pub data Group { name: Text, heat: Heat, is_exclusive: Bool = false, blocks: List<Size> }

internal fn with_no_buffers(groups: [Group]) -> List<BufferGroup> {
  claim result.size == groups.size and every at, group in groups {
    result[at].name == group.name
      and result[at].heat == group.heat
      and result[at].is_exclusive == group.is_exclusive
      and result[at].blocks == group.blocks
      and result[at].buffers.is_empty()
  }

  groups.map((Group { name, heat, is_exclusive, blocks }) => BufferGroup {
    name,
    heat,
    is_exclusive,
    blocks,
  })
}

// `size` bytes of memory, of which the first is at the address `start`. Only the lines that are
// wholly inside it are used. An arena is known by its `start`, so give each a different one, even
// if it replaces another over the same memory. Arenas with the same start can't tell each other's
// group ids and blocks from their own.
pub data Region { size: Size, start: Size = 0 }

// A group's position in its arena's list, and that arena's `Region.start`. An id is foreign to an
// arena that has another start, or no group at that position.
pub type GroupId { pub readonly index: Size, pub readonly start: Size }

pub GroupId is Equal

// `size` bytes that start on a line's first byte. `offset` counts from the start of the region.
// A Block can't be copied, so it can't be freed twice.
pub unique type Block {
  pub readonly group: GroupId,
  pub readonly address: Size,
  pub readonly offset: Size,
  pub readonly size: Size,
}
  claim @address == @group.start + @offset and @size > 0

// Returns the offset just after the block's last byte.
pub fn Block.end(self) -> Size { @offset + @size }

// It's unique because a copy would hand out the same bytes again.
pub unique type Arena {
  pub readonly shape: Shape,
  pub readonly region: Region,
  members: List<Member>,
  pools: List<Pool>,
  // The number of the region's first row, counting from address 0.
  first_row: Size,
}
  claim every member in @members { member.colors.first + member.colors.count <= @shape.sets }

  // Each group's pool has the region's lines of its colors, and no other pool has any of them.
  claim is_laid_out(@shape, @region, @first_row, @members, @pools)

  // A group keeps its name and its colors for as long as the arena lives.
  claim every pub method {
    @members == old @members and @shape == old @shape and @region == old @region
  }

// A group that has been given its colors. `pool` is an index into the arena's pools.
type Member { name: Text, heat: Heat, colors: Colors, pool: Size }

pub data RegionTooLarge {}
pub data UnknownGroup { name: Text }

// Hands back the block that `free` refused, so that its own arena can still free it.
pub data ForeignBlock { block: Block }

pub type Refusal = foreign_group | empty | too_long | no_room

RegionTooLarge is Shown {
  fn text(self) -> Text {
    "a region can have at most {max_lines} lines, and has to end by 2^56"
  }
}

UnknownGroup is Shown {
  fn text(self) -> Text { "no group is named {@name}" }
}

ForeignBlock is Shown {
  fn text(self) -> Text { "the block didn't come from this arena" }
}

Refusal is Shown {
  fn text(self) -> Text {
    match self {
      :foreign_group => "the group's id didn't come from this arena"
      :empty => "a block needs at least one byte"
      :too_long => "the block has more lines than its group has colors"
      :no_room => "the region has no room for the block in its group's colors"
    }
  }
}

// Divides the cache's colors among the groups, and the region's lines along with them. So a group
// that gets a quarter of the colors can use a quarter of each row of `sets` lines. It refuses a
// region in which some group would have no place for the longest block that it lists.
pub fn Arena.new(shape: Shape, groups: [Group], region: Region) -> Arena
    fails GroupError | RegionTooLarge | RegionTooSmall {
  // So the claims on `Arena.with_buffers` hold here too.
  spec listed = with_no_buffers(groups)
  claim if succeeds {
    Arena.with_buffers(shape, listed, region) returns arena and identical(arena, result)
  }

  claim if fails GroupError(error) {
    Arena.with_buffers(shape, listed, region) fails GroupError(same) and same == error
  }

  claim if fails RegionTooLarge {
    Arena.with_buffers(shape, listed, region) fails RegionTooLarge
  }

  claim if fails RegionTooSmall(refusal) {
    Arena.with_buffers(shape, listed, region) fails RegionTooSmall(same) and same == refusal
  }

  Arena.with_buffers(shape, with_no_buffers(groups), region) catch BufferTooLarge(_) {
    panic("no group lists a buffer")
  }
}

// The same, for groups that may list buffers beside their blocks. The region also needs a place for
// each buffer's first page, in as many rows as it has pages.
pub fn Arena.with_buffers(shape: Shape, groups: [BufferGroup], region: Region) -> Arena
    fails GroupError | RegionTooLarge | BufferTooLarge | RegionTooSmall {
  claim if succeeds {
    result.shape == shape and result.region == region and result.members.size == groups.size
  }

  claim if succeeds {
    every line: Int { not result.is_in_use(line) }
  }

  claim if succeeds {
    every a in 0..groups.size {
      result.members[a].name == groups[a].name and result.heat(result.id_at(a)) == groups[a].heat
    }
  }

  claim if succeeds {
    every a in 0..groups.size {
      every b in 0..a {
        if must_be_apart(groups[a], groups[b]) {
          result.colors(result.id_at(a)).is_apart_from(result.colors(result.id_at(b)))
        }
      }
    }
  }

  // A block that a group lists is never too long for it.
  claim if succeeds {
    every a in 0..groups.size {
      division.fits(shape, groups[a].blocks, result.colors(result.id_at(a)).count)
    }
  }

  // Its pages can have the least records that a listed buffer asks for, and the rows are there.
  claim if succeeds {
    every a in 0..groups.size {
      division.fits_pages(shape, groups[a].buffers, result.colors(result.id_at(a)).count)
    }
  }

  claim if succeeds {
    every a in 0..groups.size {
      every buffer in groups[a].buffers {
        buffer.is_empty() or result.has_rows_for(result.id_at(a), buffer.record_size, buffer.count)
      }
    }
  }

  // Each group can be found by its name, and has a place for the longest block that it lists.
  claim if succeeds { division.have_distinct_names(groups) }
  claim if succeeds {
    every a in 0..groups.size {
      any line: Int {
        result.is_place(result.id_at(a), line, lines_needed(shape, groups[a]))
      }
    }
  }

  claim (fails RegionTooLarge)
    == (region.start + region.size > 1 << 56 or region.size / shape.line_size > max_lines)

  // A region is only too small if nothing else is wrong, and the failure says exactly why.
  claim if divide(shape, groups) returns plan and not (fails RegionTooLarge) {
    succeeds == have_places(shape, groups, plan, groups.size, region.start, region.size)
      and (fails BufferTooLarge)
        == not room.are_within_limits(shape, groups, plan, groups.size, region.start)
  }

  claim if fails BufferTooLarge(refusal) {
    divide(shape, groups) returns plan
      and room.names_first_too_large(refusal, shape, groups, plan, region.start)
  }

  claim if fails RegionTooSmall(refusal) {
    divide(shape, groups) returns plan
      and is_right_refusal(refusal, shape, groups, plan, region.start, region.size)
  }

  end = Size.of(region.start + region.size) else fail RegionTooLarge {}
  if region.size / shape.line_size > max_lines { fail RegionTooLarge {} }
  (first_line, end_line) = (shape.lines_in(region.start), end / shape.line_size)
  proof lines_of_region(shape, region, first_line)

  plan = divide(shape, groups)
  proof room.places_are_within_limits(shape, groups, plan, region.start, region.size)
  check_buffer_limits(shape, groups, plan, region.start)
  check_room(shape, groups, plan, region.start, region.size)
  members = List.filled_by(groups.size, at => {
    (name, heat) = (groups[at].name, groups[at].heat)
    Member { name, heat, colors: plan.colors_of(at), pool: plan.zone_of[at] }
  })

  var pools = List<Pool>()
  for at, zone in plan.zones {
    invariant pools.size == at
    invariant every done in 0..at {
      is_pool_for(pools[done], shape, region, plan.zones[done].heat, plan.zones[done].colors)
        and pools[done].is_unused()
    }

    pools.push(Pool.new(zone.heat, grid_of(zone.colors, shape.sets, first_line, end_line)))
  }

  arena = Arena { shape, region, members, pools, first_row: first_line / shape.sets }
  prove every a in 0..groups.size {
    any line: Int {
      arena.is_place(arena.id_at(a), line, lines_needed(shape, groups[a]))
    }
  } by {
    unused_has_place(arena, a, groups[a])
  }

  prove every a in 0..groups.size {
    every buffer in groups[a].buffers {
      buffer.is_empty() or arena.has_rows_for(arena.id_at(a), buffer.record_size, buffer.count)
    }
  } by {
    unused_has_rows(arena, a, buffer)
  }

  arena
}

// Returns the part of the lines `first_line..end_line` that has the given colors.
fn grid_of(colors: Colors, sets: Width, first_line: Size, end_line: Size) -> Grid {
  claim is_grid_of(result, colors, sets, first_line, end_line)
  claim if colors.first + colors.count <= sets {
    result.line_count() <= max(end_line - first_line, 0)
  }

  width = colors.count
  if first_line >= end_line {
    return Grid { width, rows: 0, first_row_from: 0, last_row_to: 0 }
  }

  // The region's edges may be to either side of these colors, as well as among them.
  last_line = end_line - 1
  Grid {
    width,
    rows: last_line / sets - first_line / sets + 1,
    first_row_from: (first_line % sets - colors.first).clamp(0, width),
    last_row_to: (last_line % sets + 1 - colors.first).clamp(0, width),
  }
}

// Look each group up once, and keep its id.
pub fn Arena.group(self, name: Str) -> GroupId fails UnknownGroup {
  claim succeeds == any member in @members { member.name == name }
  claim if succeeds { @has_group(result) and @members[result.index].name == name }

  index = @members.find_where(member => member.name == name) else fail UnknownGroup { name }
  GroupId { index, start: @region.start }
}

// Returns none for a foreign id.
fn Arena.member(self, group: GroupId) -> read Member? {
  if group.start != @region.start { return none }
  @members.get(group.index)
}

// They're in the order that the groups were given, which is that of their ids.
pub fn Arena.group_names(self) -> List<Text> {
  claim result.size == @members.size and every at, name in result { name == @members[at].name }

  @members.map(member => member.name)
}

// This and `longest_block` panic at a foreign id.
pub fn Arena.colors(self, group: GroupId) -> Colors {
  require @member(group) is not none
  claim never panics

  @members[group.index].colors
}

// Returns the size in bytes of the longest block that the group's colors allow. A small region may
// have no room for one.
pub fn Arena.longest_block(self, group: GroupId) -> Size { @colors(group).count * @shape.line_size }

// Whether a block has one of this arena's groups, starts on a line and lies within that group's
// colors, as the arena's own all do.
internal fn Arena.is_colored(self, block: Block) -> Bool {
  spec first = block.address / @shape.line_size
  spec count = lines_of(@shape, block.size)
  claim never panics
  claim result == (block.address % @shape.line_size == 0 and @has_colors(block.group, first, count))
  claim if result { first % @shape.sets + count <= @shape.sets }

  member = @member(block.group) else return false
  column = @shape.color_of(block.address) - member.colors.first
  block.address % @shape.line_size == 0
    and 0 <= column <= member.colors.count - @shape.lines_in(block.size)
}

// Returns a block of `size` bytes, all of whose lines have the group's colors. A hot block takes
// the least loaded colors that have room, and a bulk block takes the lowest address.
pub fn Arena.allocate(edit self, group: GroupId, size: Size) -> Block fails Refusal {
  spec count = lines_of(old @shape, size)
  claim never allocates
  claim never panics
  claim terminates
  claim (fails :foreign_group) == not @has_group(group)
  claim (fails :empty) == (@has_group(group) and size == 0)
  claim (fails :too_long) == (@has_group(group) and size > @colors(group).count * @shape.line_size)
  claim (fails :too_long) == (@has_group(group) and size > @longest_block(group))
  claim if succeeds { result.group == group and result.size == size }
  claim if succeeds {
    result.address == @region.start + result.offset and result.offset + size <= @region.size
  }

  claim if succeeds {
    every byte in result.address..result.address + size {
      @colors(group).has(byte / @shape.line_size % @shape.sets)
    }
  }

  // The block starts on a line, in a place that was free. It's the best that there was.
  claim if succeeds {
    result.address % @shape.line_size == 0
      and (old self).is_place(group, result.address / @shape.line_size, count)
  }

  claim if size > 0 {
    every line: Int {
      if (old self).is_place(group, line, count) {
        succeeds and (old self).prefers(group, result.address / @shape.line_size, line, count)
      }
    }
  }

  // Only its own lines change, and a refusal changes none.
  claim every line: Int {
    @is_in_use(line) == ((old self).is_in_use(line) or succeeds and result.covers(@shape, line))
  }

  member = @member(group) else fail :foreign_group
  if size == 0 { fail :empty }
  colors = member.colors
  lines = @shape.lines_in(size)
  prove lines == count
  if lines > colors.count { fail :too_long }

  found = @pools[member.pool].allocate(lines)
  proof takes_best_place(old self, group, lines, found)
  proof one_pool_changes(old self, self, group, found, lines, true)
  spot = found else fail :no_room

  (row, color) = (@first_row + spot.row, colors.first + spot.column)
  proof block_is_at(self, row * @shape.sets + color, size, lines)
  prove @has_line(row * @shape.sets + color) and @has_line(row * @shape.sets + color + lines - 1)
  address = (row * @shape.sets + color) * @shape.line_size

  // Its first and last lines are in the region, so its address and its offset are Sizes.
  prove @region.start <= address and address + size <= @region.start + @region.size
  prove every byte in address..address + size {
    color <= byte / @shape.line_size % @shape.sets < color + lines
  } by {
    color_in_row(byte, @shape.line_size, @shape.sets, row, color, lines)
  }

  Block { group, address, offset: address - @region.start, size }
}

// Makes a block's lines available again. A block from another arena is refused, unless the two
// regions have the same start, and this arena has those very lines in use, in the colors of the
// block's group. The failure holds the block.
pub fn Arena.free(edit self, take block: Block) fails ForeignBlock {
  claim never allocates
  claim never panics
  claim terminates
  claim succeeds == (old self).holds(old block)
  claim if fails ForeignBlock(refusal) { identical(refusal.block, old block) }

  // Only its own lines change, and a refusal changes none.
  claim every line: Int {
    @is_in_use(line)
      == ((old self).is_in_use(line) and not (succeeds and block.covers(@shape, line)))
  }

  spec first = block.address / @shape.line_size
  proof if @holds(block) { held_block_is_in_region(self, block) }
  lines = Width.of(@shape.lines_in(block.size)) else fail ForeignBlock { block }
  spot = @spot_of(block) else fail ForeignBlock { block }
  proof run_is_in_use(self, block.group, first, lines)

  was_in_use = @pools[@members[block.group.index].pool].release(spot, lines)
  proof one_pool_changes(
    old self,
    self,
    block.group,
    if was_in_use { spot } else { none },
    lines,
    false,
  )
  proof block_is_at(self, first, block.size, lines)
  if not was_in_use { fail ForeignBlock { block } }
}

// Returns the block's spot if `free` would accept it. `free` doesn't call this, since a pool checks
// the lines as it releases them, and would then read them twice.
inline fn Arena.spot_if_held(self, block: Block) -> Spot? {
  claim never panics
  claim (result is not none) == @holds(block)
  claim if result is some(spot) { @starts_at(block, spot) }

  proof if @holds(block) { held_block_is_in_region(self, block) }
  spot = try @spot_of(block)
  lines = try Width.of(@shape.lines_in(block.size))
  proof run_is_in_use(self, block.group, block.address / @shape.line_size, lines)
  if @pools[@members[block.group.index].pool].can_release(spot, lines) { spot } else { none }
}

// Returns the row and column of a block's first line, in its group's pool. Another arena's block
// may have none, or one that's past the pool's end.
inline fn Arena.spot_of(self, block: Block) -> Spot? {
  claim never panics
  claim if result is some(spot) {
    @starts_at(block, spot)
  } else {
    block.address % @shape.line_size != 0 or not @starts_within(block)
  }

  member = try @member(block.group)
  line = @shape.line_of(block.address)
  if line * @shape.line_size != block.address { return none }
  (row_in_memory, color) = @shape.row_and_color(line)
  row = try Size.of(row_in_memory - @first_row)
  column = try Size.of(color - member.colors.first)
  Spot { row, column }
}
