// An allocator that keeps hot blocks out of each other's cache sets, and confines bulk data to the
// sets that remain.
//
// An Arena decides where blocks go in a region of bytes that its caller owns, and never touches
// those bytes itself.

pub module

import ./layout/division { divide, must_be_apart }
import ./layout/shape
import ./pools/bulk_pool { BulkPool }
import ./pools/grid { Grid, Spot }
import ./pools/hot_pool { HotPool, max_lines }

pub type Shape = shape.Shape
pub type ShapeError = shape.ShapeError
pub type Width = shape.Width
pub type Heat = division.Heat
pub type Group = division.Group
pub type GroupError = division.GroupError
pub type Colors = division.Colors

// `size` bytes of memory, of which the first is at the address `start`. Only the lines that are
// wholly inside it are used.
pub data Region { size: Size, start: Size = 0 }

// Use a GroupId only with the arena that it came from.
pub type GroupId { pub readonly index: Size }

pub GroupId is Equal

// `size` bytes that start on a line's first byte. `offset` counts from the start of the region.
// A Block can't be copied, so it can't be freed twice.
pub unique type Block {
  pub readonly group: GroupId,
  pub readonly address: Size,
  pub readonly offset: Size,
  pub readonly size: Size,
}

// Returns the offset just after the block's last byte.
pub fn Block.end(self) -> Size { @offset + @size }

// It's unique because a copy would hand out the same bytes again.
pub unique type Arena {
  pub readonly shape: Shape,
  pub readonly region: Region,
  members: List<Member>,
  pools: List<Pool>,
  // The number of the region's first row, counting from address 0.
  first_row: Size,
}
  claim every member in @members { member.colors.first + member.colors.count <= @shape.sets }

  // A group keeps its name and its colors for as long as the arena lives.
  claim every pub method {
    @members == old @members and @shape == old @shape and @region == old @region
  }

// A group that has been given its colors. `pool` is an index into the arena's pools.
type Member { name: Text, colors: Colors, pool: Size }
type Pool = hot(HotPool) | bulk(BulkPool)

pub data RegionTooLarge {}
pub data UnknownGroup { name: Text }
pub data ForeignBlock {}
pub type Refusal = empty | too_long | no_room

RegionTooLarge is Shown {
  fn text(self) -> Text {
    "a region can have at most {max_lines} lines, and has to end by 2^56"
  }
}

UnknownGroup is Shown {
  fn text(self) -> Text { "no group is named {@name}" }
}

ForeignBlock is Shown {
  fn text(self) -> Text { "the block didn't come from this arena" }
}

Refusal is Shown {
  fn text(self) -> Text {
    match self {
      :empty => "a block needs at least one byte"
      :too_long => "the block has more lines than its group has colors"
      :no_room => "the region has no room for the block in its group's colors"
    }
  }
}

// Divides the cache's colors among the groups, and the region's lines along with them. So a group
// that gets a quarter of the colors can use a quarter of the region.
pub fn Arena.new(shape: Shape, groups: [Group], region: Region) -> Arena
    fails GroupError | RegionTooLarge {
  claim if succeeds { result.shape == shape and result.members.size == groups.size }
  claim if succeeds {
    every a in 0..groups.size { result.members[a].name == groups[a].name }
  }

  claim if succeeds {
    every a in 0..groups.size {
      every b in 0..a {
        if must_be_apart(groups[a], groups[b]) {
          result.colors(GroupId { index: a }).is_apart_from(result.colors(GroupId { index: b }))
        }
      }
    }
  }

  end = Size.of(region.start + region.size) else fail RegionTooLarge {}
  if region.size / shape.line_size > max_lines { fail RegionTooLarge {} }
  (first_line, end_line) = (shape.lines_in(region.start), end / shape.line_size)

  plan = divide(shape, groups)
  members = List.filled_by(groups.size, at => {
    pool = plan.zone_of[at]
    Member { name: groups[at].name, colors: plan.colors_of(at), pool }
  })

  pools = plan.zones.map(zone => {
    grid = grid_of(zone.colors, shape.sets, first_line, end_line)
    match zone.heat {
      :hot => Pool.hot(HotPool.new(grid))
      :bulk => Pool.bulk(BulkPool.new(grid))
    }
  })

  Arena { shape, region, members, pools, first_row: first_line / shape.sets }
}

// Returns the part of the lines `first_line..end_line` that has the given colors.
fn grid_of(colors: Colors, sets: Width, first_line: Size, end_line: Size) -> Grid {
  width = colors.count
  if first_line >= end_line {
    return Grid { width, rows: 0, first_row_from: 0, last_row_to: 0 }
  }

  // The region's edges may be to either side of these colors, as well as among them.
  last_line = end_line - 1
  Grid {
    width,
    rows: last_line / sets - first_line / sets + 1,
    first_row_from: (first_line % sets - colors.first).clamp(0, width),
    last_row_to: (last_line % sets + 1 - colors.first).clamp(0, width),
  }
}

// Look each group up once, and keep its id.
pub fn Arena.group(self, name: Str) -> GroupId fails UnknownGroup {
  claim if succeeds { @members[result.index].name == name }

  index = @members.find_where(member => member.name == name) else fail UnknownGroup { name }
  GroupId { index }
}

pub fn Arena.group_names(self) -> List<Text> { @members.map(member => member.name) }

pub fn Arena.colors(self, group: GroupId) -> Colors { @members[group.index].colors }

// Returns the size in bytes of the longest block that the group can have.
pub fn Arena.longest_block(self, group: GroupId) -> Size { @colors(group).count * @shape.line_size }

// Returns a block of `size` bytes, all of whose lines have the group's colors. A hot block takes
// the least loaded colors that have room, and a bulk block takes the lowest address.
pub fn Arena.allocate(edit self, group: GroupId, size: Size) -> Block fails Refusal {
  claim never allocates
  claim (fails :too_long) == (size > @colors(group).count * @shape.line_size)
  claim if succeeds { result.group == group and result.size == size }
  claim if succeeds { result.address == @region.start + result.offset }
  claim if succeeds {
    every byte in result.address..result.address + size {
      @colors(group).has(byte / @shape.line_size % @shape.sets)
    }
  }

  if size == 0 { fail :empty }
  colors = @colors(group)
  lines = @shape.lines_in(size)
  if lines > colors.count { fail :too_long }

  found = match edit @pools[@members[group.index].pool] {
    :hot(pool) => pool.allocate(lines)
    :bulk(pool) => pool.allocate(lines)
  }

  spot = found else fail :no_room

  // The pools aren't proved, and a block that strayed would silently slow another group down.
  if spot.column + lines > colors.count { panic("a pool keeps a block within its colors") }
  (row, color) = (@first_row + spot.row, colors.first + spot.column)
  address = (row * @shape.sets + color) * @shape.line_size
  prove every byte in address..address + size {
    color <= byte / @shape.line_size % @shape.sets < color + lines
  } by {
    color_in_row(byte, @shape.line_size, @shape.sets, row, color, lines)
  }

  Block { group, address, offset: address - @region.start, size }
}

// Makes a block's lines available again. A block from another arena is refused, unless this arena
// has lines of the same group in use at the same addresses.
pub fn Arena.free(edit self, take block: Block) fails ForeignBlock {
  claim never allocates

  member = @members.get(block.group.index) else fail ForeignBlock {}
  line = @shape.line_of(block.address)
  if line * @shape.line_size != block.address { fail ForeignBlock {} }
  (row_in_memory, color) = @shape.row_and_color(line)
  lines = Width.of(@shape.lines_in(block.size)) else fail ForeignBlock {}
  row = Size.of(row_in_memory - @first_row) else fail ForeignBlock {}
  column = Size.of(color - member.colors.first) else fail ForeignBlock {}

  was_in_use = match edit @pools[member.pool] {
    :hot(pool) => pool.release(Spot { row, column }, lines)
    :bulk(pool) => pool.release(Spot { row, column }, lines)
  }

  if not was_in_use { fail ForeignBlock {} }
}

// Lines that start at `color` in some row, and end within that row, have consecutive colors.
proof fn color_in_row(address: Int, line_size: Int, sets: Int, row: Int, color: Int, lines: Int) {
  require line_size >= 1, row >= 0, color >= 0, color + lines <= sets
  require (row * sets + color) * line_size <= address < (row * sets + color + lines) * line_size
  claim color <= address / line_size % sets < color + lines
}
