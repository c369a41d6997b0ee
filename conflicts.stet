// Runs a program's accesses through a simulated direct-mapped cache, with its blocks where an arena
// put them, and through another with the same blocks placed one after the other.

pub module

import unicode
import ./coloring { Arena, Block, Shape }
import ./simulation/cache { Cache, Count, lanes }
import ./simulation/placements { Placed, Placements }

// `accesses` counts each line that an access covers. A conflict is a miss on a line that was in the
// cache until another took its set, so a line's first miss doesn't count.
pub data Tally {
  name: Text,
  accesses: Int = 0,
  colored_conflicts: Int = 0,
  plain_conflicts: Int = 0,
}

// Has a tally for each of the arena's groups, in order. It prints as a table.
pub data Report { groups: List<Tally> }

pub fn Report.total(self) -> Tally {
  Tally {
    name: "total",
    accesses: @groups.sum(group => group.accesses),
    colored_conflicts: @groups.sum(group => group.colored_conflicts),
    plain_conflicts: @groups.sum(group => group.plain_conflicts),
  }
}

Report is Shown {
  fn text(self) -> Text {
    var rows: List<List<Text>> = [["group", "accesses", "colored conflicts", "plain conflicts"]]
    for tally in @groups + [@total()] {
      counts = [tally.accesses, tally.colored_conflicts, tally.plain_conflicts]
      rows.push([tally.name] + counts.map(count => count.with_commas()))
    }

    unicode.format_table(rows, [:left, :right, :right, :right]).trim_end()
  }
}

pub data OutsideBlock {}

OutsideBlock is Shown {
  fn text(self) -> Text { "the access isn't within one of the simulation's blocks" }
}

// Lines are numbered through all the blocks in order. Live blocks never share a line, so a line's
// number identifies it in both caches, and is less than 2^32 - 1.
pub type Simulation {
  shape: Shape,
  blocks: Placements,
  first_plain_line: Size,
  colored: Cache,
  plain: Cache,
  // A bit for each line, which is 1 if it has been touched.
  touched: List<u8>,
  pub readonly report: Report,
}

// The blocks have to come from this arena. The plain placement takes them in the order given, from
// the start of the region. It too starts each on a new line, so that only the colors differ.
pub fn Simulation.new(arena: Arena, blocks: [Block]) -> Simulation {
  shape = arena.shape
  var largest = Placed { group: 0, size: 0, color: shape.sets - 1, lines_before: 0 }
  for block in blocks {
    largest.group = max(largest.group, block.group.index)
    largest.size = max(largest.size, block.size)
    largest.lines_before += shape.lines_in(block.size)
  }

  var placements = Placements.new(blocks.size, largest), lines_before: Size = 0
  for block in blocks {
    color = shape.color_of(block.address)
    placements.push(Placed { group: block.group.index, size: block.size, color, lines_before })
    lines_before += shape.lines_in(block.size)
  }

  Simulation {
    shape,
    blocks: placements,
    first_plain_line: shape.lines_in(arena.region.start),
    colored: Cache.new(shape.sets),
    plain: Cache.new(shape.sets),
    touched: List.filled(lines_before / 8 + 2, u8(0)),
    report: Report { groups: arena.group_names().map(name => Tally { name }) },
  }
}

// Reads or writes `size` bytes at `offset` in a block, which is named by its position in the list.
pub simd fn Simulation.touch(edit self, index: Size, offset: Size, size: Size) fails OutsideBlock {
  block = @blocks.get(index) else fail OutsideBlock {}
  if offset + size > block.size { fail OutsideBlock {} }
  if size > 0 {
    @touch_lines(block, @shape.line_of(offset), @shape.lines_in(offset + size))
  }
}

// Reads or writes the whole of a block, from start to end.
pub simd fn Simulation.touch_all(edit self, index: Size) fails OutsideBlock {
  block = @blocks.get(index) else fail OutsideBlock {}
  @touch_lines(block, 0, @shape.lines_in(block.size))
}

// Touches the lines `from..to` of a block.
inline fn Simulation.touch_lines(edit self, block: Placed, from: Size, to: Size) {
  edit tally = @report.groups[block.group]
  tally.accesses += to - from

  var line = from
  while line < to {
    // A block's colors never wrap around, but its plain sets can.
    number = block.lines_before + line
    (_, plain_set) = @shape.row_and_color(@first_plain_line + number)
    count: Count = min(min(to - line, lanes), @shape.sets - plain_set)

    // A line's first touch misses in both caches, and isn't a conflict.
    firsts = mark(edit @touched, number, count)
    tag = u32(number + 1)
    tally.colored_conflicts += @colored.load(block.color + line, tag, count) - firsts
    tally.plain_conflicts += @plain.load(plain_set, tag, count) - firsts
    line += count
  }
}

// Sets `count` bits, and returns how many of them were 0.
inline fn mark(edit bits: [u8], from: Size, count: Count) -> Int {
  wanted = ((u16(1) << count) - 1) << (from % 8)
  before = bits.load_le16(from / 8)
  bits.store_le16(from / 8, before | wanted)
  (wanted & ~before).count_ones()
}
