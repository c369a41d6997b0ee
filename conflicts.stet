// Runs a program's accesses through a simulated direct-mapped cache, with its blocks where an arena
// put them, and through another with the same blocks placed one after the other.

pub module

import bitset { BitSet }
import unicode
import ./coloring { Arena, Block, Shape }

// `accesses` counts each line that an access covers. A conflict is a miss on a line that was in the
// cache until another took its set, so a line's first miss doesn't count.
pub data Tally {
  name: Text,
  accesses: Int = 0,
  colored_conflicts: Int = 0,
  plain_conflicts: Int = 0,
}

// Has a tally for each of the arena's groups, in order. It prints as a table.
pub data Report { groups: List<Tally> }

pub fn Report.total(self) -> Tally {
  Tally {
    name: "total",
    accesses: @groups.sum(group => group.accesses),
    colored_conflicts: @groups.sum(group => group.colored_conflicts),
    plain_conflicts: @groups.sum(group => group.plain_conflicts),
  }
}

Report is Shown {
  fn text(self) -> Text {
    var rows: List<List<Text>> = [["group", "accesses", "colored conflicts", "plain conflicts"]]
    for tally in @groups + [@total()] {
      counts = [tally.accesses, tally.colored_conflicts, tally.plain_conflicts]
      rows.push([tally.name] + counts.map(count => count.with_commas()))
    }

    unicode.format_table(rows, [:left, :right, :right, :right]).trim_end()
  }
}

pub data OutsideBlock {}

OutsideBlock is Shown {
  fn text(self) -> Text { "the access isn't within one of the simulation's blocks" }
}

// Each set holds one line, whose number is its address divided by the line size.
type Cache { sets: List<Size?> }

fn Cache.new(shape: Shape) -> Cache { Cache { sets: List<Size?>.filled(shape.sets, none) } }

// Brings a line into the cache, and returns whether that was a miss.
fn Cache.load(edit self, line: Size) -> Bool {
  replace(edit @sets[line % @sets.size], line) != line
}

// `lines_before` counts the lines of the earlier blocks.
type Placed { group: Size, size: Size, colored_line: Size, lines_before: Size }

pub type Simulation {
  shape: Shape,
  blocks: List<Placed>,
  first_plain_line: Size,
  colored: Cache,
  plain: Cache,
  // The lines that have been touched, numbered through all the blocks in order.
  touched: BitSet,
  pub readonly report: Report,
}

// The blocks have to come from this arena. The plain placement takes them in the order given, from
// the start of the region. It too starts each on a new line, so that only the colors differ.
pub fn Simulation.new(arena: Arena, blocks: [Block]) -> Simulation {
  shape = arena.shape
  var placed = List<Placed>(), lines_before: Size = 0
  for block in blocks {
    colored_line = block.address / shape.line_size
    placed.push(Placed { group: block.group.index, size: block.size, colored_line, lines_before })
    lines_before += shape.lines_in(block.size)
  }

  Simulation {
    shape,
    blocks: placed,
    first_plain_line: shape.lines_in(arena.region.start),
    colored: Cache.new(shape),
    plain: Cache.new(shape),
    touched: BitSet.new(),
    report: Report { groups: arena.group_names().map(name => Tally { name }) },
  }
}

// Reads or writes `size` bytes at `offset` in a block, which is named by its position in the list.
pub fn Simulation.touch(edit self, index: Size, offset: Size, size: Size) fails OutsideBlock {
  block = @blocks.get(index) else fail OutsideBlock {}
  if offset + size > block.size { fail OutsideBlock {} }
  if size == 0 { return }

  edit tally = @report.groups[block.group]
  for line in offset / @shape.line_size..@shape.lines_in(offset + size) {
    is_first = @touched.add(block.lines_before + line)
    colored_miss = @colored.load(block.colored_line + line)
    plain_miss = @plain.load(@first_plain_line + block.lines_before + line)

    tally.accesses += 1
    if colored_miss and not is_first { tally.colored_conflicts += 1 }
    if plain_miss and not is_first { tally.plain_conflicts += 1 }
  }
}

// Reads or writes the whole of a block, from start to end.
pub fn Simulation.touch_all(edit self, index: Size) fails OutsideBlock {
  @touch(index, 0, @blocks.get(index)?.size else fail OutsideBlock {})
}
