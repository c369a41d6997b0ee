// Runs a program's accesses through a simulated direct-mapped cache, with its blocks where an arena
// put them, and through another with the same blocks placed one after the other.

pub module

part report, specs/conflicts, proofs/conflicts

import unicode
import ./coloring { Arena, Block, Buffer, OutsideBuffer, Shape, Width, bytes_in_page }
import ./layout/shape { lines_of, max_lines }
import ./simulation/cache { Cache, Count, lanes }
import ./simulation/history { Access, Placement, accesses, conflicts, held, was_used, with_run }
import ./simulation/placements { Placed, Placements }

pub data OutsideBlock {}

OutsideBlock is Shown {
  fn text(self) -> Text { "the access isn't within one of the simulation's blocks" }
}

type LineCount = Int where 0 <= it <= max_lines

// What a simulation knows about a buffer. Its pages are kept apart from the blocks, so that no
// block's index can name one.
data PlacedBuffer { record_size: Size, count: Size, per_page: Size, pages: List<Placed> }

// Lines are numbered through all the blocks in order, and then the buffers' pages. Live ones never
// share a line, so a line's number identifies it in both caches, and is less than 2^32 - 1.
pub type Simulation {
  shape: Shape,
  blocks: Placements,
  buffers: List<PlacedBuffer>,
  first_plain_line: Size,
  colored: Cache,
  plain: Cache,
  // A bit for each line, which is 1 if it has been touched.
  touched: List<u8>,
  pub readonly report: Report,
  // Each access to a line so far, in order.
  history: ProofOnly<List<Access>>,
}
  claim every block in @blocks.items {
    block.lines_before + lines_of(@shape, block.size) <= max_lines
  }
  claim every buffer in @buffers { is_paged(buffer, @shape) }
  claim has_state(@colored, @plain, @touched, @history)
  claim every method {
    @report.groups.size == old @report.groups.size
      and every group, tally in @report.groups { tally.name == (old @report.groups)[group].name }
  }

  claim every method {
    @blocks.items == old @blocks.items
      and @buffers == old @buffers
      and @shape == old @shape
      and @first_plain_line == old @first_plain_line
  }

  // The report counts what a direct-mapped cache would do with those accesses, in each placement.
  claim every group, tally in @report.groups { is_tally_of(tally, @history, group) }

// The blocks and buffers have to come from this arena, and it panics at one whose group's id is
// foreign, or that's outside its group's colors here. The plain placement takes the blocks and then
// the pages in the order given, from the start of the region. It too starts each on a new line, so
// that only the colors differ.
pub fn Simulation.new(arena: Arena, blocks: [Block], buffers: [Buffer] = []) -> Simulation {
  require blocks.all(block => arena.is_colored(block))
  require buffers.all(buffer => arena.has_colored_pages(buffer))
  claim result.history.size == 0 and result.shape == arena.shape
  claim result.first_plain_line == lines_of(arena.shape, arena.region.start)
  claim result.report.groups.map(tally => tally.name) == arena.group_names()
  claim result.blocks.items.size == blocks.size
  claim every at in 0..blocks.size { is_placed(result.blocks.items[at], arena.shape, blocks, at) }
  claim every at, block in blocks {
    follows_addresses(result.blocks.items[at], arena.shape, block)
  }

  // Each page is placed as a block would be, after the blocks and the earlier pages.
  spec block_lines = blocks.sum(block => lines_of(arena.shape, block.size))
  claim result.buffers.size == buffers.size
  claim every at, buffer in buffers {
    is_placed_buffer(
      result.buffers[at],
      arena.shape,
      buffer,
      block_lines + lines_in_buffers(arena.shape, buffers[..at]),
    )
  }

  shape = arena.shape
  var largest = Placed { group: 0, size: 0, color: shape.sets - 1, lines_before: 0 }
  for block in blocks {
    largest.group = max(largest.group, block.group.index)
    largest.size = max(largest.size, block.size)
    largest.lines_before += shape.lines_in(block.size)
  }

  var placements = Placements.new(blocks.size, largest), lines_before: LineCount = 0
  for done, block in blocks {
    invariant placements.items.size == done
      and lines_before == blocks[..done].sum(earlier => lines_of(shape, earlier.size))
    invariant every placed in placements.items {
      placed.lines_before + lines_of(shape, placed.size) <= max_lines
    }

    color = shape.color_of(block.address)
    placements.push(Placed { group: block.group.index, size: block.size, color, lines_before })
    lines_before += shape.lines_in(block.size)
  }

  var placed_buffers = List<PlacedBuffer>()
  for done, buffer in buffers {
    invariant placed_buffers.size == done
      and lines_before == block_lines + lines_in_buffers(shape, buffers[..done])
    invariant every at in 0..done {
      is_paged(placed_buffers[at], shape)
        and is_placed_buffer(
          placed_buffers[at],
          shape,
          buffers[at],
          block_lines + lines_in_buffers(shape, buffers[..at]),
        )
    }

    placed_buffers.push(place_buffer(arena, buffer, edit lines_before))
  }

  Simulation {
    shape,
    blocks: placements,
    buffers: placed_buffers,
    first_plain_line: shape.lines_in(arena.region.start),
    colored: Cache.new(shape.sets),
    plain: Cache.new(shape.sets),
    touched: List.filled(lines_before / 8 + 2, u8(0)),
    report: Report { groups: arena.group_names().map(name => Tally { name }) },
    history: proof_only([]),
  }
}

fn place_buffer(arena: Arena, buffer: Buffer, edit lines_before: LineCount) -> PlacedBuffer {
  proved require buffer.is_colored_in(arena)
  claim is_paged(result, arena.shape)
    and is_placed_buffer(result, arena.shape, buffer, old lines_before)
  claim lines_before == old lines_before + lines_in_pages(arena.shape, buffer, buffer.page_count())

  shape = arena.shape
  var pages = List<Placed>()
  for index in 0..buffer.page_count() {
    invariant pages.size == index
      and lines_before == old lines_before + lines_in_pages(shape, buffer, index)
    invariant every at, placed in pages {
      is_placed_page(placed, shape, buffer, at, old lines_before)
        and placed.lines_before + lines_of(shape, placed.size) <= max_lines
    }

    page = buffer.page(index) catch _ { panic("the buffer has that page") }
    color = shape.color_of(buffer.group.start + page.offset)
    pages.push(Placed { group: buffer.group.index, size: page.size, color, lines_before })
    lines_before += shape.lines_in(page.size)
  }

  PlacedBuffer {
    record_size: buffer.record_size,
    count: buffer.count,
    per_page: buffer.per_page,
    pages,
  }
}

// Reads or writes `size` bytes at `offset` in a block, which is named by its position in the list.
pub simd fn Simulation.touch(edit self, index: Size, offset: Size, size: Size) fails OutsideBlock {
  claim succeeds == (@blocks.items.get(index) is some(block) and offset + size <= block.size)
  claim if succeeds and size > 0 {
    @adds_lines(old self, index, offset / @shape.line_size, lines_of(@shape, offset + size))
  } else {
    @history == old @history
  }

  block = @blocks.get(index) else fail OutsideBlock {}
  if offset + size > block.size { fail OutsideBlock {} }
  if size > 0 {
    @touch_lines(block, @shape.line_of(offset), @shape.lines_in(offset + size))
  }
}

// Reads or writes the whole of a block, from start to end.
pub simd fn Simulation.touch_all(edit self, index: Size) fails OutsideBlock {
  claim succeeds == (index < @blocks.items.size)
  claim if succeeds {
    @adds_lines(old self, index, 0, lines_of(@shape, @blocks.items[index].size))
  } else {
    @history == old @history
  }

  block = @blocks.get(index) else fail OutsideBlock {}
  @touch_lines(block, 0, @shape.lines_in(block.size))
}

// Reads or writes `size` bytes at `offset` in one record of a buffer, which is named by its
// position in the list of buffers.
pub simd fn Simulation.touch_record(edit self, index: Size, record: Size, offset: Size, size: Size)
    fails OutsideBuffer {
  claim succeeds
    == (@buffers.get(index) is some(buffer)
      and record < buffer.count
      and offset + size <= buffer.record_size)
  claim if succeeds and size > 0 {
    @adds_bytes(old self, @buffers[index], record, offset, size)
  } else {
    @history == old @history
  }

  buffer = @buffers.get(index) else fail OutsideBuffer {}
  if record >= buffer.count or offset + size > buffer.record_size { fail OutsideBuffer {} }
  proof coloring.record_is_in_page(
    buffer.record_size, buffer.count, buffer.per_page, buffer.pages.size, record,
  )
  page = buffer.pages[record / buffer.per_page]
  from = record % buffer.per_page * buffer.record_size + offset
  if size > 0 {
    @touch_lines(page, @shape.line_of(from), @shape.lines_in(from + size))
  }
}

// Reads or writes the whole of a buffer, from its first page to its last.
pub simd fn Simulation.touch_buffer(edit self, index: Size) fails OutsideBuffer {
  claim succeeds == (index < @buffers.size)
  claim @history
    == if succeeds {
      old @history + accesses_to(@buffers[index].pages, @shape, @first_plain_line)
    } else {
      old @history
    }

  if index >= @buffers.size { fail OutsideBuffer {} }
  for at in 0..@buffers[index].pages.size {
    invariant @history
      == old @history + accesses_to(@buffers[index].pages[..at], @shape, @first_plain_line)

    page = @buffers[index].pages[at]
    @touch_lines(page, 0, @shape.lines_in(page.size))
  }
}

// Touches the lines `from..to` of a block.
inline fn Simulation.touch_lines(edit self, block: Placed, from: Size, to: Size) {
  proved require from <= to and block.lines_before + to <= max_lines
  claim extends(old @history, @history, block, from, to, @first_plain_line, @shape.sets)

  edit tally = @report.groups[block.group]
  tally.accesses += to - from

  var line = from
  while line < to {
    invariant tally.accesses == accesses(@history, block.group) + to - line
    invariant has_conflicts_of(tally, @history, block.group)
    invariant every group in 0..old @report.groups.size {
      group == block.group or is_tally_of((old @report.groups)[group], @history, group)
    }

    invariant every group in 0..@report.groups.size {
      group == block.group or @report.groups[group] == (old @report.groups)[group]
    }

    number = block.lines_before + line
    (_, plain_set) = @shape.row_and_color(@first_plain_line + number)
    count: Count = min(min(to - line, lanes), @shape.sets - plain_set)
    spec first = access_to(block, line, @first_plain_line, @shape.sets)
    spec (colored, plain, touched, before) = (@colored, @plain, @touched, @history)

    // A line's first touch misses in both caches, and isn't a conflict.
    firsts = mark(edit @touched, number, count)
    tag = u32(number + 1)
    tally.colored_conflicts += @colored.load(block.color + line, tag, count) - firsts
    tally.plain_conflicts += @plain.load(plain_set, tag, count) - firsts

    @history = proof_only(with_run(@history, first, count))
    proof cache_follows(colored, @colored, before, first, count, :colored)
    proof cache_follows(plain, @plain, before, first, count, :plain)
    proof marks_follow(touched, @touched, before, first, count)
    proof run_extends(
      old @history,
      before,
      block,
      from,
      line,
      count,
      @first_plain_line,
      @shape.sets,
    )
    proof tallies_follow(before, first, count)
    line += count
  }
}

// Sets `count` bits, and returns how many of them were 0.
inline fn mark(edit bits: [u8], from: Size, count: Count) -> Int {
  claim from + count <= bits.size * 8
  claim result == range_list(0, count).count(k => not is_marked(old bits, from + k))
  claim every at in 0..bits.size * 8 {
    is_marked(bits, at) == (is_marked(old bits, at) or from <= at < from + count)
  }

  wanted = ((u16(1) << count) - 1) << (from % 8)
  before = bits.load_le16(from / 8)
  bits.store_le16(from / 8, before | wanted)
  proof pair_has_marks(old bits, from / 8)
  proof marks_run(before, from % 8, count)
  proof history.ones_are_counted(
    ~before >> (from % 8),
    count,
    k => not is_marked(old bits, from + k),
  )

  (wanted & ~before).count_ones()
}
