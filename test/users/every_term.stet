// A user's claims may use any of the package's public spec functions, so none can be renamed or
// change its meaning. This has the ones that own_claims.stet doesn't, and spells out what a user
// would.

import coloring {
  Arena, Block, Buffer, BufferGroup, Group, GroupId, ListedBuffer, Region, Shape, bytes_in_page,
}

fn open(shape: Shape, groups: [BufferGroup], region: Region) -> Arena {
  require groups.size == 2, groups[0].is_exclusive
  claim if succeeds {
    result.colors(result.id_at(1)).is_apart_from(result.colors(result.id_at(0)))
  }

  claim if succeeds {
    every listed in groups[0].buffers {
      if listed.has_bytes() {
        result.has_rows_for(result.id_at(0), listed.record_size, listed.count)
          and listed.least_records() * listed.record_size <= result.longest_block(result.id_at(0))
      }
    }
  }

  Arena.with_buffers(shape, groups, region)
}

fn place(edit arena: Arena, group: GroupId, size: Size) -> Block {
  claim if succeeds { (old arena).could_place(result) and arena.holds(result) }
  claim if succeeds { arena.has_line(result.address / arena.shape.line_size) }

  arena.allocate(group, size)
}

fn give_back(edit arena: Arena, take block: Block) {
  spec before = old arena
  spec given = old block
  spec line_size = before.shape.line_size
  spec first = given.address / line_size
  spec count = (given.size + line_size - 1) / line_size
  claim succeeds == before.holds(given)
  claim succeeds
    == (given.address == before.region.start + given.offset
      and given.address % line_size == 0
      and before.has_colors(given.group, first, count)
      and every line in first..first + count { before.is_in_use(line) })
  claim if succeeds {
    every line: Int {
      arena.is_in_use(line) == before.is_in_use_without(given, line)
    }
  }

  arena.free(block)
}

fn grow(edit arena: Arena, take block: Block, size: Size, other: Size) -> Block {
  proved require arena.heat(block.group) is :hot and size >= block.size + arena.shape.line_size

  spec before = old arena
  spec given = old block
  spec shape = old arena.shape
  spec count = (size + shape.line_size - 1) / shape.line_size
  claim if succeeds and before.is_place_without(given, other, count) {
    before.load_without(given, result.address / shape.line_size % shape.sets, count)
      <= before.load_without(given, other % shape.sets, count)
  }

  arena.resize(block, size)
}

fn place_hot_line(edit arena: Arena, group: GroupId, other: Size) -> Block {
  proved require arena.heat(group) is :hot

  spec before = old arena
  spec shape = old arena.shape
  claim if before.is_place(group, other, 1) {
    succeeds
      and before.load(result.address / shape.line_size % shape.sets, 1)
        <= before.load(other % shape.sets, 1)
  }

  arena.allocate(group, 1)
}

fn place_byte(edit arena: Arena, group: GroupId) -> Block {
  claim if (old arena).has_place_in_row(group, 0, 1) { succeeds }
  claim if (old arena).rows_with_place(group, 1) > 0 { succeeds }

  arena.allocate(group, 1)
}

fn first_page_size(buffer: Buffer) -> Size {
  claim if succeeds {
    result == bytes_in_page(buffer.record_size, buffer.count, buffer.per_page, 0)
  }

  buffer.page(0).size
}

fn give_back_buffer(edit arena: Arena, take buffer: Buffer) {
  spec before = old arena
  spec given = old buffer
  claim succeeds == before.holds_pages(given)
  claim if succeeds and given.page_count() > 0 { before.holds(given.as_block(0)) }
  claim if succeeds {
    every line: Int {
      not (given.covers(before.shape, given.page_count(), line) and arena.is_in_use(line))
    }
  }

  arena.free_buffer(buffer)
}

fn main() {
  groups = [Group { name: "prices", heat: :hot, blocks: [1024] }]
  var arena = Arena.new(Shape.new(48 * 1024, 64, 12), groups, Region { size: 65_536 })
  block = place(edit arena, arena.group("prices"), 1024)
  Console.print("{block.offset}")
  give_back(edit arena, block)
}
